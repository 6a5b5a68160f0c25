//! Random routes that the tests share.
#![allow(dead_code)] // Each file of tests uses only some of this.
use stet_climbers::*;

pub struct Dice(pub u64);

impl Dice {
    pub fn between(&mut self, low: i64, high: i64) -> i64 {
        self.skip();
        low + (self.0 >> 33) as i64 % (high - low + 1)
    }

    /// Passes over one throw.
    pub fn skip(&mut self) {
        self.0 = self.0.wrapping_mul(6364136223846793005).wrapping_add(1442695040888963407);
    }
}

/// A vertical wall with nothing but a start, on four jugs that are numbered 1.
pub fn start_on_jugs() -> Route {
    let pull = Pull { toward: 0, spread: 90 };
    let holds = [(-200, 1300), (200, 1300), (-200, 0), (200, 0)]
        .map(|(x, y)| Hold::with_defaults(Point { x, y }, Role::Numbered(1), pull, 100));
    let start = Stance { left_hand: 0, right_hand: 1, left_foot: Some(2), right_foot: Some(3) };
    Route { holds: holds.into(), overhang: 0, start }
}

/// Holds of every kind in a strip, above a start on jugs. Numbers rise roughly, and may tie.
pub fn random_route(dice: &mut Dice, count: i64, half_width: i64, rise: i64) -> Route {
    let mut route = start_on_jugs();
    for index in 0..count {
        let at = Point { x: dice.between(-half_width, half_width), y: 300 + index * rise };
        let role = match dice.between(0, 5) {
            0 => Role::Foothold,
            1 => Role::Unnumbered,
            _ => Role::Numbered(index + dice.between(1, 3)),
        };
        let turn = if dice.between(0, 3) == 0 { 180 } else { 40 };
        let pull = Pull { toward: dice.between(-turn, turn), spread: dice.between(20, 90) };
        let hold = Hold::with_defaults(at, role, pull, dice.between(10, 100));
        route.holds.push(Hold { room: dice.between(1, 3), ..hold });
    }

    Route { overhang: dice.between(-20, 60), ..route }
}
