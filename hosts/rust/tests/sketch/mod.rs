//! Parts of the routes that the tests set by hand.
use stet_climbers::*;

pub fn hold(x: i64, y: i64, role: Role, quality: i64) -> Hold {
    Hold::with_defaults(Point { x, y }, role, Pull { toward: 0, spread: 60 }, quality)
}

/// README.md's start: two footholds, and both hands on hold 1.
pub fn start(overhang: i64) -> Route {
    let holds = vec![
        hold(-200, 300, Role::Foothold, 80),
        hold(200, 300, Role::Foothold, 80),
        hold(0, 1500, Role::Numbered(1), 80),
    ];
    let start = Stance { left_hand: 2, right_hand: 2, left_foot: Some(0), right_foot: Some(1) };
    Route { holds, overhang, start }
}
