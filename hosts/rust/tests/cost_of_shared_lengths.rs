//! What it costs when many bodies share their lengths.
mod drawn;
mod sketch;
mod timing;

use drawn::Dice;
use sketch::{hold, start};
use stet_climbers::*;
use timing::timed;

/// A body only needs to climb as it is, and once with each longer set of lengths. So with three
/// heights that's at most three climbs, however large the field is and however it's ordered.
#[test]
fn a_field_of_three_heights_takes_at_most_four_times_as_long_as_its_bodies_do_alone() {
    let mut dice = Dice(7);
    for seed in 0..3 {
        // Nobody's lengths get them to the top, so every longer set has to be tried.
        let mut route = start(dice.between(0, 15));
        for number in 2..=4 {
            let x = dice.between(-300, 300);
            route.holds.push(hold(x, 1200 + 250 * number, Role::Numbered(number), 100));
        }

        route.holds.push(hold(0, 9000, Role::Numbered(5), 100));
        let field: Vec<_> = (0..dice.between(30, 50))
            .map(|_| Body {
                skill: dice.between(60, 100),
                ..body_of_height(1600 + 50 * dice.between(0, 2), 60, dice.between(700, 1000))
                    .unwrap()
            })
            .collect();

        let options = Options { attempts: 1, seed, ..Options::with_defaults() };
        let (alone, time_alone): (Vec<_>, _) =
            timed(|| field.iter().map(|body| climb(&route, body, &options).unwrap()).collect());
        let (report, time) = timed(|| compare(&route, &field, &options).unwrap());
        assert!(report.attempts == alone);
        assert!(time <= 4.0 * time_alone, "seed {seed}: {time} s against {time_alone} s");
    }
}
