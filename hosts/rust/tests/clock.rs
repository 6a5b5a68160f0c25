//! What a shortage of time does to climbers, and what a setter is told of it.
mod drawn;
mod sketch;

use drawn::{random_route, Dice};
use forerun::{sample_bodies, sample_route};
use sketch::{hold, start};
use stet_climbers::*;

const LONGEST: i64 = 86_400;

fn within(time_limit: i64) -> Options {
    Options { time_limit, ..Options::with_defaults() }
}

fn is_fall(ending: &Ending) -> bool {
    matches!(ending, Ending::Fell(_))
}

fn is_hurried(route: &Route, ending: &Ending) -> bool {
    let Ending::Fell(fall) = ending else { return false };
    assert_eq!(describe(route, ending).unwrap().contains("time"), fall.is_hurried);
    fall.is_hurried
}

/// A zigzag from hold 2 to hold `top`, on which every so many holds are jugs.
fn zigzag(top: i64, jugs_every: i64, quality: i64) -> Route {
    let mut route = start(15);
    route.holds.extend((2..=top).map(|number| {
        let x = if number % 2 == 0 { -200 } else { 200 };
        let quality = if number % jugs_every == 0 { 100 } else { quality };
        hold(x, 1200 + 300 * number, Role::Numbered(number), quality)
    }));
    route
}

/// Checks that just those falls are hurried that more time would better, and that none of them is
/// an unfair reach. Returns how many falls are hurried, and how many aren't.
fn check_falls(route: &Route, field: &[Body], options: &Options) -> (usize, usize) {
    let report = compare(route, field, options).unwrap();
    assert!(report.unfair_reaches.iter().all(|reach| !is_hurried(route, &reach.ending)));

    let (mut hurried, mut unhurried) = (0, 0);
    for (body, goes) in field.iter().zip(&report.attempts) {
        let slow = climb(route, body, &Options { time_limit: LONGEST, ..options.clone() }).unwrap();
        assert!(slow.iter().all(|go| !is_hurried(route, &go.ending)));
        for (go, slow_go) in goes.iter().zip(&slow).filter(|(go, _)| is_fall(&go.ending)) {
            assert_eq!(is_hurried(route, &go.ending), slow_go.score > go.score, "{options:?}");
            *(if slow_go.score > go.score { &mut hurried } else { &mut unhurried }) += 1;
        }
    }

    (hurried, unhurried)
}

#[test]
fn a_climber_rests_on_a_route_that_is_too_long_for_the_clock_and_meets_no_unfair_reach() {
    let route = zigzag(70, 10, 50);
    let field = [body_of_height(1520, 46, 560).unwrap(), body_of_height(1700, 60, 730).unwrap()];
    let report = compare(&route, &field, &within(360)).unwrap();
    let [short, tall] = &report.attempts[..] else { panic!("two bodies climbed") };
    assert!(short.iter().any(|go| go.score >= 53));
    assert!(short.iter().all(|go| is_hurried(&route, &go.ending) == is_fall(&go.ending)));
    assert!(tall.iter().any(|go| go.ending == Ending::Topped));
    assert_eq!(report.unfair_reaches, []);

    let slow = compare(&route, &field, &within(LONGEST)).unwrap();
    assert!(slow.attempts.iter().flatten().all(|go| go.ending == Ending::Topped));
}

#[test]
fn the_sample_has_hurried_falls_when_time_is_short() {
    let (hurried, _) = check_falls(&sample_route(), &sample_bodies(), &within(150));
    assert!(hurried > 0);
}

#[test]
fn a_fall_on_a_random_route_is_hurried_exactly_when_more_time_would_score_more() {
    let mut dice = Dice(5);
    let (mut hurried, mut unhurried) = (0, 0);
    for seed in 0..50 {
        let mut route = match seed % 4 {
            0 => Route { overhang: 20, ..random_route(&mut dice, 18, 500, 250) },
            _ => zigzag(dice.between(18, 24), dice.between(5, 8), dice.between(45, 55)),
        };

        route.holds.extend([(-200, 700), (200, 1100)].map(|(x, y)| hold(x, y, Role::Foothold, 80)));

        // With a top that nobody can reach, the time also decides which way a climber takes.
        if dice.between(0, 1) == 0 {
            route.holds.push(hold(0, 20_000, Role::Numbered(99), 100));
        }

        let field = [1520, 1750].map(|height| Body {
            endurance: dice.between(4, 10),
            recovery: dice.between(30, 120),
            ..body_of_height(height, 50, dice.between(600, 750)).unwrap()
        });
        let options =
            Options { attempts: 2, seed, time_limit: dice.between(50, 110), patience: 50 };
        let found = check_falls(&route, &field, &options);
        (hurried, unhurried) = (hurried + found.0, unhurried + found.1);
    }

    assert!(hurried > 20 && unhurried > 20, "too few falls: {hurried} and {unhurried}");
}
