//! What `suggest` makes of the sample, and what it refuses.
use forerun::{sample_field, sample_route};
use stet_climbers::*;

fn suggest_for(route: &Route, limits: &Limits) -> Result<Suggestions, stet::Error<BadRoute>> {
    let bodies: Vec<_> = sample_field().unwrap().into_iter().map(|(_, body)| body).collect();
    suggest(route, &bodies, &Options::with_defaults(), limits)
}

fn hold_17_moved_to(x: i64, y: i64, scores_after: [i64; 6]) -> Change {
    Change {
        hold: 16,
        from: Some(Point { x: 350, y: 7250 }),
        to: Point { x, y },
        body: 0,
        scores_before: vec![16, 26, 30, 16, 24, 26],
        scores_after: scores_after.into(),
    }
}

#[test]
fn the_sample_gets_the_move_that_raises_both_short_climbers() {
    let found = suggest_for(&sample_route(), &Limits::with_defaults()).unwrap();
    assert_eq!(found.changes, [hold_17_moved_to(370, 7193, [26, 26, 30, 24, 25, 25])]);

    let left: Vec<_> =
        found.reaches_left.iter().map(|left| (left.reach.body, left.reason)).collect();
    assert_eq!(left, [0, 1, 3].map(|body| (body, Reason::UntreatedFall)));
}

#[test]
fn with_no_slack_the_sample_gets_a_move_that_costs_nobody_anything() {
    let limits =
        Limits { adds_footholds: false, farthest_move: 60, slack: 0, ..Limits::with_defaults() };
    let found = suggest_for(&sample_route(), &limits).unwrap();
    assert_eq!(found.changes, [hold_17_moved_to(357, 7231, [26, 26, 30, 16, 24, 26])]);
}

#[test]
fn with_no_changes_allowed_every_reach_is_left_but_a_hurried_fall() {
    let bodies: Vec<_> = sample_field().unwrap().into_iter().map(|(_, body)| body).collect();
    let limits = Limits { most_changes: 0, treats_falls: true, ..Limits::with_defaults() };
    for (time_limit, stuck) in [(360, &[0, 1, 3, 4][..]), (150, &[0, 1, 3])] {
        let options = Options { time_limit, ..Options::with_defaults() };
        let found = suggest(&sample_route(), &bodies, &options, &limits).unwrap();
        let left: Vec<_> = found.reaches_left.iter().map(|left| left.reach.body).collect();
        assert_eq!(left, stuck);
        assert!(found.reaches_left.iter().all(|left| left.reason == Reason::ChangesRanOut));

        let goes = &found.comparison.attempts[4];
        let best = goes.iter().max_by_key(|go| go.score).unwrap();
        assert!(
            matches!(&best.ending, Ending::Fell(fall) if fall.is_hurried == (time_limit == 150))
        );
    }
}

#[test]
fn a_limit_out_of_range_or_a_lock_on_a_missing_hold_is_refused() {
    let mut route = sample_route();
    route.holds.truncate(4);
    route.start = Stance { left_foot: None, right_foot: None, ..route.start };
    let none = || Limits { most_changes: 0, ..Limits::with_defaults() };
    let with_grid = |x, y, across, up| Limits {
        grid: Some(Grid { hole: Point { x, y }, across, up }),
        ..none()
    };
    for limits in [
        Limits { locked: vec![0, 4], ..none() },
        Limits { most_changes: 21, ..none() },
        Limits { most_changes: -1, ..none() },
        Limits { farthest_move: 1001, ..none() },
        Limits { farthest_move: -1, ..none() },
        Limits { slack: 101, ..none() },
        Limits { slack: -1, ..none() },
        with_grid(0, 0, 49, 100),
        with_grid(0, 0, 501, 100),
        with_grid(0, 0, 100, 49),
        with_grid(0, 0, 100, 501),
        with_grid(900_001, 0, 100, 100),
        with_grid(-900_001, 0, 100, 100),
        with_grid(0, 900_001, 100, 100),
        with_grid(0, -900_001, 100, 100),
    ] {
        let result = suggest_for(&route, &limits);
        assert!(
            matches!(result, Err(stet::Error::Call(error)) if error.kind == stet::ErrorKind::InvalidArgument),
            "{limits:?}"
        );
    }

    let widest =
        Limits { most_changes: 20, farthest_move: 1000, slack: 100, locked: vec![3], ..none() };
    assert!(suggest_for(&route, &widest).is_ok());
    assert!(suggest_for(&route, &with_grid(900_000, -900_000, 50, 500)).is_ok());
    assert!(suggest_for(&route, &with_grid(-900_000, 900_000, 500, 50)).is_ok());
}
