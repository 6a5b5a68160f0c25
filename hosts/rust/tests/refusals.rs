//! Which calls the library refuses, and how a refusal arrives in Rust.
use forerun::{sample_bodies, sample_route};
use stet_climbers::*;

#[test]
fn a_mistake_in_the_route_arrives_as_its_own_type() {
    let mut route = sample_route();
    route.start.left_foot = Some(999);
    let result = climb(&route, &sample_bodies()[0], &Options::with_defaults());
    assert!(matches!(result, Err(stet::Error::Failed(BadRoute::StartOnMissingHold(999)))));
}

#[test]
fn a_number_outside_its_range_is_refused() {
    let mut route = sample_route();
    route.holds[3].pull.spread = 91;
    let result = climb(&route, &sample_bodies()[0], &Options::with_defaults());
    assert!(
        matches!(result, Err(stet::Error::Call(error)) if error.kind == stet::ErrorKind::InvalidArgument)
    );
}

#[test]
fn an_ending_from_another_route_is_refused() {
    let ending =
        Ending::Fell(Fall { hand: Limb::LeftHand, hold: 999, trying: None, is_hurried: false });
    assert_eq!(
        describe(&sample_route(), &ending).unwrap_err().kind,
        stet::ErrorKind::InvalidArgument
    );
}

#[test]
fn a_limit_out_of_range_or_a_lock_on_a_missing_hold_is_refused() {
    let mut route = sample_route();
    route.holds.truncate(4);
    route.start = Stance { left_foot: None, right_foot: None, ..route.start };
    let suggest_within =
        |limits: &Limits| suggest(&route, &sample_bodies(), &Options::with_defaults(), limits);
    let none = || Limits { most_changes: 0, ..Limits::with_defaults() };
    let with_grid = |x, y, across, up| Limits {
        grid: Some(Grid { hole: Point { x, y }, across, up }),
        ..none()
    };
    for limits in [
        Limits { locked: vec![0, 4], ..none() },
        Limits { most_changes: 21, ..none() },
        Limits { most_changes: -1, ..none() },
        Limits { farthest_move: 1001, ..none() },
        Limits { farthest_move: -1, ..none() },
        Limits { slack: 101, ..none() },
        Limits { slack: -1, ..none() },
        with_grid(0, 0, 49, 100),
        with_grid(0, 0, 501, 100),
        with_grid(0, 0, 100, 49),
        with_grid(0, 0, 100, 501),
        with_grid(900_001, 0, 100, 100),
        with_grid(-900_001, 0, 100, 100),
        with_grid(0, 900_001, 100, 100),
        with_grid(0, -900_001, 100, 100),
    ] {
        let result = suggest_within(&limits);
        assert!(
            matches!(result, Err(stet::Error::Call(error)) if error.kind == stet::ErrorKind::InvalidArgument),
            "{limits:?}"
        );
    }

    let widest =
        Limits { most_changes: 20, farthest_move: 1000, slack: 100, locked: vec![3], ..none() };
    assert!(suggest_within(&widest).is_ok());
    assert!(suggest_within(&with_grid(900_000, -900_000, 50, 500)).is_ok());
    assert!(suggest_within(&with_grid(-900_000, 900_000, 500, 50)).is_ok());
}
