//! What it costs when many holds share a stuck climber's next number.
mod drawn;
mod sketch;
mod timing;

use drawn::Dice;
use sketch::{hold, start};
use stet_climbers::*;
use timing::timed;

/// Holds 200 mm apart, row by row from the lower left.
fn rows(left: i64, bottom: i64, across: i64, up: i64, role: Role) -> Vec<Hold> {
    let places = (0..across * up).map(|at| (left + at % across * 200, bottom + at / across * 200));
    places.map(|(x, y)| hold(x, y, role.clone(), 80)).collect()
}

/// Gives each hold that's numbered 2 its own number, row by row from the middle outward.
fn numbered_apart(route: &Route) -> Route {
    let mut route = route.clone();
    let mut tied: Vec<_> =
        route.holds.iter_mut().filter(|it| it.role == Role::Numbered(2)).collect();
    tied.sort_by_key(|hold| (hold.at.y, hold.at.x.abs()));
    for (hold, number) in tied.into_iter().zip(2..) {
        hold.role = Role::Numbered(number);
    }

    route
}

#[test]
fn a_board_with_200_finishing_holds_costs_at_most_twice_what_it_does_numbered_apart() {
    let mut holds = vec![
        hold(-200, 1400, Role::Numbered(1), 100),
        hold(200, 1400, Role::Numbered(1), 100),
        hold(-200, 200, Role::Foothold, 80),
        hold(200, 200, Role::Foothold, 80),
    ];
    holds.extend(rows(-1950, 500, 20, 12, Role::Unnumbered));
    holds.extend(rows(-2000, 4200, 20, 10, Role::Numbered(2)));
    let stance = Stance { left_hand: 0, right_hand: 1, left_foot: Some(2), right_foot: Some(3) };
    let tied = Route { holds, start: stance, ..start(10) };
    let apart = numbered_apart(&tied);

    let field = [body_of_height(1450, 42, 400).unwrap(), body_of_height(1800, 70, 670).unwrap()];
    let compare_within = |megabytes: u64, route: &Route| {
        let limits = stet::Limits::new().memory(megabytes << 20);
        timed(|| limits.run(|| compare(route, &field, &Options::with_defaults())))
    };

    // Numbered apart, it needs between half of this and all of it.
    let megabytes = 100;
    assert!(compare_within(megabytes / 2, &apart).0.is_err());

    // Side by side, both see the same changes in the machine's speed.
    let ((usual, usual_time), (report, time)) = std::thread::scope(|threads| {
        let usual = threads.spawn(|| compare_within(megabytes, &apart));
        let found = compare_within(megabytes, &tied);
        (usual.join().unwrap(), found)
    });
    assert!(usual.is_ok());

    for (goes, gaps) in report.unwrap().attempts.iter().zip([500..=576, 260..=337]) {
        for go in goes {
            let Ending::NoMoveFound(stuck) = &go.ending else { panic!("{:?}", go.ending) };
            assert!(matches!(stuck.obstacle, Obstacle::OutOfReach(gap) if gaps.contains(&gap)));
            assert_eq!((go.score, &tied.holds[stuck.next].role), (1, &Role::Numbered(2)));
        }
    }

    assert!(time <= 2.0 * usual_time, "{time} s against {usual_time} s");
}

#[test]
fn tied_holds_at_most_double_the_time_however_many_they_are_and_wherever_they_are() {
    let mut dice = Dice(6);
    for seed in 0..6 {
        let mut route = start(dice.between(0, 20));
        route.holds.extend(rows(-950, 500, 10, 8, Role::Unnumbered));

        // They're in no order, and are out of reach, or else are near and face the wrong way.
        let (bottom, depth) = (if seed % 2 == 0 { 4000 } else { 2700 }, dice.between(0, 2000));
        let pull = Pull { toward: 180, spread: 10 };
        for _ in 0..dice.between(20, 600) {
            let (x, y) = (dice.between(-3000, 3000), bottom + dice.between(0, depth));
            route.holds.push(Hold { pull: pull.clone(), ..hold(x, y, Role::Numbered(2), 80) });
        }

        let body = body_of_height(dice.between(1450, 1900), 60, dice.between(500, 900)).unwrap();
        let options = Options { attempts: 2, seed, patience: 1000, ..Options::with_defaults() };
        let time_on = |each_route: &Route| {
            let (goes, time) = timed(|| climb(each_route, &body, &options).unwrap());
            assert!(goes.iter().all(|go| go.score == 1));
            time
        };

        // A call this short can be slowed by chance, so the best of three counts.
        let (apart, mut time, mut usual_time) = (numbered_apart(&route), f64::MAX, f64::MAX);
        for _ in 0..3 {
            (time, usual_time) = (time.min(time_on(&route)), usual_time.min(time_on(&apart)));
        }

        assert!(time <= 2.0 * usual_time, "seed {seed}: {time} s against {usual_time} s");
    }
}
