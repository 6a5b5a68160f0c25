//! What a ladder of jugs asks of a 60 kg climber as it gets steeper.
use stet_climbers::*;

fn climb_ladder(overhang: i64, grip: i64) -> Vec<Attempt> {
    let rung = |number| {
        let at = Point { x: if number % 2 == 1 { -200 } else { 200 }, y: 300 * number };
        Hold::with_defaults(at, Role::Numbered(number), Pull { toward: 0, spread: 90 }, 100)
    };
    let start = Stance { left_hand: 4, right_hand: 3, left_foot: Some(0), right_foot: Some(1) };
    let route = Route { holds: (1..=12).map(rung).collect(), overhang, start };
    climb(&route, &body_of_height(1700, 60, grip).unwrap(), &Options::with_defaults()).unwrap()
}

#[test]
fn the_listed_loads_hold_the_climber_in_to_the_wall() {
    for (overhang, least) in [(30, 292), (45, 414), (90, 586)] {
        for attempt in climb_ladder(overhang, 2000) {
            assert_eq!(attempt.ending, Ending::Topped);
            let moves = attempt.moves.iter().flat_map(|it| [&it.release, &it.reach, &it.settle]);
            let shakes = attempt.rests.iter().flat_map(|rest| &rest.shakes);
            for phase in attempt.start.iter().chain(moves).chain(shakes) {
                let outward: usize = phase.pose.loads.iter().map(|load| load.outward).sum();
                assert!(outward >= least, "{outward} N at {overhang} degrees");
                assert!(phase.pose.loads[2..].iter().all(|foot| foot.strain <= 10_000));
            }
        }
    }
}

/// The least grip, in steps of 20 N, that tops in some attempt.
fn grip_needed(overhang: i64) -> i64 {
    let tops = |grip| climb_ladder(overhang, grip).iter().any(|go| go.ending == Ending::Topped);
    (20..=2000).step_by(20).find(|&grip| tops(grip)).unwrap()
}

#[test]
fn a_steeper_wall_needs_more_grip_all_the_way_to_a_roof() {
    let grips = [0, 15, 30, 45, 60, 75, 90].map(grip_needed);
    assert_eq!(grips[0], 140);
    for (at, grip) in grips.iter().enumerate() {
        assert!(grips[..at].iter().all(|gentler| grip + 20 >= *gentler), "{grips:?}");
    }

    assert!(grips[6] > grips[3], "{grips:?}");
}
