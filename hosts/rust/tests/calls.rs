//! How the library's answers and refusals arrive in Rust.
use forerun::{sample_field, sample_route};
use stet_climbers::*;

#[test]
fn stronger_and_more_skilled_climbers_get_higher() {
    let total = |body| -> i64 {
        let attempts = climb(&sample_route(), body, &Options::with_defaults()).unwrap();
        attempts.iter().map(|attempt| attempt.score).sum()
    };
    let field = sample_field().unwrap();
    assert!(total(&field[1].1) > total(&field[4].1));
}

#[test]
fn a_mistake_in_the_route_arrives_as_its_own_type() {
    let mut route = sample_route();
    route.start.left_foot = Some(999);
    let result = climb(&route, &sample_field().unwrap()[0].1, &Options::with_defaults());
    assert!(matches!(result, Err(stet::Error::Failed(BadRoute::StartOnMissingHold(999)))));
}

#[test]
fn a_number_outside_its_range_is_refused() {
    let mut route = sample_route();
    route.holds[3].pull.spread = 91;
    let result = climb(&route, &sample_field().unwrap()[0].1, &Options::with_defaults());
    assert!(
        matches!(result, Err(stet::Error::Call(error)) if error.kind == stet::ErrorKind::InvalidArgument)
    );
}

#[test]
fn both_flaws_of_the_sample_route_are_exposed() {
    let bodies: Vec<_> = sample_field().unwrap().into_iter().map(|(_, body)| body).collect();
    let report = compare(&sample_route(), &bodies, &Options::with_defaults()).unwrap();
    let reaches: Vec<_> = (report.unfair_reaches.iter())
        .map(|reach| (reach.body, reach.score, matches!(reach.ending, Ending::Fell(_))))
        .collect();

    // The short find no move at the long reach. Those of middle height fall on the last crimps,
    // where longer limbs would get them a little higher.
    assert_eq!(reaches, [(0, 16, false), (1, 26, true), (3, 16, false), (4, 24, true)]);
    assert!(report.unintended_rests.iter().any(|rest| rest.holds == (10, 10)));
}

#[test]
fn without_the_jug_a_tired_climber_says_that_they_stopped_short_of_the_long_reach() {
    let mut route = sample_route();
    route.holds[10].room = 1;
    let attempts = climb(&route, &sample_field().unwrap()[3].1, &Options::with_defaults()).unwrap();
    let mut stopped_short = 0;
    for attempt in attempts {
        let Ending::NoMoveFound(stuck) = &attempt.ending else { continue };
        assert_eq!(stuck.next, 16);
        if !matches!(stuck.obstacle, Obstacle::OutOfReach(..65)) {
            let nearer = stuck.passed_up.as_ref().unwrap();
            assert!(nearer.next == 16 && matches!(nearer.obstacle, Obstacle::OutOfReach(..65)));
            let words = describe(&route, &attempt.ending).unwrap();
            assert!(words.contains("To avoid a fall, they stopped short"), "{words}");
            assert!(words.contains("hold 17, which was 12 mm out of reach"), "{words}");
            stopped_short += 1;
        }
    }

    assert!(stopped_short > 0);
}

#[test]
fn an_ending_from_another_route_is_refused() {
    let ending =
        Ending::Fell(Fall { hand: Limb::LeftHand, hold: 999, trying: None, is_hurried: false });
    assert_eq!(
        describe(&sample_route(), &ending).unwrap_err().kind,
        stet::ErrorKind::InvalidArgument
    );
}
