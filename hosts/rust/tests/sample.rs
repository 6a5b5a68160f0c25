//! What the library finds on the sample route, and what it suggests for it.
use forerun::{sample_bodies, sample_route};
use stet_climbers::*;

fn suggest_for_the_sample(options: &Options, limits: &Limits) -> Suggestions {
    suggest(&sample_route(), &sample_bodies(), options, limits).unwrap()
}

fn hold_17_moved_to(x: i64, y: i64, scores_after: [i64; 6]) -> Change {
    Change {
        hold: 16,
        from: Some(Point { x: 350, y: 7250 }),
        to: Point { x, y },
        body: 0,
        scores_before: vec![16, 26, 30, 16, 24, 26],
        scores_after: scores_after.into(),
    }
}

#[test]
fn stronger_and_more_skilled_climbers_get_higher() {
    let total = |body| -> i64 {
        let attempts = climb(&sample_route(), body, &Options::with_defaults()).unwrap();
        attempts.iter().map(|attempt| attempt.score).sum()
    };
    let field = sample_bodies();
    assert!(total(&field[1]) > total(&field[4]));
}

#[test]
fn both_flaws_of_the_sample_route_are_exposed() {
    let report = compare(&sample_route(), &sample_bodies(), &Options::with_defaults()).unwrap();
    let reaches: Vec<_> = (report.unfair_reaches.iter())
        .map(|reach| (reach.body, reach.score, matches!(reach.ending, Ending::Fell(_))))
        .collect();

    // The short find no move at the long reach. Those of middle height fall on the last crimps,
    // where longer limbs would get them a little higher.
    assert_eq!(reaches, [(0, 16, false), (1, 26, true), (3, 16, false), (4, 24, true)]);
    assert!(report.unintended_rests.iter().any(|rest| rest.holds == (10, 10)));
}

#[test]
fn without_the_jug_a_tired_climber_says_that_they_stopped_short_of_the_long_reach() {
    let mut route = sample_route();
    route.holds[10].room = 1;
    let attempts = climb(&route, &sample_bodies()[3], &Options::with_defaults()).unwrap();
    let mut stopped_short = 0;
    for attempt in attempts {
        let Ending::NoMoveFound(stuck) = &attempt.ending else { continue };
        assert_eq!(stuck.next, 16);
        if !matches!(stuck.obstacle, Obstacle::OutOfReach(..65)) {
            let nearer = stuck.passed_up.as_ref().unwrap();
            assert!(nearer.next == 16 && matches!(nearer.obstacle, Obstacle::OutOfReach(..65)));
            let words = describe(&route, &attempt.ending).unwrap();
            assert!(words.contains("To avoid a fall, they stopped short"), "{words}");
            assert!(words.contains("hold 17, which was 12 mm out of reach"), "{words}");
            stopped_short += 1;
        }
    }

    assert!(stopped_short > 0);
}

#[test]
fn the_sample_gets_the_move_that_raises_both_short_climbers() {
    let found = suggest_for_the_sample(&Options::with_defaults(), &Limits::with_defaults());
    assert_eq!(found.changes, [hold_17_moved_to(370, 7193, [26, 26, 30, 24, 25, 25])]);

    let left: Vec<_> =
        found.reaches_left.iter().map(|left| (left.reach.body, left.reason)).collect();
    assert_eq!(left, [0, 1, 3].map(|body| (body, Reason::UntreatedFall)));
}

#[test]
fn with_no_slack_the_sample_gets_a_move_that_costs_nobody_anything() {
    let limits =
        Limits { adds_footholds: false, farthest_move: 60, slack: 0, ..Limits::with_defaults() };
    let found = suggest_for_the_sample(&Options::with_defaults(), &limits);
    assert_eq!(found.changes, [hold_17_moved_to(357, 7231, [26, 26, 30, 16, 24, 26])]);
}

#[test]
fn with_no_changes_allowed_every_reach_is_left_but_a_hurried_fall() {
    let limits = Limits { most_changes: 0, treats_falls: true, ..Limits::with_defaults() };
    for (time_limit, stuck) in [(360, &[0, 1, 3, 4][..]), (150, &[0, 1, 3])] {
        let options = Options { time_limit, ..Options::with_defaults() };
        let found = suggest_for_the_sample(&options, &limits);
        let left: Vec<_> = found.reaches_left.iter().map(|left| left.reach.body).collect();
        assert_eq!(left, stuck);
        assert!(found.reaches_left.iter().all(|left| left.reason == Reason::ChangesRanOut));

        let goes = &found.comparison.attempts[4];
        let best = goes.iter().max_by_key(|go| go.score).unwrap();
        assert!(
            matches!(&best.ending, Ending::Fell(fall) if fall.is_hurried == (time_limit == 150))
        );
    }
}
