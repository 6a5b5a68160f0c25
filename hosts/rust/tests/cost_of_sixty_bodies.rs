//! Sixty bodies on the sample, which takes minutes. slow/large_field.sh runs it.
mod timing;

use forerun::sample_route;
use stet_climbers::*;
use timing::timed;

const SIZES: [(i64, i64); 5] = [(1520, 46), (1610, 53), (1700, 60), (1790, 67), (1880, 74)];

/// The bodies of one size come together, and the sizes go up.
const OF_EACH_SIZE: usize = 12;

fn unfair_reach(
    route: &Route,
    field: &[Body],
    body: usize,
    goes: &[Attempt],
) -> Option<UnfairReach> {
    let score = goes.iter().map(|go| go.score).max()?;
    let best = || goes.iter().filter(|go| go.score == score);
    let stuck = best()
        .find(|go| matches!(go.ending, Ending::NoMoveFound(_) | Ending::NoStartFound))
        .or_else(|| {
            best().find(|go| matches!(&go.ending, Ending::Fell(fall) if !fall.is_hurried))
        })?;

    let mut longer = (0..field.len()).step_by(OF_EACH_SIZE).filter(|&other| other > body);
    let passed_with_lengths_of = longer.find(|&other| {
        let Body { arm, leg, torso, shoulder, .. } = field[other];
        let stretched = Body { arm, leg, torso, shoulder, ..field[body].clone() };
        climb(route, &stretched, &Options::with_defaults())
            .unwrap()
            .iter()
            .any(|go| go.score > score)
    })?;
    Some(UnfairReach { body, score, ending: stuck.ending.clone(), passed_with_lengths_of })
}

#[test]
fn a_field_of_five_heights_takes_at_most_five_times_as_long_as_its_bodies_do_alone() {
    let mut route = sample_route();
    for hold in route.holds.iter_mut().filter(|hold| hold.at.y > 6600) {
        hold.at.y += 500;
    }

    let mut field = Vec::new();
    for (height, mass) in SIZES {
        for newtons_per_kilogram in [10, 11, 12, 14] {
            let build = body_of_height(height, mass, mass * newtons_per_kilogram).unwrap();
            field.extend([60, 75, 90].map(|skill| Body { skill, ..build.clone() }));
        }
    }

    let options = Options::with_defaults();
    let (alone, time_alone): (Vec<_>, _) =
        timed(|| field.iter().map(|body| climb(&route, body, &options).unwrap()).collect());
    let (report, time) = timed(|| compare(&route, &field, &options).unwrap());
    assert!(time <= 5.0 * time_alone, "{time} s against {time_alone} s");
    assert!(report.attempts == alone);

    let unfair =
        (0..field.len()).filter_map(|body| unfair_reach(&route, &field, body, &alone[body]));
    assert_eq!(report.unfair_reaches, unfair.collect::<Vec<_>>());
}
