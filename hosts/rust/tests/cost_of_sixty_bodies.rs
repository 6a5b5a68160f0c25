//! Sixty bodies on the sample, which takes minutes. slow/large_field.sh runs it.
mod timing;
mod unfairness;

use forerun::sample_route;
use stet_climbers::*;
use timing::timed;
use unfairness::unfair_reach;

const SIZES: [(i64, i64); 5] = [(1520, 46), (1610, 53), (1700, 60), (1790, 67), (1880, 74)];

/// The bodies of one size come together.
const OF_EACH_SIZE: usize = 12;

#[test]
fn a_field_of_five_heights_takes_at_most_five_times_as_long_as_its_bodies_do_alone() {
    let mut route = sample_route();
    for hold in route.holds.iter_mut().filter(|hold| hold.at.y > 6600) {
        hold.at.y += 500;
    }

    let mut field = Vec::new();
    for (height, mass) in SIZES {
        for newtons_per_kilogram in [10, 11, 12, 14] {
            let build = body_of_height(height, mass, mass * newtons_per_kilogram).unwrap();
            field.extend([60, 75, 90].map(|skill| Body { skill, ..build.clone() }));
        }
    }

    let options = Options::with_defaults();
    let (alone, time_alone): (Vec<_>, _) =
        timed(|| field.iter().map(|body| climb(&route, body, &options).unwrap()).collect());
    let (report, time) = timed(|| compare(&route, &field, &options).unwrap());
    assert!(time <= 5.0 * time_alone, "{time} s against {time_alone} s");
    assert!(report.attempts == alone);

    // The rest of each size have the same lengths as its first, and would take minutes more to try.
    let unfair = (0..field.len()).filter_map(|index| {
        let first_of_each_size = (0..field.len()).step_by(OF_EACH_SIZE);
        unfair_reach(&route, &field, &options, index, &alone[index], first_of_each_size)
    });
    assert_eq!(report.unfair_reaches, unfair.collect::<Vec<_>>());
}
