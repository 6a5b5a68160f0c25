//! Works out the unfair reaches and the unintended rests from `climb` alone, and compares them with
//! what `compare` reports.
mod drawn;
mod unfairness;

use drawn::{random_route, Dice};
use stet_climbers::*;
use unfairness::unfair_reach;

/// The rests that were taken with the hands on these two holds, as the body and what it shed.
fn rests_at(attempts: &[Vec<Attempt>], holds: (usize, usize)) -> Vec<(usize, usize)> {
    let mut found = Vec::new();
    for (body, goes) in attempts.iter().enumerate() {
        for rest in goes.iter().flat_map(|go| &go.rests) {
            let (left, right) = (rest.stance.left_hand, rest.stance.right_hand);
            if holds == (left, right) || holds == (right, left) {
                found.push((body, rest.recovered));
            }
        }
    }

    found
}

fn unintended_rests(route: &Route, attempts: &[Vec<Attempt>]) -> Vec<UnintendedRest> {
    let unplanned = || (0..route.holds.len()).filter(|&index| !route.holds[index].is_planned_rest);
    let pairs = unplanned().flat_map(|low| unplanned().map(move |high| (low, high)));
    let places = pairs.filter(|(low, high)| low <= high).filter_map(|holds| {
        let (mut bodies, shed): (Vec<_>, Vec<_>) = rests_at(attempts, holds).into_iter().unzip();
        bodies.dedup();
        Some(UnintendedRest { holds, bodies, most_recovered: shed.into_iter().max()? })
    });
    places.collect()
}

/// The heights are few, so that they tie, and some arms are out of proportion.
fn random_body(dice: &mut Dice) -> Body {
    let build =
        body_of_height(1200 + 250 * dice.between(0, 3), 60, dice.between(600, 1200)).unwrap();
    let arm = build.arm + if dice.between(0, 3) == 0 { dice.between(-100, 100) } else { 0 };
    Body { arm, endurance: dice.between(5, 30), skill: dice.between(0, 100), ..build }
}

#[test]
fn the_findings_on_random_routes_are_those_that_the_attempts_show() {
    let mut dice = Dice(4);
    let (mut reaches, mut falls, mut shared_rests, mut planned_rests) = (0, 0, 0, 0);
    for seed in 0..40 {
        let mut route = random_route(&mut dice, 18, 600, 220);
        for hold in &mut route.holds {
            hold.is_planned_rest = dice.between(0, 4) == 0;
        }

        let field: Vec<_> = (0..4).map(|_| random_body(&mut dice)).collect();
        let options =
            Options { attempts: 2, seed, time_limit: 200, patience: dice.between(0, 100) };
        let report = compare(&route, &field, &options).unwrap();
        let unfair = (0..field.len()).filter_map(|index| {
            let goes = climb(&route, &field[index], &options).unwrap();
            unfair_reach(&route, &field, &options, index, &goes, 0..field.len())
        });
        assert_eq!(report.unfair_reaches, unfair.collect::<Vec<_>>(), "seed {seed}");
        assert_eq!(
            report.unintended_rests,
            unintended_rests(&route, &report.attempts),
            "seed {seed}"
        );

        reaches += report.unfair_reaches.len();
        let endings = report.unfair_reaches.iter().map(|reach| &reach.ending);
        falls += endings.filter(|ending| matches!(ending, Ending::Fell(_))).count();
        shared_rests += report.unintended_rests.iter().filter(|rest| rest.bodies.len() > 1).count();
        let rests = report.attempts.iter().flatten().flat_map(|go| &go.rests);
        planned_rests +=
            rests.filter(|rest| route.holds[rest.stance.left_hand].is_planned_rest).count();
    }

    assert!(
        reaches - falls > 10 && falls > 2 && shared_rests > 2 && planned_rests > 5,
        "the routes should show every case"
    );
}
