//! README.md's definition of an unfair reach, worked out from `climb` alone.
use stet_climbers::*;

fn length_of(body: &Body) -> i64 {
    body.arm + body.leg + body.torso + body.shoulder
}

/// `goes` are the attempts of the body at `index`, and `others` are the indexes of the bodies whose
/// lengths it may try.
pub fn unfair_reach(
    route: &Route,
    field: &[Body],
    options: &Options,
    index: usize,
    goes: &[Attempt],
    others: impl Iterator<Item = usize>,
) -> Option<UnfairReach> {
    let body = &field[index];
    let score = goes.iter().map(|go| go.score).max()?;
    let best = || goes.iter().filter(|go| go.score == score);
    let stuck = best()
        .find(|go| matches!(go.ending, Ending::NoMoveFound(_) | Ending::NoStartFound))
        .or_else(|| {
            best().find(|go| matches!(&go.ending, Ending::Fell(fall) if !fall.is_hurried))
        })?;

    let longer = others.filter(|&other| length_of(&field[other]) > length_of(body));
    let passing = longer.filter(|&other| {
        let Body { arm, leg, torso, shoulder, .. } = field[other];
        let stretched = Body { arm, leg, torso, shoulder, ..body.clone() };
        climb(route, &stretched, options).unwrap().iter().any(|go| go.score > score)
    });
    let passed_with_lengths_of = passing.min_by_key(|&other| length_of(&field[other]))?;
    Some(UnfairReach { body: index, score, ending: stuck.ending.clone(), passed_with_lengths_of })
}
