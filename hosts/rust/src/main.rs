//! Sends a field of climbers up the sample route, and prints what its setter should know.
use forerun::{sample_field, sample_route};
use stet_climbers::{compare, describe, describe_change, describe_reason, suggest};
use stet_climbers::{Limits, Options, UnintendedRest};

fn main() -> Result<(), Box<dyn std::error::Error>> {
    let route = sample_route();
    let (names, bodies): (Vec<_>, Vec<_>) = sample_field()?.into_iter().unzip();
    let report = compare(&route, &bodies, &Options::with_defaults())?;

    for (name, attempts) in names.iter().zip(&report.attempts) {
        let scores: Vec<_> = attempts.iter().map(|attempt| attempt.score).collect();
        println!("{name} scored {scores:?}");
        if let Some(best) = attempts.iter().max_by_key(|attempt| attempt.score) {
            let (moves, rests) = (best.moves.len(), best.rests.len());
            println!("  Moves: {moves}. Rests: {rests}. {}", describe(&route, &best.ending)?);
        }
    }

    for reach in &report.unfair_reaches {
        let (stuck, longer) = (&names[reach.body], &names[reach.passed_with_lengths_of]);
        println!(
            "Unfair reach after hold {}: {stuck} passes with the limbs of {longer}",
            reach.score
        );
        println!("  {}", describe(&route, &reach.ending)?);
    }

    for rest in &report.unintended_rests {
        println!("Unintended rest {}", rest_text(rest));
    }

    let found = suggest(&route, &bodies, &Options::with_defaults(), &Limits::with_defaults())?;
    for change in &found.changes {
        println!("Suggested for {}:", names[change.body]);
        println!("  {}", describe_change(&route, change)?);
    }

    for rest in &found.new_rests {
        println!("New unintended rest {}", rest_text(rest));
    }

    for left in &found.reaches_left {
        println!("Unfair reach left after hold {}: {}", left.reach.score, names[left.reach.body]);
        println!("  {}", describe_reason(left.reason)?);
    }

    Ok(())
}

fn rest_text(rest: &UnintendedRest) -> String {
    // The sample's handholds are listed in the order of their numbers.
    let (first, second) = (rest.holds.0 + 1, rest.holds.1 + 1);
    format!("on holds {first} and {second}, used by {} of the field", rest.bodies.len())
}
