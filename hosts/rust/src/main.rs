//! Sends a field of climbers up the sample route, and prints how each attempt went.
use forerun::{sample_field, sample_route};
use stet_climbers::{climb, Options};

fn main() -> Result<(), Box<dyn std::error::Error>> {
    let route = sample_route();
    for (name, body) in sample_field()? {
        println!("{name}");
        for attempt in climb(&route, &body, &Options::with_defaults())? {
            println!(
                "  hold {:2} in {:2} moves: {:?}",
                attempt.score,
                attempt.moves.len(),
                attempt.ending
            );
        }
    }

    Ok(())
}
