# Climbers of Different Reach

A library for route setters' tools, called from Rust. It sends simple climbers of different builds up a set of holds, one limb at a time, shifting their hips, sharing their weight and tiring their forearms. You get every attempt's moves, rests, score and the reason that it ended, along with the reaches that shut out the short and the rests that you didn't plan.

## Using it
Build the crate, and run the sample caller, which tries six climbers on a 12 m lead route:

    stet build --lib rust climbers.stet -o dist/rust
    cargo run --manifest-path hosts/rust/Cargo.toml

In your own program, depend on `stet_climbers = { path = "dist/rust" }`:

```rust
use stet_climbers::*;

fn main() -> Result<(), Box<dyn std::error::Error>> {
    // Millimeters, with y up. These holds take a pull within 60 degrees of straight down.
    let pull = Pull { toward: 0, spread: 60 };
    let hold = |x, y, role| Hold::with_defaults(Point { x, y }, role, pull, 80);
    let route = Route {
        holds: vec![
            hold(-200, 300, Role::Foothold),
            hold(200, 300, Role::Foothold),
            hold(0, 1500, Role::Numbered(1)),
            hold(100, 2350, Role::Numbered(2)),
        ],
        overhang: 15,
        // Holds are named by their index.
        start: Stance { left_hand: 2, right_hand: 2, left_foot: Some(0), right_foot: Some(1) },
    };

    // Height in millimeters, mass in kilograms, and one hand's grip in newtons.
    let bodies = [body_of_height(1450, 42, 400)?, body_of_height(1800, 70, 670)?];
    let report = compare(&route, &bodies, &Options::with_defaults())?;
    for attempts in &report.attempts {
        println!("Scored {}. {}", attempts[0].score, describe(&route, &attempts[0].ending)?);
    }
    println!("Unfair reaches: {}", report.unfair_reaches.len());
    Ok(())
}
```

It prints:

    Scored 1. Found no move to hold 2, which was 316 mm out of reach. This isn't proof that it can't be done.
    Scored 2. Topped.
    Unfair reaches: 1

| Function | What it returns |
|-|-|
| `climb` | One body's attempts. Each move has three poses (release, reach and settle), with the hips, each limb's load, the forearms and the time, so that an editor can animate it. |
| `compare` | Every body's attempts, the unfair reaches and the unintended rests. |
| `describe` | An attempt's ending in words. |
| `body_of_height` | A `Body` of ordinary proportions, whose fields you can then change. |

`cargo doc` gives every field's unit and range. A number out of range is refused, and a broken start or a route with no numbers fails with `BadRoute`.

A climber who finds no move is given one of four reasons, from the stance where they stopped. It's judged only for a hand that can let go, and only from poses that the body, when fresh, can hold with that hand off.

| Reason | What it means |
|-|-|
| In reach but too hard | Such a hand can be put on the hold in an allowed direction, and the move still can't be finished. |
| Faced the wrong way | Such a hand can touch the hold, but never in a direction that it allows. |
| N mm out of reach | That's the least distance by which such a hand falls short. More strength may shorten it, as well as longer limbs. |
| Neither hand could let go | There's no such hand, for want of balance or of strength. |

A reach is **unfair** if a body's best attempt ended because it found no move (or no start), and it gets higher when it's given the lengths of a longer body in the field, and nothing else. A long move that a short climber can make but falls from shows only in the scores. A rest is **unintended** if neither hand is on a hold marked `is_planned_rest`.

The sample takes about a second. One body's five attempts on a crowded wall of 1,000 holds take about 3 s and 270 MB.

## The model
The wall is one flat plane at one angle, and the torso stays upright. Hands pull toward the hips and feet push from them. A limb is weaker when it's bent, on a poor hold, or loaded off the hold's best direction. The climber reads the whole route as if fresh, then climbs it and tires, and shakes out where that helps. There are no jumps, hooks, knee bars, smears or clips, and the constants are plausible guesses and not measurements. So use it to compare bodies, and don't take a failure as proof that a person would fail.

## What's proved
For every attempt that `climb` or `compare` returns (the rules are in model/rules.stet):
- In every pose, each hold in use is within its limb's reach, and is pulled or pushed in a direction that it allows. Both also hold at each whole-millimeter point of the hips' straight shift between poses (proved.stet). The table that turns degrees into directions is only tested.
- Each move changes the hold of no limb but its own, which carries nothing as it leaves and arrives. Each move or rest begins on the holds where the last move ended.
- No pose asks more of a hand than its forearm has left, going by the strain and pump that the attempt reports.
- The score is the highest number that a hand was on, at the start or once a move had settled. An attempt is called a top only if no hold has a higher number.

Also, `describe` ends everything but a top by saying that it isn't proof, and a harder grip never leaves a forearm fresher.

## What's only tested
The proofs don't say that a climber gets anywhere, or that a call never panics. These are tested:
- That the search finds tops.
- That a stuck climber's reason is true, and its distance right to 3 mm with the hips on their 50 mm grid. model/impasse.tests checks this on drawn routes, by offering them trial holds.
- That a stuck climber stops at the nearest stance that their best number leads to. If the ending says "stopped looking", it's only the nearest that they considered.
- That the loads carry the weight (to within 4%), how hard each hold is, and how fast forearms drain and recover.
- Rests, the time limit, room on holds, the unfair reaches and the unintended rests.
- That a seed repeats its attempts, whoever else is in the field.

test/hosts.sh runs the Rust tests. They include a referee with its own geometry, which judges attempts on random, crowded and extreme routes.
