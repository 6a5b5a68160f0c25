# Climbers of Different Reach

This library helps a competition route setter see whether a climb shuts out the short. A Rust program gives it a route's holds and a few invented bodies. It sends each body up the route one limb at a time, shifting their hips, sharing their weight and tiring their forearms.

You get every attempt's moves, rests and score, and the reason that it ended. You also get the reaches that are unfair to short climbers, and the rests that you didn't plan. If you ask, it suggests changes that mend those reaches.

The climbers are simple, so use them to compare bodies, and don't take a failure as proof that a person would fail. [Limits to know](#limits-to-know) says where they can mislead you.

## Trying the sample
The sample sends six climbers up a 12 m lead route of 30 numbered holds. With `stet` and `cargo` installed, run these from the project's top. The first builds the library as a Rust crate, and the second takes about half a minute.

    stet build --lib rust climbers.stet -o dist/rust
    cargo run --manifest-path hosts/rust/Cargo.toml

It prints:

    elite 152 cm scored [16, 16, 16, 16, 16]
      Moves: 29. Rests: 1. Found no move to hold 17, which was 9 mm out of reach. This isn't proof that it can't be done.
    elite 170 cm scored [26, 26, 26, 26, 26]
      Moves: 58. Rests: 3. Fell when the left hand opened on hold 26. This isn't proof that it can't be done.
    elite 188 cm scored [30, 28, 28, 28, 28]
      Moves: 48. Rests: 2. Topped.
    club 152 cm scored [16, 16, 16, 16, 16]
      Moves: 34. Rests: 1. Found no move to hold 17, which was 12 mm out of reach. This isn't proof that it can't be done.
    club 170 cm scored [24, 24, 24, 23, 24]
      Moves: 50. Rests: 1. Fell when the right hand opened on hold 24. This isn't proof that it can't be done.
    club 188 cm scored [26, 26, 26, 22, 25]
      Moves: 44. Rests: 1. Fell when the right hand opened on hold 26. This isn't proof that it can't be done.
    Unfair reach after hold 16: elite 152 cm passes with the limbs of elite 170 cm
      Found no move to hold 17, which was 9 mm out of reach. This isn't proof that it can't be done.
    Unfair reach after hold 26: elite 170 cm passes with the limbs of elite 188 cm
      Fell when the left hand opened on hold 26. This isn't proof that it can't be done.
    Unfair reach after hold 16: club 152 cm passes with the limbs of elite 170 cm
      Found no move to hold 17, which was 12 mm out of reach. This isn't proof that it can't be done.
    Unfair reach after hold 24: club 170 cm passes with the limbs of elite 188 cm
      Fell when the left hand opened on hold 23. This isn't proof that it can't be done.
    Unintended rest on holds 11 and 11, used by 6 of the field
    Unintended rest on holds 16 and 16, used by 1 of the field
    Unintended rest on holds 17 and 17, used by 2 of the field
    Unintended rest on holds 17 and 18, used by 1 of the field
    Suggested for elite 152 cm:
      Move hold 17 by 60 mm, from (350, 7250) to (370, 7193), for body 0. The best scores go from [16, 26, 30, 16, 24, 26] to [26, 26, 30, 24, 25, 25].
    Unfair reach left after hold 26: elite 152 cm
      It ended in a fall, and falls weren't to be treated.
    Unfair reach left after hold 26: elite 170 cm
      It ended in a fall, and falls weren't to be treated.
    Unfair reach left after hold 24: club 152 cm
      It ended in a fall, and falls weren't to be treated.

## Reading the report
**Each body has five attempts.** An attempt's score is the highest numbered hold that a hand controlled. Under the scores is a best attempt, and how it ended. A climber may top, fall, run out of time, find no way onto the start, or find no move to the next number.

**An unfair reach** is a place where a body is stopped, but gets higher when it's given the lengths of a longer body in the field, and nothing else. Here both short climbers miss hold 17 by about a centimeter, so that's the move to look at. The other two ended in falls. A fall may only mean that height saves strength, so look at such a move before you reset it.

**An unintended rest** is a pair of holds where someone shook out, though you marked neither as `is_planned_rest`. Here the whole field rests with both hands on hold 11, which is a jug.

**A suggestion** is a change that was tested by climbing the changed route. Bodies are counted from 0, and places are in millimeters. Moving hold 17 by 60 mm takes the short climbers from 16 to 26 and 24, and costs the tall club climber a number. The last lines give the unfair reaches that are left after the change, and say why.

## Comparing bodies on your own route
Build the crate as above. Then have your program depend on `stet_climbers = { path = "dist/rust" }`, with the path as it is from your Cargo.toml, and call `compare`:

```rust
use stet_climbers::*;

fn main() -> Result<(), Box<dyn std::error::Error>> {
    // Millimeters, with y up. These holds take a pull within 60 degrees of straight down.
    let pull = Pull { toward: 0, spread: 60 };
    let hold = |x, y, role| Hold::with_defaults(Point { x, y }, role, pull, 80);
    let route = Route {
        holds: vec![
            hold(-200, 300, Role::Foothold),
            hold(200, 300, Role::Foothold),
            hold(0, 1500, Role::Numbered(1)),
            hold(100, 2350, Role::Numbered(2)),
        ],
        overhang: 15,
        // Holds are named by their index.
        start: Stance { left_hand: 2, right_hand: 2, left_foot: Some(0), right_foot: Some(1) },
    };

    // Height in millimeters, mass in kilograms, and one hand's grip in newtons.
    let bodies = [body_of_height(1450, 42, 400)?, body_of_height(1800, 70, 670)?];
    let report = compare(&route, &bodies, &Options::with_defaults())?;
    for attempts in &report.attempts {
        println!("Scored {}. {}", attempts[0].score, describe(&route, &attempts[0].ending)?);
    }
    println!("Unfair reaches: {}", report.unfair_reaches.len());
    Ok(())
}
```

It prints:

    Scored 1. Found no move to hold 2, which was 306 mm out of reach. This isn't proof that it can't be done.
    Scored 2. Topped.
    Unfair reaches: 1

A route's start gives a hold for each hand, and for each foot that's on. `Options` sets the number of attempts (5), the seed (0), the time limit (360 s), and the patience, which is how many more stances a stuck climber considers before giving up (2,000).

| Function | What it returns |
|-|-|
| `climb` | One body's attempts. Each move has three poses (release, reach and settle), with the hips, each limb's load, the forearms and the time, so that an editor can animate it. |
| `compare` | Every body's attempts, the unfair reaches and the unintended rests. |
| `describe` | An attempt's ending in words. |
| `suggest` | Changes that mend unfair reaches, each tested by climbing. |
| `describe_change`, `describe_reason` | A suggested change, or the reason that a reach was left, in words. |
| `body_of_height` | A `Body` of ordinary proportions, whose fields you can then change. |

`cargo doc` gives every field's unit and range. A number out of range is refused, and a broken start or a route with no numbers fails with `BadRoute`.

## Suggesting changes
`suggest` tries adding a foothold or moving the next hold in, and keeps a change only if it gets a stuck body higher, at little or no cost to anyone else. Add these lines to the program above, before its `Ok(())`:

```rust
let limits = Limits { locked: vec![3], ..Limits::with_defaults() };
let found = suggest(&route, &bodies, &Options::with_defaults(), &limits)?;
for change in &found.changes {
    println!("{}", describe_change(&route, change)?);
}
for left in &found.reaches_left {
    println!("Body {}: {}", left.reach.body, describe_reason(left.reason)?);
}
```

They print:

    Add a foothold at (0, 700), for body 0. The best scores go from [1, 2] to [2, 2].

You also get the changed route, its comparison, and the unintended rests whose pairs of holds weren't listed for the route as drawn.

`Limits` says what it may do:

| Limit | What it sets | Range | Default |
|-|-|-|-|
| `most_changes` | How many changes it may make | 0 to 20 | 3 |
| `farthest_move` | How far a hold may be moved, to the nearest millimeter | 0 to 1,000 mm | 300 |
| `locked` | The holds that mustn't be moved | Indexes of holds. One that doesn't exist is refused, like a number out of range. | none |
| `adds_footholds` | Whether it may add footholds | | yes |
| `treats_falls` | Whether it tries to mend a reach that ended in a fall | | no |
| `slack` | How far a change may lower someone's best score | 0 to 100 | 2 |
| `grid` | The bolt holes that a change has to go on | Any one hole, within 900,000 mm of the origin each way like a hold, and spacings of 50 to 500 mm across and up | none |

If your holds bolt into rows and columns of holes, give the wall's **grid**, by putting these lines in place of the first one above:

```rust
let grid = Grid { hole: Point { x: 0, y: 0 }, across: 125, up: 125 };
let limits = Limits { grid: Some(grid), ..Limits::with_defaults() };
```

The foothold then goes at (0, 750). The route as drawn needn't be on the grid, and a hold that isn't changed stays where it was.

## Limits to know
**The climbers are simple.**
- The wall is one flat plane at one angle, with no floor, and the torso stays upright. There are no jumps, hooks, knee bars, smears or clips. The constants are plausible guesses and not measurements.
- On a roof, a climber still balances as if their weight pulled down the wall. So they may hang from a hold that pulls down the wall, and find no start on one that pulls sideways or up it.
- Balance is judged only in poses. Between two of them, the hips may pass through a place where the limbs couldn't carry the weight, or nearer a foot than a leg can fold.

**A score depends on the way that a climber happened to find.**
- A climber takes the first good way that they find, which may not be the easiest. They sometimes fall where another sequence would have held, so a climber with more grip can fall where one with less tops.
- Every numbered hold steers the search, and there's no second search. So now and then, adding a hold changes a score lower down. On about 1 random route in 100, a hold far above the top lowers one.
- The scores are those of your options, and another seed may give others. That goes for a suggestion's scores too.

**A distance can be overstated.**
- The hips are placed every 10 mm, so a move or a pose with less leeway than that can be missed, and a distance is then overstated. On 20,000 random routes of four holds, placing them every 2 mm typically cut a distance by 4 mm. Of 8,872 distances, it cut 45 (1 in 200) by over 50 mm, and 32 of those by over 100 mm. The most was 445 mm.
- A stuck climber never goes back to a lower number. So where their best number is a dead end, a distance can be much more than it would be by a line that skips that hold.

**A finding can be slight, or missing.**
- A lucky or unlucky choice of moves can add an unfair reach or hide one. There's no margin, so a few millimeters of height can make a finding.
- A fall may only mean that height saves strength.
- A body only tries the lengths of those whose arm, leg, torso and shoulder add up to more than its own. So short arms get no finding on a body whose lengths add up to more than the others'.

**A suggestion needs a setter's eye.**
- A change can cost someone a number or even a top, within the slack.
- A suggested foothold can be under the floor, and nothing checks that the body it's for uses it.
- "Nothing tried worked" isn't proof that there's no cure. A coarse grid can miss a hole that's within your limits and would mend the reach, so it may need a longer `farthest_move`.

## What's proved
In short, it's proved that every attempt keeps the rules of reach, direction, weight and fatigue, that the findings follow from the attempts, and that each suggestion does what it says. How well a climber searches, and the reasons and distances that they give, are only tested. [The rules in detail](#the-rules-in-detail) defines the terms that are used here.

The proofs cover every call that returns. They don't say that a climber finds a way that's there, or takes the best one, or that a call ends or never panics. Every rule about a pulling direction or the wall's angle relies on a table that turns degrees into directions, and that table is only tested.

**Holds and moves,** in every attempt that `climb` or `compare` returns (model/rules.stet):
- In every pose, each hold in use is within its limb's reach, and is pulled or pushed in a direction that it allows. For a limb that stays on its hold, both are also true at each whole-millimeter point of the hips' straight shift between poses (proved.stet).
- No hand is on a foothold, and no hold has more limbs than it has room for.
- Each move changes the hold of no limb but its own, which carries nothing as it leaves and arrives. Each move or rest begins on the holds where the last move ended.
- The score is the highest number that a hand was on, at the start or once a move had settled.

**Weight and strain,** in every pose (model/load_rules.stet). The listed loads and strains are the model's, rounded to whole numbers.
- Before rounding, the limbs' loads balance the part of the weight that acts along the wall, to within 4%.
- The outward loads, as they're listed, add up to at least the part of the weight that pulls off the wall, less about 2 N for rounding.
- The hands and feet share that pull by the model's rule. The hands that are on pull equally, and together by at least a tenth of the weight.
- Each limb's strain is its force over its strength, which the model works out from the body, the bend of the limb, and the hold's quality and direction.

**Forearms and the clock** (model/timeline.stet):
- An attempt starts fresh. Each phase's pump follows from the one before it, its strain and its length, through every move and rest. The climber squeezes too hard by the same percentage throughout, which is at most the skill that they lack.
- No pose asks more of a hand than its forearm has left.
- Nobody falls with strength to spare. The move or start that they were trying asked more of the named hand than its forearm had left, at some squeeze that fits their skill and their listed pumps. That they tried it in its easiest poses is only tested. Another move might have held.
- A grip of 15% strain or more never refreshes a forearm, a harder grip never leaves it fresher, and it never recovers faster than the body's `recovery` allows.
- Each phase takes its set time, and ends within the time limit.
- A rest frees each hand in turn, and sheds what it reports, which is at least a twentieth of one forearm's capacity.

**Endings:**
- A climber who gets onto the start is said to have topped exactly when no hold has a higher number than their score.
- A fall names a hand, and the hold that it was on or was just being moved to.
- An attempt only runs out of time with less than a hand's move (3.6 s) left.
- `describe` ends everything but a top by saying that it isn't proof.
- `BadRoute` is given exactly when nothing is numbered, or the start uses a missing hold, has a hand on a foothold, or has more limbs on a hold than it has room for.

**What `compare` reports** (model/finding_rules.stet):
- Each body's attempts are those that `climb` gives it alone, so a seed repeats them whoever else is in the field.
- The unfair reaches are exactly those that their definition gives, and each names a shortest body whose lengths pass. This goes by the attempts that `climb` makes.
- The search for the lengths that pass one stuck body never tries the same lengths twice, however many bodies share them. How long a whole call takes is only tested.
- A fall that's marked as hurried is never an unfair reach. That the right falls are marked is only tested.
- The unintended rests are exactly the pairs of holds, with neither a planned rest, where someone rested. Each has all the bodies that rested there and no others, and the most that one of them shed.

**What `suggest` returns** (model/mending_rules.stet). Suggesting nothing would keep these rules too.
- If you make the changes in order, and compare after each with the same bodies and options, you get the scores that it gave, and the body that each is for gets higher.
- No change does harm, as that's defined below. A body's best score may still drop by up to the slack, even from a top.
- The changed route differs from yours only by the listed changes, and the comparison is the one that `compare` gives for it.
- There are no more changes than you allowed. Each is at least 100 mm from every other hold. A foothold is only added if you allowed that, and has the quality, room and pull given below. No hold is moved farther than your limit, to the nearest millimeter, or twice, or at all if it's locked or a starting hold.
- With a grid, every hold that's added or moved is exactly on one of its holes. Finding the hole nearest to a place is proved too, with ties settled as below (model/bolt_holes.stet). That `suggest` starts from the right place is only tested.
- It gives `BadRoute` for just the routes that `compare` does.
- The words for "nothing tried worked" end by saying that it isn't proof.

## What's only tested
- That the search finds tops and starts, even where two holds share the top number, and that less skill means a harder grip.
- That a route gives the same attempts wherever on the wall it's drawn.
- That the moves a limb can make, and the distances by which a hand falls short, are exactly those that hips placed every 10 mm allow. model/posture.tests checks this against a plain search of every place.
- That a stuck climber is told of a hold with the next number, that the reason is true, and that its distance is right to 3 mm with the hips on their 10 mm lattice. model/impasse.tests checks this by offering trial holds, on drawn routes whose numbers may skip or repeat, with ample patience and with little.
- That a stuck climber who never tires stops at the nearest stance that their best number leads to. If the ending says "stopped looking", it's only the nearest that they considered.
- That one who tires or is short of time stops at the nearest that they can get to safely by the ways that they found, or else does just what the easiest way gives. Also that they own up to a nearer stance exactly when they passed one up.
- That a ladder needs more grip as it steepens, to within 20 N, all the way to a roof.
- That a climber rests where it helps, leaves time for their moves, and wouldn't score more by planning only the first part of their way.
- That a fall is called hurried exactly when the same attempt scores more with the longest time limit.
- That in each pose a foot keeps its distance from the hips, and isn't given more load than its hold takes.
- That `describe` names the right hand, hold and reason, and that `BadRoute` names the right mistake.
- That `suggest` takes the reaches and their trials in the order below, makes the right one, and lists the right new rests and reaches left, with the right reasons and words.

The ranges of the arguments, and that the locked holds exist, are checked on every call. So is that each planned move has its poses, and the call panics if one doesn't.

## The rules in detail
NOTES.md has the few that are finer still.

### The model
Hands pull toward the hips and feet push from them. A limb is weaker when it's bent, on a poor hold, or loaded off the hold's best direction. The climber reads the whole route as if fresh, then climbs it and tires, and shakes out where that helps.

The hands pull in to the wall by what stops the body from tipping about its feet, and by at least a tenth of the weight. On an overhang, that may be less than the pull off the wall, which is the weight times the sine of the angle. **Each foot that's on takes 15% of the difference, scaled by its hold's quality, and the hands share the rest.** A foot's part is listed, and counts in its strain. So on a ladder of jugs, a 60 kg climber needs a grip of 140 N when it's vertical, 220 N at 15°, 540 N at 45° and 700 N on a roof.

### The clock
A rest has to leave time for the moves that remain. But if a climber's way would end in a fall, and leaving time for only its first part allows rests that score more, they **pace themselves** for the part that scores most, and climb on from there while they can. A fall is **hurried** if the same attempt scores more with the longest time limit, which is 86,400 s. Its ending (`is_hurried`) and its words say so.

### Where a stuck climber stops
A climber who sees no way to the top stops as near the next number as they can get without a fall and in time. They only fall or run out of time if the easiest way that they found to their best number ends so too, and then that's the way they take.

A climber who finds no move is given one of four reasons, from the stance where they stopped. It's judged only for a hand that can let go, and only from poses that the body, when fresh, can hold with that hand off.

| Reason | What it means |
|-|-|
| In reach but too hard | Such a hand can be put on the hold in an allowed direction, and the move still can't be finished. |
| Faced the wrong way | Such a hand can touch the hold, but never in a direction that it allows. |
| N mm out of reach | That's the least distance by which such a hand falls short, with the hips placed every 10 mm. More strength may shorten it, as well as longer limbs. |
| Neither hand could let go | There's no such hand, for want of balance or of strength. |

If they passed up a nearer stance, because they'd have fallen or run out of time, the ending (`passed_up`) and its words say so, and give the hold and the reason from the nearest stance that was found:

    Found no move to hold 17, which was 1028 mm out of reach. To avoid a fall, they stopped short of a nearer stance. From there, no move was found to hold 17, which was 12 mm out of reach. This isn't proof that it can't be done.

### Findings
A reach is **unfair** if a body's best attempt ended in a fall, or for want of a move or a start, and it gets higher when it's given the lengths of a longer body in the field, and nothing else. A body's length is its arm, leg, torso and shoulder added together. Running out of time doesn't count, and nor does a hurried fall. The finding carries the ending, and if best attempts ended both ways, it's the one that found no move.

A rest is **unintended** if neither hand is on a hold marked `is_planned_rest`.

### How changes are chosen
The unfair reaches are taken by lowest score, then shortest body, then field order. Those at the start are skipped, and so are falls unless they're to be treated. A reach's **anchor** is midway between the hands' holds, rounded down, where the first attempt with its score and ending stopped. Its **trials** are, in order:

1. A new foothold 1,200, 1,000, 800, 600 or 400 mm below the anchor, and at each depth 0, -200, 200, -400 or 400 mm across. It has quality 40, room for one, and a pull straight down with a spread of 70, and goes last among the holds.
2. The next hold, moved straight toward the anchor in steps of 20 mm, but never past it or the limit. That's the hold that the ending names, or after a fall, the nearest with the next number. A starting, locked or already moved hold stays put.

With a grid, each trial goes on the hole nearest to its place. Of equally near holes, that's the lowest, and then the leftmost.

A trial is skipped if that leaves it out of range, under 100 mm from another hold, or past the farthest move. No other hole is tried in its stead.

A trial **works** if it raises that body's best score and harms nobody. It's **harm** for a body's best to drop by more than the slack, or to drop at all with a best attempt that found no move or no start. A drop is measured from the highest score that the body has had, as drawn or after any change.

Of the trials that work, the first that raises the most bodies with an unfair reach at that score is made, and the search begins again on the changed route. If none works, the next reach is tried. Each reach that's left has the first reason that fits: it's at the start, it's an untreated fall, the changes ran out, or nothing tried worked.

## How long it takes
Comparing the sample's field takes about 3 s. One body's five attempts on a crowded wall of 1,000 holds take about 6 s and 110 MB. If few of them are numbered, and the climber is stuck and has to stop well short, that can be 25 s and 330 MB. It makes little difference how many holds share a number. A stuck body climbs again once for each longer set of lengths in the field, so 60 bodies of five heights take about a minute on the sample, or 3.5 times as long as they do alone.

The sample's suggestions take about 20 s, or 50 s with falls treated. With 20 changes and 1,000 mm as well, they take one to four minutes, depending on the slack. A reach has up to 75 trials, and each costs one body's attempts, and the whole field's if that body gets higher. So one reach on a crowded wall of 1,000 holds takes about three minutes and 200 MB, with two bodies and the default limits.

## Checking a change
Run `stet prove --thorough`, and then `stet test --thorough --scripts`. Together they take about six minutes.

The Stet tests of whole attempts are in climbers.tests, and the others are beside their modules in model/. The scripts in test/ run the Rust tests, which are in hosts/rust/tests:

| File | What it checks |
|-|-|
| referee.rs | It works out the loads, strains and pumps of attempts with its own geometry, on random, crowded and extreme routes. |
| reckoned_findings.rs, reckoned_suggestions.rs | They work out the unfair reaches, the unintended rests and the suggestions in a plain way, on random routes, with and without a grid. |
| sample.rs, refusals.rs, clock.rs, overhangs.rs | They check the sample's answers, the calls that are refused, hurried falls and steep walls. |
| cost_of_tied_holds.rs, cost_of_shared_lengths.rs | They check the time and memory that tied holds take, and the time that a large field does. |
| cost_of_sixty_bodies.rs | It times 60 bodies on the sample. That takes too long to run with the others, so run it with `sh slow/large_field.sh`. |
