# Reviews

## 2027-01-09, at 3a4bb0f
Places are (x, y) in millimeters, and a body is (height, mass, grip). Unless it's said otherwise, the wall is vertical, the options and limits are the defaults, and a hold has quality 80, room for two and a pull straight down with a spread of 60. **The start** is README.md's: footholds at (-200, 300) and (200, 300), and both hands on hold 1 at (0, 1500). **The pair** is its two bodies, (1450, 42, 400) and (1800, 70, 670).

### What was tried
All of it was from a Rust caller that isn't committed.
- About 7,000 random calls of `suggest`, with and without a grid, and with the extremes of angle, spread, quality, number, mass, grip, seed and time. None panicked or overloaded a limb. Those that were redrawn up to 880 m away got the same changes.
- The sample, with one of grip, height, skill, recovery, time limit, patience, angle and seed changed at a time. Also 1,700 random routes with more grip, more patience, or a lower top.
- Routes with a known way up: a traverse, a descent, a hairpin, a detour and a 35 m ladder, with and without numbers. Crowded walls of 100 to 1,000 holds, with and without ties.
- Eight threads at once, an empty field, repeated bodies and locks, and indexes and places out of range.

### One bug
**A stuck climber takes minutes when many holds share the next number.** NOTES.md allows numbers to repeat, as they do on a board with a finishing row, or a wall that's scored by zones.

Input: `compare`, with the pair, on a wall of 444 holds that overhangs by 10°.
- The hands start on two holds numbered 1, of quality 100, at (-200, 1400) and (200, 1400). The feet start on footholds at (-200, 200) and (200, 200).
- There are 240 unnumbered holds, 200 mm apart, from (-1950, 500) to (1850, 2700).
- There are 200 holds numbered 2, 200 mm apart, from (-2000, 4200) to (1800, 6000).

Right answer: both score 1, with hold 2 out of reach by 566 and 327 mm, in a few seconds. With the upper holds numbered 2 to 201 instead, row by row from the middle outward, those same scores and distances take 5.6 s and 95 MB. README.md gives 10 s a body for a stuck climber on 1,000 holds.

What it did: gave that answer in **214 s and 440 MB**.

Fewer ties cost less, but still show. With only the lowest row of 20 upper holds, it takes 28 s if they share a number, and 6 s if they don't. `suggest` pays this for each trial. On an 11 by 12 board like the one above, with a finishing row of 11 holds at y = 3850, it took 165 s, against 68 s for the same change with only the middle one.

### For the owner to decide
README.md, NOTES.md or a ticket allows each of these, so none is counted as a bug. The first matters most.

1. **More grip can turn a top into a fall, and make a fair route look unfair.** Take the start, holds 2 to 5 at (300, 1900), (0, 2500), (200, 2800) and (-200, 3300), and a foothold at (-300, 1000). The body (1700, 60, grip) tops on all five attempts with 660 to 760 N, and with 820 to 900 N. With 780 or 800 N it falls on all five and scores 2, even at skill 100. Beside (1850, 60, 800), that's reported as an unfair reach. A tenth more grip lowered the best score on 28 of 1,694 random routes, once from 10 to 3. NOTES.md says that a climber sometimes falls where another sequence would have held, and README.md now warns that the stronger can lose. Should a climber avoid a move that they'd fall from, when they have an easier way?
2. **A 3 mm difference in height can be called an unfair reach.** On the sample at skill 90, (1700, 60, 840) scores 26 and (1703, 60, 840) scores 28, so the first is listed. Yet 1740 scores 26 again, and so does 1890, though 1880 and 1900 top. Such a finding looks like any other fall. Should it need a margin?
3. **A suggested foothold can be under the floor.** Start the feet at (-400, 100) and (-200, 100), and the hands on hold 1 at (0, 1000), with hold 2 at (900, 1300). The pair get a foothold at (200, -200). The model has no floor, and no limit can say where the wall ends. Should one?
4. **A coarse grid can miss a cure that's within the limits** (the open question in NOTES.md). Take the start, hold 2 at (200, 2140), the pair, holes every 125 mm from (0, 0), no footholds and a farthest move of 150. Nothing tried works, but both top with hold 2 on the hole at (250, 2000), 149 mm away. It was rare: 2 of 443 reaches that were left had such a hole.
5. **A distance can be much overstated, with no warning in the words.** Take the start, hold 2 at (-1200, 1900), an unnumbered hold at (600, 2000), a foothold at (400, 700) and hold 3 at (600, 2800). The body (1700, 60, 600) is told that hold 3 is 672 mm out of reach, and tops once it comes down 100 mm. This is README.md's dead end.
6. **The default patience can give up on a line of jugs that leads away from the top.** On unnumbered jugs 350 mm apart, that go 8 up, 7 across and 8 down to hold 2, (1700, 60, 800) stops after two moves, "840 mm out of reach, and stopped looking". With a patience of 20,000 it tops, in the same 0.6 s.
7. **Other seeds can show a cost that a suggestion doesn't list.** The sample's move of hold 17 raised both short bodies with each of seeds 0 to 5. With seeds 1, 3 and 5 it cost body 4 or 5 a number, though it lists no drop for either.
8. **An animation can fold a leg too far.** Between poses, the hips passed nearer a foot than a leg can fold in 31 of the sample's 1,298 moves.

## 2027-01-09, a second review, at 95963e9
The terms and defaults are those of the review above, whose findings aren't repeated. A pull is given as (toward, spread).

### What was tried
All of it was from a Rust caller that isn't committed. Nothing panicked.
- 17,500 small random routes, against a scratch copy that places the hips every 10 mm instead of 50.
- 1,200 random routes, each mirrored, renumbered, listed backward, and climbed with twice the mass and grip. Renumbering and scaling changed no score, mirroring changed 1, and the order changed 3. Easing a route (wider pulls, more room, better holds or 10° less overhang) lowered up to 2% of scores, as more grip does in gap 1 above.
- Whether a suggested hold is really used by the body that it's for, in about 850 changes.
- Routes too long for the clock, long unnumbered stretches, roofs, a rest with room for one hand, and bodies of unusual proportions.
- Fields of up to 60, 0 to 500 attempts, a thread with 64 KB of stack, and 9,000 good and refused calls in a row, which leaked nothing.

### Two bugs
**1. "N mm out of reach" can be about 300 mm too much, from the very stance where the climber stopped.**

Input: `compare`, with (1490, 60, 800) and (1800, 70, 900), on a wall that overhangs by 5°.

| Hold | Place | Quality | Pull | Starts on it |
|-|-|-|-|-|
| Foothold | (-80, 390) | 50 | (30, 60) | Left foot |
| Foothold | (20, 230) | 50 | (10, 60) | Right foot |
| 1 | (150, 1550) | 40 | (40, 50) | Both hands |
| 2 | (200, 2050) | 100 | (0, 60) | |

Right answer: the first body is about 60 mm short of hold 2, the second tops, and that's an unfair reach. The scratch copy gives just that, with 58 mm. The committed library gives it too, with 88 mm, once hold 1 is 2 mm farther left. A reckoning with its own geometry agrees that nearer poses exist: with the hips at (20, 810), the weight balances exactly, the left hand's strain is 40%, and the right is 228 mm short. Rule 8 in NOTES.md says that a hand can touch "no point much farther out". Its note on the hips' grid lets a tight move be missed, but puts the error in a reach at about 50 mm.

What it did: the first body stayed on the start, with hold 2 **389 mm** out of reach. The second was 177 mm short, and **no unfair reach was listed**.

It isn't only odd pulls. Overhang by 15°, with footholds at (-470, 210) and (260, 270) of quality 50 and 90, hold 1 at (-210, 1480) of quality 70, and hold 2 at (450, 2100) of quality 100. The body (1520, 60, 800) is told 245 mm, but the same body at a height of 1500 is told 51 mm, and at 1460, 330 mm. In the scratch copy it tops in two moves, and no strain passes 54%. Of 8,496 distances on such four-hold routes, the copy cut 217 by over 100 mm. Most of those came of a missed foot move, as here, but in 11 the climber made no move in either.

**2. A large field takes minutes when many bodies share their lengths.** This is the lesser, since SPEC.md speaks of "several" bodies. But nothing limits the field, and a setter may well cross heights with strengths.

Input: `compare`, on the sample route with every hold above y = 6600 raised by 500 mm. The 60 bodies are every mix of five heights and masses (1520 and 46, 1610 and 53, 1700 and 60, 1790 and 67, 1880 and 74), a grip of 10, 11, 12 or 14 N a kilogram, and a skill of 60, 75 or 90.

Right answer: two unfair reaches, in about half a minute. Working out README.md's definition with calls of `climb` gave the same attempts and reaches in 30 s.

What it did: gave that answer in **237 s**. On the sample route as drawn, it took 75 s against 19 s.

### For the owner to decide
README.md or NOTES.md allows each of these, so none is counted as a bug. The first matters most.

1. **A shortage of time can show up as a fall, and as an unfair reach.** A climber only rests if there's time left for their whole plan, so on a long route they skip rests and fall early. Overhang by 15°, and take the start, then holds 2 to 70 every 300 mm from y = 1800, at x = -200 and 200 in turn. They have quality 50, but every tenth number has 100. The body (1520, 46, 560) rests once and falls at hold 43, with over two minutes left. Beside (1700, 60, 730), that's an unfair reach, though "running out of time doesn't count". It gets to 58 if the route ends at 60, and tops all 70 in 600 s. It hides rests too: with 150 s, the sample lists one unintended rest instead of four. Should a climber who can't finish in time still rest, or the ending mention the clock?
2. **A tired climber is told of a distance, and not that they were tired.** Give the sample's jug, hold 11, room for one. The 152 cm club climber then hears that hold 17 is 183 mm out of reach on three attempts, and 1,046 mm on another. It's 36 mm if they never tire. They stopped short to avoid a fall, as README.md says, but nothing in the ending shows it. Should it?
3. **Short arms can be shut out with no finding,** if the body's lengths add up to more. Start with both hands on hold 1 at (0, 1500) and the feet off, and put hold 2 at (850, 1500), both of quality 100. Take two bodies of 60 kg and 800 N, with a torso of 493 and a shoulder of 170. The one with an arm of 720 and a leg of 830 tops. The one with 630 and 930 is 51 mm short, and no reach is listed. Should a body count as longer if any one limb is?
4. **On a roof, the climber still has to balance as if the weight pulled down the wall.** At 90°, none of it does. Yet (1700, 60, 2000), with both hands on a hold of quality 100 and the feet off, finds no start if the pull is (90, 60) or (180, 60), and does with (0, 60). It's the same on a slab of -80°. README.md's model doesn't mention this.
5. **A suggested foothold may be one that its body never stands on.** Overhang by 15°, and take the start, holds 2 to 4 at (-200, 1700), (0, 2200) and (-400, 2600), and footholds at (-300, 700), (400, 600) and (-400, 1400). With falls treated, (1450, 42, 550) beside (1800, 70, 900) gets a foothold at (-100, 750), and tops five times without using it. That was 1 change in 325 with falls treated, and none of 287 without.
