# Reviews

## 2027-01-09, at 3a4bb0f
Places are (x, y) in millimeters, and a body is (height, mass, grip). Unless it's said otherwise, the wall is vertical, the options and limits are the defaults, and a hold has quality 80, room for two and a pull straight down with a spread of 60. **The start** is README.md's: footholds at (-200, 300) and (200, 300), and both hands on hold 1 at (0, 1500). **The pair** is its two bodies, (1450, 42, 400) and (1800, 70, 670).

### What was tried
All of it was from a Rust caller that isn't committed.
- About 7,000 random calls of `suggest`, with and without a grid, and with the extremes of angle, spread, quality, number, mass, grip, seed and time. None panicked or overloaded a limb. Those that were redrawn up to 880 m away got the same changes.
- The sample, with one of grip, height, skill, recovery, time limit, patience, angle and seed changed at a time. Also 1,700 random routes with more grip, more patience, or a lower top.
- Routes with a known way up: a traverse, a descent, a hairpin, a detour and a 35 m ladder, with and without numbers. Crowded walls of 100 to 1,000 holds, with and without ties.
- Eight threads at once, an empty field, repeated bodies and locks, and indexes and places out of range.

### One bug
**A stuck climber takes minutes when many holds share the next number.** NOTES.md allows numbers to repeat, as they do on a board with a finishing row, or a wall that's scored by zones.

Input: `compare`, with the pair, on a wall of 444 holds that overhangs by 10°.
- The hands start on two holds numbered 1, of quality 100, at (-200, 1400) and (200, 1400). The feet start on footholds at (-200, 200) and (200, 200).
- There are 240 unnumbered holds, 200 mm apart, from (-1950, 500) to (1850, 2700).
- There are 200 holds numbered 2, 200 mm apart, from (-2000, 4200) to (1800, 6000).

Right answer: both score 1, with hold 2 out of reach by 566 and 327 mm, in a few seconds. With the upper holds numbered 2 to 201 instead, row by row from the middle outward, those same scores and distances take 5.6 s and 95 MB. README.md gives 10 s a body for a stuck climber on 1,000 holds.

What it did: gave that answer in **214 s and 440 MB**.

Fewer ties cost less, but still show. With only the lowest row of 20 upper holds, it takes 28 s if they share a number, and 6 s if they don't. `suggest` pays this for each trial. On an 11 by 12 board like the one above, with a finishing row of 11 holds at y = 3850, it took 165 s, against 68 s for the same change with only the middle one.

### For the owner to decide
README.md, NOTES.md or a ticket allows each of these, so none is counted as a bug. The first matters most.

1. **More grip can turn a top into a fall, and make a fair route look unfair.** Take the start, holds 2 to 5 at (300, 1900), (0, 2500), (200, 2800) and (-200, 3300), and a foothold at (-300, 1000). The body (1700, 60, grip) tops on all five attempts with 660 to 760 N, and with 820 to 900 N. With 780 or 800 N it falls on all five and scores 2, even at skill 100. Beside (1850, 60, 800), that's reported as an unfair reach. A tenth more grip lowered the best score on 28 of 1,694 random routes, once from 10 to 3. NOTES.md says that a climber sometimes falls where another sequence would have held, and README.md now warns that the stronger can lose. Should a climber avoid a move that they'd fall from, when they have an easier way?
2. **A 3 mm difference in height can be called an unfair reach.** On the sample at skill 90, (1700, 60, 840) scores 26 and (1703, 60, 840) scores 28, so the first is listed. Yet 1740 scores 26 again, and so does 1890, though 1880 and 1900 top. Such a finding looks like any other fall. Should it need a margin?
3. **A suggested foothold can be under the floor.** Start the feet at (-400, 100) and (-200, 100), and the hands on hold 1 at (0, 1000), with hold 2 at (900, 1300). The pair get a foothold at (200, -200). The model has no floor, and no limit can say where the wall ends. Should one?
4. **A coarse grid can miss a cure that's within the limits** (the open question in NOTES.md). Take the start, hold 2 at (200, 2140), the pair, holes every 125 mm from (0, 0), no footholds and a farthest move of 150. Nothing tried works, but both top with hold 2 on the hole at (250, 2000), 149 mm away. It was rare: 2 of 443 reaches that were left had such a hole.
5. **A distance can be much overstated, with no warning in the words.** Take the start, hold 2 at (-1200, 1900), an unnumbered hold at (600, 2000), a foothold at (400, 700) and hold 3 at (600, 2800). The body (1700, 60, 600) is told that hold 3 is 672 mm out of reach, and tops once it comes down 100 mm. This is README.md's dead end.
6. **The default patience can give up on a line of jugs that leads away from the top.** On unnumbered jugs 350 mm apart, that go 8 up, 7 across and 8 down to hold 2, (1700, 60, 800) stops after two moves, "840 mm out of reach, and stopped looking". With a patience of 20,000 it tops, in the same 0.6 s.
7. **Other seeds can show a cost that a suggestion doesn't list.** The sample's move of hold 17 raised both short bodies with each of seeds 0 to 5. With seeds 1, 3 and 5 it cost body 4 or 5 a number, though it lists no drop for either.
8. **An animation can fold a leg too far.** Between poses, the hips passed nearer a foot than a leg can fold in 31 of the sample's 1,298 moves.
