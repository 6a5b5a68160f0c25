# Notes

## Open questions about the spec
None.

## What must always hold
1. A climber never uses a hold that's beyond their reach.
2. A climber never uses a hold outside its pulling direction.
3. Only one limb moves at a time.
4. The score is the highest numbered hold that the climber really controlled.
5. A failed attempt is never presented as proof that the route is impossible.
6. In every pose, the listed loads carry the whole weight, off the wall as well as along it. Nobody hangs on with more grip than they have left, or falls with strength to spare.
7. The same route, body and seed give the same attempts, whoever else is climbing, and wherever on the wall the route is drawn.
8. If a hold is said to be N mm out of reach, then from where the climber stopped, a hand can touch a point N mm nearer, in a pose that they can hold when fresh, and no point much farther out. N is never more than 50 mm over what hips placed every 10 mm allow. If the climber passed up a nearer stance, they say so.
9. A hold is never called "in reach" unless a hand that can let go can touch it from such a pose.
10. Getting nearer to a hold that they can't take never costs a climber a number, or a fall.
11. The unfair reaches are exactly those that README.md's definition gives, falls included. A fall is called hurried exactly when the same attempt scores more with the longest time limit, and a hurried fall is never an unfair reach.
12. Every suggestion is true. A setter who makes the changes in order, and compares after each, gets the scores that it gave, its body gets higher, and nobody is harmed.
13. The changed route differs from the setter's only by the listed changes, and they keep the setter's limits and the 100 mm gap.
14. "Nothing tried worked" is never presented as proof that there's no cure.
15. With a grid, every hold that's added or moved is exactly on one of its holes. Any other hold stays exactly where it was drawn, on a hole or not.
16. Without a grid, a change goes exactly on its trial's place.

## Other rules
- Every move is static, with no jumps. A route with a jump stops a body that can't span it, and the attempt says how far short it was.
- A hold is controlled once a hand is on it, the climber settles with both hands sharing the load, and neither hand opens. A touch or a foot scores nothing, and there are no "plus" scores.
- A limb's force runs along the line between its hold and the hips.
- A rest is unintended if neither hand is on a hold that the setter marked as a rest.
- The setter gives the starting holds for all four limbs, and may leave a foot off. There's no floor.
- A foot may use any hold, or hang free. In a pose, it's never nearer the hips than 30% of the leg's length.
- A pull spreads at most 90 degrees to each side, and a force at exactly a right angle to it isn't allowed.
- The hips are placed on a 10 mm grid through each working hand's hold. A pose is the easiest on every fifth row and column of it, or if those have none, the easiest on the whole grid.
- Hands that are on share the pull toward the wall equally, and together it's never under a tenth of the weight.
- A foot's part of the pull off the wall leaves it less to push with, so that it never overloads its hold.
- A hand's move takes 3.6 s, a foot's 1.5 s, and getting onto the start 2 s. A move that a fall or the clock cuts short isn't listed, and doesn't score.
- A forearm drains above 15% strain and recovers below it. An empty one has 15% of its strength.
- One hand on the highest number is a top, and ends the attempt. Numbers may skip or repeat.
- A climber takes the first good way that they find, which may not be the easiest. So they sometimes fall where another sequence would have held.
- A climber who finds no way to the top stops at the stance nearest the next number that they can get to without a fall and in time. The reason and the distance are judged from there. Nearness goes by the reasons in README.md's table, nearest first, and then by the distance. Each stance is tried only by the one way that they found to it.
- A stance that was passed up is only mentioned if it's strictly nearer. It's the nearest that was found, and the ending says whether the way there would have ended in a fall or out of time.
- If they can't get safely to any stance on their best number, they take the easiest way that they found to it, and its fall or the clock ends the attempt. They don't search a second time.
- A stuck climber doesn't go back to a lower number to get nearer the next one. They keep a hand on their best number, or go on from it over unnumbered holds.
- Balance is judged only in poses, and not while the hips shift between them.
- A rest is taken only if it sheds a twentieth of one forearm's capacity in all, and leaves time for the planned moves, or for the part that the climber is paced for. A climber will go one move out of their way for it.
- Of first parts of a way that score alike, a climber is paced for the longest. Past that part, a rest has to leave time for all the moves that remain. A way that would only run out of time isn't paced.
- A hurried fall hides no other best attempt. If one fell unhurried or found no move, that can still be an unfair reach.
- Less skill means misjudging holds and gripping too hard. Every body has the same luck on its nth attempt, and starts it fresh.
- A fall while getting onto the start is a reach "at the start", even when falls are treated.
- In choosing among trials, every body with an unfair reach at that score counts, even one whose own reach is skipped.
- A move's trials are whole steps of 20 mm, so a farthest move of 50 tries 20 and 40. A hold that a foot starts on is a starting hold too.
- A move is measured to the nearest millimeter, so rounding may take a hold under half a millimeter past the farthest move. A step that then comes to more than the limit is skipped.
- With a grid, a trial's place is rounded to whole millimeters before its hole is found. The move's length, the gap and the range are then judged at the hole alone, so a place that would be skipped without a grid is tried if its hole is allowed.
- If the hole nearest a trial's place is past the farthest move, under 100 mm from another hold, or out of range, the trial is skipped, and no other hole is tried in its stead. So a coarse grid can leave a reach that a farther hole would have mended.
- A hole needn't be on the line to the anchor. It may be past the anchor, or farther from it than the hold was.
- A trial only has to raise its body above its present score. The highest score that it has had only measures harm.
- The slack is a difference of scores, and not a count of holds.
- Once the most changes are made, even if that's 0, a reach that could have been treated is left because the changes ran out, without being tried.
