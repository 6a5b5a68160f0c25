# Notes

## Open questions about the spec
None.

## What must always hold
1. A climber never uses a hold that's beyond their reach, or outside its pulling direction.
2. Only one limb moves at a time.
3. The score is the highest numbered hold that the climber really controlled.
4. A failed attempt is never presented as proof that the route is impossible, nor "nothing tried worked" as proof that there's no cure.
5. In every pose, the listed loads carry the whole weight, off the wall as well as along it. Nobody hangs on with more grip than they have left, or falls with strength to spare.
6. The same route, body and seed give the same attempts, whoever else is climbing, and wherever on the wall the route is drawn.
7. What a stuck climber says of a hold is true from where they stopped, for a hand that can let go, in a pose that they can hold when fresh. If it's "in reach", such a hand can touch it. If it's N mm out of reach, such a hand can touch a point N mm nearer, and none much farther out. N is never more than 50 mm over what hips placed every 10 mm allow. If they passed up a nearer stance, they say so.
8. Getting nearer to a hold that they can't take never costs a climber a number, or a fall.
9. The unfair reaches are exactly those that README.md's definition gives, falls included. A fall is called hurried exactly when the same attempt scores more with the longest time limit, and a hurried fall is never an unfair reach.
10. Every suggestion is true. A setter who makes the changes in order, and compares after each, gets the scores that it gave, its body gets higher, and nobody is harmed.
11. The changed route differs from the setter's only by the listed changes. Each keeps the setter's limits and the 100 mm gap, and goes exactly on its trial's place, or with a grid, exactly on a hole.

## Other rules
### Holds and poses
- A hold is controlled once a hand is on it, the climber settles with both hands sharing the load, and neither hand opens. A touch or a foot scores nothing, and there are no "plus" scores.
- One hand on the highest number is a top, and ends the attempt. Numbers may skip or repeat.
- A foot may use any hold, or hang free. In a pose, it's never nearer the hips than 30% of the leg's length.
- A pull spreads at most 90 degrees to each side, and a force at exactly a right angle to it isn't allowed.
- The hips are placed on a 10 mm lattice through each working hand's hold. A pose is the easiest on every fifth row and column of it, or if those have none, the easiest on the whole lattice.
- A foot's part of the pull off the wall leaves it less to push with.

### Attempts
- Less skill means misjudging holds and gripping too hard. Every body has the same luck on its nth attempt.
- A hand's move takes 3.6 s, a foot's 1.5 s, and getting onto the start 2 s. A move that a fall or the clock cuts short isn't listed, and doesn't score.
- A forearm drains above 15% strain and recovers below it. An empty one has 15% of its strength.
- A climber will go one move out of their way for a rest.
- Of first parts of a way that score alike, a climber is paced for the longest. Past that part, a rest has to leave time for all the moves that remain. A way that would only run out of time isn't paced.
- A stuck climber keeps a hand on their best number, or goes on from it over unnumbered holds. Each such stance is tried only by the one way that they found to it. Its nearness goes by the reasons in README.md's table, nearest first, and then by the distance. One that was passed up is only mentioned if it's strictly nearer.
- A hurried fall hides no other best attempt. If one fell unhurried or found no move, that can still be an unfair reach.

### Suggestions
- A fall while getting onto the start is a reach "at the start", even when falls are treated.
- A hold that a foot starts on is a starting hold too.
- A move's trials are whole steps of 20 mm, so a farthest move of 50 tries 20 and 40. Rounding may take a hold under half a millimeter past the farthest move.
- With a grid, a trial's place is rounded to whole millimeters before its hole is found. The move's length, the gap and the range are then judged at the hole alone, so a place that would be skipped without a grid is tried if its hole is allowed. The hole may be off the line to the anchor, past the anchor, or farther from it than the hold was.
- A trial only has to raise its body above its present score. The highest score that it has had only measures harm, and the slack is a difference of scores, not a count of holds.
- In choosing among trials, every body with an unfair reach at that score counts, even one whose own reach is skipped.
- Once the most changes are made, even if that's 0, a reach that could have been treated is left because the changes ran out, without being tried.
