# Notes

## Open questions about the spec
- **On an overhang, may the feet hold the climber in to the wall for nothing?** Taken as yes, as it has been from the start. The hands only stop the body from tipping, and the rest of the pull off the wall is in no limb's load or strain. On a roof, a 589 N climber on four holds has loads of just 190 N in all, so rule 6 is only met in full along the wall. Giving that pull to the hands would make every overhang harder, and change the scores and distances on it.
- **May a stuck climber go back to a lower number, to get nearer the next one?** Taken as no. They keep a hand on their best number, or go on from it over unnumbered holds. So where that number is a dead end, a line that skips it may come nearer than the distance that's reported.

## What must always hold
1. A climber never uses a hold that's beyond their reach.
2. A climber never uses a hold outside its pulling direction.
3. Only one limb moves at a time.
4. The score is the highest numbered hold that the climber really controlled.
5. A failed attempt is never presented as proof that the route is impossible.
6. The limbs carry the climber's weight, and nobody hangs on with more grip than they have left.
7. The same route, body and seed give the same attempts, whoever else is climbing, and wherever on the wall the route is drawn.
8. If a hold is said to be N mm out of reach, then from where the climber stopped, a hand can touch a point N mm nearer, in a pose that they can hold when fresh, and no point much farther out.
9. A hold is never called "in reach" unless a hand that can let go can touch it from such a pose.

## Other rules
- Every move is static, with no jumps. A route with a jump stops a body that can't span it, and the attempt says how far short it was.
- A hold is controlled once a hand is on it, the climber settles with both hands sharing the load, and neither hand opens. A touch or a foot scores nothing, and there are no "plus" scores.
- A limb's force runs along the line between its hold and the hips.
- A rest is unintended if neither hand is on a hold that the setter marked as a rest.
- The setter gives the starting holds for all four limbs, and may leave a foot off. There's no floor.
- A foot may use any hold, or hang free. It can't come nearer the hips than 30% of the leg's length.
- A pull spreads at most 90 degrees to each side, and a force at exactly a right angle to it isn't allowed.
- The hips are placed on a 50 mm grid through each working hand's hold, so a reach can be misjudged by about that much. Balance is checked in each pose, and not between them.
- Hands that are on share the pull toward the wall equally, and together it's never under a tenth of the weight.
- A hand's move takes 3.6 s, a foot's 1.5 s, and getting onto the start 2 s. A move that a fall or the clock cuts short isn't listed, and doesn't score.
- A forearm drains above 15% strain and recovers below it. An empty one has 15% of its strength.
- One hand on the highest number is a top, and ends the attempt. Numbers may skip or repeat.
- A climber who finds no way to the top goes to the stance that comes nearest to the next number, and stops there. Nearness goes by the reasons in README.md's table, nearest first, and then by the distance. If they fall or run out of time on the way there, that's the ending.
- A rest is taken only if it sheds a twentieth of one forearm's capacity in all, and leaves time for the planned moves. A climber will go one move out of their way for it.
- Less skill means misjudging holds and gripping too hard. Every body has the same luck on its nth attempt, and starts it fresh.
