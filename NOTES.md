# Notes

## Open questions about the spec
The spec is a short brief, so these were decided here. The owner may want them otherwise.
- **May climbers jump?** Taken as no: every move is static. A route with a jump stops a body that can't span it, and the attempt says how far short it was.
- **What is "controlled"?** Taken as: a hand is on the hold, the climber settles with both hands sharing the load, and neither hand opens. A touch or a foot scores nothing, and there are no "plus" scores.
- **Which way does a limb pull?** Taken as the line between the hold and the hips, since the weight hangs there.
- **Which rests are unintended?** Taken as those where neither hand is on a hold that the setter marked as a rest.

## What must always hold
1. A climber never uses a hold that's beyond their reach.
2. A climber never uses a hold outside its pulling direction.
3. Only one limb moves at a time.
4. The score is the highest numbered hold that the climber really controlled.
5. A failed attempt is never presented as proof that the route is impossible.
6. The limbs carry the climber's weight, and nobody hangs on with more grip than they have left.
7. The same route, body and seed give the same attempts, whoever else is climbing.
