// The record of one climber's go on a route.

import ./body { Limb }
import ./forearms { Forearms }
import ./impasse { Impasse }
import ./posture { Pose }
import ./route { Stance, Step }
import ./rules

// A pose that the climber held to its end.
pub data Phase {
  pose: Pose,
  // The forearms at the end of it.
  forearms: Forearms,
  // Milliseconds since the attempt began.
  ends_at: Size,
}

// One limb's move. The hips go in a straight line from each pose to the next.
pub data Move {
  limb: Limb,
  // The hips have shifted so that the other limbs carry everything, and this one can leave.
  release: Phase,
  // The limb is at its new hold, but carries nothing yet.
  reach: Phase,
  // The weight is shared again. A hand's new hold is now controlled.
  settle: Phase,
}

// A pause in which the climber shakes out each hand in turn.
pub data Rest {
  // How many of the attempt's moves came before it.
  after_moves: Size,
  stance: Stance,
  // The left hand is idle in the first, the right in the second, and so on.
  shakes: List<Phase>,
  // How much pump the two forearms lost in all.
  recovered: Size,
}

pub data Fall {
  // The hand that opened, and the hold that it was on.
  hand: Limb,
  hold: Size,
  // The move that the climber was making, or none if they were still getting onto the start.
  trying: Step?,
  // Whether the same attempt scores more with the longest time limit.
  is_hurried: Bool = false,
}

// Why an attempt ended. Each case says what happened to this climber on this go, and none says that
// the route can't be climbed.
pub type Ending =
  | topped
  // No pose was found on the starting holds.
  | no_start_found
  | fell(Fall)
  | out_of_time
  | no_move_found(Impasse)

pub data Attempt {
  // The climber on the starting holds, or none if they didn't get that far.
  start: Phase?,
  // The moves that were finished, in order.
  moves: List<Move>,
  rests: List<Rest>,
  // The highest number among the holds that a hand controlled, or 0 if there were none.
  score: Int,
  ending: Ending,
}

// With no attempts, nothing is scored.
pub fn best_score(goes: [Attempt]) -> Int {
  claim result == rules.best_of(goes)

  goes.map(go => go.score).max() else 0
}

// The first attempt with the best score that ended for want of a move or a start.
pub fn best_that_found_no_way(goes: [Attempt]) -> read Attempt? {
  best = best_score(goes)
  goes.first_where(go => go.score == best and go.ending is :no_move_found(_) | :no_start_found)
}
