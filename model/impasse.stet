// Explains why a climber found no move to the next hold.

import ./body { Limb }
import ./footing { Footing }
import ./posture { Climber }
import ./route { Stance }

// What kept a hand from a hold. It's judged only for a hand that can let go, and only from poses
// that the body can hold, when fresh, with that hand off.
pub type Obstacle =
  // Neither hand could come off, for want of balance or strength.
  | cannot_let_go
  // The least distance by which such a hand falls short, in millimeters.
  | out_of_reach(Size)
  // Such a hand could touch it, but never pull in a direction that it allows.
  | wrong_direction
  // Such a hand could be put on it in an allowed direction, but the move couldn't be finished.
  | too_hard

// Where a search for a move ended. It's about one body's static moves, and another sequence, a jump
// or a technique that isn't modeled may still work.
pub data Impasse {
  // A hold with the next number.
  next: Size,
  // What was in the way, from the stance where the attempt ended.
  obstacle: Obstacle,
  // Whether there were stances left to consider, so that more patience might find a move.
  is_cut_short: Bool,
  // The nearest stance that was found, if that's nearer than where the attempt ended.
  passed_up: NearerStance? = none,
}

// A stance that a stuck climber stopped short of.
pub data NearerStance {
  // A hold with the next number, and what would have been in the way from there.
  next: Size,
  obstacle: Obstacle,
  // How the way there would have ended.
  risk: Risk,
}

pub type Risk = fall | out_of_time

// The impasse of a climber who stopped with this miss. `nearest_unsafe` is from the nearest stance
// that they couldn't get to safely. One that's only as near isn't worth a mention.
pub fn Impasse.new(miss: Miss, is_cut_short: Bool, nearest_unsafe: (Miss, Risk)?) -> Impasse {
  passed_up: NearerStance? = match nearest_unsafe {
    some((Miss { next, obstacle }, risk))
      if obstacle.remoteness() < miss.obstacle.remoteness() => NearerStance { next, obstacle, risk }
    else => none
  }

  Impasse { next: miss.next, obstacle: miss.obstacle, is_cut_short, passed_up }
}

// Orders obstacles so that the nearest miss is the least.
pub fn Obstacle.remoteness(self) -> (Int, Int) {
  match self {
    :too_hard => (0, 0)
    :wrong_direction => (1, 0)
    :out_of_reach(shortfall) => (2, shortfall)
    :cannot_let_go => (3, 0)
  }
}

// A hold, and what keeps a hand from it. The library works with these, and only `Impasse.new`
// spells one out in the fields that callers see.
pub data Miss { next: Size, obstacle: Obstacle }

// Orders misses so that the nearest is the least, and of those that are alike, the first hold's.
pub fn Miss.rank(self) -> ((Int, Int), Int) { (@obstacle.remoteness(), @next) }

// The hand's nearest miss among `targets`, given that it can let go and no move to one was found.
pub fn nearest_miss(climber: Climber, stance: Stance, hand: Limb, targets: [Size]) -> Miss {
  var poses = Footing(climber, stance, hand) else panic("the hand can let go")
  (shortfall, nearest) = poses.nearest_holds(targets)
  if shortfall > 0 {
    return Miss { next: nearest[0], obstacle: :out_of_reach(shortfall) }
  }

  for next in nearest {
    if poses.easiest(next) is not none { return Miss { next, obstacle: :too_hard } }
  }

  Miss { next: nearest[0], obstacle: :wrong_direction }
}
