// The rules that every attempt keeps, stated apart from the code that follows them. The only code
// that they call is the table of directions.

import ./attempt { Attempt, Ending, Fall, Move, Phase, Rest }
import ./body { Body, Limb }
import ./load_rules { is_borne }
import ./posture { Pose }
import ./route { Route, Stance }
import ./wall { Hold, Point, Pull }

pub spec fn is_within(x: Int, y: Int, length: Int) -> Bool { x * x + y * y <= length * length }

// Whether a force in the direction (x, y) is on the hold's open side, and between its two edges.
pub spec fn is_allowed(pull: Pull, x: Int, y: Int) -> Bool {
  middle = wall.direction(pull.toward)
  first = wall.direction(pull.toward - pull.spread)
  last = wall.direction(pull.toward + pull.spread)
  middle.x * x + middle.y * y > 0
    and first.x * y - first.y * x >= 0
    and x * last.y - y * last.x >= 0
}

// The hold is in the limb's reach, is loaded in a direction that it allows, and isn't a foothold
// under a hand.
pub spec fn may_use(build: Body, limb: Limb, hips: Point, hold: Hold) -> Bool {
  x = hold.at.x - hips.x
  y = hold.at.y - hips.y
  match limb {
    :left_hand => is_within(x + build.shoulder, y - build.torso, build.arm)
      and is_allowed(hold.pull, -x, -y)
      and hold.role != :foothold
    :right_hand => is_within(x - build.shoulder, y - build.torso, build.arm)
      and is_allowed(hold.pull, -x, -y)
      and hold.role != :foothold
    :left_foot | :right_foot => is_within(x, y, build.leg) and is_allowed(hold.pull, x, y)
  }
}

pub spec fn may_be_on(course: Route, build: Body, limb: Limb, hips: Point, hold: Size?) -> Bool {
  index = hold else return true
  index < course.holds.size and may_use(build, limb, hips, course.holds[index])
}

spec fn one_if(condition: Bool) -> Int {
  if condition { 1 } else { 0 }
}

spec fn limbs_on(stance: Stance, index: Int) -> Int {
  one_if(stance.left_hand == index)
    + one_if(stance.right_hand == index)
    + one_if(stance.left_foot is some(left) and left == index)
    + one_if(stance.right_foot is some(right) and right == index)
}

// No hold has more limbs on it than it has room for.
pub spec fn is_uncrowded(course: Route, stance: Stance) -> Bool {
  every index, hold in course.holds { limbs_on(stance, index) <= hold.room }
}

pub spec fn is_legal_pose(course: Route, build: Body, pose: Pose) -> Bool {
  is_uncrowded(course, pose.stance)
    and may_be_on(course, build, :left_hand, pose.hips, pose.stance.left_hand)
    and may_be_on(course, build, :right_hand, pose.hips, pose.stance.right_hand)
    and may_be_on(course, build, :left_foot, pose.hips, pose.stance.left_foot)
    and may_be_on(course, build, :right_foot, pose.hips, pose.stance.right_foot)
}

// A forearm loses 85% of its strength as it empties. Rounding may be in its favor by one unit.
pub spec fn has_strength_for(strain: Int, pump: Int) -> Bool {
  100 * strain + 85 * pump < 100 * 10_001
}

// The pose is legal, and both hands still have the strength for it when it ends.
pub spec fn is_held(course: Route, build: Body, phase: Phase) -> Bool {
  is_legal_pose(course, build, phase.pose)
    and has_strength_for(phase.pose.loads[0].strain, phase.forearms.left)
    and has_strength_for(phase.pose.loads[1].strain, phase.forearms.right)
}

pub spec fn differs_only_in(limb: Limb, before: Stance, after: Stance) -> Bool {
  (limb == :left_hand or after.left_hand == before.left_hand)
    and (limb == :right_hand or after.right_hand == before.right_hand)
    and (limb == :left_foot or after.left_foot == before.left_foot)
    and (limb == :right_foot or after.right_foot == before.right_foot)
}

pub spec fn carries_nothing(pose: Pose, limb: Limb) -> Bool {
  load = pose.loads[Int(limb)]
  load.along == 0 and load.outward == 0 and load.strain == 0
}

pub spec fn is_legal_move(course: Route, build: Body, move: Move) -> Bool {
  is_held(course, build, move.release)
    and is_held(course, build, move.reach)
    and is_held(course, build, move.settle)
    and differs_only_in(move.limb, move.release.pose.stance, move.reach.pose.stance)
    and move.settle.pose.stance == move.reach.pose.stance
    and carries_nothing(move.release.pose, move.limb)
    and carries_nothing(move.reach.pose, move.limb)
    and is_borne(course, build, move.release.pose, move.limb)
    and is_borne(course, build, move.reach.pose, move.limb)
    and is_borne(course, build, move.settle.pose, none)
}

// The left hand is free in a rest's first shake, the right in the second, and so on.
pub spec fn shaken_hand(at: Int) -> Limb {
  if at % 2 == 0 { :left_hand } else { :right_hand }
}

pub spec fn are_legal_shakes(course: Route, build: Body, stance: Stance, shakes: [Phase]) -> Bool {
  every at, shake in shakes {
    is_held(course, build, shake)
      and shake.pose.stance == stance
      and is_borne(course, build, shake.pose, shaken_hand(at))
  }
}

// Where the limbs are once `count` of the moves have been made.
pub spec fn stance_after(course: Route, moves: [Move], count: Int) -> Stance {
  if 1 <= count <= moves.size { moves[count - 1].settle.pose.stance } else { course.start }
}

// Each move is legal, and begins where the one before it ended.
pub spec fn are_legal_moves(course: Route, build: Body, moves: [Move]) -> Bool {
  every at in 0..moves.size {
    is_legal_move(course, build, moves[at])
      and moves[at].release.pose.stance == stance_after(course, moves, at)
  }
}

// Each rest is taken where the moves before it left the climber.
pub spec fn are_legal_rests(course: Route, build: Body, moves: [Move], rests: [Rest]) -> Bool {
  every rest in rests {
    rest.after_moves <= moves.size
      and rest.stance == stance_after(course, moves, rest.after_moves)
      and are_legal_shakes(course, build, rest.stance, rest.shakes)
  }
}

pub spec fn number_of(hold: Hold) -> Int {
  if hold.role is :numbered(number) { number } else { 0 }
}

pub spec fn number_in_hand(course: Route, stance: Stance) -> Int {
  left = course.holds.get(stance.left_hand) else return 0
  right = course.holds.get(stance.right_hand) else return 0
  max(number_of(left), number_of(right))
}

// The highest number that a hand was on, at the start or when a move had settled.
pub spec fn highest_controlled(course: Route, moves: [Move]) -> Int {
  claim result >= 0
  claim result == 0 or any hold in course.holds { number_of(hold) == result }

  last = moves.last() else return number_in_hand(course, course.start)
  max(
    highest_controlled(course, moves[..moves.size - 1]),
    number_in_hand(course, last.settle.pose.stance),
  )
}

// No hold has a higher number than this.
pub spec fn is_top_score(course: Route, score: Int) -> Bool {
  every hold in course.holds { number_of(hold) <= score }
}

// The hand that opened was on the hold that's named, or had just been moved to it.
pub spec fn is_fall_from(stance: Stance, fall: Fall) -> Bool {
  (fall.hand == :left_hand and fall.hold == stance.left_hand)
    or (fall.hand == :right_hand and fall.hold == stance.right_hand)
    or (fall.hand is :left_hand | :right_hand
      and fall.trying is some(step)
      and step.limb == fall.hand
      and step.to == fall.hold)
}

// The ending suits a climber who never got onto the start.
pub spec fn is_ending_before_start(course: Route, ending: Ending) -> Bool {
  match ending {
    :topped | :no_move_found(_) => false
    :fell(fall) => fall.trying is none and is_fall_from(course.start, fall)
    :no_start_found | :out_of_time => true
  }
}

// The ending suits a climber whose last move left them in this stance, with this score.
pub spec fn is_ending_from(course: Route, stance: Stance, score: Int, ending: Ending) -> Bool {
  (ending == :topped) == is_top_score(course, score)
    and ending != :no_start_found
    and if ending is :fell(fall) { fall.trying is not none and is_fall_from(stance, fall) }
}

pub spec fn keeps_the_rules(course: Route, build: Body, go: Attempt) -> Bool {
  start = go.start
    else return go.moves.is_empty()
      and go.rests.is_empty()
      and go.score == 0
      and is_ending_before_start(course, go.ending)

  is_held(course, build, start)
    and is_borne(course, build, start.pose, none)
    and start.pose.stance == course.start
    and are_legal_moves(course, build, go.moves)
    and are_legal_rests(course, build, go.moves, go.rests)
    and go.score == highest_controlled(course, go.moves)
    and is_ending_from(course, stance_after(course, go.moves, go.moves.size), go.score, go.ending)
}

spec fn is_handhold(course: Route, index: Int) -> Bool {
  course.holds.get(index) is some(hold) and hold.role != :foothold
}

// The route has a top, and a start whose holds exist, suit their limbs and have room for them.
pub spec fn is_well_set(course: Route) -> Bool {
  not is_top_score(course, 0)
    and is_handhold(course, course.start.left_hand)
    and is_handhold(course, course.start.right_hand)
    and (if course.start.left_foot is some(left) { left < course.holds.size })
    and (if course.start.right_foot is some(right) { right < course.holds.size })
    and is_uncrowded(course, course.start)
}

// The highest score among these attempts, or 0 if there are none.
pub spec fn best_of(goes: [Attempt]) -> Int {
  claim every go in goes { go.score <= result }
  claim if goes.is_empty() {
    result == 0
  } else {
    any go in goes { go.score == result }
  }

  last = goes.last() else return 0
  if goes.size == 1 { last.score } else { max(best_of(goes[..goes.size - 1]), last.score) }
}
