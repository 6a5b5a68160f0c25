// The rules that tie a pose's loads to the climber's weight, and its strains to those loads and the
// holds. They're stated apart from the code that follows them, and call only the table of
// directions. The arithmetic is in floats, so the proof needs it in the same order as the code's.

import vectors { Vec2, vec2 }
import ./body { Body, Limb }
import ./posture { Load, Pose }
import ./route { Overhang, Route, Stance }
import ./wall { Hold, Point }

// A body with its hips in one place, and the hold that each limb is loading, in the order of Limb's
// cases.
pub spec data Rig { build: Body, overhang: Overhang, hips: Point, holds: [Hold?; 4] }

spec fn hypotenuse(x: Int, y: Int) -> F64 { F64(x * x + y * y).sqrt() }

pub spec fn Rig.weight(self) -> F64 { F64(@build.mass) * 9.81 }
pub spec fn Rig.sine(self) -> F64 { F64(wall.direction(@overhang).x) / 1_000_000.0 }
pub spec fn Rig.cosine(self) -> F64 { F64(-wall.direction(@overhang).y) / 1_000_000.0 }

spec fn is_hand(limb: Limb) -> Bool { limb is :left_hand | :right_hand }

// A hand pulls its hold toward the hips, and a foot pushes its hold away from them.
spec fn Rig.force_line(self, limb: Limb, hold: Hold) -> (Int, Int) {
  (x, y) = (hold.at.x - @hips.x, hold.at.y - @hips.y)
  if is_hand(limb) { (-x, -y) } else { (x, y) }
}

// The unit direction in which a limb moves the hips, or zero if it's loading nothing.
pub spec fn Rig.thrust(self, limb: Limb) -> Vec2<F64> {
  hold = @holds[Int(limb)] else return vec2(0.0, 0.0)
  (x, y) = @force_line(limb, hold)
  -vec2(F64(x), F64(y)) / hypotenuse(x, y)
}

// The newtons that a fresh limb can put on a hold. A bent arm has as little as 70% of its grip, and
// a bent leg 40% of its 2.5 body weights. The hold's quality scales that, and a force at a right
// angle to the hold's best direction halves it.
pub spec fn Rig.strength(self, limb: Limb, hold: Hold) -> F64 {
  opaque

  (x, y) = (hold.at.x - @hips.x, hold.at.y - @hips.y)
  at_best = if is_hand(limb) {
    across = if limb == :left_hand { x + @build.shoulder } else { x - @build.shoulder }
    F64(@build.grip) * (0.7 + 0.3 * (hypotenuse(across, y - @build.torso) / F64(@build.arm)))
  } else {
    @weight() * 2.5 * (0.4 + 0.6 * (hypotenuse(x, y) / F64(@build.leg)))
  }

  (best, line) = (wall.direction(hold.pull.toward), @force_line(limb, hold))
  alignment = F64(best.x * line.0 + best.y * line.1) / 1_000_000.0 / hypotenuse(line.0, line.1)
  at_best * F64(hold.quality) / 100.0 * (0.5 + 0.5 * alignment)
}

spec fn mean_height(left: Hold?, right: Hold?) -> F64? {
  first = (left else right) else return none
  F64(first.at.y + (right else first).at.y) / 2.0
}

// The fraction of the weight with which the hands together stop the body from tipping about its
// feet, or hold it in if it has none on. It's never less than a tenth.
pub spec fn Rig.steadying_share(self) -> F64 {
  opaque

  hands = mean_height(@holds[0], @holds[1]) else return 0.0
  standoff = 0.2 * F64(@build.leg)
  share = if mean_height(@holds[2], @holds[3]) is some(feet) {
    (standoff * @cosine() + (F64(@hips.y) - feet) * @sine()) / max(hands - feet, standoff)
  } else {
    @sine()
  }

  max(share, 0.1)
}

// The fraction of the weight with which a limb that's on holds the climber in to the wall. Of the
// pull off the wall that steadying leaves, a foot takes 15% times its hold's quality. The hands
// share all the rest.
pub spec fn Rig.outward_share(self, limb: Limb) -> F64 {
  remaining = max(@sine() - @steadying_share(), 0.0)
  left = remaining * (0.15 * F64(@holds[2]?.quality else 0) / 100.0)
  right = remaining * (0.15 * F64(@holds[3]?.quality else 0) / 100.0)
  hands = if @holds[0] is none or @holds[1] is none { 1 } else { 2 }
  match limb {
    :left_foot => left
    :right_foot => right
    :left_hand | :right_hand => max(@steadying_share(), @sine() - left - right) / F64(hands)
  }
}

// Each limb's thrust, times its share of the weight, adds up to the weight to within 4%.
pub spec fn are_balanced(thrusts: [Vec2<F64>; 4], shares: [F64; 4]) -> Bool {
  lift = vec2(0.0, 0.0)
    + thrusts[0] * shares[0]
    + thrusts[1] * shares[1]
    + thrusts[2] * shares[2]
    + thrusts[3] * shares[3]
  (vec2(0.0, 1.0) - lift).length() <= 0.04
}

spec fn rounds_to(amount: F64, whole: Int) -> Bool { amount.round().to_int() == whole }

// The load is this share of the weight that acts along the wall, and its strain is its whole force
// over the limb's strength on this hold.
pub spec fn Rig.is_load_of(self, limb: Limb, share: F64, load: Load) -> Bool {
  hold = @holds[Int(limb)] else return load.along == 0 and load.outward == 0 and load.strain == 0
  along = share * @weight() * @cosine()
  outward = @weight() * @outward_share(limb)
  strain = (along * along + outward * outward).sqrt() / @strength(limb, hold) * 10_000.0
  rounds_to(along, load.along)
    and rounds_to(outward, load.outward)
    and rounds_to(strain, load.strain)
}

pub spec fn Rig.is_shared_as(self, shares: [F64; 4], loads: [Load; 4]) -> Bool {
  are_balanced(
    [@thrust(:left_hand), @thrust(:right_hand), @thrust(:left_foot), @thrust(:right_foot)],
    shares,
  )
    and @is_load_of(:left_hand, shares[0], loads[0])
    and @is_load_of(:right_hand, shares[1], loads[1])
    and @is_load_of(:left_foot, shares[2], loads[2])
    and @is_load_of(:right_foot, shares[3], loads[3])
}

// But for rounding, these loads carry the weight.
pub spec fn Rig.is_borne_by(self, loads: [Load; 4]) -> Bool {
  opaque

  any shares: [F64; 4] { @is_shared_as(shares, loads) }
}

// The loads as they're listed hold the climber in against all of the weight that pulls off the
// wall, however they're shared. Each of the four is rounded by up to half a newton.
pub spec fn Rig.is_held_in_by(self, loads: [Load; 4]) -> Bool {
  listed = loads[0].outward + loads[1].outward + loads[2].outward + loads[3].outward
  F64(listed) >= @weight() * @sine() - 2.01
}

spec fn loaded_hold(course: Route, index: Size?, is_idle: Bool) -> Hold? {
  if index is some(at) and not is_idle { course.holds.get(at) } else { none }
}

pub spec fn loaded_holds(course: Route, stance: Stance, idle: Limb?) -> [Hold?; 4] {
  [
    loaded_hold(course, stance.left_hand, idle == :left_hand),
    loaded_hold(course, stance.right_hand, idle == :right_hand),
    loaded_hold(course, stance.left_foot, idle == :left_foot),
    loaded_hold(course, stance.right_foot, idle == :right_foot),
  ]
}

// The pose's loads and strains are true, with every limb that's on the wall at work but `idle`.
pub spec fn is_borne(course: Route, build: Body, pose: Pose, idle: Limb?) -> Bool {
  opaque

  holds = loaded_holds(course, pose.stance, idle)
  rig = Rig { build, overhang: course.overhang, hips: pose.hips, holds }
  rig.is_borne_by(pose.loads) and rig.is_held_in_by(pose.loads)
}

// Loads that follow the rule for sharing the pull off the wall do add up to it.
pub proof fn shares_hold_the_climber_in(rig: Rig, shares: [F64; 4], loads: [Load; 4]) {
  require rig.holds[0] is not none or rig.holds[1] is not none
  require rig.is_shared_as(shares, loads)
  claim rig.is_held_in_by(loads)

  spec (weight, hand) = (rig.weight(), rig.outward_share(:left_hand))
  spec (left, right) = (rig.outward_share(:left_foot), rig.outward_share(:right_foot))
  spec hands = max(rig.steadying_share(), rig.sine() - left - right)

  // The prover needs a range for each float, and these loose ones are enough.
  prove -3.0 <= rig.sine() <= 3.0
  prove 9.0 <= weight <= 9811.0
  prove 0.1 <= rig.steadying_share() <= 1e8
  prove 0.0 <= left <= 1.0 and 0.0 <= right <= 1.0
  prove 0.1 <= hands <= 1e8
  prove hands >= rig.sine() - left - right
  prove 0.0 <= hand <= 1e8

  if rig.holds[0] is not none { rounding_loses_little(weight, hand, loads[0]) }
  if rig.holds[1] is not none { rounding_loses_little(weight, hand, loads[1]) }
  prove lists_part(weight, left, loads[2]) by {
    if rig.holds[2] is not none { rounding_loses_little(weight, left, loads[2]) }
  }

  prove lists_part(weight, right, loads[3]) by {
    if rig.holds[3] is not none { rounding_loses_little(weight, right, loads[3]) }
  }

  parts_add_up(weight, rig.sine(), hands, left, right, loads)
}

// The outward load is no less than this part of the weight, but for rounding.
spec fn lists_part(weight: F64, part: F64, load: Load) -> Bool {
  F64(load.outward) >= weight * part - 0.501
}

proof fn rounding_loses_little(weight: F64, part: F64, load: Load) {
  require 9.0 <= weight <= 9811.0, 0.0 <= part <= 1e8, rounds_to(weight * part, load.outward)
  claim lists_part(weight, part, load)
}

proof fn parts_add_up(weight: F64, sine: F64, hands: F64, left: F64, right: F64, loads: [Load; 4]) {
  require 9.0 <= weight <= 9811.0, -3.0 <= sine <= 3.0, 0.0 <= left <= 1.0, 0.0 <= right <= 1.0
  require 0.1 <= hands <= 1e8, hands >= sine - left - right
  require lists_part(weight, left, loads[2]), lists_part(weight, right, loads[3])
  require lists_part(weight, hands / 1.0, loads[0])
    or lists_part(weight, hands / 1.0, loads[1])
    or (lists_part(weight, hands / 2.0, loads[0]) and lists_part(weight, hands / 2.0, loads[1]))
  claim F64(loads[0].outward + loads[1].outward + loads[2].outward + loads[3].outward)
    >= weight * sine - 2.01
}
