// Places a climber's hips for a stance, and works out the load on each limb.

import vectors { vec2 }
import ./body { Body, Limb }
import ./footing { Footing }
import ./load_rules { Rig }
import ./route { Route, Stance }
import ./rules
import ./statics { Strut }
import ./wall { Hold, Point }

// Strain and pump are counted in ten-thousandths.
pub const full = 10_000

// What one limb carries.
pub data Load {
  // Newtons along the wall, on the line between the hold and the hips.
  along: Size = 0,
  // Newtons with which the limb holds the climber in to the wall.
  outward: Size = 0,
  // How much of its fresh strength the limb is using here, where 10,000 is all of it.
  strain: Size = 0,
}

// A body at one moment. `loads` is in the order of Limb's cases.
pub data Pose { stance: Stance, hips: Point, loads: [Load; 4] }

pub fn Pose.strain(self, limb: Limb) -> Size { @loads[Int(limb)].strain }

// Whether fresh forearms could hold this pose.
fn Pose.is_holdable(self) -> Bool { @strain(:left_hand) <= full and @strain(:right_hand) <= full }

// Legs tire far more slowly than forearms do.
const leg_effort = 0.1

// How much a climber dreads a grip that takes all of their strength, and so fails if they're at all
// tired.
const dread = 8.0

// How hard the pose feels. Squaring prefers two easy grips to one hard one.
pub fn Pose.effort(self) -> F64 {
  var effort = 0.0
  for limb in Limb.all {
    strain = F64(@strain(limb)) / F64(full)
    squared = strain * strain
    effort += squared * if limb.is_hand() { 1.0 + dread * squared * squared } else { leg_effort }
  }

  effort
}

// One body on one route.
pub data Climber { route: Route, body: Body }

// Returns the easiest pose in a stance. An `idle` limb is at its hold but carries nothing, as it is
// when it's about to leave or has just arrived.
pub fn Climber.easiest_pose(self, stance: Stance, idle: Limb? = none) -> Pose? {
  claim if result is some(pose) {
    pose.stance == stance and rules.is_legal_pose(@route, @body, pose)
  }

  claim if result is some(pose) and idle is some(limb) { rules.carries_nothing(pose, limb) }
  claim if result is some(pose) { load_rules.is_borne(@route, @body, pose, idle) }

  if not @route.has_room(stance) { return none }

  var poses = try Footing(self, stance, idle)
  poses.easiest(if idle is some(limb) { stance.hold(limb) } else { none })
}

// The limbs other than `idle` can use their holds in this pose, and carry the climber.
pub spec fn Climber.is_balanced(self, stance: Stance, idle: Limb?, pose: Pose) -> Bool {
  opaque

  pose.stance == stance
    and load_rules.is_borne(@route, @body, pose, idle)
    and (if idle is some(limb) { rules.carries_nothing(pose, limb) })
    and every limb: Limb {
      idle == limb or rules.may_be_on(@route, @body, limb, pose.hips, stance.hold(limb))
    }
}

// Returns the pose with the hips here, if the climber can hold it when fresh. The idle limb may be
// unable to reach its hold.
pub fn Climber.holdable_pose(self, stance: Stance, idle: Limb?, hips: Point) -> Pose? {
  claim if result is some(pose) { pose.hips == hips and @is_balanced(stance, idle, pose) }

  pose = Pose { stance, hips, loads: try @loads(@working_holds(stance, idle), hips) }
  if pose.is_holdable() { pose } else { none }
}

// The hold that each limb is loading, in the order of Limb's cases.
pub fn Climber.working_holds(self, stance: Stance, idle: Limb?) -> [Hold?; 4] {
  claim if idle is some(limb) { result[Int(limb)] is none }
  claim result == load_rules.loaded_holds(@route, stance, idle)
  claim every limb: Limb { (stance.hold(limb) else -1) < @route.holds.size }

  var working: [Hold?; 4] = [none; 4]
  for limb in Limb.all {
    if stance.hold(limb) is some(index) { working[Int(limb)] = @route.holds[index] }
  }

  if idle is some(limb) { working[Int(limb)] = none }
  working
}

const gravity = 9.81

// In newtons.
pub fn Climber.weight(self) -> F64 { F64(@body.mass) * gravity }

// The fractions of the weight that pull away from the wall, and down along it.
pub fn Climber.tilt(self) -> (F64, F64) {
  line = wall.direction(@route.overhang)
  (F64(line.x) / F64(wall.direction_length), F64(-line.y) / F64(wall.direction_length))
}

spec fn Climber.rig(self, working: [Hold?; 4], hips: Point) -> Rig {
  Rig { build: @body, overhang: @route.overhang, hips, holds: working }
}

// Returns none if a working limb can't use its hold from here, or the limbs can't balance.
fn Climber.loads(self, working: [Hold?; 4], hips: Point) -> [Load; 4]? {
  claim if result is some(found) {
    every at in 0..4 {
      if working[at] is none { found[at] == Load {} }
    }
  }

  claim if result is not none {
    every limb: Limb {
      if working[Int(limb)] is some(hold) { rules.may_use(@body, limb, hips, hold) }
    }
  }

  claim if result is some(found) { @rig(working, hips).is_borne_by(found) }
  claim if result is some(found) { @rig(working, hips).is_held_in_by(found) }

  for limb in Limb.all {
    if working[Int(limb)] is some(hold) and not @body.can_use(limb, hips, hold) { return none }
  }

  var struts = [statics.unused; 4], strengths = [0.0; 4]
  weight = @weight()
  (_, cosine) = @tilt()
  outward_shares = @outward_shares(working, hips)
  spec rig = @rig(working, hips)
  for at, limb in Limb.all {
    invariant every done: Limb {
      if Int(done) < at and working[Int(done)] is some(held) {
        identical(strengths[Int(done)], rig.strength(done, held))
          and identical(struts[Int(done)].direction, rig.thrust(done))
      } else {
        identical(struts[Int(done)].direction, vec2(0.0, 0.0))
      }
    }

    hold = working[Int(limb)] else continue
    strengths[Int(limb)] = @strength(limb, hips, hold)
    struts[Int(limb)] =
      strut(limb, hips, hold, strengths[Int(limb)] / weight, outward_shares[Int(limb)], cosine)
  }

  shares = try statics.share_weight(struts)
  var loads = [Load {}; 4]
  for at, limb in Limb.all {
    invariant every done: Limb {
      if Int(done) < at {
        rig.is_load_of(done, shares[Int(done)], loads[Int(done)])
      } else {
        loads[Int(done)] == Load {}
      }
    }

    if working[Int(limb)] is none { continue }
    along = shares[Int(limb)] * weight * cosine
    outward = weight * outward_shares[Int(limb)]
    strain = (along * along + outward * outward).sqrt() / strengths[Int(limb)] * F64(full)
    loads[Int(limb)] = Load { along: whole(along), outward: whole(outward), strain: whole(strain) }
  }

  // These are the shares that the claim says exist.
  prove rig.is_shared_as(shares, loads)
  proof load_rules.shares_hold_the_climber_in(rig, shares, loads)
  loads
}

fn whole(amount: F64) -> Size {
  amount.round().to_int(0, 1 << 48) else panic("a load is finite and not negative")
}

// How many body weights one straight leg can push with.
const leg_strength = 2.5

// The most newtons that a limb can put on a hold. It's less for a bent limb, and for a force that's
// far from the hold's best direction.
fn Climber.strength(self, limb: Limb, hips: Point, hold: Hold) -> F64 {
  claim every working: [Hold?; 4] { identical(result, @rig(working, hips).strength(limb, hold)) }

  extension = @body.stretch(limb, hips, hold.at).length() / F64(@body.length(limb))
  @strength_at(limb, hold, extension, hold.pull.alignment(limb.force_line(hips, hold.at)))
}

// `extension` is 1 for a straight limb, and `alignment` is 1 for a force in the best direction.
pub fn Climber.strength_at(self, limb: Limb, hold: Hold, extension: F64, alignment: F64) -> F64 {
  at_best = if limb.is_hand() {
    F64(@body.grip) * (0.7 + 0.3 * extension)
  } else {
    @weight() * leg_strength * (0.4 + 0.6 * extension)
  }

  at_best * F64(hold.quality) / 100.0 * (0.5 + 0.5 * alignment)
}

// `strength` and `outward` are in body weights, and `to_share` is how much of the weight acts along
// the wall. A foot can push with the strength that its outward load leaves. A hand has no limit
// here, since whether it opens depends on how tired it is.
fn strut(limb: Limb, hips: Point, hold: Hold, strength: F64, outward: F64, to_share: F64) -> Strut {
  line = limb.force_line(hips, hold.at)
  direction = -vec2(F64(line.x), F64(line.y)) / line.length()
  if limb.is_hand() {
    Strut { direction, ease: strength * strength, limit: F64.infinity() }
  } else {
    spare = (strength * strength - outward * outward).sqrt()
    Strut { direction, ease: strength * strength / leg_effort, limit: spare / to_share }
  }
}

// The fraction of the body's weight with which each limb holds the climber in to the wall. The
// hands steady the body. Each foot takes its part of whatever pull off the wall that leaves, and
// the hands take the rest. They share equally, so that nobody scores a hold by merely touching it.
pub fn Climber.outward_shares(self, working: [Hold?; 4], hips: Point) -> [F64; 4] {
  claim every limb: Limb {
    identical(result[Int(limb)], @rig(working, hips).outward_share(limb))
  }

  (sine, _) = @tilt()
  steadying = @steadying_share(working, hips)
  remaining = max(sine - steadying, 0.0)
  (left, right) = (remaining * foot_part(working[2]), remaining * foot_part(working[3]))
  hands = max(steadying, sine - left - right)
  each_hand = hands / F64(working[..2].count(hold => hold is not none))
  [each_hand, each_hand, left, right]
}

// The part that a foot takes on a jug. However it's bent or turned, a leg on a jug is good for 0.72
// of the weight, and quality scales both alike. So this never overloads a hold.
const foot_part_on_a_jug = 0.15

fn foot_part(hold: Hold?) -> F64 { foot_part_on_a_jug * F64(hold?.quality else 0) / 100.0 }

// How far the hips are from the wall, as a fraction of the leg's length.
const standoff = 0.2

// Even on a slab or in a dead hang, the hands pull in with this much of the weight to stay steady.
const least_outward_share = 0.1

// The fraction of the body's weight with which the hands together stop it from tipping.
fn Climber.steadying_share(self, working: [Hold?; 4], hips: Point) -> F64 {
  claim identical(result, @rig(working, hips).steadying_share())

  (sine, cosine) = @tilt()
  hands = mean_height(working[0], working[1]) else panic("at most one hand is idle")

  // The body tips about its feet, and with no feet on it hangs from its hands.
  share = if mean_height(working[2], working[3]) is some(feet) {
    gap = standoff * F64(@body.leg)
    (gap * cosine + (F64(hips.y) - feet) * sine) / max(hands - feet, gap)
  } else {
    sine
  }

  max(share, least_outward_share)
}

fn mean_height(left: Hold?, right: Hold?) -> F64? {
  first = try (left else right)
  second = right else first
  F64(first.at.y + second.at.y) / 2.0
}
