// Finds the parts of the wall where a climber's hips might be, so that only those are searched.
//
// The hips go on a 10 mm lattice, which is far too many places to weigh one by one. So they're
// grouped into square patches, and a cheap test rules out those where no pose could be held. That
// test may keep a patch in vain, but it must never drop one that has a pose.

import vectors { vec2 }
import ./body { Body, Limb }
import ./posture { Climber }
import ./statics { Prospect }
import ./wall { Hold, Point }

// The places within `half_width` of the middle each way, `step` millimeters apart.
pub data Patch { middle: Point }

const step = 10
const half_width = 20
const width = 2 * half_width + step

// No place in a patch is this far from its middle, since its corners are 28.3 mm away.
const patch_radius = 29

// All of the places that it stands for are under `radius` millimeters from its center.
pub data Circle { center: Point, radius: Int }

pub fn Patch.circle(self) -> Circle { Circle { center: @middle, radius: patch_radius } }

pub fn Patch.places(self) -> [Point; 25] {
  var places = [@middle; 25], at = 0
  for up in -half_width..=half_width by step {
    for across in -half_width..=half_width by step {
      places[at] = Point { x: @middle.x + across, y: @middle.y + up }
      at += 1
    }
  }

  places
}

// A circle around all of these patches' places.
pub fn circle_around(region: [Patch]) -> Circle {
  require not region.is_empty()

  (x, y) = (region.sum(patch => patch.middle.x), region.sum(patch => patch.middle.y))
  center = Point { x: x / region.size, y: y / region.size }
  var farthest = 0
  for patch in region {
    farthest = max(farthest, center.squared_distance(patch.middle))
  }

  Circle { center, radius: farthest.isqrt() + 1 + patch_radius }
}

// `working` has the hold that each limb is loading, in the order of Limb's cases.
//
// Each working hand has a lattice through its own hold, since a pull on one arm needs the hips
// almost straight below it. With both hands on, both lattices are tried, so that the hips can
// settle wherever they reached from.
pub fn for_hips(climber: Climber, working: [Hold?; 4]) -> List<Patch> {
  (low, high) = bounds_of_middles(climber.body, working)
  var corners = List<(Int, Int)>()
  for hand in working[..2] {
    hold = hand else continue
    corners.push_unique((first_line(low.x, hold.at.x), first_line(low.y, hold.at.y)))
  }

  var found = List<Patch>()
  for (left, bottom) in corners {
    for y in bottom..=high.y by width {
      for x in left..=high.x by width {
        patch = Patch { middle: Point { x, y } }
        if patch.may_have_a_pose(climber, working) { found.push(patch) }
      }
    }
  }

  found
}

// The first line of middles at or after `from`, of those that have one at `through`.
fn first_line(from: Int, through: Int) -> Int { from + (through - from).floor_mod(width) }

// The corners of a box. A patch whose middle is outside it would pull a working limb off.
fn bounds_of_middles(build: Body, working: [Hold?; 4]) -> (Point, Point) {
  var low = Point { x: -1_000_000, y: -1_000_000 }, high = Point { x: 1_000_000, y: 1_000_000 }
  for limb in Limb.all {
    hold = working[Int(limb)] else continue
    joint = build.joint(limb)
    (x, y, range) = (hold.at.x - joint.x, hold.at.y - joint.y, build.length(limb) + half_width)
    low = Point { x: max(low.x, x - range), y: max(low.y, y - range) }
    high = Point { x: min(high.x, x + range), y: min(high.y, y + range) }
  }

  (low, high)
}

// Gives each limb the best that it has anywhere in the patch, and asks whether that's enough. Every
// estimate here has to err in the climber's favor, or a pose could be lost.
fn Patch.may_have_a_pose(self, climber: Climber, working: [Hold?; 4]) -> Bool {
  for limb in Limb.all {
    if working[Int(limb)] is some(hold)
        and not climber.body.can_nearly_use(limb, @middle, hold, patch_radius) {
      return false
    }
  }

  // The hands pull in least when the hips are low on an overhang, or high on a slab.
  upright = Point { ..@middle, y: @middle.y - half_width * climber.route.overhang.sign() }
  hand_outward = climber.outward_shares(working, upright)[0]
  (_, cosine) = climber.tilt()

  var prospects = [statics.no_prospect; 4]
  for limb in Limb.all {
    hold = working[Int(limb)] else continue
    line = limb.force_line(@middle, hold.at)
    distance = line.length()

    // With a hold this near, the swing below would be 1 or more, which a Prospect can't describe.
    // Nothing can be ruled out then, so the patch is kept.
    if distance <= 2.0 * F64(patch_radius) { return true }

    // Within the patch, the line's end moves by under the radius, and its length stays over the
    // distance less the radius. So its unit direction changes by at most their ratio, and so does
    // its alignment, which is that direction's part along the hold's pull.
    swing = F64(patch_radius) / (distance - F64(patch_radius))
    alignment = hold.pull.alignment(line) + swing

    // A straighter limb is stronger.
    stretch = climber.body.stretch(limb, @middle, hold.at).length() + F64(patch_radius)
    extension = stretch / F64(climber.body.length(limb))
    strength = climber.strength_at(limb, hold, extension, alignment) / climber.weight()

    // A foot's outward load is greatest where the hands' is least, so its share at `upright` would
    // be too much for the rest of the patch. Zero never is.
    outward = if limb.is_hand() { hand_outward } else { 0.0 }
    if strength <= outward { return false }

    prospects[Int(limb)] = Prospect {
      direction: -vec2(F64(line.x), F64(line.y)) / distance,
      swing,
      limit: (strength * strength - outward * outward).sqrt() / cosine,
    }
  }

  statics.may_carry_weight(prospects)
}
