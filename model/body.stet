// An invented climber's build, and which holds their limbs can use.

import ./rules
import ./wall { Hold, Offset, Point }

pub type Length = Int where 1 <= it <= 3000
pub type Kilograms = Int where 1 <= it <= 1000
pub type Newtons = Int where 1 <= it <= 100_000
pub type Seconds = Int where 1 <= it <= 86_400
pub type Skill = Int where 0 <= it <= 100

// Seconds spells out its bound, because callers read that text in a refusal. The type and the claim
// keep the two equal.
pub const longest_time: Seconds = 86_400

claim every time: Seconds { time <= longest_time }

// An invented climber. Lengths are in millimeters.
pub data Body {
  // From a shoulder to the gripping fingers.
  arm: Length,
  // From the hips to a toe.
  leg: Length,
  // From the hips up to the shoulders.
  torso: Length,
  // From the spine out to one shoulder.
  shoulder: Length,
  // In kilograms.
  mass: Kilograms,
  // The newtons that one fresh hand can hold on a jug, with a straight arm.
  grip: Newtons,
  // The seconds that gripping with all of that strength would take to empty a fresh forearm.
  endurance: Seconds = 40,
  // The seconds that an empty forearm takes to recover when it holds nothing.
  recovery: Seconds = 120,
  // At 100, the climber reads every hold rightly and grips no harder than they need to.
  skill: Skill = 80,
}

pub type Height = Int where 500 <= it <= 3000

// Returns a body of ordinary proportions, whose arm span is about its height. The arguments are in
// millimeters, kilograms and newtons.
export fn body_of_height(height: Height, mass: Kilograms, grip: Newtons) -> Body {
  Body {
    arm: height * 39 / 100,
    leg: height * 53 / 100,
    torso: height * 29 / 100,
    shoulder: height / 10,
    mass,
    grip,
  }
}

pub type Limb = left_hand | right_hand | left_foot | right_foot

pub fn Limb.is_hand(self) -> Bool { self is :left_hand | :right_hand }

pub fn Body.length(self, limb: Limb) -> Length {
  if limb.is_hand() { @arm } else { @leg }
}

// Where a limb joins the body, measured from the hips. The torso stays upright.
pub fn Body.joint(self, limb: Limb) -> Offset {
  match limb {
    :left_hand => Offset { x: -@shoulder, y: @torso }
    :right_hand => Offset { x: @shoulder, y: @torso }
    :left_foot | :right_foot => Offset { x: 0, y: 0 }
  }
}

// The line from a limb's joint to a place on the wall.
pub fn Body.stretch(self, limb: Limb, hips: Point, place: Point) -> Offset {
  joint = @joint(limb)
  Offset { x: place.x - hips.x - joint.x, y: place.y - hips.y - joint.y }
}

pub fn Body.reaches(self, limb: Limb, hips: Point, place: Point) -> Bool {
  stretch = @stretch(limb, hips, place)
  stretch.dot(stretch) <= @length(limb) * @length(limb)
}

// The line of a limb's force on a hold. A hand pulls toward the hips, and a foot pushes from them.
pub fn Limb.force_line(self, hips: Point, place: Point) -> Offset {
  if @is_hand() { place.to(hips) } else { hips.to(place) }
}

// How near a folded leg brings its foot to the hips, as a percentage of its length.
const tightest_fold = 30

// Whether a foot here would be nearer the hips than a folded leg allows.
fn Body.is_cramped(self, hips: Point, foot: Point) -> Bool {
  100 * 100 * hips.squared_distance(foot) < tightest_fold * tightest_fold * @leg * @leg
}

pub fn Body.can_use(self, limb: Limb, hips: Point, hold: Hold) -> Bool {
  claim if result { rules.may_use(self, limb, hips, hold) }

  @reaches(limb, hips, hold.at)
    and hold.pull.allows(limb.force_line(hips, hold.at))
    and if limb.is_hand() { hold.role is not :foothold } else { not @is_cramped(hips, hold.at) }
}

// False if the limb can't use the hold with the hips anywhere under `margin` millimeters from here.
pub fn Body.can_nearly_use(self, limb: Limb, hips: Point, hold: Hold, margin: Int) -> Bool {
  (stretch, range) = (@stretch(limb, hips, hold.at), @length(limb) + margin)
  stretch.dot(stretch) <= range * range
    and hold.pull.nearly_allows(limb.force_line(hips, hold.at), margin)
    and if limb.is_hand() {
      hold.role is not :foothold
    } else {
      stretch.length() + F64(margin) >= F64(tightest_fold) / 100.0 * F64(@leg)
    }
}
