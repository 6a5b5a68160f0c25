// The poses that a climber can hold when fresh, in one stance and perhaps with one limb idle. They
// don't depend on where the idle limb is, so one footing serves for every hold that it might go to.

import ./body { Limb }
import ./patches { Circle, Patch }
import ./posture { Climber, Pose }
import ./route { Stance }
import ./rules
import ./wall { Point }

pub type Footing {
  pub readonly climber: read Climber,
  pub readonly stance: Stance,
  pub readonly idle: Limb?,
  patches: List<Patch>,
  // A circle around the patches. Most holds are far away, and it rules them out quickly.
  bounds: Circle,
  // The poses at the patches' middles, easiest first.
  poses_at_middles: List<Pose>,
  // The places between the middles that were found to have no pose.
  barren: Set<Point> = Set(),
}
  claim every pose in @poses_at_middles { @climber.is_balanced(@stance, @idle, pose) }

// Returns none if it's plain that there's no pose.
pub fn Footing.new(climber: Climber, stance: Stance, idle: Limb?) -> Footing? {
  region = patches.for_hips(climber, climber.working_holds(stance, idle))
  if region.is_empty() { return none }

  bounds = patches.circle_around(region)
  var poses_at_middles =
    region.filter_map(patch => climber.holdable_pose(stance, idle, patch.middle))
  poses_at_middles.sort_by(pose => pose.effort())
  Footing { climber, stance, idle, patches: region, bounds, poses_at_middles }
}

// Returns the easiest pose from which the idle limb can use the hold at index `target`. The
// patches' middles are enough for most moves, and the places between them are only tried if none
// will do.
pub fn Footing.easiest(edit self, target: Size?) -> Pose? {
  claim if result is some(pose) { @serves(target, pose) }

  if not @nearly_suits(target, @bounds) { return none }
  if @poses_at_middles.first_where(pose => @suits(target, pose.hips)) is some(pose) { return pose }

  var best: Pose? = none
  for at in 0..@patches.size {
    invariant if best is some(pose) { @serves(target, pose) }

    patch = @patches[at]
    if not @nearly_suits(target, patch.circle()) { continue }
    for hips in patch.places() {
      if not @suits(target, hips) { continue }
      pose = @pose_at(hips) else continue
      if pose.effort() < (best?.effort() else F64.infinity()) { best = pose }
    }
  }

  best
}

// The climber can hold the pose, and the idle limb may be on the hold at index `target`.
pub spec fn Footing.serves(self, target: Size?, pose: Pose) -> Bool {
  @climber.is_balanced(@stance, @idle, pose)
    and if @idle is some(limb) {
      rules.may_be_on(@climber.route, @climber.body, limb, pose.hips, target)
    }
}

// With no idle limb, or no hold for it, any place suits.
fn Footing.suits(self, target: Size?, hips: Point) -> Bool {
  (some(limb), some(index)) = (@idle, target) else return true
  @climber.body.can_use(limb, hips, @climber.route.holds[index])
}

// False if no place in the circle suits.
fn Footing.nearly_suits(self, target: Size?, circle: Circle) -> Bool {
  (some(limb), some(index)) = (@idle, target) else return true
  @climber.body.can_nearly_use(limb, circle.center, @climber.route.holds[index], circle.radius)
}

fn Footing.pose_at(edit self, hips: Point) -> Pose? {
  if @barren.has(hips) { return none }

  pose = @climber.holdable_pose(@stance, @idle, hips)
  if pose is none { @barren.add(hips) }
  pose
}

// Returns the fewest millimeters by which the idle limb falls short of any of these holds, or 0 if
// it can touch one, along with all those that it comes that near to. There has to be a pose.
pub fn Footing.nearest_holds(edit self, targets: [Size]) -> (Size, List<Size>) {
  // Hundreds of holds may share a number. Measuring a likely one first rules most of them out.
  likely =
    targets.min_by(target => @shortfall(@bounds.center, target)) else panic("there's a target")
  var least = @least_shortfall(likely, at_most: Int.max_value()) else panic("there's a pose")
  var nearest = List<Size>()
  for target in targets {
    shortfall = @least_shortfall(target, at_most: least) else continue
    if shortfall < least { nearest.clear() }
    least = shortfall
    nearest.push(target)
  }

  (least, nearest)
}

// Returns the least shortfall from a hold in any pose on the lattice, unless that's over `at_most`.
fn Footing.least_shortfall(edit self, target: Size, at_most: Int) -> Size? {
  if @shortfall_at_best(@bounds, target) > at_most { return none }

  var least = @poses_at_middles
    .map(pose => @shortfall(pose.hips, target))
    .filter(shortfall => shortfall <= at_most)
    .min()
  for at in 0..@patches.size {
    patch = @patches[at]
    var most = if least is some(found) { found - 1 } else { at_most }
    if most < 0 or @shortfall_at_best(patch.circle(), target) > most { continue }
    for hips in patch.places() {
      shortfall = @shortfall(hips, target)
      if shortfall <= most and @pose_at(hips) is not none {
        (least, most) = (shortfall, shortfall - 1)
      }
    }
  }

  least
}

// No place in the circle falls short by less than this.
fn Footing.shortfall_at_best(self, circle: Circle, target: Size) -> Int {
  @shortfall(circle.center, target) - circle.radius
}

// The millimeters by which the idle limb falls short of a hold from here, rounded up.
fn Footing.shortfall(self, hips: Point, target: Size) -> Size {
  limb = @idle else panic("a limb is idle")
  length = @climber.body.stretch(limb, hips, @climber.route.holds[target].at).length().ceil()
  max((length.to_int() else panic("a distance is finite")) - @climber.body.length(limb), 0)
}
