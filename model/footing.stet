// The poses that a climber can hold when fresh, in one stance and perhaps with one limb idle. They
// don't depend on where the idle limb is, so one footing serves for every hold that it might go to.

import ./body { Limb }
import ./patches { Patch }
import ./posture { Climber, Pose }
import ./route { Stance }
import ./rules
import ./wall { Point }

pub type Footing {
  pub readonly climber: read Climber,
  pub readonly stance: Stance,
  pub readonly idle: Limb?,
  patches: List<Patch>,
  // A circle around the patches. Most holds are far away, and it rules them out quickly.
  center: Point,
  radius: Int,
  // The poses at the patches' middles, easiest first.
  roomy_poses: List<Pose>,
  // The places between the middles that were found to have no pose.
  barren: Set<Point> = Set(),
}
  claim every pose in @roomy_poses { @climber.is_balanced(@stance, @idle, pose) }

// Returns none if it's plain that there's no pose.
pub fn Footing.new(climber: Climber, stance: Stance, idle: Limb?) -> Footing? {
  region = patches.for_hips(climber, climber.working_holds(stance, idle))
  if region.is_empty() { return none }

  (center, radius) = patches.circle_around(region)
  var roomy_poses = region.filter_map(patch => climber.holdable_pose(stance, idle, patch.middle))
  roomy_poses.sort_by(pose => pose.effort())
  Footing { climber, stance, idle, patches: region, center, radius, roomy_poses }
}

// Returns the easiest pose from which the idle limb can use the hold at index `target`. The
// patches' middles are enough for most moves, and the places between them are only tried if none
// will do.
pub fn Footing.easiest(edit self, target: Size?) -> Pose? {
  claim if result is some(pose) { @serves(target, pose) }

  if not @nearly_suits(target, @center, @radius) { return none }
  if @roomy_poses.first_where(pose => @suits(target, pose.hips)) is some(pose) { return pose }

  var best: Pose? = none
  for at in 0..@patches.size {
    invariant if best is some(pose) { @serves(target, pose) }

    patch = @patches[at]
    if not @nearly_suits(target, patch.middle, patches.radius) { continue }
    for hips in patch.places() {
      invariant if best is some(pose) { @serves(target, pose) }

      if not @suits(target, hips) { continue }
      pose = @pose_at(hips) else continue
      if pose.effort() < (best?.effort() else F64.infinity()) { best = pose }
    }
  }

  best
}

// The climber can hold the pose, and the idle limb may be on the hold at index `target`.
pub spec fn Footing.serves(self, target: Size?, pose: Pose) -> Bool {
  @climber.is_balanced(@stance, @idle, pose)
    and if @idle is some(limb) {
      rules.may_be_on(@climber.route, @climber.body, limb, pose.hips, target)
    }
}

// With no idle limb, or no hold for it, any place suits.
fn Footing.suits(self, target: Size?, hips: Point) -> Bool {
  (some(limb), some(index)) = (@idle, target) else return true
  @climber.body.can_use(limb, hips, @climber.route.holds[index])
}

fn Footing.nearly_suits(self, target: Size?, hips: Point, margin: Int) -> Bool {
  (some(limb), some(index)) = (@idle, target) else return true
  @climber.body.can_nearly_use(limb, hips, @climber.route.holds[index], margin)
}

fn Footing.pose_at(edit self, hips: Point) -> Pose? {
  if @barren.has(hips) { return none }

  pose = @climber.holdable_pose(@stance, @idle, hips)
  if pose is none { @barren.add(hips) }
  pose
}

// Returns the fewest millimeters by which the idle limb falls short of a place, from any pose on
// the grid. It's 0 if the limb can touch the place, and none if there's no pose.
pub fn Footing.least_gap(edit self, place: Point) -> Size? {
  var least = @roomy_poses.map(pose => @gap(pose.hips, place)).min()
  for at in 0..@patches.size {
    patch = @patches[at]
    if least is some(most) and @gap(patch.middle, place) - patches.radius >= most { continue }
    for hips in patch.places() {
      gap = @gap(hips, place)
      if gap < (least else Int.max_value()) and @pose_at(hips) is not none { least = gap }
    }
  }

  least
}

// This is rounded up.
fn Footing.gap(self, hips: Point, place: Point) -> Size {
  limb = @idle else panic("a limb is idle")
  length = @climber.body.stretch(limb, hips, place).length().ceil()
  max((length.to_int() else panic("a distance is finite")) - @climber.body.length(limb), 0)
}
