import random
import ./body { Kilograms, body_of_height }
import ./impasse { Miss, Obstacle, nearest_miss }
import ./patches
import ./repertoire { Repertoire }
import ./route { Overhang }
import ./samples { average, foothold, jug }
import ./wall { Pull, Quality }

const standing = Stance { left_hand: 0, right_hand: 1, left_foot: 2, right_foot: 3 }
const hanging = Stance { ..standing, left_foot: none, right_foot: none }

fn on_four_holds(overhang: Overhang = 0) -> Climber {
  holds = [jug(1, -200, 1700), jug(2, 200, 1700), foothold(-200, 0), foothold(200, 0)]
  Climber { route: Route { holds, overhang, start: standing }, body: average }
}

fn Climber.pose(self, stance: Stance, idle: Limb? = none) -> Pose {
  @easiest_pose(stance, idle) else panic("no pose")
}

// The poses, 50 mm apart, in which the limbs other than `idle` carry the climber from the two
// footholds. The hands may need more strength than they have.
fn Climber.balanced_poses(self, stance: Stance, idle: Limb?) -> List<Pose> {
  working = @working_holds(stance, idle)
  var poses = List<Pose>()
  for y in -900..=900 by 50 {
    for x in -1100..=1100 by 50 {
      hips = Point { x, y }
      if @loads(working, hips) is some(loads) { poses.push(Pose { stance, hips, loads }) }
    }
  }

  poses
}

test "on a vertical wall the legs carry most of the weight" {
  loads = on_four_holds().pose(standing).loads
  expect loads[2].along + loads[3].along > 8 * (loads[0].along + loads[1].along)
}

test "a steeper wall strains the hands more, and a slab least" {
  strains = [-20, 0, 20, 45].map(angle => on_four_holds(angle).pose(standing).strain(:left_hand))
  for i in 1..4 { expect strains[i - 1] < strains[i] }
}

test "one hand alone holds the whole weight, on any overhang" {
  (overhang, along, outward) = each((0, 1.0, 0.1), (30, 0.866, 0.5), (90, 0.0, 1.0))
  pose = on_four_holds(overhang).pose(hanging, :left_hand)
  expect pose.loads[0] == Load {}
  expect F64(pose.loads[1].along).is_near(along * 60.0 * 9.81, 1.0)
  expect F64(pose.loads[1].outward).is_near(outward * 60.0 * 9.81, 1.0)
}

test "on a roof, a foot takes a modest part by its hold's quality, and is strained by it" {
  var climber = on_four_holds(90)
  climber.route.holds[3].quality = 40
  Pose { hips, loads, .. } = climber.pose(standing)

  // The hands are 1,700 mm past the feet, and steadying leaves the part that's beyond the hips.
  remaining = 60.0 * 9.81 * F64(1700 - hips.y) / 1700.0
  expect F64(loads[2].outward).is_near(0.12 * remaining, 0.5)
  expect F64(loads[3].outward).is_near(0.06 * remaining, 0.5)
  expect loads.all(load => load.along == 0 and load.strain > 0)
}

test "the hips shift toward the foot that stays on" {
  climber = on_four_holds()
  expect climber.pose(standing, :left_foot).hips.x > 0
  expect climber.pose(standing, :right_foot).hips.x < 0
}

test "the hips lean away from a side pull" {
  var climber = on_four_holds()
  climber.route.holds[0].pull = Pull { toward: 70, spread: 45 }
  expect climber.pose(standing).hips.x >= 150
}

test "there's no pose on holds that are too far apart, or too small to hang from" {
  var climber = on_four_holds()
  climber.route.holds[0].at.y = 2300
  expect climber.easiest_pose(standing) is none

  climber = on_four_holds()
  climber.route.holds[1].quality = 30
  expect climber.easiest_pose(hanging, :left_hand) is none
}

test "a climber who hangs from one hand can't settle by just touching a tiny hold with the other" {
  var climber = on_four_holds(each(-30, 0))
  climber.route.holds[1].quality = 1
  expect climber.easiest_pose(hanging, :right_hand) is not none
  expect climber.easiest_pose(hanging) is none
}

// The places in between are only tried if none of these has a pose, so one of them may be easier.
test "of the poses 50 mm apart, the climber picks the easiest that they can hold" (
  overhang: Overhang,
) {
  climber = on_four_holds(overhang)
  picked = climber.pose(standing).effort()
  expect climber.balanced_poses(standing, none)
    .all(pose => not pose.is_holdable() or pose.effort() >= picked)
}

test "one desperate grip feels worse than three fairly hard ones" {
  var desperate = on_four_holds().pose(hanging), hard = on_four_holds().pose(hanging)
  desperate.loads = [Load { strain: 9500 }, Load {}, Load {}, Load {}]
  hard.loads = [Load { strain: 6500 }, Load {}, Load {}, Load {}]
  expect desperate.effort() > 3.0 * hard.effort()
}

test "two hands share a hold only if it has room" {
  var climber = on_four_holds()
  matched = Stance { ..standing, left_hand: 1 }
  expect climber.easiest_pose(matched) is not none
  climber.route.holds[1].room = 1
  expect climber.easiest_pose(matched) is none
}

test "the loads of every pose add up to the weight" (overhang: Overhang, idle: Limb?) {
  climber = on_four_holds(overhang)
  weight = 60.0 * 9.81 * F64(overhang).to_radians().cos()
  poses = climber.balanced_poses(standing, idle)
  expect not poses.is_empty()
  for pose in poses {
    var sum = vec2(0.0, -weight)
    for i, load in pose.loads {
      at = climber.route.holds[i].at
      to_hold = vec2(F64(at.x - pose.hips.x), F64(at.y - pose.hips.y)).normalize_or_zero()
      sum += to_hold * F64(if i < 2 { load.along } else { -load.along })
    }

    // Each of the four loads is rounded to a newton.
    expect sum.length() <= 0.04 * weight + 2.0
  }
}

test "every pose holds the climber in to the wall, and overloads no foot" (
  overhang: Overhang,
  idle: Limb?,
  qualities: [Quality; 4],
  mass: Kilograms,
) {
  var climber = on_four_holds(overhang)
  climber.body.mass = mass
  for at, quality in qualities { climber.route.holds[at].quality = quality }

  pull_off = F64(mass) * 9.81 * F64(overhang).to_radians().sin()
  for pose in climber.balanced_poses(standing, idle) {
    expect F64(pose.loads.sum(load => load.outward)) >= pull_off - 2.0
    expect pose.strain(:left_foot) <= full and pose.strain(:right_foot) <= full
  }
}

// Whether each working limb could still use its hold if the hips were a little way off.
fn Climber.has_leeway(self, stance: Stance, hips: Point) -> Bool {
  [-60, 0, 60].all(across => [-60, 0, 60].all(up => {
    near = Point { x: hips.x + across, y: hips.y + up }
    [Limb.right_hand, Limb.left_foot].all(limb => {
      index = stance.hold(limb) else return true
      @body.can_use(limb, near, @route.holds[index])
    })
  }))
}

// The 10 mm tests below stay on the lattice, and only ask whether there's a pose. This one puts the
// hips at any millimeter, and shows that the patches' middles, from which most poses are picked,
// leave out no roomy place.
test "wherever the hips can easily be, a patch's middle within 50 mm has a pose" (seed: Int) {
  var dice = random.new(seed), climber = on_four_holds()
  climber.body.grip = dice.between(200, 2000)
  climber.route.holds[1].at = Point { x: dice.between(-400, 400), y: dice.between(400, 1700) }
  climber.route.holds[2].at = Point { x: dice.between(-400, 400), y: dice.between(-99, 99) }

  // One hand is on, and perhaps one foot.
  stance = Stance { ..hanging, left_foot: if dice.chance(0.7) { 2 } else { none } }
  working = climber.working_holds(stance, :left_hand)
  poses = patches.for_hips(climber, working)
    .filter_map(patch => climber.holdable_pose(stance, :left_hand, patch.middle))
  for _ in 0..5000 {
    hips = Point { x: dice.between(-600, 600), y: dice.between(-600, 1700) }
    loads = climber.loads(working, hips) else continue
    if loads.any(load => load.strain > full / 2) or not climber.has_leeway(stance, hips) {
      continue
    }

    expect poses.any(pose => max((pose.hips.x - hips.x).abs(), (pose.hips.y - hips.y).abs()) <= 50)
  }
}

// Holds around the origin that the limbs might be on, and then three that they might go to.
fn draw_climber_amid_holds(edit dice: random.Rng) -> Climber {
  height = if dice.chance(0.1) { dice.between(500, 1300) } else { dice.between(1300, 2000) }
  var holds = List<Hold>()
  for (low, high) in [(20, 60), (20, 60), (-50, 0), (-50, 0), (40, 100), (-60, 60), (-60, 100)] {
    turn = if dice.chance(0.1) { 180 } else { 35 }
    (x, y) = (dice.between(-height, height) / 4, dice.between(low * height, high * height) / 100)
    spread = if dice.chance(0.1) { dice.between(0, 40) } else { dice.between(40, 90) }
    pull = Pull { toward: dice.between(-turn, turn), spread }
    holds.push(Hold { ..jug(1, x, y), pull, quality: dice.between(20, 100), room: 4 })
  }

  overhang = if dice.chance(0.2) { 15 * dice.between(-6, 6) } else { dice.between(-10, 45) }
  start = Stance {
    ..standing,
    left_hand: dice.between(0, 1),
    left_foot: if dice.chance(0.8) { 2 } else { none },
  }

  Climber {
    route: Route { holds, overhang, start },
    body: body_of_height(height, 60, dice.between(300, 1500)),
  }
}

// Weighs every place on a 10 mm lattice through each working hand's hold, with no shortcuts.
fn Climber.holdable_places(self, idle: Limb?) -> List<Point> {
  working = @working_holds(@route.start, idle)
  span = (@body.arm + @body.torso + @body.shoulder).round_up(10)
  var found = List<Point>()
  for hand in working[..2] {
    hold = hand else continue
    for y in hold.at.y - span..=hold.at.y + span by 10 {
      for x in hold.at.x - span..=hold.at.x + span by 10 {
        loads = @loads(working, Point { x, y }) else continue
        if loads[0].strain <= full and loads[1].strain <= full { found.push(Point { x, y }) }
      }
    }
  }

  found
}

// The obstacle between a hand and a hold, if the hand can let go and the hips can be at these
// places.
fn plain_obstacle(build: Body, hand: Limb, hold: Hold, hips: [Point]) -> Obstacle {
  if hips.any(at => build.can_use(hand, at, hold)) { return :too_hard }

  shortest = hips.map(at => build.stretch(hand, at, hold.at).length()).min() else panic("no hips")
  gap = (shortest.ceil().to_int() else panic("a distance is finite")) - build.arm
  if gap <= 0 { :wrong_direction } else { :out_of_reach(gap) }
}

test "a limb has every move that hips on a 10 mm lattice allow, and misses by what they do" (
  seed: Int,
  limb: Limb,
) {
  var dice = random.new(seed)
  climber = draw_climber_amid_holds(edit dice)
  (build, holds, stance) = (climber.body, climber.route.holds, climber.route.start)
  hips = climber.holdable_places(limb)

  var usable = List<Size?>()
  if not limb.is_hand() and not hips.is_empty() { usable.push(none) }
  for index, hold in holds {
    if hips.any(at => build.can_use(limb, at, hold)) { usable.push(index) }
  }

  var moves = Repertoire(climber)
  can_let_go = usable.has(stance.hold(limb))
  expect (climber.easiest_pose(stance, limb) is not none) == can_let_go
  expect moves.choices(stance, limb).map(choice => choice.step.to)
    == usable.filter(to => can_let_go and to != stance.hold(limb))
  if not limb.is_hand() { return }

  if not can_let_go {
    expect moves.miss(stance, limb, 0).obstacle == :cannot_let_go
    return
  }

  misses = List.filled_by(holds.size, next => {
    Miss { next, obstacle: plain_obstacle(build, limb, holds[next], hips) }
  })

  for miss in misses {
    expect nearest_miss(climber, stance, limb, [miss.next]) == miss
  }

  // Of several holds, the nearest miss is given, and of those that are alike, the first.
  rivals = misses.filter(miss => miss.next == 4 or dice.chance(0.4))
  expect nearest_miss(climber, stance, limb, rivals.map(miss => miss.next))
    == rivals.min_by(miss => miss.obstacle.remoteness())
}

test "a stance can be held exactly when hips on a 10 mm lattice allow it" (seed: Int) {
  var dice = random.new(seed)
  climber = draw_climber_amid_holds(edit dice)
  expect (climber.easiest_pose(climber.route.start) is none)
    == climber.holdable_places(none).is_empty()
}

test "no patch that has a pose is ruled out" (seed: Int, idle: Limb?) {
  var dice = random.new(seed)
  climber = draw_climber_amid_holds(edit dice)
  region = patches.for_hips(climber, climber.working_holds(climber.route.start, idle))
  kept = Set.of(region.flat_map(patch => patch.places()))
  expect climber.holdable_places(idle).all(hips => kept.has(hips))
}
