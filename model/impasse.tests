// Checks the reasons that stuck climbers are given on drawn routes, by what they can do from where
// they stopped. It offers them trial holds, and sees which the search would let a hand go to.

import random
import ../climbers { Options, climb }
import ./body { Body, body_of_height }
import ./repertoire { Repertoire }
import ./route { Route, Step }
import ./samples { foothold, jug }
import ./wall { Hold, Point, Pull }
import ./wording { describe }

fn draw_hold(edit dice: random.Rng, number: Int, low: Int, high: Int) -> Hold {
  turn = if dice.chance(0.3) { 180 } else { 30 }
  Hold {
    ..jug(number, dice.between(-600, 600), dice.between(low, high)),
    pull: Pull { toward: dice.between(-turn, turn), spread: dice.between(20, 90) },
    quality: if dice.chance(0.3) { 2 } else { dice.between(30, 100) },
  }
}

// A start, four holds that may help, and a top that's often too far, too poor or badly turned.
fn draw_climber_on_a_boulder(edit dice: random.Rng) -> Climber {
  span = dice.between(0, 550)
  holds: List<Hold> = [
    jug(1, -span, 1400),
    jug(1, span, 1400),
    foothold(-200, 200),
    foothold(200, 200),
    foothold(dice.between(-500, 500), dice.between(200, 900)),
    draw_hold(edit dice, 2, 1400, 2100),
    draw_hold(edit dice, 3, 1700, 3000),
    Hold { ..draw_hold(edit dice, 1, 1600, 2200), role: :unnumbered },
    Hold { ..draw_hold(edit dice, 1, 1800, 2400), role: :unnumbered },
  ]

  start = Stance { left_hand: 0, right_hand: 1, left_foot: 2, right_foot: 3 }
  var course = Route { holds, overhang: dice.between(-10, 45), start }
  if dice.chance(0.2) {
    course.holds.remove_range(2, 5)
    course.start = Stance { ..start, left_foot: none, right_foot: none }
  }

  Climber {
    route: course,
    body: body_of_height(dice.between(1300, 1900), 60, dice.between(400, 1100)),
  }
}

data Stuck { climber: Climber, options: Options, score: Int, stopped: Stance, impasse: Impasse }

// The same, with three more holds near the top, and numbers that skip, repeat and come in any
// order.
fn draw_climber_of_odd_numbers(edit dice: random.Rng) -> Climber {
  var climber = draw_climber_on_a_boulder(edit dice)
  for _ in 0..3 {
    climber.route.holds.push(draw_hold(edit dice, 1, 2200, 3600))
  }

  for edit hold in climber.route.holds[2..] {
    if hold.score() > 0 {
      hold.role = :numbered(if dice.chance(0.6) { 9 } else { 4 * dice.between(1, 3) })
    }
  }

  if dice.chance(0.2) {
    for edit hold in climber.route.holds[..2] { hold.role = :unnumbered }
  }

  climber
}

const ample_patience = 100_000

fn stuck_on_one_go(climber: Climber, options: Options) -> Stuck? {
  go = climb(climber.route, climber.body, options)[0]
  :no_move_found(found) = go.ending else return none
  stopped = go.moves.last()?.settle.pose.stance else climber.route.start
  Stuck { climber, options, score: go.score, stopped, impasse: found }
}

// Draws climbers until one finds no move.
fn draw_until_stuck(
  seed: Int,
  draw: fn(edit random.Rng) -> Climber,
  patience: Int = ample_patience,
  time_limit: Int = 360,
) -> Stuck {
  var dice = random.new(seed)
  loop {
    options = Options { attempts: 1, seed, patience, time_limit }
    if stuck_on_one_go(draw(edit dice), options) is some(stuck) { return stuck }
  }
}

// The same go by a climber who never tires, and so has no reason to stop short.
fn Stuck.if_tireless(self) -> Stuck {
  body = Body { ..@climber.body, endurance: 86_400 }
  stuck_on_one_go(Climber { ..@climber, body }, @options) else panic("they're as stuck as before")
}

// The holds with the lowest number above the score.
fn Stuck.next_holds(self) -> List<Size> {
  holds = @climber.route.holds
  var found = List<Size>()
  for index, hold in holds {
    if hold.score() > @score and not holds.any(other => @score < other.score() < hold.score()) {
      found.push(index)
    }
  }

  found
}

const hands = [Limb.left_hand, Limb.right_hand]

// Whether a hand could leave its hold and be put on one of these, if they were on the wall.
fn can_grab(climber: Climber, stance: Stance, trials: [Hold]) -> Bool {
  var offered = copy climber
  offered.route.holds.extend(trials)
  var moves = Repertoire(offered)
  hands.any(hand => {
    moves.choices(stance, hand)
      .any(choice => choice.step.to is some(index) and index >= climber.route.holds.size)
  })
}

// Whether a hand could touch some point that's this far from `center`.
fn can_touch(climber: Climber, stance: Stance, center: Point, distance: Int) -> Bool {
  var trials = List<Hold>()
  for degrees in -180..180 {
    line = wall.direction(degrees)
    x = center.x + line.x * distance / wall.direction_length
    y = center.y + line.y * distance / wall.direction_length

    // Between them, these three allow every direction.
    for toward in [-120, 0, 120] {
      trials.push(Hold { ..jug(1, x, y), pull: Pull { toward, spread: 90 } })
    }
  }

  can_grab(climber, stance, trials)
}

// Millimeters allowed for rounding the trial holds' places.
const rounding = 3

// The reason is true of the hold that it names, and no other with that number is a nearer miss.
fn Stuck.expect_true_reason(self) {
  Stuck { climber, stopped, impasse: stuck, .. } = self
  target = climber.route.holds[stuck.next]
  expect @next_holds().has(stuck.next)
  can_let_go = hands.any(hand => climber.easiest_pose(stopped, hand) is not none)
  expect can_let_go == (stuck.obstacle != :cannot_let_go)
  expect can_touch(climber, stopped, target.at, 0)
    == (stuck.obstacle is :too_hard | :wrong_direction)
  expect can_grab(climber, stopped, [target]) == (stuck.obstacle == :too_hard)
  if stuck.obstacle is :out_of_reach(gap) {
    expect can_touch(climber, stopped, target.at, gap + rounding)
  }

  for rival in @next_holds().map(index => climber.route.holds[index]) {
    if stuck.obstacle != :too_hard { expect not can_grab(climber, stopped, [rival]) }
    if stuck.obstacle is :out_of_reach(gap) {
      expect not can_touch(climber, stopped, rival.at, 0)
      expect not can_touch(climber, stopped, rival.at, max(gap - rounding, 0))
    }
  }
}

test "the reason for an impasse is true of the body, from where it stopped" (seed: Int) {
  draw_until_stuck(seed, draw_climber_on_a_boulder).expect_true_reason()
}

// Every stance that can be got to from `starts`, by the steps that are allowed.
fn flood(edit moves: Repertoire, starts: [Stance], is_allowed: fn(Step) -> Bool) -> List<Stance> {
  var found = Set.of(starts), pending = copy starts
  while pending.pop() is some(stance) {
    for limb in Limb.all {
      for choice in moves.choices(stance, limb) {
        next = stance.after(choice.step)
        if is_allowed(choice.step) and moves.settling_effort(next) is not none and found.add(next) {
          pending.push(next)
        }
      }
    }
  }

  found.keys()
}

// No stance has a higher score, and none that the best number leads to is a nearer miss.
fn Stuck.expect_nearest_stance(self) {
  course = @climber.route
  var moves = Repertoire(@climber)
  highest = flood(edit moves, [course.start], _ => true).filter(at => course.score(at) >= @score)
  onward = flood(edit moves, highest, step => {
    not (step.limb.is_hand() and step.to is some(index) and course.holds[index].score() > 0)
  })

  expect onward.has(@stopped) and highest.all(stance => course.score(stance) == @score)
  for stance in onward {
    for hand in hands {
      expect moves.miss(stance, hand, @score).obstacle.remoteness()
        >= @impasse.obstacle.remoteness()
    }
  }
}

test "a tireless climber stops at the nearest stance that their best number leads to" (seed: Int) {
  draw_until_stuck(seed, draw_climber_on_a_boulder).if_tireless().expect_nearest_stance()
}

test "the reason and the stance are right when numbers skip or repeat" (seed: Int) {
  stuck = draw_until_stuck(seed, draw_climber_of_odd_numbers)
  expect not stuck.impasse.is_cut_short
  stuck.expect_true_reason()
  stuck.if_tireless().expect_nearest_stance()
}

// The same, but quick to tire.
fn draw_frail_climber(edit dice: random.Rng) -> Climber {
  climber = draw_climber_of_odd_numbers(edit dice)
  Climber { ..climber, body: Body { ..climber.body, endurance: dice.between(1, 10) } }
}

type LittleTime = Int where 2 <= it <= 40

test "a stuck climber says so exactly when strength and time would have got them nearer" (
  seed: Int,
  time_limit: LittleTime,
) {
  stuck = draw_until_stuck(seed, draw_frail_climber, patience: 30, time_limit)
  at_leisure = Stuck { ..stuck, options: Options { ..stuck.options, time_limit: 86_400 } }
  nearest = at_leisure.if_tireless().impasse
  words = describe(stuck.climber.route, :no_move_found(stuck.impasse))
  expect words.contains("stopped short") == (nearest.obstacle != stuck.impasse.obstacle)
  told = stuck.impasse.passed_up.map(nearer => (nearer.next, nearer.obstacle))
  expect told
    == if words.contains("stopped short") { (nearest.next, nearest.obstacle) } else { none }
  if nearest.obstacle is :out_of_reach(gap) { expect words.contains(" {gap} mm") }
}

type LittlePatience = Int where 0 <= it <= 60

test "an impatient climber's reason is true, and they own up to any stance that they missed" (
  seed: Int,
  patience: LittlePatience,
) {
  stuck = draw_until_stuck(seed, draw_climber_of_odd_numbers, patience)
  stuck.expect_true_reason()
  if not stuck.impasse.is_cut_short { stuck.if_tireless().expect_nearest_stance() }

  // However soon they give up, it's never with a higher number one move away.
  var moves = Repertoire(stuck.climber)
  for hand in hands {
    for choice in moves.choices(stuck.stopped, hand) {
      next = stuck.stopped.after(choice.step)
      expect stuck.climber.route.score(next) <= stuck.score or moves.settling_effort(next) is none
    }
  }
}
