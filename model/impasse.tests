// Checks the reasons that stuck climbers are given on drawn routes, by what they can do from where
// they stopped. It offers them trial holds, and sees which the search would let a hand go to.

import random
import ../climbers { Options, climb }
import ./body { Body, body_of_height }
import ./repertoire { Repertoire }
import ./route { Route, Step }
import ./samples { foothold, jug }
import ./wall { Hold, Point, Pull }

fn draw_hold(edit dice: random.Rng, number: Int, low: Int, high: Int) -> Hold {
  turn = if dice.chance(0.3) { 180 } else { 30 }
  Hold {
    ..jug(number, dice.between(-600, 600), dice.between(low, high)),
    pull: Pull { toward: dice.between(-turn, turn), spread: dice.between(20, 90) },
    quality: if dice.chance(0.3) { 2 } else { dice.between(30, 100) },
  }
}

// A start, four holds that may help, and a top that's often too far, too poor or badly turned.
fn draw_climber(edit dice: random.Rng) -> Climber {
  span = dice.between(0, 550)
  holds: List<Hold> = [
    jug(1, -span, 1400),
    jug(1, span, 1400),
    foothold(-200, 200),
    foothold(200, 200),
    foothold(dice.between(-500, 500), dice.between(200, 900)),
    draw_hold(edit dice, 2, 1400, 2100),
    draw_hold(edit dice, 3, 1700, 3000),
    Hold { ..draw_hold(edit dice, 1, 1600, 2200), role: :unnumbered },
    Hold { ..draw_hold(edit dice, 1, 1800, 2400), role: :unnumbered },
  ]

  start = Stance { left_hand: 0, right_hand: 1, left_foot: 2, right_foot: 3 }
  var course = Route { holds, overhang: dice.between(-10, 45), start }
  if dice.chance(0.2) {
    course.holds.remove_range(2, 5)
    course.start = Stance { ..start, left_foot: none, right_foot: none }
  }

  Climber {
    route: course,
    body: body_of_height(dice.between(1300, 1900), 60, dice.between(400, 1100)),
  }
}

data Stuck { climber: Climber, score: Int, stopped: Stance, impasse: Impasse }

// Draws climbers until one finds no move.
fn draw_stuck_climber(seed: Int) -> Stuck {
  var dice = random.new(seed)
  loop {
    climber = draw_climber(edit dice)
    go = climb(climber.route, climber.body, Options { attempts: 1, seed, patience: 100_000 })[0]
    :no_move_found(found) = go.ending else continue
    stopped = go.moves.last()?.settle.pose.stance else climber.route.start
    return Stuck { climber, score: go.score, stopped, impasse: found }
  }
}

const hands = [Limb.left_hand, Limb.right_hand]

// Whether a hand could leave its hold and be put on one of these, if they were on the wall.
fn can_grab(climber: Climber, stance: Stance, trials: [Hold]) -> Bool {
  var offered = copy climber
  offered.route.holds.extend(trials)
  var moves = Repertoire(offered)
  hands.any(hand => {
    moves.choices(stance, hand)
      .any(choice => choice.step.to is some(index) and index >= climber.route.holds.size)
  })
}

// Whether a hand could touch some point that's this far from `center`.
fn can_touch(climber: Climber, stance: Stance, center: Point, distance: Int) -> Bool {
  var trials = List<Hold>()
  for degrees in -180..180 {
    line = wall.direction(degrees)
    x = center.x + line.x * distance / wall.direction_length
    y = center.y + line.y * distance / wall.direction_length

    // Between them, these three allow every direction.
    for toward in [-120, 0, 120] {
      trials.push(Hold { ..jug(1, x, y), pull: Pull { toward, spread: 90 } })
    }
  }

  can_grab(climber, stance, trials)
}

// Millimeters allowed for rounding the trial holds' places.
const rounding = 3

test "the reason for an impasse is true of the body, from where it stopped" (seed: Int) {
  Stuck { climber, stopped, impasse: stuck, .. } = draw_stuck_climber(seed)
  target = climber.route.holds[stuck.next]
  can_let_go = hands.any(hand => climber.easiest_pose(stopped, hand) is not none)
  expect can_let_go == (stuck.obstacle != :cannot_let_go)
  expect can_touch(climber, stopped, target.at, 0)
    == (stuck.obstacle is :too_hard | :wrong_direction)
  expect can_grab(climber, stopped, [target]) == (stuck.obstacle == :too_hard)

  if stuck.obstacle is :out_of_reach(gap) {
    expect can_touch(climber, stopped, target.at, gap + rounding)
    expect not can_touch(climber, stopped, target.at, max(gap - rounding, 0))
  }
}

// Every stance that can be got to from `starts`, by the steps that are allowed.
fn flood(edit moves: Repertoire, starts: [Stance], is_allowed: fn(Step) -> Bool) -> List<Stance> {
  var found = Set.of(starts), pending = copy starts
  while pending.pop() is some(stance) {
    for limb in Limb.all {
      for choice in moves.choices(stance, limb) {
        next = stance.after(choice.step)
        if is_allowed(choice.step) and moves.settling_effort(next) is not none and found.add(next) {
          pending.push(next)
        }
      }
    }
  }

  found.keys()
}

test "a stuck climber stops at the nearest stance that their best number leads to" (seed: Int) {
  Stuck { climber, score, stopped, impasse: stuck } = draw_stuck_climber(seed)
  course = climber.route
  var moves = Repertoire(climber)
  highest = flood(edit moves, [course.start], _ => true).filter(at => course.score(at) >= score)
  onward = flood(edit moves, highest, step => {
    not (step.limb.is_hand() and step.to is some(index) and course.holds[index].score() > 0)
  })

  expect onward.has(stopped) and highest.all(stance => course.score(stance) == score)
  for stance in onward {
    for hand in hands {
      expect moves.obstacle(stance, hand, stuck.next).remoteness() >= stuck.obstacle.remoteness()
    }
  }
}
