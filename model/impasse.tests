// Checks the reasons that stuck climbers are given on drawn routes, by what they can do from where
// they stopped. It offers them trial holds, and sees which the search would let a hand go to.

import random
import ../climbers { Options, climb }
import ./body { Body, body_of_height }
import ./repertoire { Repertoire }
import ./route { Route }
import ./samples { foothold, jug }
import ./wall { Hold, Point, Pull }

fn draw_hold(edit dice: random.Rng, number: Int, low: Int, high: Int) -> Hold {
  turn = if dice.chance(0.3) { 180 } else { 30 }
  Hold {
    ..jug(number, dice.between(-600, 600), dice.between(low, high)),
    pull: Pull { toward: dice.between(-turn, turn), spread: dice.between(20, 90) },
    quality: if dice.chance(0.3) { 2 } else { dice.between(30, 100) },
  }
}

// A start, two holds that may help, and a top that's often too far, too poor or badly turned.
fn draw_climber(edit dice: random.Rng) -> Climber {
  span = dice.between(0, 550)
  holds: List<Hold> = [
    jug(1, -span, 1400),
    jug(1, span, 1400),
    foothold(-200, 200),
    foothold(200, 200),
    foothold(dice.between(-500, 500), dice.between(200, 900)),
    draw_hold(edit dice, 2, 1400, 2100),
    draw_hold(edit dice, 3, 1700, 3000),
  ]

  start = Stance { left_hand: 0, right_hand: 1, left_foot: 2, right_foot: 3 }
  var course = Route { holds, overhang: dice.between(-10, 45), start }
  if dice.chance(0.2) {
    course.holds.remove_range(2, 5)
    course.start = Stance { ..start, left_foot: none, right_foot: none }
  }

  Climber {
    route: course,
    body: body_of_height(dice.between(1300, 1900), 60, dice.between(400, 1100)),
  }
}

// Draws climbers until one finds no move, and returns them, where they stopped and why.
fn draw_stuck_climber(seed: Int) -> (Climber, Stance, Impasse) {
  var dice = random.new(seed)
  loop {
    climber = draw_climber(edit dice)
    go = climb(climber.route, climber.body, Options { attempts: 1, seed })[0]
    if go.ending is :no_move_found(stuck) {
      return (climber, go.moves.last()?.settle.pose.stance else climber.route.start, stuck)
    }
  }
}

const hands = [Limb.left_hand, Limb.right_hand]

// Whether a hand could leave its hold and be put on one of these, if they were on the wall.
fn can_grab(climber: Climber, stance: Stance, trials: [Hold]) -> Bool {
  var offered = copy climber
  offered.route.holds.extend(trials)
  var moves = Repertoire(offered)
  hands.any(hand => {
    moves.choices(stance, hand)
      .any(choice => choice.step.to is some(index) and index >= climber.route.holds.size)
  })
}

// Whether a hand could touch some point that's this far from `center`.
fn can_touch(climber: Climber, stance: Stance, center: Point, distance: Int) -> Bool {
  var trials = List<Hold>()
  for degrees in -180..180 {
    line = wall.direction(degrees)
    x = center.x + line.x * distance / wall.direction_length
    y = center.y + line.y * distance / wall.direction_length

    // Between them, these three allow every direction.
    for toward in [-120, 0, 120] {
      trials.push(Hold { ..jug(1, x, y), pull: Pull { toward, spread: 90 } })
    }
  }

  can_grab(climber, stance, trials)
}

// Millimeters allowed for rounding the trial holds' places.
const rounding = 3

test "the reason for an impasse is true of the body, from where it stopped" (seed: Int) {
  (climber, stopped, stuck) = draw_stuck_climber(seed)
  target = climber.route.holds[stuck.next]
  can_let_go = hands.any(hand => climber.easiest_pose(stopped, hand) is not none)
  expect can_let_go == (stuck.obstacle != :cannot_let_go)
  expect can_touch(climber, stopped, target.at, 0)
    == (stuck.obstacle is :too_hard | :wrong_direction)
  expect can_grab(climber, stopped, [target]) == (stuck.obstacle == :too_hard)

  if stuck.obstacle is :out_of_reach(gap) {
    expect can_touch(climber, stopped, target.at, gap + rounding)
    expect not can_touch(climber, stopped, target.at, max(gap - rounding, 0))
  }
}
