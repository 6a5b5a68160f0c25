import ./body { Body }
import ./posture { Climber }
import ./route { Route }
import ./samples { average, ladder, up_ladder }

const stuck = Impasse { next: 8, obstacle: :too_hard, is_cut_short: false }

fn perform(
  steps: [Step],
  route: Route,
  body: Body = average,
  time_limit: Seconds = 360,
) -> Attempt {
  var go = Go { poses: PoseBook(Climber { route, body }), overgrip: 0, time_limit }
  clock.perform_at_best_pace(edit go, Plan { steps, impasse: stuck })
}

const up_four_rungs = up_ladder(4)

test "a climber who makes every step tops out" {
  attempt = perform(up_four_rungs, ladder(4))
  expect attempt.ending == :topped and attempt.score == 4
  expect attempt.moves.map(move => move.limb) == up_four_rungs.map(step => step.limb)
  expect attempt.moves.map(move => move.settle.ends_at) == [5600, 7100, 8600, 12_200]
}

test "the moving limb carries nothing until it has arrived" {
  for move in perform(up_four_rungs, ladder(4)).moves {
    expect move.release.pose.strain(move.limb) == 0 and move.reach.pose.strain(move.limb) == 0
    if move.limb.is_hand() { expect move.settle.pose.strain(move.limb) > 0 }
  }
}

test "climbing back down keeps the score" {
  attempt = perform([Step { limb: :left_hand, to: 6 }, Step { limb: :left_hand, to: 2 }], ladder(4))
  expect attempt.score == 3 and attempt.ending == :no_move_found(stuck)
}

test "a climber who has controlled the top is done, whatever else was planned" {
  steps: List<Step> = [Step { limb: :left_hand, to: 6 }, Step { limb: :left_hand, to: 2 }]
  attempt = perform(steps, ladder(3), time_limit: 6)
  expect attempt.ending == :topped and attempt.score == 3 and attempt.moves.size == 1
}

test "a numbered hold under a foot doesn't score" {
  var route = ladder(4)
  route.holds[3].role = :numbered(9)
  expect perform(up_four_rungs, route).score == 4
}

test "a hold that's touched but not held doesn't score" {
  var route = ladder(4, overhang: 30)
  route.holds[8].quality = 16
  attempt = perform(up_four_rungs, route, Body { ..average, endurance: 8 })
  expect attempt.ending == :fell(Fall { hand: :right_hand, hold: 8, trying: up_four_rungs[3] })
  expect attempt.score == 3 and attempt.moves.size == 3
}

test "a move that the clock cuts short doesn't score" {
  attempt = perform(up_four_rungs, ladder(4), time_limit: 12)
  expect attempt.ending == :out_of_time and attempt.score == 3
}

test "a body that doesn't fit the start scores nothing" {
  attempt = perform([], ladder(4), Body { ..average, arm: 300, leg: 400 })
  expect attempt == Attempt { start: none, moves: [], rests: [], score: 0, ending: :no_start_found }
}

fn tired_on_the_start(route: Route, forearms: Forearms, deadline: Int = 360_000) -> List<Phase>? {
  climber = Climber { route, body: average }
  pose = climber.easiest_pose(route.start) else panic("no start")
  var go = Go { poses: PoseBook(climber), overgrip: 0, time_limit: 360 }
  go.shake_out(Phase { pose, forearms, ends_at: 0 }, until => until <= deadline)
}

const pumped = Forearms { left: 4000, right: 4000 }

test "a tired climber on jugs shakes each hand in turn, until they're fresh" {
  shakes = tired_on_the_start(ladder(4), pumped) else panic("no rest")
  for at, shake in shakes {
    expect shake.pose.strain(if at % 2 == 0 { :left_hand } else { :right_hand }) == 0
  }

  expect shakes[shakes.size - 1].forearms.total() < least_gain_of_a_round
}

test "nobody rests when they're fresh, or on steep crimps" {
  expect tired_on_the_start(ladder(4), Forearms {}) is none

  var crimps = ladder(4, overhang: 30)
  for edit hold in crimps.holds { hold.quality = 45 }
  expect tired_on_the_start(crimps, pumped) is none
}

test "a rest ends by its deadline" {
  shakes = tired_on_the_start(ladder(4), pumped, deadline: 29_999) else panic("no rest")
  expect shakes.map(shake => shake.ends_at) == [5000, 10_000, 15_000, 20_000]
}
