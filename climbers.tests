// Whole attempts, as a caller sees them. The luck, the clock, where a stuck climber stops, the
// findings and the suggestions are tested beside their own modules, in model/.

import random
import ./model/attempt { Ending, Phase }
import ./model/body { body_of_height }
import ./model/samples {
  average, example, hanging_from, hold_at, is_stuck, jug, ladder, one_go, pumpy_route,
  quick_to_tire, reach, short, tall, tops,
}
import ./model/wall { Hold, Point, Pull }

// A wall of unnumbered jugs, with these holds at its top.
fn wall_below(highest: [Hold]) -> Route {
  var route = ladder(2)
  for x in -2000..=2000 by 500 {
    for y in 400..3500 by 500 { route.holds.push(Hold { ..jug(1, x, y), role: :unnumbered }) }
  }

  route.holds.extend(highest)
  route
}

// Shifts the hips, as redrawing the route elsewhere on the wall should.
fn Phase.move_by(edit self, x: Int, y: Int) {
  @pose.hips = Point { x: @pose.hips.x + x, y: @pose.hips.y + y }
}

fn Attempt.move_by(edit self, x: Int, y: Int) {
  if edit @start is some(start) { start.move_by(x, y) }
  for edit move in @moves {
    move.release.move_by(x, y)
    move.reach.move_by(x, y)
    move.settle.move_by(x, y)
  }

  for edit rest in @rests {
    for edit shake in rest.shakes { shake.move_by(x, y) }
  }
}

// Tops and refusals.

test "an ordinary climber tops a ladder on every go" {
  attempts = climb(ladder(10), average, Options { attempts: 3 })
  expect attempts.map(each_go => (each_go.ending, each_go.score)) == List.filled(3, (:topped, 10))
}

test "a start on the top hold is a top" {
  [only] = climb(ladder(2), average, one_go) else panic("one was asked for")
  expect only.ending == :topped and only.score == 2 and only.moves.is_empty()
}

test "of two tops with one number, the near one is climbed whichever is listed first" {
  (near, far) = (jug(3, 2000, 3900), jug(3, -2000, 6000))
  route = wall_below(each([near, far], [far, near]))
  expect climb(route, average, one_go)[0].ending == :topped
}

test "no bodies, or no attempts, give an empty report" {
  expect compare(ladder(4), [], one_go)
    == Comparison { attempts: [], unfair_reaches: [], unintended_rests: [] }
  expect compare(ladder(4), [average], Options { attempts: 0 }).attempts == [[]]
}

test "a mistake in the route is refused" {
  expect climb(Route { ..ladder(2), holds: [] }, average, Options {}) fails :nothing_numbered

  var broken = ladder(2)
  broken.start.left_foot = 6
  expect climb(broken, average, Options {}) fails :start_on_missing_hold(6)

  broken = ladder(2)
  broken.start.right_hand = 3
  expect climb(broken, average, Options {}) fails :start_with_hand_on_foothold(3)

  broken = ladder(2)
  broken.start.right_hand = 2
  broken.holds[2].room = 1
  expect climb(broken, average, Options {}) fails :start_too_crowded
}

// What makes no difference to an attempt.

test "a body's attempts don't depend on who else is climbing" {
  route = ladder(6, overhang: 30)
  expect compare(route, [quick_to_tire, average], one_go).attempts[1]
    == climb(route, average, one_go)
}

test "the attempts are the same wherever on the wall the route is drawn" (seed: Int) {
  var dice = random.new(seed), route = ladder(6, overhang: 30)
  for edit hold in route.holds {
    hold.at = Point { x: hold.at.x + dice.between(-99, 99), y: hold.at.y + dice.between(-99, 99) }
    hold.quality = dice.between(40, 100)
  }

  route.holds.push(jug(7, 0, dice.between(3300, 4300)))
  options = Options { attempts: 1, seed, patience: 50 }
  var expected = climb(route, quick_to_tire, options)[0]

  (x, y) = (dice.between(-9000, 9000), dice.between(-9000, 9000))
  for edit hold in route.holds { hold.at = Point { x: hold.at.x + x, y: hold.at.y + y } }
  expected.move_by(x, y)
  expect climb(route, quick_to_tire, options) == [expected]
}

// Rests.

test "a rest halfway turns a fall into a top" {
  without = climb(pumpy_route(has_jugs: false), quick_to_tire, one_go)[0]
  expect without.ending is :fell(_) and without.rests.is_empty()

  helped = climb(pumpy_route(has_jugs: true), quick_to_tire, one_go)[0]
  expect helped.ending == :topped
  expect helped.rests.map(rest => pumpy_route(true).score(rest.stance)) == [13]
}

test "a tired climber steps aside to rest with both hands on a lone jug, and steps back" {
  var route = pumpy_route(has_jugs: false)
  route.holds.push(Hold { ..jug(1, 450, 4600), role: :unnumbered })

  attempt = climb(route, quick_to_tire, one_go)[0]
  rest = attempt.rests.last() else panic("no rest")
  (out, back) = (attempt.moves[rest.after_moves - 1], attempt.moves[rest.after_moves])
  expect rest.stance.left_hand == 50 and rest.stance.right_hand == 50
  expect out.limb == back.limb and back.settle.pose.stance == out.release.pose.stance
  expect back.settle.forearms.total() < out.release.forearms.total()
}

// Moves at the edge of what a body can do.

test "a climber who can pull up on one arm reaches farther" {
  expect tops(example(2350), Body { ..short, grip: 900 })
}

test "a climber pulls up on one arm wherever the hold is" {
  var route = example(2350)
  across = each(5, 10, 25)
  for edit hold in route.holds { hold.at.x += across }
  expect tops(route, Body { ..short, grip: 900 })
}

test "a climber holds a move that takes nearly all of their strength" {
  attempts = climb(reach(), Body { ..short, grip: 620 }, Options {})
  expect attempts.all(go => go.ending == :topped)
  last = attempts[0].moves.last() else panic("no moves")
  expect last.limb == :right_hand and last.reach.pose.strain(:left_hand) == 9162
}

test "a climber finds a foot move that has little leeway" {
  holds: List<Hold> = [
    hold_at(-470, 210, :foothold, 50),
    hold_at(260, 270, :foothold, 90),
    hold_at(-210, 1480, :numbered(1), 70),
    hold_at(450, 2100, :numbered(2), 100),
  ]
  route = Route { ..reach(), holds, overhang: 15 }
  (shortest, shorter) = (body_of_height(1460, 60, 800), body_of_height(1480, 60, 800))
  expect is_stuck(route, shortest, score: 1, found => found is :out_of_reach(50..=119))
  expect is_stuck(route, shorter, score: 1, found => found is :out_of_reach(25..=95))
  expect tops(route, body_of_height(1540, 60, 800))
}

test "a hand that can only let go in a narrow strip still counts, and shows an unfair reach" {
  holds: List<Hold> = [
    hold_at(-80, 390, :foothold, 50, toward: 30),
    hold_at(20, 230, :foothold, 50, toward: 10),
    hold_at(each(150, 148), 1550, :numbered(1), 40, toward: 40, spread: 50),
    hold_at(200, 2050, :numbered(2), 100),
  ]
  bodies = [body_of_height(1490, 60, 800), body_of_height(1800, 70, 900)]
  route = Route { ..reach(), holds, overhang: 5 }
  report = compare(route, bodies, Options {})
  expect is_stuck(route, bodies[0], score: 1, found => found is :out_of_reach(30..=108))
  expect report.attempts[1].all(go => go.ending == :topped)
  expect report.unfair_reaches.map(found => found.body) == [0]
}

test "on a roof, a climber balances as if their weight pulled down the wall" {
  (toward, ending) =
    each((0, Ending.topped), (90, Ending.no_start_found), (180, Ending.no_start_found))
  holds = [hold_at(0, 1500, :numbered(1), 100, toward), hold_at(0, 1900, :numbered(2), 100, toward)]
  attempts = climb(hanging_from(holds, overhang: 90), body_of_height(1700, 60, 2000), Options {})
  expect attempts.all(go => go.ending == ending)
}

// The reasons for finding no move.

test "the README's short climber is told how far the hold really is, and keeps a foot on" {
  report = compare(example(2350), [short, tall], Options {})
  for go in report.attempts[0] {
    :no_move_found(stuck) = go.ending else panic("{go.ending}")
    expect go.score == 1 and stuck.obstacle is :out_of_reach(305..=325)
    stopped = go.moves.last()?.settle.pose.stance else example(2350).start
    expect stopped.left_foot is not none or stopped.right_foot is not none
  }

  expect report.attempts[1].all(go => go.ending == :topped)
  expect report.unfair_reaches.map(found => found.body) == [0]
}

test "a hold is out of reach by as much as it has to come down" {
  expect is_stuck(example(2450), short, score: 1, found => found is :out_of_reach(405..=425))
  expect tops(example(2030), short)

  expect is_stuck(example(2500), tall, score: 1, found => found is :out_of_reach(20..=35))
  expect is_stuck(example(2700), tall, score: 1, found => found is :out_of_reach(220..=235))
  expect tops(example(2470), tall)
}

test "a hold that a hand can touch is too hard, or faces the wrong way" {
  var route = example(2000)
  route.holds[3].quality = 1
  expect is_stuck(route, tall, score: 1, found => found == :too_hard)

  route = example(2000)
  route.holds[3].pull = Pull { toward: 180, spread: 20 }
  expect is_stuck(route, tall, score: 1, found => found == :wrong_direction)
}

test "a climber who's too weak to hang from one hand can't let go" {
  route = hanging_from(example(1800).holds[2..])
  expect is_stuck(route, tall, score: 1, found => found == :cannot_let_go)
  expect tops(route, Body { ..tall, grip: 1400 })
}
