import ../climbers { compare }
import ./body { body_of_height }
import ./route { Stance }
import ./samples {
  average, ended, fell, hanging_from, hold_at, is_stuck, jug, ladder, no_move, one_go, pumpy_route,
  quick_to_tire, reach, short, tall, tops,
}

// Which attempt a finding gives.

fn ending_given(results: [(Int, Ending)]) -> Ending? {
  attempts = results.map(((score, ending)) => ended(score, ending))
  stuck_attempt(attempts)?.ending
}

test "of best attempts that ended both ways, the one that found no move is given" {
  expect ending_given([(3, fell()), (3, no_move)]) == no_move
  expect ending_given([(3, no_move), (3, fell())]) == no_move
  expect ending_given([(2, no_move), (3, fell())]) == fell()
}

test "running out of time doesn't count, and hides no fall at the same score" {
  expect ending_given([(3, :out_of_time), (2, fell())]) is none
  expect ending_given([(3, :out_of_time), (3, fell())]) == fell()
}

test "a hurried fall doesn't count, and hides no other fall at the same score" {
  hurried = fell(is_hurried: true)
  expect ending_given([(3, hurried), (2, fell())]) is none
  expect ending_given([(3, hurried), (3, fell())]) == fell()
}

// Which reaches are unfair.

fn ladder_with_gap(height: Int) -> Route {
  var route = ladder(6)
  route.holds.push(jug(7, 250, height))
  route
}

test "a reach that stops only the short is unfair, and the lengths that pass are named" {
  bodies = [2100, 1400, 1850].map(height => body_of_height(height, 60, 900))
  report = compare(ladder_with_gap(3950), bodies, one_go)
  expect report.attempts.map(goes => goes[0].score) == [7, 6, 7]
  expect report.unfair_reaches.map(found => (found.body, found.score, found.passed_with_lengths_of))
    == [(1, 6, 2)]
  expect report.unfair_reaches[0].ending is :no_move_found(stuck)
    and stuck.obstacle is :out_of_reach(_)
}

test "a gap that stops everyone isn't unfair" {
  bodies = [1400, 1850].map(height => body_of_height(height, 60, 900))
  expect compare(ladder_with_gap(6000), bodies, one_go).unfair_reaches.is_empty()
}

test "a short climber who's stopped by weakness isn't the victim of a reach" {
  var route = ladder_with_gap(3100)
  route.holds[14].quality = 8
  report = compare(route, [body_of_height(1600, 60, 300), body_of_height(1850, 60, 900)], one_go)
  expect report.attempts.map(goes => goes[0].score) == [6, 7]
  expect report.unfair_reaches.is_empty()
}

test "a start that only the tall can span is unfair" {
  var route = ladder(6)
  route.start.left_hand = 6
  report = compare(route, [body_of_height(1300, 60, 900), average], one_go)
  expect report.unfair_reaches.map(found => (found.body, found.ending)) == [(0, :no_start_found)]
}

test "a long reach is unfair to a short climber who finds no move" {
  [found] = compare(reach(), [short, tall], Options {}).unfair_reaches else panic("not just one")
  expect (found.body, found.score, found.passed_with_lengths_of) == (0, 1, 1)
  expect found.ending is :no_move_found(stuck)
    and stuck.next == 3
    and stuck.obstacle == :out_of_reach(306)
}

test "a long reach is unfair to a short climber who tries it and falls" {
  report = compare(reach(), [Body { ..short, grip: 600 }, tall], Options {})
  expect report.attempts[0].all(go => go.score == 1 and go.ending is :fell(_))
  expect report.unfair_reaches.map(found => (found.body, found.score, found.passed_with_lengths_of))
    == [(0, 1, 1)]
  expect report.unfair_reaches[0].ending is :fell(_)
}

test "a fall isn't unfair if longer limbs get no higher" {
  var route = reach()
  route.start = Stance { ..route.start, left_foot: none, right_foot: none }
  bodies = [1450, 1800].map(height => Body { ..body_of_height(height, 42, 400), endurance: 1 })
  report = compare(route, bodies, Options {})
  expect report.attempts.all(goes => goes.all(go => go.score == 0 and go.ending is :fell(_)))
  expect report.unfair_reaches.is_empty()
}

test "the first of the shortest lengths that pass is named, though its own body is too weak" {
  bodies = [body_of_height(1900, 70, 670), Body { ..tall, grip: 100 }, short, tall]
  report = compare(reach(), bodies, Options {})
  expect report.attempts.map(goes => goes.map(go => go.score).max()) == [2, 1, 1, 2]
  expect report.unfair_reaches.map(found => (found.body, found.passed_with_lengths_of)) == [(2, 1)]
  expect is_stuck(reach(), bodies[1], score: 1, found => found == :cannot_let_go)
}

test "short arms get no finding on a body whose lengths add up to more" {
  route = hanging_from([hold_at(0, 1500, :numbered(1), 100), hold_at(850, 1500, :numbered(2), 100)])
  long_arms = Body { arm: 720, leg: 830, torso: 493, shoulder: 170, mass: 60, grip: 800 }
  long_legs = Body { ..long_arms, arm: 630, leg: 930 }
  expect tops(route, long_arms)
  expect is_stuck(route, long_legs, score: 1, found => found == :out_of_reach(31))
  expect compare(route, [long_arms, long_legs], Options {}).unfair_reaches.is_empty()
}

// Which rests are unintended.

test "a rest is unintended unless a hand is on a planned one" {
  var route = pumpy_route(has_jugs: true)
  report = compare(route, [quick_to_tire, quick_to_tire], one_go)
  most_recovered = report.attempts[0][0].rests[0].recovered
  expect report.unintended_rests
    == [UnintendedRest { holds: (24, 26), bodies: [0, 1], most_recovered }]

  route.holds[each(24, 26)].is_planned_rest = true
  expect compare(route, [quick_to_tire], one_go).unintended_rests.is_empty()
}
