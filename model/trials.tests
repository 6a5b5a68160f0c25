import ./attempt { Ending }
import ./route { Step }
import ./samples { ended, fell, foothold, hanging_from, holes, jug, no_move }

const moves_only = Limits { adds_footholds: false }

// The trials for a climber who got no farther than the start, as an index and a place.
fn tried(
  route: Route,
  ending: Ending,
  limits: Limits,
  moved: [Size] = [],
) -> List<(Int, Int, Int)> {
  reach = UnfairReach { body: 0, score: 1, ending, passed_with_lengths_of: 1 }
  for_reach(route, reach, [ended(1, ending)], limits, moved)
    .map(trial => (trial.hold, trial.to.x, trial.to.y))
}

test "footholds are tried from the deepest up, and then ever longer moves" {
  all = tried(hanging_from([jug(1, 0, 0), jug(2, 300, 400)]), no_move, Limits { farthest_move: 50 })
  expect all[..5]
    == [(2, 0, -1200), (2, -200, -1200), (2, 200, -1200), (2, -400, -1200), (2, 400, -1200)]
  expect [5, 10, 15, 20].map(at => all[at].2) == [-1000, -800, -600, -400]
  expect all[25..] == [(1, 288, 384), (1, 276, 368)]
}

test "the anchor is rounded down, on either side of the origin" {
  var route = hanging_from([jug(1, -101, -1), jug(2, 0, 900), jug(1, 100, 0)])
  route.start.right_hand = 2
  expect tried(route, no_move, Limits {})[0] == (3, -1, -1201)
}

test "a hold is moved as far as the anchor, and no farther" {
  var route = hanging_from([jug(1, -300, 0), jug(2, 0, each(60, 79)), jug(1, 300, 0)])
  route.start.right_hand = 2
  expect tried(route, no_move, moves_only).size == 3

  route.holds[1].at.y = 0
  expect tried(route, no_move, moves_only).is_empty()
}

test "a move is measured against the limit to the nearest millimeter" {
  // The first step comes to 20.2 mm here, and to 20.6 mm in the second route.
  limits = Limits { ..moves_only, farthest_move: 20 }
  expect tried(hanging_from([jug(1, 0, 0), jug(2, 150, 990)]), no_move, limits) == [(1, 147, 970)]

  route = hanging_from([jug(1, 0, 0), jug(2, 630, 777)])
  expect tried(route, no_move, limits).is_empty()
  expect tried(route, no_move, Limits { ..limits, farthest_move: 21 }) == [(1, 617, 761)]
}

test "after a fall, the nearest hold with the next number moves, and the first of equals" {
  route =
    hanging_from([jug(1, 0, 0), jug(4, 0, 500), jug(3, 0, 900), jug(3, 800, 0), jug(3, -800, 0)])
  fall = fell(trying: Step { limb: :right_hand, to: 1 })
  expect tried(route, fall, moves_only)[0] == (3, 780, 0)
}

test "a starting, locked or already moved hold stays put" {
  var route = hanging_from([jug(1, 0, 0), jug(2, 0, -900)])
  expect tried(route, no_move, moves_only).size == 15
  expect tried(route, no_move, Limits { ..moves_only, locked: [1] }).is_empty()
  expect tried(route, no_move, moves_only, moved: [1]).is_empty()

  route.start.right_foot = 1
  expect tried(route, no_move, moves_only).is_empty()
}

test "a place under 100 mm from another hold is skipped" {
  route = hanging_from([jug(1, 0, 0), jug(2, 0, 900), foothold(0, 760), foothold(0, -1101)])
  all = tried(route, no_move, Limits {})
  expect all[0] == (4, -200, -1200) and all[4] == (4, 0, -1000)
  expect all[24..].map(place => place.2) == [880, 860, 660, 640, 620, 600]
}

test "a place that's out of range is skipped" {
  route = hanging_from([jug(1, 900_000, -899_600), jug(2, 900_000, -898_000)])
  expect tried(route, no_move, Limits { farthest_move: 0 })
    == [(2, 900_000, -900_000), (2, 899_800, -900_000), (2, 899_600, -900_000)]
}

test "each hole is tried once, in the order of the first trial that's nearest to it" {
  limits = Limits { farthest_move: 1000, grid: holes(0, 0, 500, 500) }
  all = tried(hanging_from([jug(1, 0, 0), jug(2, 0, 1100)]), no_move, limits)
  expect all[..3] == [(2, 0, -1000), (2, -500, -1000), (2, 500, -1000)]
  expect all[3..6] == [(2, 0, -500), (2, -500, -500), (2, 500, -500)]
  expect all[6..] == [(1, 0, 1000), (1, 0, 500)]
}

test "a move is skipped if its hole is past the limit, though its step isn't" {
  route = hanging_from([jug(1, 0, 0), jug(2, 0, 1000)])
  limits = Limits { ..moves_only, farthest_move: 200, grid: holes(0, 0, 200, 200) }
  expect tried(route, no_move, limits) == [(1, 0, 1000), (1, 0, 800)]
  expect tried(route, no_move, Limits { ..limits, farthest_move: 199 }) == [(1, 0, 1000)]
}

test "a step that rounds to more than the limit is tried if its hole is within it" {
  limits = Limits { ..moves_only, farthest_move: 20, grid: holes(620, 765, 50, 50) }
  expect tried(hanging_from([jug(1, 0, 0), jug(2, 630, 777)]), no_move, limits) == [(1, 620, 765)]
}

test "the gap is kept at the hole, and not at the trial's place" {
  // The first trial's place is (0, -1200), and its hole is 50 mm lower.
  limits = Limits { grid: holes(0, 0, 125, 125) }
  var route = hanging_from([jug(1, 0, 0), jug(2, 0, 900), foothold(0, -1150)])
  expect tried(route, no_move, limits)[0] == (3, 0, -1250)

  route.holds[2].at.y = -1349
  expect not tried(route, no_move, limits).has((3, 0, -1250))
}

test "it's the hole that has to be in range, and not the trial's place" {
  route = hanging_from([jug(1, 900_000, -899_700), jug(2, 900_000, -898_000)])
  limits = Limits { farthest_move: 0, grid: holes(899_500, -900_000, 500, 500) }
  expect tried(route, no_move, limits) == [(2, 900_000, -900_000), (2, 899_500, -900_000)]

  inside = hanging_from([jug(1, 0, -899_600), jug(2, 0, -898_000)])
  expect tried(inside, no_move, Limits { ..limits, grid: holes(0, -899_901, 100, 100) }).is_empty()
}

test "a trial moves one hold, or adds a poor foothold after the rest" {
  route = hanging_from([jug(1, 0, 0), jug(2, 0, 900)])
  to = Point { x: 5, y: 700 }
  expect Trial { hold: 1, to }.made_on(route) == hanging_from([jug(1, 0, 0), jug(2, 5, 700)])

  added = Hold {
    at: to,
    role: :foothold,
    pull: Pull { toward: 0, spread: 70 },
    quality: 40,
    room: 1,
  }

  expect Trial { hold: 2, to }.made_on(route) == hanging_from(route.holds + [added])
}
