import ./bolt_holes { Grid }
import ./samples { ended, fell, hold_at, holes, no_move, reach, short, start_below, tall }
import ./wall { Hold, Pull }
import ./wording { describe_change }

const field = [short, tall]
const moves_only = Limits { adds_footholds: false }

fn long_route() -> Route {
  var route = reach()
  route.holds.push(Hold { ..route.holds[3], at: Point { x: 0, y: 3360 }, role: :numbered(3) })
  route
}

// A foothold at (0, 700) for body 0.
fn foothold_at(index: Size, scores_before: [Int], scores_after: [Int]) -> Change {
  Change {
    hold: index,
    from: none,
    to: Point { x: 0, y: 700 },
    body: 0,
    scores_before,
    scores_after,
  }
}

// Hold 2 of the reach, moved so that both bodies top.
fn hold_2_moved_to(x: Int, y: Int) -> Change {
  Change { ..foothold_at(3, [1, 2], [2, 2]), from: Point { x: 100, y: 2350 }, to: Point { x, y } }
}

// Each reach that's left, as its body, its score and the reason.
fn Suggestions.left(self) -> List<(Int, Int, Reason)> {
  @reaches_left.map(left => (left.reach.body, left.reach.score, left.reason))
}

test "a foothold mends the reach" {
  found = suggest(reach(), field, Options {}, Limits {})
  expect found.changes == [foothold_at(4, [1, 2], [2, 2])]
  expect found.route.holds[..4] == reach().holds and found.route.holds.size == 5
  expect found.comparison == compare(found.route, field, Options {})
  expect found.comparison.unfair_reaches.is_empty()
  expect found.reaches_left.is_empty() and found.new_rests.is_empty()
}

test "a fair route is left as it's drawn" {
  var route = reach()
  route.holds[3].at.y = 1900
  found = suggest(route, field, Options {}, Limits {})
  expect found.changes.is_empty() and found.route == route
  expect found.comparison == compare(route, field, Options {})
}

test "without footholds, the hold has to come in by more than it was out of reach" {
  found =
    suggest(reach(), field, Options {}, Limits { ..moves_only, farthest_move: each(320, 400) })
  expect found.changes == [hold_2_moved_to(63, 2032)]
}

test "nothing works if the hold can't move that far, or is locked" {
  limits = each(moves_only, Limits { ..moves_only, farthest_move: 400, locked: [3] })
  found = suggest(reach(), field, Options {}, limits)
  expect found.changes.is_empty()
  expect found.left() == [(0, 1, :nothing_worked)]
}

test "a hold is moved on past another that's in its way" {
  var route = reach()
  pull = Pull { toward: 180, spread: 0 }
  route.holds.push(Hold {
    at: Point { x: 63, y: 2032 },
    role: :foothold,
    pull,
    quality: 1,
    room: 1,
  })

  found = suggest(route, field, Options {}, Limits { ..moves_only, farthest_move: 500 })
  expect found.changes == [hold_2_moved_to(49, 1913)]
}

test "one reach can hide another" {
  (from, to) = (Point { x: 0, y: 3360 }, Point { x: 12, y: 3241 })
  expect suggest(long_route(), field, Options {}, Limits {}).changes == [
    foothold_at(5, [1, 3], [2, 3]),
    Change { hold: 4, from, to, body: 0, scores_before: [2, 3], scores_after: [3, 3] },
  ]
}

test "there are no more changes than the most that's allowed" {
  found = suggest(long_route(), field, Options {}, Limits { most_changes: 1 })
  expect found.changes == [foothold_at(5, [1, 3], [2, 3])]
  expect found.left() == [(0, 2, :changes_ran_out)]
}

test "a move that shuts someone else out of the next one isn't made" {
  found = suggest(long_route(), field, Options {}, Limits { ..moves_only, farthest_move: 400 })
  expect found.changes.is_empty()
  expect found.left() == [(0, 1, :nothing_worked)]
}

test "a fall is only treated if that's asked for" {
  bodies = [Body { ..short, grip: 600 }, tall]
  found = suggest(reach(), bodies, Options {}, Limits {})
  expect found.changes.is_empty()
  expect found.left() == [(0, 1, :untreated_fall)]
  expect suggest(reach(), bodies, Options {}, Limits { treats_falls: true }).changes
    == [foothold_at(4, [1, 2], [2, 2])]
}

test "a reach at the start isn't treated" {
  var route = reach()
  route.holds[2].at.y = 2200
  route.holds[3].at.y = 2500
  found = suggest(route, field, Options {}, Limits { treats_falls: true })
  expect found.changes.is_empty()
  expect found.left() == [(0, 0, :at_the_start)]
}

test "with no changes allowed, a reach that would be skipped still gets that reason" {
  bodies = [Body { ..short, grip: 600 }, short, tall]
  expect suggest(reach(), bodies, Options {}, Limits { most_changes: 0 }).left()
    == [(0, 1, :untreated_fall), (1, 1, :changes_ran_out)]
}

test "a foothold may go below the feet and the origin, since there's no floor" {
  holds: List<Hold> = [
    hold_at(-400, 100, :foothold),
    hold_at(-200, 100, :foothold),
    hold_at(0, 1000, :numbered(1)),
    hold_at(900, 1300, :numbered(2)),
  ]
  expect suggest(Route { ..reach(), holds }, field, Options {}, Limits {}).changes
    == [Change { ..foothold_at(4, [1, 2], [2, 2]), to: Point { x: 200, y: -200 } }]
}

test "no bodies, or no attempts, need no changes" {
  expect suggest(reach(), [], Options {}, Limits {}).changes.is_empty()
  expect suggest(reach(), field, Options { attempts: 0 }, Limits {}).changes.is_empty()
}

test "a mistake in the route is refused" {
  expect suggest(
    Route { ..reach(), holds: [] },
    field,
    Options {},
    Limits {},
  ) fails :nothing_numbered
}

// Where each change to this route goes, on a wall with these holes.
fn places_on(grid: Grid, route: Route = reach()) -> List<(Int, Int)> {
  found = suggest(route, field, Options {}, Limits { grid })
  found.changes.map(change => (change.to.x, change.to.y))
}

test "a foothold goes on the nearest hole, and the other holds stay off the grid" {
  found = suggest(reach(), field, Options {}, Limits { grid: holes(0, 0, 125, 125) })
  to = Point { x: 0, y: 750 }
  expect found.changes == [Change { ..foothold_at(4, [1, 2], [2, 2]), to }]
  expect found.route.holds.map(hold => hold.at) == reach().holds.map(hold => hold.at) + [to]
  expect places_on(holes(30, 50, 200, 125)) == [(30, 675)]
}

test "the words give the hole, and the length of the move to it" {
  limits = Limits { ..moves_only, farthest_move: 500, grid: holes(0, 0, 200, 200) }
  [change] = suggest(reach(), field, Options {}, limits).changes else panic("not just one")
  expect describe_change(reach(), change)
    == "Move hold 2 by 364 mm, from (100, 2350) to (0, 2000), for body 0."
      + " The best scores go from [1, 2] to [2, 2]."
}

test "a hole that would mend the reach isn't used if it's past the farthest move" {
  limits = Limits { ..moves_only, farthest_move: 363, grid: holes(0, 0, 200, 200) }
  found = suggest(reach(), field, Options {}, limits)
  expect found.changes.is_empty()
  expect found.left() == [(0, 1, :nothing_worked)]
  expect suggest(reach(), field, Options {}, Limits { ..limits, farthest_move: 364 }).changes
    == [hold_2_moved_to(0, 2000)]
}

test "a coarse grid can leave a reach that a hole within the limits would mend" {
  var route = start_below([hold_at(200, 2140, :numbered(2))])
  limits = Limits { ..moves_only, farthest_move: 150, grid: holes(0, 0, 125, 125) }
  found = suggest(route, field, Options {}, limits)
  expect found.changes.is_empty()
  expect found.left() == [(0, 1, :nothing_worked)]

  // This hole is 149 mm away, but it isn't the nearest to any trial's place.
  route.holds[3].at = Point { x: 250, y: 2000 }
  expect climb(route, each(field), Options {}).all(go => go.ending == :topped)
}

test "a later change goes on a hole too" {
  found = suggest(long_route(), field, Options {}, Limits { grid: holes(0, 0, 150, 150) })
  (from, to) = (Point { x: 0, y: 3360 }, Point { x: 0, y: 3150 })
  expect found.changes == [
    Change { ..foothold_at(5, [1, 3], [2, 3]), to: Point { x: 0, y: 750 } },
    Change { hold: 4, from, to, body: 0, scores_before: [2, 3], scores_after: [3, 3] },
  ]
}

test "of four equally near holes, a foothold goes on the lower left" {
  expect places_on(holes(50, 50, 100, 100)) == [(-50, 650)]
}

test "the hole that's given may be anywhere, and so may the route" {
  expect places_on(holes(1000, 5000, 150, 150)) == [(-50, 650)]

  var route = reach()
  for edit hold in route.holds { hold.at = Point { x: hold.at.x - 1000, y: hold.at.y - 3000 } }
  expect places_on(holes(0, 0, 150, 150), route) == [(-1050, -2250)]
}

test "a fair route is left as it's drawn, though it's off the grid" {
  var route = reach()
  route.holds[3].at.y = 1900
  found = suggest(route, field, Options {}, Limits { grid: holes(30, 50, 200, 125) })
  expect found.changes.is_empty() and found.route == route
}

test "the finest and the coarsest grids can be used" {
  expect places_on(each(holes(0, 0, 50, 50), holes(0, 200, 500, 500))) == [(0, 700)]
}

test "a fall from the start is at the start, whether or not falls are treated" {
  found = UnfairReach { body: 0, score: 0, ending: fell(), passed_with_lengths_of: 1 }
  expect reason_to_skip(found, Limits { treats_falls: each(false, true) }) == :at_the_start
}

test "a drop is harm if it's more than the slack, or a best attempt found no way" {
  expect not is_harm(10, [ended(8, each(fell(), :out_of_time)), ended(7, no_move)], 2)
  expect is_harm(10, [ended(7, fell())], 2)
  expect is_harm(10, [ended(9, fell()), ended(9, no_move)], 2)
  expect is_harm(1, [ended(0, :no_start_found)], 100)
  expect not is_harm(10, [ended(10, no_move)], 0)
}

test "the slack isn't given again with each change" {
  draft = Draft {
    bodies: field[..1],
    options: Options {},
    limits: Limits { slack: 2 },
    route: reach(),
    comparison: Comparison {
      attempts: [[ended(9, fell())]],
      unfair_reaches: [],
      unintended_rests: [],
    },
    changes: [foothold_at(4, [5], [10]), foothold_at(5, [10], [9])],
  }

  expect draft.harms_nobody([[ended(8, fell())]])
  expect not draft.harms_nobody([[ended(7, fell())]])
}
