import ./model/samples { average, ladder }

test "an ordinary climber tops a ladder on every go" {
  attempts = climb(ladder(10), average, Options { attempts: 3 })
  expect attempts.map(each_go => (each_go.ending, each_go.score)) == List.filled(3, (:topped, 10))
}

test "a seed repeats its attempts, and they differ from one another" {
  attempts = climb(ladder(8, overhang: 30), average, Options { attempts: 2, seed: 7 })
  expect attempts == climb(ladder(8, overhang: 30), average, Options { attempts: 2, seed: 7 })
  expect attempts[0] != attempts[1]
}

test "perfect skill leaves nothing to luck" {
  attempts = climb(ladder(8, overhang: 30), Body { ..average, skill: 100 }, Options { attempts: 2 })
  expect attempts[0] == attempts[1]
}

test "a start on the top hold is a top" {
  [only] = climb(ladder(2), average, Options { attempts: 1 }) else panic("one was asked for")
  expect only.ending == :topped and only.score == 2 and only.moves.is_empty()
}

test "a mistake in the route is refused" {
  expect climb(Route { ..ladder(2), holds: [] }, average, Options {}) fails :nothing_numbered

  var broken = ladder(2)
  broken.start.left_foot = 6
  expect climb(broken, average, Options {}) fails :start_on_missing_hold(6)

  broken = ladder(2)
  broken.start.right_hand = 3
  expect climb(broken, average, Options {}) fails :start_with_hand_on_foothold(3)

  broken = ladder(2)
  broken.start.right_hand = 2
  broken.holds[2].room = 1
  expect climb(broken, average, Options {}) fails :start_too_crowded
}
