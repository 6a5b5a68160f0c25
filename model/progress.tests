import ./samples { foothold, jug, ladder }

test "the distance follows the numbers, and not the height" {
  holds: List<Hold> = [jug(5, 400, 0), jug(1, 0, 300), jug(9, 400, 1000), foothold(-400, 0)]
  expect Progress(Route { ..ladder(2), holds }).to_go == [1000.0, 1500.0, 0.0, 1800.0]
}

test "raising a hand or a foot is progress" {
  route = ladder(6)
  progress = Progress(route)
  higher = each(Stance { ..route.start, left_hand: 6 }, Stance { ..route.start, left_foot: 3 })
  expect progress.remaining(route, higher, 2000) < progress.remaining(route, route.start, 2000)
}
