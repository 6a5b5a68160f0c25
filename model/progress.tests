import random
import ./samples { foothold, jug, ladder }

test "the distance follows the numbers, and not the height" {
  holds: List<Hold> = [jug(5, 400, 0), jug(1, 0, 300), jug(9, 400, 2000), foothold(-400, 0)]
  expect Progress(Route { ..ladder(2), holds }).to_go == [2000.0, 2500.0, 0.0, 2800.0]
}

test "the line cuts the corner to a higher number that's close by" {
  holds: List<Hold> = [jug(1, 0, 0), jug(2, 800, 0), jug(3, 0, 600)]
  expect Progress(Route { ..ladder(2), holds }).to_go == [600.0, 1000.0, 0.0]
}

test "raising a hand or a foot is progress" {
  route = ladder(6)
  progress = Progress(route)
  higher = each(Stance { ..route.start, left_hand: 6 }, Stance { ..route.start, left_foot: 3 })
  expect progress.remaining(route, higher, 2000) < progress.remaining(route, route.start, 2000)
}

test "as much is left below the wall's origin as above it" {
  var route = ladder(6)
  route.holds[2].at.y += 1
  above = Progress(route).remaining(route, route.start, 2000)
  for edit hold in route.holds { hold.at.y -= 9000 }
  expect Progress(route).remaining(route, route.start, 2000) == above
}

test "nothing is left from any top, and the order of the holds makes no difference" (seed: Int) {
  var dice = random.new(seed)
  var holds: List<Hold> = [jug(1, 0, 0), foothold(0, 2000)]
  for _ in 0..8 {
    holds.push(jug(dice.between(1, 4), dice.between(-2000, 2000), dice.between(0, 4000)))
  }

  route = Route { ..ladder(2), holds }
  to_go = Progress(route).to_go
  for index, hold in holds {
    if hold.score() == route.top() { expect to_go[index] == 0.0 }
  }

  expect Progress(Route { ..route, holds: holds.reversed() }).to_go == to_go.reversed()
}
