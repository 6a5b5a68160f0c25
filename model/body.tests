import ./samples { average, foothold, jug }
import ./wall { Pull }

const origin = Point { x: 0, y: 0 }

test "an arm reaches its length from its own shoulder, and not a millimeter more" {
  expect average.can_use(:right_hand, origin, jug(1, 170, 1160))
  expect not average.can_use(:right_hand, origin, jug(1, 170, 1161))
  expect not average.can_use(:left_hand, origin, jug(1, 170, 1160))
}

test "a leg reaches its length from the hips" {
  expect average.can_use(:left_foot, origin, foothold(-540, -720))
  expect not average.can_use(:left_foot, origin, foothold(-541, -720))
}

test "a foot can't come right up to the hips" {
  expect average.can_use(:left_foot, origin, foothold(0, -270))
  expect not average.can_use(:left_foot, origin, foothold(0, -269))
}

test "a side pull works only with the hips on its open side" {
  side_pull = Hold { ..jug(1, 0, 500), pull: Pull { toward: 70, spread: 45 } }
  expect average.can_use(:left_hand, Point { x: 400, y: 0 }, side_pull)
  expect not average.can_use(:left_hand, Point { x: each(-300, 0), y: 0 }, side_pull)
}

test "a foot may use a handhold, but a hand may not use a foothold" {
  expect average.can_use(:left_foot, origin, jug(1, 0, -700))
  expect not average.can_use(:left_hand, origin, foothold(0, 700))
}

test "an ordinary body's span is about its height" (height: Height) {
  built = body_of_height(height, 60, 900)
  expect height * 97 / 100 <= 2 * (built.arm + built.shoulder) <= height
}
