test "a downward hold takes a pull up to its edges, and no further" {
  pull = Pull { toward: 0, spread: 45 }
  expect pull.allows(Offset { x: 0, y: -500 })
  expect pull.allows(Offset { x: each(-500, 500), y: -500 })
  expect not pull.allows(Offset { x: each(-501, 501), y: -500 })
  expect not pull.allows(Offset { x: 0, y: each(0, 500) })
}

test "a hold with no spread can't be pulled backward" {
  pull = Pull { toward: 90, spread: 0 }
  expect pull.allows(Offset { x: 500, y: 0 })
  expect not pull.allows(Offset { x: -500, y: 0 })
}

test "an undercling's spread crosses straight up" {
  pull = Pull { toward: each(-180, 180), spread: 30 }
  expect pull.allows(Offset { x: each(-100, 100), y: 500 })
  expect not pull.allows(Offset { x: 0, y: -500 })
}

test "every direction in the table points where its angle says" {
  for degrees in -270..=270 {
    line = direction(degrees)
    expect degrees_apart(line, degrees) < 0.0001
    expect line.length().is_near(F64(direction_length), 1.0)
  }
}

test "a pull allows the lines whose angle is inside its spread" (pull: Pull, x: i16, y: i16) {
  line = Offset { x, y }
  if x == 0 and y == 0 { return }

  apart = degrees_apart(line, pull.toward)
  if apart < F64(pull.spread) - 0.0001 { expect pull.allows(line) }
  if apart > F64(pull.spread) + 0.0001 { expect not pull.allows(line) }
}

fn degrees_apart(line: Offset, heading: Int) -> F64 {
  angle = F64(line.x).atan2(F64(-line.y)).to_degrees()
  ((angle - F64(heading) + 180.0).floor_mod(360.0) - 180.0).abs()
}
