test "of equally near holes, the lowest is taken, and then the leftmost" {
  grid = Grid { hole: Point { x: 50, y: 50 }, across: 100, up: 100 }
  expect grid.nearest_hole(Point { x: 0, y: 700 }) == Point { x: -50, y: 650 }
  expect grid.nearest_hole(Point { x: 1, y: 700 }) == Point { x: 50, y: 650 }
  expect grid.nearest_hole(Point { x: 0, y: 701 }) == Point { x: -50, y: 750 }
  expect grid.nearest_hole(Point { x: 200, y: -700 }) == Point { x: 150, y: -750 }
}

test "the holes go on in all four directions, with each spacing its own" {
  grid = Grid { hole: Point { x: 30, y: 50 }, across: 200, up: 125 }
  hole = Point { x: 30 + 200 * each(-4500, 0, 4499), y: 50 + 125 * each(-7200, 0, 7199) }
  near = Point { x: hole.x + each(-99, 0, 100), y: hole.y + each(-62, 0, 62) }
  expect grid.nearest_hole(near) == hole
}
