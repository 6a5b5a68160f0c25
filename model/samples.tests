// Bodies and holds that the tests share.

import ./body { Body, body_of_height }
import ./route { Overhang, Route, Stance }
import ./wall { Coordinate, Grid, Hold, Number, Point, Pull, Role, Spacing }

pub const average = Body { arm: 660, leg: 900, torso: 500, shoulder: 170, mass: 60, grip: 900 }

const downward = Pull { toward: 0, spread: 80 }

pub fn jug(number: Number, x: Coordinate, y: Coordinate) -> Hold {
  Hold { at: Point { x, y }, role: :numbered(number), pull: downward, quality: 100 }
}

pub fn foothold(x: Coordinate, y: Coordinate) -> Hold {
  Hold { at: Point { x, y }, role: :foothold, pull: downward, quality: 80 }
}

// Bolt holes, one of which is at (x, y).
pub fn holes(x: Coordinate, y: Coordinate, across: Spacing, up: Spacing) -> Grid {
  Grid { hole: Point { x, y }, across, up }
}

// Two footholds, and then this many jugs, which are numbered from 1 and alternate left and right.
// A foothold is below each jug, so jug n is at index 2n.
pub fn ladder(rungs: Int, overhang: Overhang = 0) -> Route {
  var holds: List<Hold> = [foothold(-150, 0), foothold(150, 0)]
  for rung in 0..rungs {
    side = if rung % 2 == 0 { -1 } else { 1 }
    holds.push(jug(rung + 1, side * 250, 1300 + rung * 300))
    holds.push(foothold(side * 150, 300 + rung * 300))
  }

  Route {
    holds,
    overhang,
    start: Stance { left_hand: 2, right_hand: 4, left_foot: 0, right_foot: 1 },
  }
}

// The README's example, with hold 2 at this height.
pub fn example(height: Int) -> Route {
  pull = Pull { toward: 0, spread: 60 }
  places: List<(Int, Int, Role)> = [
    (-200, 300, :foothold),
    (200, 300, :foothold),
    (0, 1500, :numbered(1)),
    (100, height, :numbered(2)),
  ]

  Route {
    holds: places.map(((x, y, role)) => Hold { at: Point { x, y }, role, pull, quality: 80 }),
    overhang: 15,
    start: Stance { left_hand: 2, right_hand: 2, left_foot: 0, right_foot: 1 },
  }
}

pub fn reach() -> Route { Route { ..example(2350), overhang: 0 } }

pub const short = body_of_height(1450, 42, 400)
pub const tall = body_of_height(1800, 70, 670)
