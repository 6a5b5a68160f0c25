// Bodies and holds that the tests share.

import ./body { Body }
import ./wall { Coordinate, Hold, Number, Point, Pull }

pub const average = Body { arm: 660, leg: 900, torso: 500, shoulder: 170, mass: 60, grip: 900 }

const downward = Pull { toward: 0, spread: 80 }

pub fn jug(number: Number, x: Coordinate, y: Coordinate) -> Hold {
  Hold { at: Point { x, y }, role: :numbered(number), pull: downward, quality: 100 }
}

pub fn foothold(x: Coordinate, y: Coordinate) -> Hold {
  Hold { at: Point { x, y }, role: :foothold, pull: downward, quality: 80 }
}
