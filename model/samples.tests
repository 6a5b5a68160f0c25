// Bodies, holds, routes and attempts that the tests share.

import ../climbers { Options, climb }
import ./attempt { Attempt, Ending, Fall }
import ./body { Body, body_of_height }
import ./bolt_holes { Grid, Spacing }
import ./impasse { Impasse, Obstacle }
import ./route { Overhang, Route, Stance, Step }
import ./wall { Coordinate, Heading, Hold, Number, Point, Pull, Quality, Role, Spread }

pub const average = Body { arm: 660, leg: 900, torso: 500, shoulder: 170, mass: 60, grip: 900 }

pub const quick_to_tire = Body { ..average, endurance: 16, skill: 100 }
pub const short = body_of_height(1450, 42, 400)
pub const tall = body_of_height(1800, 70, 670)

// The README's kind of hold. The jugs and footholds below take a wider pull.
pub fn hold_at(
  x: Coordinate,
  y: Coordinate,
  role: Role,
  quality: Quality = 80,
  toward: Heading = 0,
  spread: Spread = 60,
) -> Hold {
  Hold { at: Point { x, y }, role, pull: Pull { toward, spread }, quality }
}

pub fn jug(number: Number, x: Coordinate, y: Coordinate) -> Hold {
  hold_at(x, y, :numbered(number), quality: 100, spread: 80)
}

pub fn foothold(x: Coordinate, y: Coordinate) -> Hold { hold_at(x, y, :foothold, spread: 80) }

// Bolt holes, one of which is at (x, y).
pub fn holes(x: Coordinate, y: Coordinate, across: Spacing, up: Spacing) -> Grid {
  Grid { hole: Point { x, y }, across, up }
}

// Two footholds, and then this many jugs, which are numbered from 1 and alternate left and right.
// A foothold is below each jug, so jug n is at index 2n.
pub fn ladder(rungs: Int, overhang: Overhang = 0) -> Route {
  var holds: List<Hold> = [foothold(-150, 0), foothold(150, 0)]
  for rung in 0..rungs {
    side = if rung % 2 == 0 { -1 } else { 1 }
    holds.push(jug(rung + 1, side * 250, 1300 + rung * 300))
    holds.push(foothold(side * 150, 300 + rung * 300))
  }

  Route {
    holds,
    overhang,
    start: Stance { left_hand: 2, right_hand: 4, left_foot: 0, right_foot: 1 },
  }
}

// Steps up a ladder of four or more rungs.
pub fn up_ladder(rungs: Int) -> List<Step> {
  var steps: List<Step> = [
    Step { limb: :left_hand, to: 6 },
    Step { limb: :left_foot, to: 3 },
    Step { limb: :right_foot, to: 5 },
    Step { limb: :right_hand, to: 8 },
  ]
  for rung in 5..=rungs {
    is_left = rung % 2 == 1
    steps.push(Step { limb: if is_left { :left_foot } else { :right_foot }, to: 2 * rung - 3 })
    steps.push(Step { limb: if is_left { :left_hand } else { :right_hand }, to: 2 * rung })
  }

  steps
}

// Steep crimps, with a pair of jugs halfway up if `has_jugs`.
pub fn pumpy_route(has_jugs: Bool) -> Route {
  var route = ladder(24, overhang: 14)
  for edit hold in route.holds {
    if hold.score() > 0 and not (has_jugs and hold.score() is 12 | 13) { hold.quality = 36 }
  }

  route
}

// A vertical wall with the README's start, and then these holds. The feet are on indexes 0 and 1,
// and both hands on hold 1, which is at index 2.
pub fn start_below(holds: [Hold]) -> Route {
  var all: List<Hold> = [
    hold_at(-200, 300, :foothold),
    hold_at(200, 300, :foothold),
    hold_at(0, 1500, :numbered(1)),
  ]
  all.extend(holds)
  start = Stance { left_hand: 2, right_hand: 2, left_foot: 0, right_foot: 1 }
  Route { holds: all, overhang: 0, start }
}

// The climber starts with both hands on the first of these holds, and their feet off.
pub fn hanging_from(holds: [Hold], overhang: Overhang = 0) -> Route {
  start = Stance { left_hand: 0, right_hand: 0, left_foot: none, right_foot: none }
  Route { holds, overhang, start }
}

// The README's example, with hold 2 at this height.
pub fn example(height: Int) -> Route {
  Route { ..start_below([hold_at(100, height, :numbered(2))]), overhang: 15 }
}

pub fn reach() -> Route { Route { ..example(2350), overhang: 0 } }

// An attempt of which only the score and the ending matter.
pub fn ended(score: Int, ending: Ending) -> Attempt {
  Attempt { start: none, moves: [], rests: [], score, ending }
}

pub fn fell(trying: Step? = none, is_hurried: Bool = false) -> Ending {
  :fell(Fall { hand: :left_hand, hold: 0, trying, is_hurried })
}

// The hold at index 1 was too hard.
pub const no_move =
  Ending.no_move_found(Impasse { next: 1, obstacle: :too_hard, is_cut_short: false })

pub const one_go = Options { attempts: 1 }

// Whether every attempt tops.
pub fn tops(route: Route, body: Body) -> Bool {
  climb(route, body, Options {}).all(go => go.ending == :topped)
}

// Whether every attempt has this score, and ends at an obstacle that passes the test.
pub fn is_stuck(route: Route, body: Body, score: Int, is_right: fn(Obstacle) -> Bool) -> Bool {
  climb(route, body, Options {}).all(
    go => go.score == score and go.ending is :no_move_found(stuck) and is_right(stuck.obstacle)
  )
}
