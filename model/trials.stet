// The changes that are worth trying for an unfair reach, and the setter's limits on them.

import ./attempt { Attempt }
import ./body { Limb }
import ./bolt_holes { Grid }
import ./findings { UnfairReach }
import ./mending_rules { are_within, is_permitted, keeps_to_the_grid, squared_gap }
import ./rules
import ./route { Route }
import ./wall { Hold, Point, Pull }

pub type ChangeCount = Int where 0 <= it <= 20
pub type MoveLength = Int where 0 <= it <= 1000
pub type Slack = Int where 0 <= it <= 100

// What a setter will let the suggestions do.
pub data Limits {
  most_changes: ChangeCount = 3,
  // How many millimeters a hold may be moved.
  farthest_move: MoveLength = 300,
  // The indexes of holds that mustn't be moved.
  locked: List<Size> = [],
  adds_footholds: Bool = true,
  // Whether to try to mend a reach that ended in a fall.
  treats_falls: Bool = false,
  // How far a body's best score may drop, so long as it still finds a start and its moves.
  slack: Slack = 2,
  // The bolt holes that a new or moved hold has to go on. With none, it may go anywhere.
  grid: Grid? = none,
}

// Where a hold that's wanted at `place` can be put.
fn Limits.fit(self, place: Point) -> Point {
  claim keeps_to_the_grid(self, result)
  claim if @grid is none { result == place }

  if @grid is some(grid) { grid.nearest_hole(place) } else { place }
}

// A hold's index, and where it's to go. The index after the last stands for a new foothold.
pub data Trial { hold: Size, to: Point }

pub fn Trial.made_on(self, route: Route) -> Route {
  claim if rules.is_well_set(route) { rules.is_well_set(result) }

  var holds = route.holds
  if @hold < holds.size {
    holds[@hold].at = @to
  } else {
    pull = Pull { toward: 0, spread: 70 }
    holds.push(Hold { at: @to, role: :foothold, pull, quality: 40, room: 1 })
  }

  Route { ..route, holds }
}

// Returns the trials for a reach, in order, without repeats. `goes` are the attempts of the body
// that it stopped, and `moved` are the holds that earlier changes moved.
pub fn for_reach(
  route: Route,
  reach: UnfairReach,
  goes: [Attempt],
  limits: Limits,
  moved: [Size],
) -> List<Trial> {
  claim every trial in result { is_permitted(route, limits, moved, trial.hold, trial.to) }

  anchor = anchor_of(route, reach, goes)
  next = next_hold(route, reach, anchor)
  stays_put = Limb.all.any(limb => route.start.hold(limb) == next)
    or limits.locked.has(next)
    or moved.has(next)

  var trials = List<Trial>()
  if limits.adds_footholds { trials.append(footholds_below(route, anchor, limits)) }
  if not stays_put { trials.append(moves_toward(route, next, anchor, limits)) }

  trials.filter(trial => is_in_range(trial.to) and has_space(route, trial))
}

// Midway between the hands, where the first attempt that shows this reach stopped.
fn anchor_of(route: Route, reach: UnfairReach, goes: [Attempt]) -> Point {
  stuck = goes.first_where(go => go.score == reach.score and go.ending == reach.ending)
    else panic("a reach comes from an attempt")
  stance = stuck.moves.last()?.settle.pose.stance else route.start
  (left, right) = (route.holds[stance.left_hand].at, route.holds[stance.right_hand].at)
  Point { x: (left.x + right.x).floor_div(2), y: (left.y + right.y).floor_div(2) }
}

fn next_hold(route: Route, reach: UnfairReach, anchor: Point) -> Size {
  if reach.ending is :no_move_found(stuck) { return stuck.next }

  route.next_holds(reach.score).min_by(index => anchor.squared_distance(route.holds[index].at))
    else panic("longer limbs got to a higher number")
}

fn footholds_below(route: Route, anchor: Point, limits: Limits) -> List<Trial> {
  claim every trial in result {
    trial.hold == route.holds.size and keeps_to_the_grid(limits, trial.to)
  }

  var trials = List<Trial>()
  for depth in [1200, 1000, 800, 600, 400] {
    for across in [0, -200, 200, -400, 400] {
      to = limits.fit(Point { x: anchor.x + across, y: anchor.y - depth })
      trials.push_unique(Trial { hold: route.holds.size, to })
    }
  }

  trials
}

const move_step = 20

fn moves_toward(route: Route, hold: Size, anchor: Point, limits: Limits) -> List<Trial> {
  claim hold < route.holds.size
  claim every trial in result {
    trial.hold == hold
      and are_within(route.holds[hold].at, trial.to, limits.farthest_move)
      and keeps_to_the_grid(limits, trial.to)
  }

  farthest = limits.farthest_move
  from = route.holds[hold].at
  line = from.to(anchor)
  var trials = List<Trial>()
  for length in move_step..=farthest by move_step {
    if length * length > line.dot(line) { break }

    share = F64(length) / line.length()
    place = Point { x: from.x + part_of(line.x, share), y: from.y + part_of(line.y, share) }
    to = limits.fit(place)

    // Rounding or a hole can lengthen the move, but it mustn't round to more than the limit.
    if 4 * from.squared_distance(to) < (2 * farthest + 1) * (2 * farthest + 1) {
      trials.push_unique(Trial { hold, to })
    }
  }

  trials
}

fn part_of(span: Int, share: F64) -> Int {
  (F64(span) * share).round().to_int() else panic("a share is between 0 and 1")
}

// The millimeters that a new or moved hold keeps from every other.
const least_gap = 100

fn has_space(route: Route, trial: Trial) -> Bool {
  claim result == every index, other in route.holds {
    index == trial.hold or squared_gap(other.at, trial.to) >= 100 * 100
  }

  for index, other in route.holds {
    if index != trial.hold and other.at.squared_distance(trial.to) < least_gap * least_gap {
      return false
    }
  }

  true
}

// Whether a Hold may be here.
fn is_in_range(place: Point) -> Bool { place.x.abs() <= 900_000 and place.y.abs() <= 900_000 }
