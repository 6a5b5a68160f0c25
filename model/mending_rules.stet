// What makes a list of suggestions true, stated apart from the code that finds them. The only code
// that they call is `climb`, which gives the attempts that `compare` reports.

import ../climbers { Options, climb }
import ./attempt { Attempt }
import ./body { Body }
import ./bolt_holes { Grid }
import ./finding_rules { found_no_way }
import ./mending { Change }
import ./route { Route }
import ./rules { best_of }
import ./trials { Limits }
import ./wall { Hold, Point }

// `routes` are what a setter gets by making these changes in order, from before the first to after
// the last. Each change keeps the limits and the gap, and does what it says.
pub spec fn are_true(
  routes: [Route],
  bodies: [Body],
  options: Options,
  limits: Limits,
  changes: [Change],
) -> Bool {
  routes.size == changes.size + 1 and every at, change in changes {
    is_true(routes[at], routes[at + 1], bodies, options, limits, changes[..at], change)
  }
}

pub spec fn is_true(
  before: Route,
  after: Route,
  bodies: [Body],
  options: Options,
  limits: Limits,
  earlier: [Change],
  change: Change,
) -> Bool {
  differs_only_by(before, change, after)
    and is_permitted(before, limits, earlier.map(other => other.hold), change.hold, change.to)
    and change.scores_before.size == bodies.size
    and change.scores_after.size == bodies.size
    and change.body < bodies.size
    and change.scores_after[change.body] > change.scores_before[change.body]
    and every index, build in bodies {
      climb(before, build, options) returns old_goes
        and climb(after, build, options) returns goes
        and change.scores_before[index] == best_of(old_goes)
        and change.scores_after[index] == best_of(goes)
        and is_unharmed(change.scores_before[index], goes, limits.slack)
        and every other in earlier {
          other.scores_before.get(index) is some(had) and is_unharmed(had, goes, limits.slack)
        }
    }
}

pub spec fn differs_only_by(before: Route, change: Change, after: Route) -> Bool {
  placed = after.holds.get(change.hold) else return false
  after.overhang == before.overhang
    and after.start == before.start
    and placed.at == change.to
    and if before.holds.get(change.hold) is some(was) {
      change.from == was.at
        and is_same_but_for_place(was, placed)
        and after.holds == before.holds[..change.hold] + [placed] + before.holds[change.hold + 1..]
    } else {
      change.from is none and is_new_foothold(placed) and after.holds == before.holds + [placed]
    }
}

spec fn is_same_but_for_place(was: Hold, hold: Hold) -> Bool {
  hold.role == was.role
    and hold.pull == was.pull
    and hold.quality == was.quality
    and hold.room == was.room
    and hold.is_planned_rest == was.is_planned_rest
}

spec fn is_new_foothold(hold: Hold) -> Bool {
  hold.role == :foothold
    and hold.quality == 40
    and hold.room == 1
    and hold.pull.toward == 0
    and hold.pull.spread == 70
    and not hold.is_planned_rest
}

pub spec fn squared_gap(from: Point, to: Point) -> Int {
  (to.x - from.x) * (to.x - from.x) + (to.y - from.y) * (to.y - from.y)
}

// To the nearest millimeter, these places are no farther apart than this.
pub spec fn are_within(from: Point, to: Point, length: Int) -> Bool {
  4 * squared_gap(from, to) < (2 * length + 1) * (2 * length + 1)
}

pub spec fn is_hole(grid: Grid, place: Point) -> Bool {
  (place.x - grid.hole.x).floor_mod(grid.across) == 0
    and (place.y - grid.hole.y).floor_mod(grid.up) == 0
}

// Any place will do if there's no grid.
pub spec fn keeps_to_the_grid(limits: Limits, place: Point) -> Bool {
  if limits.grid is some(grid) { is_hole(grid, place) }
}

// The hold at `index`, or a new one after the last, may go to this place. `changed` are the holds
// that were changed before.
pub spec fn is_permitted(
  course: Route,
  limits: Limits,
  changed: [Size],
  index: Size,
  to: Point,
) -> Bool {
  (every at, other in course.holds { at == index or squared_gap(other.at, to) >= 100 * 100 })
    and keeps_to_the_grid(limits, to)
    and if course.holds.get(index) is some(hold) {
      are_within(hold.at, to, limits.farthest_move)
        and not limits.locked.has(index)
        and not changed.has(index)
        and index != course.start.left_hand
        and index != course.start.right_hand
        and course.start.left_foot != index
        and course.start.right_foot != index
    } else {
      index == course.holds.size and limits.adds_footholds
    }
}

// The best of these attempts is no lower than `had`, or else it's within the slack, and no attempt
// that scored it ended for want of a move or a start.
pub spec fn is_unharmed(had: Int, goes: [Attempt], slack: Int) -> Bool {
  best = best_of(goes)
  best >= had
    or (had - best <= slack and every go in goes { go.score < best or not found_no_way(go) })
}
