// Estimates how much of a route is left, following its numbers, so that a traverse or a dip counts
// as progress too. This only steers the search.

import ./route { Route, Stance }
import ./wall { Hold }

// For each hold, the millimeters from it to the nearest top.
pub type Progress { to_go: List<F64> }

// The route has to have a numbered hold.
pub fn Progress.new(route: Route) -> Progress {
  line = route.holds.filter(hold => hold.score() > 0).sorted_by(hold => -hold.score())

  // The line runs down from the top, so each hold's successor has been measured before it.
  var along_line = List<F64>()
  for hold in line {
    along_line.push(distance_via_next(line, along_line, hold, hold.score()))
  }

  Progress {
    to_go: route.holds.map(hold => {
      distance_via_next(line, along_line, hold, nearest_to(hold, line).score())
    }),
  }
}

// The line may skip numbers to a hold that's this many millimeters away. Otherwise it would zigzag
// through every hold of a crowded wall, and make the route seem many times its length.
const shortcut = 1000.0

// The distance from `hold` to the top, by way of a hold that's numbered above `number`.
fn distance_via_next(line: [Hold], along_line: [F64], hold: Hold, number: Int) -> F64 {
  higher = line.partition_point(other => other.score() > number)
  if higher == 0 {
    tops = line[..line.partition_point(other => other.score() == number)]
    return distance(hold, nearest_to(hold, tops))
  }

  var shortest = F64.infinity()
  for at, other in line[..higher] {
    gap = distance(hold, other)
    if gap <= shortcut or other.score() == line[higher - 1].score() {
      shortest = min(shortest, gap + along_line[at])
    }
  }

  shortest
}

fn nearest_to(hold: Hold, numbered: [Hold]) -> Hold {
  numbered.min_by(other => distance(hold, other)) else panic("a hold is numbered")
}

fn distance(from: Hold, to: Hold) -> F64 { from.at.to(to.at).length() }

// The millimeters that the four limbs have left to travel, all told. A foot has as far to go as the
// hands, plus its depth below them, which is `hanging_depth` for a foot that's off.
pub fn Progress.remaining(self, route: Route, stance: Stance, hanging_depth: Int) -> F64 {
  hands = @to_go[stance.left_hand] + @to_go[stance.right_hand]
  hands_height =
    (route.holds[stance.left_hand].at.y + route.holds[stance.right_hand].at.y).floor_div(2)
  depths = [stance.left_foot, stance.right_foot].sum(foot => {
    if foot is some(index) { hands_height - route.holds[index].at.y } else { hanging_depth }
  })

  2.0 * hands + F64(depths)
}
