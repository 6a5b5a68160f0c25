// What a setter should look at, given the attempts that were made.

import ./attempt { Attempt, Ending }
import ./body { Body }
import ./finding_rules { is_stuck_at_best, length_of }
import ./route { Route }

// A body that found no way on, but did when it was given another's longer limbs and nothing else.
// Bodies are named by their index in the field.
pub data UnfairReach {
  body: Size,
  // The best that it scored, and how that attempt ended.
  score: Int,
  ending: Ending,
  // The shortest body whose lengths got it higher.
  passed_with_lengths_of: Size,
}

// A pair of holds where climbers rested, though neither is a planned rest.
pub data UnintendedRest {
  // The lower index is first. They're the same if both hands were on one hold.
  holds: (Size, Size),
  // The bodies that rested there, in order.
  bodies: List<Size>,
  // The most pump that anyone's forearms lost in one rest there.
  most_recovered: Size,
}

// Returns a best attempt that ended for want of a move or a start, if there is one.
pub fn stuck_attempt(attempts: [Attempt]) -> read Attempt? {
  claim if result is some(go) {
    attempts.has(go) and is_stuck_at_best(attempts, go)
  } else {
    every go in attempts { not is_stuck_at_best(attempts, go) }
  }

  best = try attempts.map(each_go => each_go.score).max()
  attempts.first_where(
    each_go => each_go.score == best and each_go.ending is :no_move_found(_) | :no_start_found
  )
}

// The indexes of the bodies that are longer than `stuck`, shortest first.
pub fn longer_bodies(bodies: [Body], stuck: Body) -> List<Size> {
  claim every index in result {
    index < bodies.size and length_of(bodies[index]) > length_of(stuck)
  }

  claim every index, other in bodies {
    if length_of(other) > length_of(stuck) { result.has(index) }
  }

  claim every later in 0..result.size {
    every at in 0..later {
      length_of(bodies[result[at]]) <= length_of(bodies[result[later]])
    }
  }

  var longer = List<Size>()
  for index, other in bodies {
    if overall_length(other) > overall_length(stuck) { longer.push(index) }
  }

  longer.sorted_by(index => overall_length(bodies[index]))
}

fn overall_length(build: Body) -> Int { build.leg + build.torso + build.shoulder + build.arm }

pub fn with_lengths_of(build: Body, other: Body) -> Body {
  Body { ..build, arm: other.arm, leg: other.leg, torso: other.torso, shoulder: other.shoulder }
}

// `attempts` has a list for each body.
pub fn unintended_rests(route: Route, attempts: [List<Attempt>]) -> List<UnintendedRest> {
  var found = Map<(Size, Size), UnintendedRest>()
  for body_index, goes in attempts {
    for rest in goes.flat_map(each_go => each_go.rests) {
      (left, right) = (rest.stance.left_hand, rest.stance.right_hand)
      if route.holds[left].is_planned_rest or route.holds[right].is_planned_rest { continue }

      holds = (min(left, right), max(left, right))
      edit place =
        found.get_or_insert(holds, UnintendedRest { holds, bodies: [], most_recovered: 0 })
      place.bodies.push_unique(body_index)
      place.most_recovered = max(place.most_recovered, rest.recovered)
    }
  }

  found.values().sorted_by(place => place.holds)
}
