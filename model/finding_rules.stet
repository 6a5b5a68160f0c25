// What makes a reach unfair or a rest unintended, stated apart from the code that finds them. The
// only code that they call is `climb`.

import ../climbers { Options, climb }
import ./attempt { Attempt, Rest }
import ./body { Body }
import ./findings { UnfairReach, UnintendedRest }
import ./route { Route }

pub spec fn found_no_way(go: Attempt) -> Bool { go.ending is :no_move_found(_) | :no_start_found }

// This is one of the best of the attempts, and it ended in an unhurried fall or for want of a move
// or a start.
pub spec fn is_stuck_at_best(goes: [Attempt], go: Attempt) -> Bool {
  (found_no_way(go) or (go.ending is :fell(fall) and not fall.is_hurried))
    and every other in goes { other.score <= go.score }
}

// A finding may give this attempt's ending. It only gives a fall if no best attempt found no way.
pub spec fn is_the_one_to_give(goes: [Attempt], go: Attempt) -> Bool {
  is_stuck_at_best(goes, go)
    and (found_no_way(go)
      or every other in goes { other.score < go.score or not found_no_way(other) })
}

pub spec fn length_of(build: Body) -> Int { build.arm + build.leg + build.torso + build.shoulder }

// `other` is longer than `stuck`, and with its lengths and nothing else of it, `stuck` beats this
// score.
pub spec fn would_pass(
  course: Route,
  options: Options,
  stuck: Body,
  other: Body,
  score: Int,
) -> Bool {
  stretched = Body {
    ..stuck,
    arm: other.arm,
    leg: other.leg,
    torso: other.torso,
    shoulder: other.shoulder,
  }

  length_of(other) > length_of(stuck)
    and climb(course, stretched, options) returns goes
    and any go in goes { go.score > score }
}

// `goes` are the attempts of the body that the reach names.
pub spec fn is_unfair(
  course: Route,
  bodies: [Body],
  options: Options,
  goes: [Attempt],
  reach: UnfairReach,
) -> Bool {
  stuck = bodies.get(reach.body) else return false
  longer = bodies.get(reach.passed_with_lengths_of) else return false
  (any go in goes {
    is_the_one_to_give(goes, go) and go.score == reach.score and go.ending == reach.ending
  })
    and would_pass(course, options, stuck, longer, reach.score)
    and every other in bodies {
      if length_of(other) < length_of(longer) {
        not would_pass(course, options, stuck, other, reach.score)
      }
    }
}

// The body that made these attempts wasn't stuck at its best, or nobody's lengths would help it.
pub spec fn is_fair_to(
  course: Route,
  bodies: [Body],
  options: Options,
  build: Body,
  goes: [Attempt],
) -> Bool {
  every go in goes {
    if is_stuck_at_best(goes, go) {
      every other in bodies { not would_pass(course, options, build, other, go.score) }
    }
  }
}

// Every reach that's listed is unfair, and every body that met one is listed once, in order.
pub spec fn are_the_unfair_reaches(
  course: Route,
  bodies: [Body],
  options: Options,
  attempts: [List<Attempt>],
  reaches: [UnfairReach],
) -> Bool {
  (every reach in reaches {
    attempts.get(reach.body) is some(goes) and is_unfair(course, bodies, options, goes, reach)
  })
    and (every at in 1..reaches.size { reaches[at - 1].body < reaches[at].body })
    and every index, goes in attempts {
      (any reach in reaches { reach.body == index })
        or (bodies.get(index) is some(build) and is_fair_to(course, bodies, options, build, goes))
    }
}

pub spec fn is_planned(course: Route, index: Int) -> Bool {
  course.holds.get(index) is some(hold) and hold.is_planned_rest
}

// The hands were on these two holds, either way round.
pub spec fn is_at(rest: Rest, holds: (Size, Size)) -> Bool {
  holds.0 == min(rest.stance.left_hand, rest.stance.right_hand)
    and holds.1 == max(rest.stance.left_hand, rest.stance.right_hand)
}

// The body at `index` took a rest on these holds that shed at least this much pump.
pub spec fn has_rested(
  attempts: [List<Attempt>],
  index: Int,
  holds: (Size, Size),
  shed: Int,
) -> Bool {
  attempts.get(index) is some(goes) and any go in goes {
    any rest in go.rests { is_at(rest, holds) and rest.recovered >= shed }
  }
}

// Neither hold is a planned rest, the bodies that are named, once each and in order, did rest
// there, and one of them gained as much as is said.
pub spec fn is_unintended(course: Route, attempts: [List<Attempt>], place: UnintendedRest) -> Bool {
  not is_planned(course, place.holds.0)
    and not is_planned(course, place.holds.1)
    and (every at in 1..place.bodies.size { place.bodies[at - 1] < place.bodies[at] })
    and (every index in place.bodies { has_rested(attempts, index, place.holds, 0) })
    and any index in place.bodies {
      has_rested(attempts, index, place.holds, place.most_recovered)
    }
}

// This place accounts for a rest that the body at `index` took.
pub spec fn covers(place: UnintendedRest, index: Int, rest: Rest) -> Bool {
  is_at(rest, place.holds) and place.bodies.has(index) and rest.recovered <= place.most_recovered
}

pub spec fn has_planned_hold(course: Route, rest: Rest) -> Bool {
  is_planned(course, rest.stance.left_hand) or is_planned(course, rest.stance.right_hand)
}

// The places that are listed, once each and in order, are unintended, and they account for every
// rest that's off the planned holds.
pub spec fn are_the_unintended_rests(
  course: Route,
  attempts: [List<Attempt>],
  places: [UnintendedRest],
) -> Bool {
  (every place in places { is_unintended(course, attempts, place) })
    and (every at in 1..places.size { places[at - 1].holds < places[at].holds })
    and every index, goes in attempts {
      every go in goes {
        every rest in go.rests {
          has_planned_hold(course, rest) or any place in places { covers(place, index, rest) }
        }
      }
    }
}
