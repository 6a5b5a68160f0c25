// What makes a reach unfair or a rest unintended, stated apart from the code that finds them. The
// only code that they call is `climb`.

import ../climbers { Options, climb }
import ./attempt { Attempt }
import ./body { Body }
import ./findings { UnfairReach }
import ./route { Route }

// This is one of the best of the attempts, and it ended for want of a move or a start.
pub spec fn is_stuck_at_best(goes: [Attempt], go: Attempt) -> Bool {
  go.ending is :no_move_found(_) | :no_start_found
    and every other in goes { other.score <= go.score }
}

pub spec fn length_of(build: Body) -> Int { build.arm + build.leg + build.torso + build.shoulder }

// `other` is longer than `stuck`, and with its lengths and nothing else of it, `stuck` beats this
// score.
pub spec fn would_pass(
  course: Route,
  options: Options,
  stuck: Body,
  other: Body,
  score: Int,
) -> Bool {
  stretched = Body {
    ..stuck,
    arm: other.arm,
    leg: other.leg,
    torso: other.torso,
    shoulder: other.shoulder,
  }

  length_of(other) > length_of(stuck)
    and climb(course, stretched, options) returns goes
    and any go in goes { go.score > score }
}

// `goes` are the attempts of the body that the reach names.
pub spec fn is_unfair(
  course: Route,
  bodies: [Body],
  options: Options,
  goes: [Attempt],
  reach: UnfairReach,
) -> Bool {
  stuck = bodies.get(reach.body) else return false
  longer = bodies.get(reach.passed_with_lengths_of) else return false
  (any go in goes {
    is_stuck_at_best(goes, go) and go.score == reach.score and go.ending == reach.ending
  })
    and would_pass(course, options, stuck, longer, reach.score)
    and every other in bodies {
      if length_of(other) < length_of(longer) {
        not would_pass(course, options, stuck, other, reach.score)
      }
    }
}

// The body that made these attempts wasn't stuck at its best, or nobody's lengths would help it.
pub spec fn is_fair_to(
  course: Route,
  bodies: [Body],
  options: Options,
  build: Body,
  goes: [Attempt],
) -> Bool {
  every go in goes {
    if is_stuck_at_best(goes, go) {
      every other in bodies { not would_pass(course, options, build, other, go.score) }
    }
  }
}

// Every reach that's listed is unfair, and every body that met one is listed once, in order.
pub spec fn are_the_unfair_reaches(
  course: Route,
  bodies: [Body],
  options: Options,
  attempts: [List<Attempt>],
  reaches: [UnfairReach],
) -> Bool {
  (every reach in reaches {
    attempts.get(reach.body) is some(goes) and is_unfair(course, bodies, options, goes, reach)
  })
    and (every at in 1..reaches.size { reaches[at - 1].body < reaches[at].body })
    and every index, goes in attempts {
      (any reach in reaches { reach.body == index })
        or (bodies.get(index) is some(build) and is_fair_to(course, bodies, options, build, goes))
    }
}
