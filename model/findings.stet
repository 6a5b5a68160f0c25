// Finds what a setter should look at: the unfair reaches, and then the unintended rests.

import ../climbers { Options, climb }
import ./attempt { Attempt, Ending, Rest, best_score, best_that_found_no_way }
import ./body { Body }
import ./finding_rules { covers, is_stuck_at_best, is_unintended, length_of, would_pass }
import ./route { Route }
import ./rules

// A body that fell unhurried or found no way on, but got higher when it was given another's longer
// limbs and nothing else. Bodies are named by their index in the field.
pub data UnfairReach {
  body: Size,
  // The best that it scored, and how that attempt ended. A fall may only mean that height saves
  // strength.
  score: Int,
  ending: Ending,
  // The shortest body whose lengths got it higher.
  passed_with_lengths_of: Size,
}

// A pair of holds where climbers rested, though neither is a planned rest.
pub data UnintendedRest {
  // The lower index is first. They're the same if both hands were on one hold.
  holds: (Size, Size),
  // The bodies that rested there, in order.
  bodies: List<Size>,
  // The most pump that anyone's forearms lost in one rest there.
  most_recovered: Size,
}

// Returns the unfair reach that stopped the body at `index` in these attempts, if one did.
pub fn unfair_reach(
  route: Route,
  bodies: [Body],
  options: Options,
  index: Size,
  goes: [Attempt],
) -> UnfairReach? {
  require index < bodies.size
  claim if fails { not rules.is_well_set(route) }
  claim if succeeds {
    if result is some(reach) {
      reach.body == index and finding_rules.is_unfair(route, bodies, options, goes, reach)
    } else {
      finding_rules.is_fair_to(route, bodies, options, bodies[index], goes)
    }
  }

  stuck = try stuck_attempt(goes)
  longer = try try_longer_limbs(route, bodies, bodies[index], stuck.score, options)
  UnfairReach {
    body: index,
    score: stuck.score,
    ending: stuck.ending,
    passed_with_lengths_of: longer,
  }
}

// Returns a best attempt that ended for want of a move or a start, or else one that fell
// without being hurried.
fn stuck_attempt(attempts: [Attempt]) -> read Attempt? {
  claim if result is some(go) {
    attempts.has(go) and finding_rules.is_the_one_to_give(attempts, go)
  } else {
    every go in attempts { not is_stuck_at_best(attempts, go) }
  }

  best = best_score(attempts)
  best_that_found_no_way(attempts) else attempts.first_where(
    go => go.score == best and go.ending is :fell(fall) and not fall.is_hurried
  )
}

// Returns the shortest of the bodies whose lengths let `stuck` beat its score. Changing nothing
// else shows that its lengths were the cause, and not its grip or skill.
fn try_longer_limbs(
  route: Route,
  bodies: [Body],
  stuck: Body,
  score: Int,
  options: Options,
) -> Size? {
  claim if fails { not rules.is_well_set(route) }
  claim if succeeds and result is some(index) {
    index < bodies.size and would_pass(route, options, stuck, bodies[index], score)
  }

  claim if succeeds {
    every other in bodies {
      if would_pass(route, options, stuck, other, score) {
        result is some(index) and length_of(bodies[index]) <= length_of(other)
      }
    }
  }

  // However many bodies share their lengths, those are only tried once.
  claim before climb(_, build, _) { climb(body: build) never called }

  longer = longer_bodies(bodies, stuck)
  var tried = Set<Body>()
  for at, index in longer {
    invariant every earlier in longer[..at] {
      not would_pass(route, options, stuck, bodies[earlier], score)
    }

    invariant every build in tried {
      climb(route, build, options) returns goes and every go in goes { go.score <= score }
    }

    stretched = with_lengths_of(stuck, bodies[index])
    if not tried.add(stretched) { continue }
    if climb(route, stretched, options).any(each_go => each_go.score > score) { return index }
  }

  none
}

// The indexes of the bodies that are longer than `stuck`, shortest first.
fn longer_bodies(bodies: [Body], stuck: Body) -> List<Size> {
  claim every index in result {
    index < bodies.size and length_of(bodies[index]) > length_of(stuck)
  }

  claim every index, other in bodies {
    if length_of(other) > length_of(stuck) { result.has(index) }
  }

  claim every later in 0..result.size {
    every at in 0..later {
      length_of(bodies[result[at]]) <= length_of(bodies[result[later]])
    }
  }

  var longer = List<Size>()
  for index, other in bodies {
    if overall_length(other) > overall_length(stuck) { longer.push(index) }
  }

  longer.sorted_by(index => overall_length(bodies[index]))
}

pub fn overall_length(build: Body) -> Int { build.leg + build.torso + build.shoulder + build.arm }

fn with_lengths_of(build: Body, other: Body) -> Body {
  Body { ..build, arm: other.arm, leg: other.leg, torso: other.torso, shoulder: other.shoulder }
}

// `attempts` has a list for each body.
pub fn unintended_rests(route: Route, attempts: [List<Attempt>]) -> List<UnintendedRest> {
  claim finding_rules.are_the_unintended_rests(route, attempts, result)

  var found = Places()
  for body_index, goes in attempts {
    invariant is_tally(found, route, attempts, body_index, [])

    rests = goes.flat_map(each_go => each_go.rests)
    for at, rest in rests {
      invariant is_tally(found, route, attempts, body_index, rests[..at])

      (left, right) = (rest.stance.left_hand, rest.stance.right_hand)
      if route.holds[left].is_planned_rest or route.holds[right].is_planned_rest { continue }

      holds = (min(left, right), max(left, right))
      edit place =
        found.get_or_insert(holds, UnintendedRest { holds, bodies: [], most_recovered: 0 })
      place.bodies.push_unique(body_index)
      place.most_recovered = max(place.most_recovered, rest.recovered)
    }
  }

  found.values().sorted_by(place => place.holds)
}

type Places = Map<(Size, Size), UnintendedRest>

// `found` has only unintended rests, and has all those of the bodies before `body_index`, and these
// rests of that body.
spec fn is_tally(
  found: Places,
  route: Route,
  attempts: [List<Attempt>],
  body_index: Int,
  rests: [Rest],
) -> Bool {
  (every holds, place in found {
    place.holds == holds
      and is_unintended(route, attempts, place)
      and every index in place.bodies { index <= body_index }
  })
    and (every earlier, goes in attempts {
      earlier >= body_index or every go in goes { are_noted(found, route, earlier, go.rests) }
    })
    and are_noted(found, route, body_index, rests)
}

spec fn are_noted(found: Places, route: Route, body_index: Int, rests: [Rest]) -> Bool {
  every rest in rests {
    (left, right) = (rest.stance.left_hand, rest.stance.right_hand)
    finding_rules.has_planned_hold(route, rest)
      or (found.get((min(left, right), max(left, right))) is some(place)
        and covers(place, body_index, rest))
  }
}
