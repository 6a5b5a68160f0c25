// Moves simple climbers of different builds up a set of holds, for route setters.

import random
import ./model/finding_rules { length_of, would_pass }
import ./model/clock
import ./model/mending
import ./model/rules
import ./model/timeline
import ./model/ways
import ./model/wording
import ./model/ascent { Go }
import ./model/attempt { Attempt }
import ./model/body { Body, Seconds }
import ./model/findings { UnfairReach, UnintendedRest }
import ./model/forearms { Overgrip }
import ./model/planner { Patience }
import ./model/pose_book { PoseBook }
import ./model/posture { Climber }
import ./model/progress { Progress }
import ./model/repertoire { Repertoire }
import ./model/route { BadRoute, Route }

pub data Options {
  // How many goes each body has. Each starts fresh, and has learned nothing from the others.
  attempts: Size = 5,
  // The same seed gives the same attempts.
  seed: Int = 0,
  // Seconds for one attempt.
  time_limit: Seconds = 360,
  // How many more stances a stuck climber considers before giving up.
  patience: Patience = 2000,
}

pub data Comparison {
  // Each body's attempts, in the order that the bodies were given.
  attempts: List<List<Attempt>>,
  unfair_reaches: List<UnfairReach>,
  unintended_rests: List<UnintendedRest>,
}

// Sends every body up a route, and reports what a setter should look at.
export fn compare(route: Route, bodies: [Body], options: Options) -> Comparison fails BadRoute {
  claim fails == not rules.is_well_set(route)
  claim if succeeds {
    result.attempts.size == bodies.size and every index in 0..bodies.size {
      every go in result.attempts[index] {
        rules.keeps_the_rules(route, bodies[index], go)
          and timeline.is_true_to(route, bodies[index], options.time_limit, go)
      }
    }
  }

  // A body's attempts are the same whoever else is climbing.
  claim if succeeds {
    every index, body in bodies { result.attempts[index] == climb(route, body, options) }
  }

  claim if succeeds {
    finding_rules.are_the_unfair_reaches(
      route, bodies, options, result.attempts, result.unfair_reaches,
    )
  }

  // A setter is never sent to reset a move for a shortage of time.
  claim if succeeds {
    every reach in result.unfair_reaches {
      reach.ending != :out_of_time and if reach.ending is :fell(fall) { not fall.is_hurried }
    }
  }

  claim if succeeds {
    finding_rules.are_the_unintended_rests(route, result.attempts, result.unintended_rests)
  }

  route.check()
  var attempts = List<List<Attempt>>(), unfair_reaches = List<UnfairReach>()
  for index, body in bodies {
    invariant attempts.size == index

    // The list is right for the bodies that have climbed so far.
    invariant finding_rules.are_the_unfair_reaches(route, bodies, options, attempts, unfair_reaches)

    goes = climb(route, body, options)
    if unfair_reach(route, bodies, options, index, goes) is some(reach) {
      unfair_reaches.push(reach)
    }

    attempts.push(goes)
  }

  unintended_rests = findings.unintended_rests(route, attempts)
  Comparison { attempts, unfair_reaches, unintended_rests }
}

// Returns the unfair reach that stopped the body at `index` in these attempts, if one did.
fn unfair_reach(
  route: Route,
  bodies: [Body],
  options: Options,
  index: Size,
  goes: [Attempt],
) -> UnfairReach? {
  require index < bodies.size
  claim if fails { not rules.is_well_set(route) }
  claim if succeeds {
    if result is some(reach) {
      reach.body == index and finding_rules.is_unfair(route, bodies, options, goes, reach)
    } else {
      finding_rules.is_fair_to(route, bodies, options, bodies[index], goes)
    }
  }

  stuck = try findings.stuck_attempt(goes)
  longer = try try_longer_limbs(route, bodies, bodies[index], stuck.score, options)
  UnfairReach {
    body: index,
    score: stuck.score,
    ending: stuck.ending,
    passed_with_lengths_of: longer,
  }
}

// Returns the shortest of the bodies whose lengths let `stuck` beat its score. Changing nothing
// else shows that its lengths were the cause, and not its grip or skill.
fn try_longer_limbs(
  route: Route,
  bodies: [Body],
  stuck: Body,
  score: Int,
  options: Options,
) -> Size? {
  claim if fails { not rules.is_well_set(route) }
  claim if succeeds and result is some(index) {
    index < bodies.size and would_pass(route, options, stuck, bodies[index], score)
  }

  claim if succeeds {
    every other in bodies {
      if would_pass(route, options, stuck, other, score) {
        result is some(index) and length_of(bodies[index]) <= length_of(other)
      }
    }
  }

  // However many bodies share their lengths, those are only tried once.
  claim before climb(_, build, _) { climb(body: build) never called }

  longer = findings.longer_bodies(bodies, stuck)
  var tried = Set<Body>()
  for at, index in longer {
    invariant every earlier in longer[..at] {
      not would_pass(route, options, stuck, bodies[earlier], score)
    }

    invariant every build in tried {
      climb(route, build, options) returns goes and every go in goes { go.score <= score }
    }

    stretched = findings.with_lengths_of(stuck, bodies[index])
    if not tried.add(stretched) { continue }
    if climb(route, stretched, options).any(each_go => each_go.score > score) { return index }
  }

  none
}

// Returns one body's attempts on a route.
export fn climb(route: Route, body: Body, options: Options) -> List<Attempt> fails BadRoute {
  claim fails == not rules.is_well_set(route)
  claim if succeeds { result.size == options.attempts }
  claim if succeeds {
    every go in result { rules.keeps_the_rules(route, body, go) }
  }

  claim if succeeds {
    every go in result { timeline.is_true_to(route, body, options.time_limit, go) }
  }

  route.check()
  progress = Progress(route)
  climber = Climber { route, body }
  var repertoire = Repertoire(climber), attempts = List<Attempt>()
  for number in 0..options.attempts {
    // Every body has the same luck on its nth go, so only their builds and skill tell them apart.
    var luck = random.stream(options.seed, number)
    overgrip = draw_overgrip(body, edit luck)
    misreading = misread(route, body, edit luck)

    search = planner.explore(edit repertoire, progress, misreading, options.patience)
    found = ways.found_by(search, edit repertoire)
    go = Go { poses: PoseBook(climber), overgrip, time_limit: options.time_limit }
    attempts.push(clock.make_attempt(go, edit repertoire, found))
  }

  attempts
}

fn draw_overgrip(body: Body, edit luck: random.Rng) -> Overgrip {
  claim result <= 100 - body.skill

  most = 100 - body.skill
  (luck.float() * F64(most)).round().to_int(0, most) else panic("luck is between 0 and 1")
}

// Returns a factor for each hold, by which the climber misjudges it. With no skill at all, a hold
// typically looks two or three times better or worse than it is.
fn misread(route: Route, body: Body, edit luck: random.Rng) -> List<F64> {
  List.filled_by(route.holds.size, _ => (luck.normal() * F64(100 - body.skill) / 100.0).exp())
}
