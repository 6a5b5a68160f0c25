// Moves simple climbers of different builds up a set of holds, for route setters.

import ./model/clock
import ./model/finding_rules
import ./model/mending
import ./model/rules
import ./model/timeline
import ./model/ways
import ./model/wording
import ./model/ascent { Go }
import ./model/attempt { Attempt }
import ./model/body { Body, Seconds }
import ./model/findings { UnfairReach, UnintendedRest }
import ./model/luck { Luck }
import ./model/planner { Patience }
import ./model/pose_book { PoseBook }
import ./model/posture { Climber }
import ./model/progress { Progress }
import ./model/repertoire { Repertoire }
import ./model/route { BadRoute, Route }

pub data Options {
  // How many goes each body has. Each starts fresh, and has learned nothing from the others.
  attempts: Size = 5,
  // The same seed gives the same attempts.
  seed: Int = 0,
  // Seconds for one attempt.
  time_limit: Seconds = 360,
  // How many more stances a stuck climber considers before giving up.
  patience: Patience = 2000,
}

pub data Comparison {
  // Each body's attempts, in the order that the bodies were given.
  attempts: List<List<Attempt>>,
  unfair_reaches: List<UnfairReach>,
  unintended_rests: List<UnintendedRest>,
}

// Sends every body up a route, and reports what a setter should look at.
export fn compare(route: Route, bodies: [Body], options: Options) -> Comparison fails BadRoute {
  claim fails == not rules.is_well_set(route)
  claim if succeeds {
    result.attempts.size == bodies.size and every index in 0..bodies.size {
      every go in result.attempts[index] {
        rules.keeps_the_rules(route, bodies[index], go)
          and timeline.is_true_to(route, bodies[index], options.time_limit, go)
      }
    }
  }

  // A body's attempts are the same whoever else is climbing.
  claim if succeeds {
    every index, body in bodies { result.attempts[index] == climb(route, body, options) }
  }

  claim if succeeds {
    finding_rules.are_the_unfair_reaches(
      route, bodies, options, result.attempts, result.unfair_reaches,
    )
  }

  // A setter is never sent to reset a move for a shortage of time.
  claim if succeeds {
    every reach in result.unfair_reaches {
      reach.ending != :out_of_time and if reach.ending is :fell(fall) { not fall.is_hurried }
    }
  }

  claim if succeeds {
    finding_rules.are_the_unintended_rests(route, result.attempts, result.unintended_rests)
  }

  route.check()
  var attempts = List<List<Attempt>>(), unfair_reaches = List<UnfairReach>()
  for index, body in bodies {
    invariant attempts.size == index

    // The list is right for the bodies that have climbed so far.
    invariant finding_rules.are_the_unfair_reaches(route, bodies, options, attempts, unfair_reaches)

    goes = climb(route, body, options)
    if findings.unfair_reach(route, bodies, options, index, goes) is some(reach) {
      unfair_reaches.push(reach)
    }

    attempts.push(goes)
  }

  unintended_rests = findings.unintended_rests(route, attempts)
  Comparison { attempts, unfair_reaches, unintended_rests }
}

// Returns one body's attempts on a route.
export fn climb(route: Route, body: Body, options: Options) -> List<Attempt> fails BadRoute {
  claim fails == not rules.is_well_set(route)
  claim if succeeds { result.size == options.attempts }
  claim if succeeds {
    every go in result { rules.keeps_the_rules(route, body, go) }
  }

  claim if succeeds {
    every go in result { timeline.is_true_to(route, body, options.time_limit, go) }
  }

  route.check()
  progress = Progress(route)
  climber = Climber { route, body }
  var repertoire = Repertoire(climber), attempts = List<Attempt>()
  for number in 0..options.attempts {
    luck = Luck(route, body, options.seed, number)
    search = planner.explore(edit repertoire, progress, luck.misreading, options.patience)
    found = ways.found_by(search, edit repertoire)
    go = Go { poses: PoseBook(climber), overgrip: luck.overgrip, time_limit: options.time_limit }
    attempts.push(clock.make_attempt(go, edit repertoire, found))
  }

  attempts
}
