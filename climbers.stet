// Moves simple climbers of different builds up a set of holds, for route setters.

import random
import ./model/ascent { Go }
import ./model/attempt { Attempt }
import ./model/body { Body, Seconds }
import ./model/planner { Patience }
import ./model/posture { Climber }
import ./model/progress { Progress }
import ./model/repertoire { Repertoire }
import ./model/route { BadRoute, Route }

pub data Options {
  // How many goes each body has. Each starts fresh, and has learned nothing from the others.
  attempts: Size = 5,
  // The same seed gives the same attempts.
  seed: Int = 0,
  // Seconds for one attempt.
  time_limit: Seconds = 360,
  // How many more stances a stuck climber considers before giving up.
  patience: Patience = 2000,
}

// Returns one body's attempts on a route.
export fn climb(route: Route, body: Body, options: Options) -> List<Attempt> fails BadRoute {
  route.check()
  progress = Progress(route)
  var repertoire = Repertoire(Climber { route, body }), attempts = List<Attempt>()
  for number in 0..options.attempts {
    // Every body has the same luck on its nth go, so only their builds and skill tell them apart.
    var luck = random.stream(options.seed, number)
    overgrip =
      (luck.float() * F64(100 - body.skill)).round().to_int(0, 100) else panic("it's a percentage")
    misreading = misread(route, body, edit luck)

    plan = planner.plan(edit repertoire, progress, misreading, options.patience)
    go = Go { climber: repertoire.climber, overgrip, time_limit: options.time_limit }
    attempts.push(go.perform(plan))
  }

  attempts
}

// Returns a factor for each hold, by which the climber misjudges it. With no skill at all, a hold
// typically looks two or three times better or worse than it is.
fn misread(route: Route, body: Body, edit luck: random.Rng) -> List<F64> {
  List.filled_by(route.holds.size, _ => (luck.normal() * F64(100 - body.skill) / 100.0).exp())
}
