// Suggests changes that mend unfair reaches, and tests each of them by climbing.

import ../climbers { Comparison, Options, climb, compare }
import ./attempt { Attempt }
import ./body { Body }
import ./findings { UnfairReach, UnintendedRest }
import ./route { BadRoute, Route }
import ./trials { Limits, Slack, Trial }
import ./wall { Point }

// One hold that was moved, or a foothold that was added after the other holds.
pub data Change {
  // The hold's index.
  hold: Size,
  // Where it was, or none for a new foothold. That has quality 40, room for one, and a pull
  // straight down with a spread of 70.
  from: Point?,
  to: Point,
  // The index of the body that it's for.
  body: Size,
  // Every body's best score.
  scores_before: List<Int>,
  scores_after: List<Int>,
}

// Why an unfair reach wasn't mended. It's the first of these that fits.
pub type Reason =
  // The climber never got onto the start.
  | at_the_start
  | untreated_fall
  | changes_ran_out
  // This isn't proof that there's no cure.
  | nothing_worked

pub data ReachLeft { reach: UnfairReach, reason: Reason }

pub data Suggestions {
  // Each was tested with the ones before it in place.
  changes: List<Change>,
  // The route with all of the changes, and what `compare` gives for it.
  route: Route,
  comparison: Comparison,
  // Its unintended rests whose pairs of holds weren't listed for the route as drawn.
  new_rests: List<UnintendedRest>,
  // Its unfair reaches, in the order of the field.
  reaches_left: List<ReachLeft>,
}

// Looks for changes that get bodies past their unfair reaches, and harm nobody.
export fn suggest(route: Route, bodies: [Body], options: Options, limits: Limits) -> Suggestions
    fails BadRoute {
  require limits.locked.all(index => index < route.holds.size), "a locked hold doesn't exist"

  var draft = Draft { route, comparison: compare(route, bodies, options), changes: [] }
  old_rests = draft.comparison.unintended_rests.map(rest => rest.holds)
  while draft.changes.size < limits.most_changes {
    (body, trial) = draft.next_change(bodies, options, limits) else break
    draft.make(trial, body, bodies, options)
  }

  new_rests = draft.comparison.unintended_rests.filter(rest => not old_rests.has(rest.holds))
  stopped_by: Reason = if draft.changes.size == limits.most_changes {
    :changes_ran_out
  } else {
    :nothing_worked
  }

  reaches_left = draft.comparison.unfair_reaches.map(reach => ReachLeft {
    reach,
    reason: reason_to_skip(reach, limits) else stopped_by,
  })

  Suggestions {
    changes: draft.changes,
    route: draft.route,
    comparison: draft.comparison,
    new_rests,
    reaches_left,
  }
}

// The route with the changes so far.
type Draft { route: Route, comparison: Comparison, changes: List<Change> }

fn Draft.make(edit self, trial: Trial, body: Size, bodies: [Body], options: Options) {
  route = trial.made_on(@route)
  comparison = compare(route, bodies, options)
  @changes.push(Change {
    hold: trial.hold,
    from: @route.holds.get(trial.hold)?.at,
    to: trial.to,
    body,
    scores_before: best_scores(@comparison),
    scores_after: best_scores(comparison),
  })

  (@route, @comparison) = (route, comparison)
}

// Returns the trial to make, and the body that it's for.
fn Draft.next_change(self, bodies: [Body], options: Options, limits: Limits) -> (Size, Trial)? {
  reaches = @comparison.unfair_reaches.sorted_by(
    reach => (reach.score, findings.overall_length(bodies[reach.body]), reach.body)
  )
  for reach in reaches {
    if reason_to_skip(reach, limits) is not none { continue }
    if @best_trial(reach, bodies, options, limits) is some(trial) { return (reach.body, trial) }
  }

  none
}

fn reason_to_skip(reach: UnfairReach, limits: Limits) -> Reason? {
  match reach.ending {
    :no_start_found => :at_the_start
    :fell(fall) if fall.trying is none => :at_the_start
    :fell(_) if not limits.treats_falls => :untreated_fall
    else => none
  }
}

// Of the trials that work for this reach, returns the first that raises the most of the bodies
// with an unfair reach at its score.
fn Draft.best_trial(
  self,
  reach: UnfairReach,
  bodies: [Body],
  options: Options,
  limits: Limits,
) -> Trial? {
  stuck = @comparison.unfair_reaches.filter(other => other.score == reach.score)
  moved = @changes.map(change => change.hold)
  var best: Trial? = none, most_raised = 0
  for trial in trials.for_reach(@route, reach, @comparison.attempts[reach.body], limits, moved) {
    // Most trials fail this, which saves sending up the whole field.
    route = trial.made_on(@route)
    if best_score(climb(route, bodies[reach.body], options)) <= reach.score { continue }

    attempts = bodies.map(build => climb(route, build, options))
    raised = stuck.count(other => best_score(attempts[other.body]) > reach.score)
    if raised > most_raised and @harms_nobody(attempts, limits.slack) {
      (best, most_raised) = (trial, raised)
      if raised == stuck.size { break }
    }
  }

  best
}

// `attempts` has a list for each body.
fn Draft.harms_nobody(self, attempts: [List<Attempt>], slack: Slack) -> Bool {
  for index, goes in attempts {
    var highest = best_score(@comparison.attempts[index])
    for change in @changes { highest = max(highest, change.scores_before[index]) }
    if is_harm(highest, goes, slack) { return false }
  }

  true
}

// Whether these attempts fall too far short of the highest score that their body has had.
fn is_harm(highest: Int, goes: [Attempt], slack: Slack) -> Bool {
  best = best_score(goes)
  is_shut_out =
    goes.any(go => go.score == best and go.ending is :no_move_found(_) | :no_start_found)
  highest - best > if is_shut_out { 0 } else { slack }
}

fn best_scores(comparison: Comparison) -> List<Int> {
  comparison.attempts.map(goes => best_score(goes))
}

// With no attempts, nothing is scored.
fn best_score(goes: [Attempt]) -> Int { goes.map(go => go.score).max() else 0 }
