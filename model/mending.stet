// Suggests changes that mend unfair reaches, and tests each of them by climbing.

import ../climbers { Comparison, Options, climb, compare }
import ./attempt { Attempt, best_score, best_that_found_no_way }
import ./body { Body }
import ./findings { UnfairReach, UnintendedRest }
import ./mending_rules { is_permitted, is_unharmed }
import ./route { BadRoute, Route }
import ./rules { best_of }
import ./trials { Limits, Slack, Trial }
import ./wall { Point }

// One hold that was moved, or a foothold that was added after the other holds.
pub data Change {
  // The hold's index.
  hold: Size,
  // Where it was, or none for a new foothold. That has quality 40, room for one, and a pull
  // straight down with a spread of 70.
  from: Point?,
  to: Point,
  // The index of the body that it's for.
  body: Size,
  // Every body's best score.
  scores_before: List<Int>,
  scores_after: List<Int>,
}

// Why an unfair reach wasn't mended. It's the first of these that fits.
pub type Reason =
  // The climber never got onto the start.
  | at_the_start
  | untreated_fall
  | changes_ran_out
  // This isn't proof that there's no cure.
  | nothing_worked

pub data ReachLeft { reach: UnfairReach, reason: Reason }

pub data Suggestions {
  // Each was tested with the ones before it in place.
  changes: List<Change>,
  // The route with all of the changes, and what `compare` gives for it.
  route: Route,
  comparison: Comparison,
  // Its unintended rests whose pairs of holds weren't listed for the route as drawn.
  new_rests: List<UnintendedRest>,
  // Its unfair reaches, in the order of the field.
  reaches_left: List<ReachLeft>,
}

// Looks for changes that get bodies past their unfair reaches, and harm nobody.
export fn suggest(route: Route, bodies: [Body], options: Options, limits: Limits) -> Suggestions
    fails BadRoute {
  require limits.locked.all(index => index < route.holds.size), "a locked hold doesn't exist"
  claim fails == not rules.is_well_set(route)
  claim if succeeds {
    any routes: [Route] {
      mending_rules.are_true(routes, bodies, options, limits, result.changes)
        and routes.first() == route
        and routes.last() == result.route
    }
  }

  claim if succeeds { result.changes.size <= limits.most_changes }
  claim if succeeds { result.comparison == compare(result.route, bodies, options) }

  var draft = Draft { bodies, options, limits, route, comparison: compare(route, bodies, options) }
  old_rests = draft.comparison.unintended_rests.map(rest => rest.holds)

  // The route as drawn, and after each change.
  spec var stages: [Route] = [route]
  while draft.changes.size < limits.most_changes {
    invariant draft.is_sound() and draft.is_climbed() and draft.changes.size <= limits.most_changes
    invariant mending_rules.are_true(stages, bodies, options, limits, draft.changes)
    invariant stages.first() == route and stages.last() == draft.route

    (body, trial) = draft.next_change() else break
    draft.make(trial, body)
    spec stages = stages + [draft.route]
  }

  new_rests = draft.comparison.unintended_rests.filter(rest => not old_rests.has(rest.holds))
  stopped_by: Reason = if draft.changes.size == limits.most_changes {
    :changes_ran_out
  } else {
    :nothing_worked
  }

  reaches_left = draft.comparison.unfair_reaches.map(reach => ReachLeft {
    reach,
    reason: reason_to_skip(reach, limits) else stopped_by,
  })

  Suggestions {
    changes: draft.changes,
    route: draft.route,
    comparison: draft.comparison,
    new_rests,
    reaches_left,
  }
}

// What the setter asked for, and the route with the changes so far.
type Draft {
  bodies: [Body],
  options: Options,
  limits: Limits,
  route: Route,
  comparison: Comparison,
  changes: List<Change> = [],
}

spec fn Draft.is_sound(self) -> Bool {
  rules.is_well_set(@route) and every reach in @comparison.unfair_reaches { @is_at_best(reach) }
}

spec fn Draft.is_at_best(self, reach: UnfairReach) -> Bool {
  @comparison.attempts.get(reach.body) is some(goes) and best_of(goes) == reach.score
}

// The comparison has the attempts on the route as it now is.
spec fn Draft.is_climbed(self) -> Bool {
  @comparison.attempts.size == @bodies.size and every index, build in @bodies {
    climb(@route, build, @options) returns goes and goes == @comparison.attempts[index]
  }
}

// These attempts would be no harm to the body at `index`, by any score that it has had.
spec fn Draft.spares(self, index: Int, goes: [Attempt]) -> Bool {
  @comparison.attempts.get(index) is some(present)
    and is_unharmed(best_of(present), goes, @limits.slack)
    and every change in @changes {
      change.scores_before.get(index) is some(had) and is_unharmed(had, goes, @limits.slack)
    }
}

// The trial is within the limits, and works for this body.
spec fn Draft.is_helped_by(self, trial: Trial, body: Size) -> Bool {
  is_permitted(@route, @limits, @changes.map(change => change.hold), trial.hold, trial.to)
    and body < @bodies.size
    and @comparison.attempts.get(body) is some(present)
    and trial.made_on(@route) returns _
    and every index, build in @bodies {
      climb(trial.made_on(@route), build, @options) returns goes
        and @spares(index, goes)
        and if index == body { best_of(goes) > best_of(present) }
    }
}

fn Draft.make(edit self, trial: Trial, body: Size) {
  claim if (old self).is_sound() { succeeds }
  claim if succeeds { @is_sound() and @is_climbed() }
  claim if succeeds {
    compare(@route, @bodies, @options) returns report and report == @comparison
  }

  claim if succeeds and (old self).is_climbed() and (old self).is_helped_by(trial, body) {
    @changes.last() is some(change)
      and @changes == old @changes + [change]
      and mending_rules.is_true(
        old @route,
        @route,
        @bodies,
        @options,
        @limits,
        old @changes,
        change,
      )
  }

  route = trial.made_on(@route)
  comparison = compare(route, @bodies, @options)
  @changes.push(Change {
    hold: trial.hold,
    from: @route.holds.get(trial.hold)?.at,
    to: trial.to,
    body,
    scores_before: best_scores(@comparison),
    scores_after: best_scores(comparison),
  })

  (@route, @comparison) = (route, comparison)
}

// Returns the body that the next change is for, and the trial to make.
fn Draft.next_change(self) -> (Size, Trial)? {
  proved require @is_sound()
  claim succeeds
  claim if succeeds and result is some((body, trial)) { @is_helped_by(trial, body) }

  reaches = @comparison.unfair_reaches.sorted_by(
    reach => (reach.score, findings.overall_length(@bodies[reach.body]), reach.body)
  )
  for reach in reaches {
    if reason_to_skip(reach, @limits) is not none { continue }
    if @best_trial(reach) is some(trial) { return (reach.body, trial) }
  }

  none
}

fn reason_to_skip(reach: UnfairReach, limits: Limits) -> Reason? {
  match reach.ending {
    :no_start_found => :at_the_start
    :fell(fall) if fall.trying is none => :at_the_start
    :fell(_) if not limits.treats_falls => :untreated_fall
    else => none
  }
}

// Of the trials that work for this reach, returns the first that raises the most of the bodies
// with an unfair reach at its score.
fn Draft.best_trial(self, reach: UnfairReach) -> Trial? {
  proved require rules.is_well_set(@route) and @is_at_best(reach)
  claim succeeds
  claim if succeeds and result is some(trial) { @is_helped_by(trial, reach.body) }

  stuck = @comparison.unfair_reaches.filter(other => other.score == reach.score)
  moved = @changes.map(change => change.hold)
  var best: Trial? = none, most_raised = 0
  for trial in trials.for_reach(@route, reach, @comparison.attempts[reach.body], @limits, moved) {
    // Most trials fail this, which saves sending up the whole field.
    route = trial.made_on(@route)
    if best_score(climb(route, @bodies[reach.body], @options)) <= reach.score { continue }

    attempts = @bodies.map(build => climb(route, build, @options))
    raised = stuck.count(other => best_score(attempts[other.body]) > reach.score)
    if raised > most_raised and @harms_nobody(attempts) {
      (best, most_raised) = (trial, raised)
      if raised == stuck.size { break }
    }
  }

  best
}

// `attempts` has a list for each body.
fn Draft.harms_nobody(self, attempts: [List<Attempt>]) -> Bool {
  claim if result {
    every index, goes in attempts { @spares(index, goes) }
  }

  for index, goes in attempts {
    invariant every earlier in 0..index { @spares(earlier, attempts[earlier]) }

    if is_harm(@highest_score(index), goes, @limits.slack) { return false }
  }

  true
}

// The highest score that the body at `index` has had, as drawn or after any change.
fn Draft.highest_score(self, index: Size) -> Int {
  claim @comparison.attempts.get(index) is some(goes) and best_of(goes) <= result
  claim every change in @changes {
    change.scores_before.get(index) is some(had) and had <= result
  }

  var highest = best_score(@comparison.attempts[index])
  for change in @changes { highest = max(highest, change.scores_before[index]) }
  highest
}

// Whether these attempts fall too far short of the highest score that their body has had.
fn is_harm(highest: Int, goes: [Attempt], slack: Slack) -> Bool {
  claim result == not is_unharmed(highest, goes, slack)

  is_shut_out = best_that_found_no_way(goes) is not none
  highest - best_score(goes) > if is_shut_out { 0 } else { slack }
}

fn best_scores(comparison: Comparison) -> List<Int> {
  claim result.size == comparison.attempts.size
  claim every index, goes in comparison.attempts { result[index] == best_of(goes) }

  comparison.attempts.map(goes => best_score(goes))
}
