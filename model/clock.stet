// What a climber does about the time limit, and when it's to blame for a fall.
//
// ascent.stet carries out one plan at one pace, and stops when the time is up. The rules here come
// from comparing such runs: which way to take, how to pace it, and whether a fall was hurried.

import ./ascent { Go, Plan }
import ./attempt { Attempt }
import ./body { Seconds, longest_time }
import ./impasse { Risk }
import ./repertoire { Repertoire }
import ./route { Step }
import ./rules
import ./ways { Ways }

// Climbs one of these ways. A fall is hurried if the same go scores more with the longest time
// limit, so that can only be judged once it's over.
pub fn make_attempt(take go: Go, edit repertoire: Repertoire, ways: Ways) -> Attempt {
  claim rules.keeps_the_rules(go.poses.climber.route, go.poses.climber.body, result)
  claim go.terms().are_kept_by(go.poses.climber.route, result)

  var made = take_a_way(edit go, edit repertoire, ways)
  score = made.score
  if edit made.ending is :fell(fall) {
    // The way is chosen again, since with more time a stuck climber may take another.
    var leisurely = Go { poses: take go.poses, overgrip: go.overgrip, time_limit: longest_time }
    fall.is_hurried = take_a_way(edit leisurely, edit repertoire, ways).score > score
  }

  made
}

fn take_a_way(edit go: Go, edit repertoire: Repertoire, ways: Ways) -> Attempt {
  plan = ways.choose(edit repertoire, way => risk_of(edit go, way))
  perform_at_best_pace(edit go, plan)
}

// What would keep the climber from the end of a plan, if anything. Only the pace for the whole plan
// is tried. Any other spends on rests the time that the last moves need, so it's a way to score
// more before coming off, and not a way to get to the end.
fn risk_of(edit go: Go, plan: Plan) -> Risk? {
  var pace = Pace(plan.steps, plan.steps.size, go.time_limit)
  match go.perform(plan, edit pace).ending {
    :fell(_) => :fall
    :out_of_time => :out_of_time
    :topped | :no_move_found(_) => none
    :no_start_found => panic("a plan begins on the start")
  }
}

// If the plan would end in a fall, the climber paces themselves for the first part of it that
// scores most. Of parts that score alike, that's the longest.
pub fn perform_at_best_pace(edit go: Go, plan: Plan) -> Attempt {
  claim rules.keeps_the_rules(go.poses.climber.route, go.poses.climber.body, result)
  claim go.terms().are_kept_by(go.poses.climber.route, result)

  var for_whole = Pace(plan.steps, plan.steps.size, go.time_limit)
  var best = go.perform(plan, edit for_whole)

  // Pacing only leaves more time for rests, so it changes nothing if they had all that they needed.
  if best.ending is not :fell(_) or not for_whole.has_refused_a_rest { return best }
  for part in reverse 0..plan.steps.size {
    var for_part = Pace(plan.steps, part, go.time_limit)
    paced = go.perform(plan, edit for_part)
    if paced.score > best.score { best = paced }
  }

  best
}

// The time that a climber keeps back for their moves, in one run through a plan.
pub type Pace {
  // For each step, the millisecond by which a rest before it has to end.
  deadlines: List<Int>,
  // Whether a rest was ended, or not begun, for want of time.
  has_refused_a_rest: Bool = false,
}

// A rest has to leave time for what remains of the first `part` steps, or past those, of them all.
pub fn Pace.new(steps: [Step], part: Size, time_limit: Seconds) -> Pace {
  var deadlines = List.filled(steps.size, 0), kept_back = 0
  for at, step in reverse steps {
    if at + 1 == part { kept_back = 0 }
    kept_back += ascent.move_time(step.limb)
    deadlines[at] = time_limit * 1000 - kept_back
  }

  Pace { deadlines }
}

// Whether a rest before this step may last until that millisecond.
pub fn Pace.grants_rest(edit self, before_step: Size, until: Int) -> Bool {
  is_in_time = until <= @deadlines[before_step]
  if not is_in_time { @has_refused_a_rest = true }
  is_in_time
}
