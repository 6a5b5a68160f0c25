// Puts the end of an attempt, and what's suggested for it, into words for a setter.

import ./attempt { Ending }
import ./impasse { Impasse, Obstacle }
import ./mending { Change, Reason }
import ./route { Route }
import ./wall { Point }

// Says why an attempt on this route ended. For anything but a top, it adds that this isn't proof
// that the route can't be climbed.
export fn describe(route: Route, ending: Ending) -> Text {
  require (last_named_hold(ending) else -1) < route.holds.size, "the ending is from another route"
  claim ending == :topped or result.ends_with("This isn't proof that it can't be done.")

  reason = match ending {
    :topped => return "Topped."
    :no_start_found => "Found no way to get onto the start"
    :out_of_time => "Ran out of time"
    :fell(fall) => {
      side = if fall.hand == :left_hand { "left" } else { "right" }
      haste = if fall.is_hurried { ", hurried by the time limit" } else { "" }
      "Fell when the {side} hand opened on {hold_name(route, fall.hold)}{haste}"
    }
    :no_move_found(stuck) => impasse_text(route, stuck)
  }

  "{reason}. This isn't proof that it can't be done."
}

// The highest index among the holds that the words will name.
fn last_named_hold(ending: Ending) -> Size? {
  match ending {
    :fell(fall) => fall.hold
    :no_move_found(stuck) => max(stuck.next, stuck.passed_up?.next else 0)
    :topped | :no_start_found | :out_of_time => none
  }
}

fn impasse_text(route: Route, stuck: Impasse) -> Text {
  effort = if stuck.is_cut_short { ", and stopped looking" } else { "" }
  own = "Found no move to {miss_text(route, stuck.next, stuck.obstacle)}{effort}"
  nearer = stuck.passed_up else return own
  risk = match nearer.risk {
    :fall => "a fall"
    :out_of_time => "running out of time"
  }

  "{own}. To avoid {risk}, they stopped short of a nearer stance. "
    + "From there, no move was found to {miss_text(route, nearer.next, nearer.obstacle)}"
}

fn miss_text(route: Route, next: Size, obstacle: Obstacle) -> Text {
  reason = match obstacle {
    :cannot_let_go => "as neither hand could let go"
    :out_of_reach(shortfall) => "which was {shortfall} mm out of reach"
    :wrong_direction => "which faced the wrong way"
    :too_hard => "which was in reach but too hard"
  }

  "{hold_name(route, next)}, {reason}"
}

// Says what a change is, and what it does to the scores. The route may be as drawn or as changed.
export fn describe_change(route: Route, change: Change) -> Text {
  require change.from is none or change.hold < route.holds.size, "the change is from another route"

  action = if change.from is some(from) {
    length = from.to(change.to).length().to_fixed(0)
    hold = hold_name(route, change.hold)
    "Move {hold} by {length} mm, from {place_text(from)} to {place_text(change.to)}"
  } else {
    "Add a foothold at {place_text(change.to)}"
  }

  scores = "from {change.scores_before} to {change.scores_after}"
  "{action}, for body {change.body}. The best scores go {scores}."
}

// Says why an unfair reach was left.
export fn describe_reason(reason: Reason) -> Text {
  claim if reason == :nothing_worked { result.ends_with("This isn't proof that there's no cure.") }

  match reason {
    :at_the_start => "It's at the start, where no changes are tried."
    :untreated_fall => "It ended in a fall, and falls weren't to be treated."
    :changes_ran_out => "The changes ran out."
    :nothing_worked => "Nothing tried worked. This isn't proof that there's no cure."
  }
}

fn hold_name(route: Route, index: Size) -> Text {
  hold = route.holds[index]
  if hold.role is :numbered(number) { "hold {number}" } else { "the hold at {place_text(hold.at)}" }
}

fn place_text(place: Point) -> Text { "({place.x}, {place.y})" }
