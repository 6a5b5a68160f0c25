import ./attempt { Fall }
import ./impasse { NearerStance }
import ./samples { ladder }

const caveat = " This isn't proof that it can't be done."

test "every ending but a top says that it proves nothing" (ending: Ending) {
  route = ladder(4)
  if (last_named_hold(ending) else 0) >= route.holds.size { return }
  expect describe(route, ending).ends_with(caveat) == (ending != :topped)
}

test "holds are named by their number, or else their place" {
  var route = ladder(4)
  fall = Ending.fell(Fall { hand: :right_hand, hold: 6, trying: none })
  expect describe(route, fall) == "Fell when the right hand opened on hold 3." + caveat
  route.holds[6].role = :unnumbered
  expect describe(route, fall)
    == "Fell when the right hand opened on the hold at (-250, 1900)." + caveat
}

test "a hurried fall mentions the time" {
  fall = Fall { hand: :left_hand, hold: 6, trying: none, is_hurried: true }
  expect describe(ladder(4), :fell(fall))
    == "Fell when the left hand opened on hold 3, hurried by the time limit." + caveat
}

test "an impasse gives its obstacle, and admits to a search that was cut short" {
  stuck = Impasse { next: 8, obstacle: :out_of_reach(35), is_cut_short: true }
  expect describe(ladder(4), :no_move_found(stuck))
    == "Found no move to hold 4, which was 35 mm out of reach, and stopped looking." + caveat
}

test "an impasse gives the hold and the obstacle of a stance that was passed up" {
  passed_up = NearerStance { next: 6, obstacle: :wrong_direction, risk: :fall }
  stuck = Impasse { next: 8, obstacle: :cannot_let_go, is_cut_short: true, passed_up }
  expect describe(ladder(4), :no_move_found(stuck))
    == "Found no move to hold 4, as neither hand could let go, and stopped looking."
      + " To avoid a fall, they stopped short of a nearer stance."
      + " From there, no move was found to hold 3, which faced the wrong way."
      + caveat
}

test "a change gives the hold, its places, the body and the scores" {
  to = Point { x: -230, y: 1843 }
  added = Change { hold: 10, from: none, to, body: 1, scores_before: [4, 2], scores_after: [3, 4] }
  scores = " The best scores go from [4, 2] to [3, 4]."
  expect describe_change(ladder(4), added) == "Add a foothold at (-230, 1843), for body 1." + scores
  expect describe_change(ladder(4), Change { ..added, hold: 6, from: Point { x: -250, y: 1900 } })
    == "Move hold 3 by 60 mm, from (-250, 1900) to (-230, 1843), for body 1." + scores
}

test describe_reason {
  :at_the_start    => "It's at the start, where no changes are tried."
  :untreated_fall  => "It ended in a fall, and falls weren't to be treated."
  :changes_ran_out => "The changes ran out."
  :nothing_worked  => "Nothing tried worked. This isn't proof that there's no cure."
}
