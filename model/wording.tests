import ./attempt { Fall }
import ./samples { ladder }

const caveat = " This isn't proof that it can't be done."

test "every ending but a top says that it proves nothing" (ending: Ending) {
  route = ladder(4)
  if (named_hold(ending) else 0) >= route.holds.size { return }
  expect describe(route, ending).ends_with(caveat) == (ending != :topped)
}

test "holds are named by their number, or else their place" {
  var route = ladder(4)
  fall = Ending.fell(Fall { hand: :right_hand, hold: 6, trying: none })
  expect describe(route, fall) == "Fell when the right hand opened on hold 3." + caveat
  route.holds[6].role = :unnumbered
  expect describe(route, fall)
    == "Fell when the right hand opened on the hold at (-250, 1900)." + caveat
}

test "an impasse gives its obstacle, and admits to a search that was cut short" {
  stuck = Impasse { next: 8, obstacle: :out_of_reach(35), is_cut_short: true }
  expect describe(ladder(4), :no_move_found(stuck))
    == "Found no move to hold 4, which was 35 mm out of reach, and stopped looking." + caveat
}
