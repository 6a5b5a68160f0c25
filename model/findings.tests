import ./samples { ended, fell, no_move }

fn ending_given(results: [(Int, Ending)]) -> Ending? {
  attempts = results.map(((score, ending)) => ended(score, ending))
  stuck_attempt(attempts)?.ending
}

test "of best attempts that ended both ways, the one that found no move is given" {
  expect ending_given([(3, fell()), (3, no_move)]) == no_move
  expect ending_given([(3, no_move), (3, fell())]) == no_move
  expect ending_given([(2, no_move), (3, fell())]) == fell()
}

test "running out of time doesn't count, and hides no fall at the same score" {
  expect ending_given([(3, :out_of_time), (2, fell())]) is none
  expect ending_given([(3, :out_of_time), (3, fell())]) == fell()
}

test "a hurried fall doesn't count, and hides no other fall at the same score" {
  hurried = fell(is_hurried: true)
  expect ending_given([(3, hurried), (2, fell())]) is none
  expect ending_given([(3, hurried), (3, fell())]) == fell()
}
