import random
import ../climbers { Options, climb }
import ./attempt { Ending }
import ./body { Body }
import ./impasse { Impasse }
import ./pose_book { PoseBook }
import ./posture { Climber }
import ./samples {
  average, hold_at, ladder, pumpy_route, quick_to_tire, short, start_below, tall, up_ladder,
}

test "the clock stops a climber before the start, on it, or not at all" {
  (time_limit, score, moves, ending) = each(
    (1, 0, 0, Ending.out_of_time),
    (2, 1, 0, Ending.out_of_time),
    (5, 1, 0, Ending.out_of_time),
    (6, 2, 1, Ending.topped),
  )
  route = start_below([hold_at(100, 1900, :numbered(2))])
  for go in climb(route, each(short, tall), Options { time_limit }) {
    expect (go.score, go.moves.size, go.ending) == (score, moves, ending)
    expect (go.start is none) == (time_limit == 1)
  }
}

test "a climber cuts a rest short to beat the clock" {
  route = pumpy_route(has_jugs: true)
  body = Body { ..quick_to_tire, endurance: 30 }
  leisurely = climb(route, body, Options { attempts: 1 })[0]
  time_limit = leisurely.moves[leisurely.moves.size - 1].settle.ends_at / 1000 - 5
  short_of_time = climb(route, body, Options { attempts: 1, time_limit })[0]
  expect short_of_time.ending == :topped
    and short_of_time.rests[0].recovered < leisurely.rests[0].recovered
}

test "a rest leaves time for the first part of a plan, and past that for all of it" {
  // These steps take 3.6, 1.5, 1.5 and 3.6 s.
  steps = up_ladder(4)
  expect Pace(steps, each(0, 4), 20).deadlines == [9800, 13_400, 14_900, 16_400]
  expect Pace(steps, 2, 20).deadlines == [14_900, 18_500, 14_900, 16_400]
}

test "a pace remembers that it refused a rest" {
  var pace = Pace(up_ladder(4), 4, 20)
  expect pace.grants_rest(0, until: 9800) and not pace.has_refused_a_rest
  expect not pace.grants_rest(0, until: 9801)
  expect pace.grants_rest(1, until: 9801) and pace.has_refused_a_rest
}

test "no climber would score more by planning only the first part of their way" (seed: Int) {
  var dice = random.new(seed), route = ladder(16, overhang: 14)
  for edit hold in route.holds {
    if hold.score() > 0 and dice.chance(0.5) { hold.quality = dice.between(33, 45) }
  }

  body = Body { ..average, endurance: dice.between(3, 15), recovery: dice.between(10, 60) }
  time_limit = dice.between(40, 120)
  var go = Go { poses: PoseBook(Climber { route, body }), overgrip: 0, time_limit }
  steps = up_ladder(16)
  impasse = Impasse { next: 8, obstacle: :too_hard, is_cut_short: false }
  whole = perform_at_best_pace(edit go, Plan { steps, impasse })
  for count in 0..steps.size {
    expect perform_at_best_pace(edit go, Plan { steps: steps[..count], impasse }).score
      <= whole.score
  }
}
