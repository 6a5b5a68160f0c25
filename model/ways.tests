import random
import ../climbers { Options, climb }
import ./ascent { Go }
import ./attempt { Attempt, Ending, Fall }
import ./body { Body, Limb, body_of_height }
import ./clock
import ./impasse { NearerStance }
import ./pose_book { PoseBook }
import ./posture { Climber }
import ./progress { Progress }
import ./route { Route }
import ./samples { average, hold_at, is_stuck, jug, ladder, one_go, start_below, tops }
import ./wall { Hold }
import ./wording { describe }

// Only the start, the fifth rung and the top have numbers, as on a boulder problem.
fn boulder(top_height: Int) -> Route {
  var route = ladder(10)
  for edit hold in route.holds {
    if hold.score() is 3 | 4 | 6..=10 { hold.role = :unnumbered }
  }

  route.holds.push(jug(11, 250, top_height))
  route
}

test "a stuck climber goes on over unnumbered holds, to where the next number is nearest" {
  expect is_stuck(boulder(5300), average, score: 5, found => found is :out_of_reach(1..=300))
  expect tops(boulder(5000), average)
}

// One move leads to hold 2, and a high foothold leads nearer to hold 3, which is far above.
fn one_move_up(has_third: Bool) -> Route {
  var route = start_below([hold_at(-300, 1700, :numbered(2)), hold_at(200, 1000, :foothold)])
  if has_third { route.holds.push(hold_at(0, 3700, :numbered(3))) }
  route
}

test "a stuck climber who has no time to get nearer stops where they are" {
  body = Body { ..body_of_height(1700, 60, 900), skill: 100 }
  leisurely = climb(one_move_up(has_third: true), body, one_go)[0]
  expect leisurely.score == 2
  expect leisurely.ending is :no_move_found(stuck) and stuck.obstacle == :out_of_reach(860)

  short_of_time =
    climb(one_move_up(has_third: true), body, Options { attempts: 1, time_limit: 7 })[0]
  expect short_of_time.ending is :no_move_found(stuck) and stuck.next == 5
  expect short_of_time.score == 2
}

test "a stuck climber who has no time to get nearer says so, and how near they might have got" {
  (route, body) =
    (one_move_up(has_third: true), Body { ..body_of_height(1700, 60, 900), skill: 100 })
  caveat = " This isn't proof that it can't be done."
  expect describe(route, climb(route, body, one_go)[0].ending)
    == "Found no move to hold 3, which was 860 mm out of reach." + caveat
  expect describe(route, climb(route, body, Options { attempts: 1, time_limit: 7 })[0].ending)
    == "Found no move to hold 3, which was 1379 mm out of reach."
      + " To avoid running out of time, they stopped short of a nearer stance."
      + " From there, no move was found to hold 3, which was 860 mm out of reach."
      + caveat
}

test "a hold that's out of reach doesn't cost a climber the one below it" {
  body = Body { ..body_of_height(1700, 60, 600), skill: 100 }
  expect tops(one_move_up(has_third: false), body)
  for go in climb(one_move_up(has_third: true), body, Options {}) {
    expect go.ending is :no_move_found(stuck) and stuck.next == 5
    expect go.score == 2
  }
}

test "a climber who stops short of a fall owns up to a stance that's far nearer" {
  var route = start_below([
    hold_at(-1200, 1900, :numbered(2)),
    hold_at(600, 2000, :unnumbered),
    hold_at(400, 700, :foothold),
    hold_at(600, 2800, :numbered(3)),
  ])
  body = body_of_height(1700, 60, 600)
  for go in climb(route, body, Options {}) {
    :no_move_found(stuck) = go.ending else panic("{go.ending}")
    expect go.score == 2 and stuck.next == 6 and stuck.obstacle == :out_of_reach(668)
    expect stuck.passed_up == NearerStance { next: 6, obstacle: :out_of_reach(44), risk: :fall }
  }

  route.holds[6].at.y = 2700
  expect tops(route, body)
}

// A few holds below a top that nobody can reach, and a climber who may soon tire. With perfect
// skill, nothing is left to luck.
fn draw_climber_below_a_far_top(edit dice: random.Rng) -> Climber {
  var route = ladder(2, overhang: dice.between(-10, 20))
  for number in 3..=5 {
    hold = jug(number, dice.between(-500, 500), dice.between(1500, 2500))
    role = if dice.chance(0.3) { :unnumbered } else { hold.role }
    route.holds.push(Hold { ..hold, role, quality: dice.between(30, 100) })
  }

  route.holds.push(jug(6, dice.between(-2000, 2000), 5000))
  build = body_of_height(dice.between(1400, 1900), 60, dice.between(300, 900))
  Climber { route, body: Body { ..build, endurance: dice.between(1, 20), skill: 100 } }
}

test "getting nearer to a hold that they can't take costs a climber nothing" (seed: Int) {
  var dice = random.new(seed)
  climber = draw_climber_below_a_far_top(edit dice)
  time_limit = if dice.chance(0.5) { 360 } else { dice.between(2, 25) }
  attempt = climb(climber.route, climber.body, Options { attempts: 1, time_limit })[0]
  if attempt.start is none { return }

  // Try every way that was found to the best number or on from it.
  var repertoire = Repertoire(climber)
  var go = Go { poses: PoseBook(climber), overgrip: 0, time_limit }
  (progress, misreading) = (Progress(climber.route), [1.0; 64])
  var search = planner.explore(edit repertoire, progress, misreading, 2000)
  beyond = search.go_beyond_finalists(edit repertoire)
  next = climber.route.next_holds(search.best_score)[0]
  tries = (search.finalists + beyond).map(id => {
    obstacle = [Limb.left_hand, Limb.right_hand]
        .map(hand => repertoire.miss(search.stance_at(id), hand, search.best_score).obstacle)
        .min_by(each_obstacle => each_obstacle.remoteness())
      else panic("there are two hands")
    way = search.plan_to(edit repertoire, id, Impasse { next, obstacle, is_cut_short: false })
    (obstacle, clock.perform_at_best_pace(edit go, way))
  })

  nearest_safe = tries.filter_map(((_, each_try)) => remoteness_at_end(each_try.ending)).min()
  expect remoteness_at_end(attempt.ending) == nearest_safe
  if nearest_safe is none {
    expect attempt.without_haste() == tries[0].1
  } else {
    expect attempt.score == search.best_score
  }

  // A nearer stance is owned up to, along with what kept them from it.
  :no_move_found(stuck) = attempt.ending else return
  (obstacle, unsafe) = tries.min_by(((found, _)) => found.remoteness()) else panic("no ways")
  risk: Risk = if unsafe.ending == :out_of_time { :out_of_time } else { :fall }
  expect stuck.passed_up
    == if obstacle == stuck.obstacle { none } else { NearerStance { next, obstacle, risk } }
}

// Only `clock.make_attempt` finds out whether a fall was hurried.
fn Attempt.without_haste(self) -> Attempt {
  :fell(fall) = @ending else return self
  Attempt { ..self, ending: :fell(Fall { ..fall, is_hurried: false }) }
}

fn remoteness_at_end(ending: Ending) -> (Int, Int)? {
  if ending is :no_move_found(stuck) { stuck.obstacle.remoteness() } else { none }
}
