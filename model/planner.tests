import random
import ../climbers { Options, climb }
import ./ascent { Go }
import ./attempt { Attempt, Ending, Fall }
import ./body { Body, body_of_height }
import ./pose_book { PoseBook }
import ./posture { Climber }
import ./samples { average, foothold, jug, ladder }
import ./wall { Hold, Pull }

fn plan_on(route: Route, misreading: [F64] = [1.0; 64], patience: Patience = 2000) -> Plan {
  var repertoire = Repertoire(Climber { route, body: average })
  progress = Progress(route)
  find_ways(edit repertoire, progress, misreading, patience).choose(edit repertoire, _ => none)
}

fn last_stance(route: Route, steps: [Step]) -> Stance {
  var stance = route.start
  for step in steps { stance = stance.after(step) }
  stance
}

test "a ladder is climbed to the top, with the feet on" {
  route = ladder(10)
  steps = plan_on(route).steps
  expect route.score(last_stance(route, steps)) == 10
  expect steps.all(step => step.to is not none) and steps.size <= 16
}

test "a traverse that loses height is followed to its end" {
  var holds = List<Hold>()
  for at in 0..8 {
    holds.push(jug(at + 1, at * 450, 1500 - at * 60))
    holds.push(foothold(at * 450, -at * 60))
  }

  route = Route {
    holds,
    overhang: 10,
    start: Stance { left_hand: 0, right_hand: 2, left_foot: 1, right_foot: 3 },
  }

  expect route.score(last_stance(route, plan_on(route).steps)) == 8
}

test "below a gap, the plan gets as high as it can" {
  var route = ladder(6)
  route.holds.push(jug(7, 0, 6000))
  expect route.score(last_stance(route, plan_on(route).steps)) == 6
}

fn impasse_below(last_hold: Hold, patience: Patience = 2000) -> Impasse {
  var route = ladder(6)
  route.holds.push(last_hold)
  plan_on(route, patience: patience).impasse else panic("the top was reached")
}

test "a hold that's too far is out of reach, by the distance that would mend it" {
  found = impasse_below(jug(7, 250, 4100))
  :out_of_reach(gap) = found.obstacle else panic("{found.obstacle}")
  expect found.next == 14 and not found.is_cut_short
  expect impasse_below(jug(7, 250, 4100 - gap + 10)).obstacle is :out_of_reach(1..=15)

  var lowered = ladder(6)
  lowered.holds.push(jug(7, 250, 4100 - gap - 10))
  expect plan_on(lowered).impasse is none
}

test "an undercling overhead pulls in the wrong direction" {
  undercling = Hold { ..jug(7, 0, 3500), pull: Pull { toward: 180, spread: 40 } }
  expect impasse_below(undercling).obstacle == :wrong_direction
}

test "a hold that's in reach but tiny is too hard" {
  expect impasse_below(Hold { ..jug(7, 0, 3100), quality: 1 }).obstacle == :too_hard
}

test "a climber who's wedged between two side pulls can't let go" {
  holds: List<Hold> = [
    Hold { ..jug(1, -500, 1000), pull: Pull { toward: 45, spread: 15 } },
    Hold { ..jug(2, 500, 1000), pull: Pull { toward: -45, spread: 15 } },
    jug(3, 0, 1300),
  ]
  start = Stance { left_hand: 0, right_hand: 1, left_foot: none, right_foot: none }
  expect plan_on(Route { holds, overhang: 0, start }).impasse?.obstacle == :cannot_let_go
}

test "a climber who could hang from either hand, but can't shift under it, can't let go" {
  holds: List<Hold> = [jug(1, -500, 1000), jug(2, 500, 1000), jug(3, 500, 1100)]
  start = Stance { left_hand: 0, right_hand: 1, left_foot: none, right_foot: none }
  expect plan_on(Route { holds, overhang: 0, start }).impasse?.obstacle == :cannot_let_go
}

test "a search that runs out of patience says so" {
  expect impasse_below(jug(7, 250, 4100), patience: 0).is_cut_short
}

test "a hold that looks bad is avoided" {
  route = ladder(10)
  used = plan_on(route).steps[0].to else panic("the first step is to a hold")
  var misreading = [1.0; 64]
  misreading[used] = 100.0
  expect plan_on(route, misreading).steps.all(step => step.to != used)
}

// A few holds below a top that nobody can reach, and a climber who may soon tire. With perfect
// skill, nothing is left to luck.
fn draw_stuck_climber(edit dice: random.Rng) -> Climber {
  var route = ladder(2, overhang: dice.between(-10, 20))
  for number in 3..=5 {
    hold = jug(number, dice.between(-500, 500), dice.between(1500, 2500))
    role = if dice.chance(0.3) { :unnumbered } else { hold.role }
    route.holds.push(Hold { ..hold, role, quality: dice.between(30, 100) })
  }

  route.holds.push(jug(6, dice.between(-2000, 2000), 5000))
  build = body_of_height(dice.between(1400, 1900), 60, dice.between(300, 900))
  Climber { route, body: Body { ..build, endurance: dice.between(1, 20), skill: 100 } }
}

test "getting nearer to a hold that they can't take costs a climber nothing" (seed: Int) {
  var dice = random.new(seed)
  climber = draw_stuck_climber(edit dice)
  time_limit = if dice.chance(0.5) { 360 } else { dice.between(2, 25) }
  attempt = climb(climber.route, climber.body, Options { attempts: 1, time_limit })[0]
  if attempt.start is none { return }

  // Try every way that was found to the best number or on from it.
  var repertoire = Repertoire(climber)
  var go = Go { poses: PoseBook(climber), overgrip: 0, time_limit }
  (progress, misreading) = (Progress(climber.route), [1.0; 64])
  var search = explore(edit repertoire, progress, misreading, 2000)
  search.go_on_from_finalists(edit repertoire)
  next = climber.route.next_holds(search.best_score)[0]
  tries = search.finalists.map(id => {
    obstacle = [Limb.left_hand, Limb.right_hand]
        .map(hand => repertoire.miss(search.nodes[id].stance, hand, search.best_score).obstacle)
        .min_by(each_obstacle => each_obstacle.remoteness())
      else panic("there are two hands")
    way = search.plan_to(edit repertoire, id, Impasse { next, obstacle, is_cut_short: false })
    (obstacle, go.perform(way))
  })

  nearest_safe = tries.filter_map(((_, each_try)) => remoteness_at_end(each_try.ending)).min()
  expect remoteness_at_end(attempt.ending) == nearest_safe
  if nearest_safe is none {
    expect attempt.without_haste() == tries[0].1
  } else {
    expect attempt.score == search.best_score
  }

  // A nearer stance is owned up to, along with what kept them from it.
  :no_move_found(stuck) = attempt.ending else return
  (obstacle, unsafe) = tries.min_by(((found, _)) => found.remoteness()) else panic("no ways")
  risk: Risk = if unsafe.ending == :out_of_time { :out_of_time } else { :fall }
  expect stuck.passed_up
    == if obstacle == stuck.obstacle { none } else { NearerStance { next, obstacle, risk } }
}

// Only `climb` finds out whether a fall was hurried.
fn Attempt.without_haste(self) -> Attempt {
  :fell(fall) = @ending else return self
  Attempt { ..self, ending: :fell(Fall { ..fall, is_hurried: false }) }
}

fn remoteness_at_end(ending: Ending) -> (Int, Int)? {
  if ending is :no_move_found(stuck) { stuck.obstacle.remoteness() } else { none }
}
