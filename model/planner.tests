import ./posture { Climber }
import ./samples { average, foothold, jug, ladder }
import ./ways
import ./wall { Hold, Pull }

fn plan_on(route: Route, misreading: [F64] = [1.0; 64], patience: Patience = 2000) -> Plan {
  var repertoire = Repertoire(Climber { route, body: average })
  progress = Progress(route)
  search = explore(edit repertoire, progress, misreading, patience)
  ways.found_by(search, edit repertoire).choose(edit repertoire, _ => none)
}

fn last_stance(route: Route, steps: [Step]) -> Stance {
  var stance = route.start
  for step in steps { stance = stance.after(step) }
  stance
}

test "a ladder is climbed to the top, with the feet on" {
  route = ladder(10)
  steps = plan_on(route).steps
  expect route.score(last_stance(route, steps)) == 10
  expect steps.all(step => step.to is not none) and steps.size <= 16
}

test "a traverse that loses height is followed to its end" {
  var holds = List<Hold>()
  for at in 0..8 {
    holds.push(jug(at + 1, at * 450, 1500 - at * 60))
    holds.push(foothold(at * 450, -at * 60))
  }

  route = Route {
    holds,
    overhang: 10,
    start: Stance { left_hand: 0, right_hand: 2, left_foot: 1, right_foot: 3 },
  }

  expect route.score(last_stance(route, plan_on(route).steps)) == 8
}

test "below a gap, the plan gets as high as it can" {
  var route = ladder(6)
  route.holds.push(jug(7, 0, 6000))
  expect route.score(last_stance(route, plan_on(route).steps)) == 6
}

fn impasse_below(last_hold: Hold, patience: Patience = 2000) -> Impasse {
  var route = ladder(6)
  route.holds.push(last_hold)
  plan_on(route, patience: patience).impasse else panic("the top was reached")
}

test "a hold that's too far is out of reach, by the distance that would mend it" {
  found = impasse_below(jug(7, 250, 4100))
  :out_of_reach(gap) = found.obstacle else panic("{found.obstacle}")
  expect found.next == 14 and not found.is_cut_short
  expect impasse_below(jug(7, 250, 4100 - gap + 10)).obstacle is :out_of_reach(1..=15)

  var lowered = ladder(6)
  lowered.holds.push(jug(7, 250, 4100 - gap - 10))
  expect plan_on(lowered).impasse is none
}

test "an undercling overhead pulls in the wrong direction" {
  undercling = Hold { ..jug(7, 0, 3500), pull: Pull { toward: 180, spread: 40 } }
  expect impasse_below(undercling).obstacle == :wrong_direction
}

test "a hold that's in reach but tiny is too hard" {
  expect impasse_below(Hold { ..jug(7, 0, 3100), quality: 1 }).obstacle == :too_hard
}

test "a climber who's wedged between two side pulls can't let go" {
  holds: List<Hold> = [
    Hold { ..jug(1, -500, 1000), pull: Pull { toward: 45, spread: 15 } },
    Hold { ..jug(2, 500, 1000), pull: Pull { toward: -45, spread: 15 } },
    jug(3, 0, 1300),
  ]
  start = Stance { left_hand: 0, right_hand: 1, left_foot: none, right_foot: none }
  expect plan_on(Route { holds, overhang: 0, start }).impasse?.obstacle == :cannot_let_go
}

test "a climber who could hang from either hand, but can't shift under it, can't let go" {
  holds: List<Hold> = [jug(1, -500, 1000), jug(2, 500, 1000), jug(3, 500, 1100)]
  start = Stance { left_hand: 0, right_hand: 1, left_foot: none, right_foot: none }
  expect plan_on(Route { holds, overhang: 0, start }).impasse?.obstacle == :cannot_let_go
}

test "a search that runs out of patience says so" {
  expect impasse_below(jug(7, 250, 4100), patience: 0).is_cut_short
}

test "a hold that looks bad is avoided" {
  route = ladder(10)
  used = plan_on(route).steps[0].to else panic("the first step is to a hold")
  var misreading = [1.0; 64]
  misreading[used] = 100.0
  expect plan_on(route, misreading).steps.all(step => step.to != used)
}
