import ./posture { Climber }
import ./samples { average, foothold, jug, ladder }
import ./wall { Hold }

fn plan_on(route: Route, misreading: [F64] = [1.0; 64], patience: Patience = 2000) -> Plan {
  var repertoire = Repertoire(Climber { route, body: average })
  plan(edit repertoire, Progress(route), misreading, patience)
}

fn last_stance(route: Route, steps: [Step]) -> Stance {
  var stance = route.start
  for step in steps { stance = stance.after(step) }
  stance
}

test "a ladder is climbed to the top, with the feet on" {
  route = ladder(10)
  steps = plan_on(route).steps
  expect route.score(last_stance(route, steps)) == 10
  expect steps.all(step => step.to is not none) and steps.size <= 16
}

test "a traverse that loses height is followed to its end" {
  var holds = List<Hold>()
  for at in 0..8 {
    holds.push(jug(at + 1, at * 450, 1500 - at * 60))
    holds.push(foothold(at * 450, -at * 60))
  }

  route = Route {
    holds,
    overhang: 10,
    start: Stance { left_hand: 0, right_hand: 2, left_foot: 1, right_foot: 3 },
  }

  expect route.score(last_stance(route, plan_on(route).steps)) == 8
}

test "below a gap, the plan gets as high as it can" {
  var route = ladder(6)
  route.holds.push(jug(7, 0, 6000))
  expect route.score(last_stance(route, plan_on(route).steps)) == 6
}

test "a hold that looks bad is avoided" {
  route = ladder(10)
  used = plan_on(route).steps[0].to else panic("the first step is to a hold")
  var misreading = [1.0; 64]
  misreading[used] = 100.0
  expect plan_on(route, misreading).steps.all(step => step.to != used)
}
