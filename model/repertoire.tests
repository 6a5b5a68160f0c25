import ./samples { average, ladder }

test "the choices are just the steps that have a pose to leave by and a pose to arrive in" {
  climber = Climber { route: ladder(8, overhang: each(0, 40)), body: average }
  limb = each(Limb.all)
  stance = Stance { ..climber.route.start, left_foot: each(0, 3, none) }

  var expected = List<Choice>()
  var targets: List<Size?> = if limb.is_hand() { [] } else { [none] }
  for index in 0..climber.route.holds.size { targets.push(index) }
  for to in targets {
    if to == stance.hold(limb) { continue }
    step = Step { limb, to }
    leaving = climber.easiest_pose(stance, limb) else continue
    arriving = climber.easiest_pose(stance.after(step), limb) else continue
    expected.push(Choice { step, effort: leaving.effort() + arriving.effort() })
  }

  // The first call fills the cache from another stance that has the same three limbs on.
  var repertoire = Repertoire(climber)
  _ = repertoire.choices(stance.after(Step { limb, to: 6 }), limb)
  expect not expected.is_empty()
  expect repertoire.choices(stance, limb) == expected
}

test "a hand can't leave if the other couldn't hold on alone" {
  var route = ladder(4, overhang: 40)
  route.holds[4].quality = 10
  var repertoire = Repertoire(Climber { route, body: average })
  expect repertoire.choices(route.start, :left_hand).is_empty()
  expect not repertoire.choices(route.start, :right_hand).is_empty()
}
