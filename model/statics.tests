fn strut(degrees_from_up: Int, ease: F64 = 1.0, limit: F64 = 100.0) -> Strut {
  angle = F64(degrees_from_up).to_radians()
  Strut { direction: vec2(angle.sin(), angle.cos()), ease, limit }
}

fn expect_shares(struts: [Strut; 4], expected: [F64; 4]) {
  forces = share_weight(struts) else panic("no balance")
  for i in 0..4 { expect forces[i].is_near(expected[i], 0.002) }
}

test "one limb straight above takes all the weight" {
  expect_shares([strut(0), unused, unused, unused], [1.0, 0.0, 0.0, 0.0])
}

test "two limbs 60 degrees out each pull with the whole weight" {
  expect_shares([strut(-60), strut(60), unused, unused], [1.0, 1.0, 0.0, 0.0])
}

test "limbs in line share by their ease" {
  expect_shares([strut(0), unused, strut(0, 3.0), unused], [0.25, 0.0, 0.75, 0.0])
}

test "a foot that would slip gives what it can, and the hand takes the rest" {
  expect_shares([strut(0), unused, strut(0, 9.0, 0.3), unused], [0.7, 0.0, 0.3, 0.0])
}

test "a limb that could only drag the climber down stays slack" {
  expect_shares([strut(180), unused, strut(0), unused], [0.0, 0.0, 1.0, 0.0])
}

test "limbs all to one side can't balance, and nor can none" {
  expect share_weight([strut(20), strut(50), strut(10), unused]) is none
  expect share_weight([unused; 4]) is none
}

type Degrees = Int where -180 <= it <= 180
type Tenths = Int where 0 <= it <= 100

test "any answer holds the weight, within each limb's limit" (
  limbs: [(Degrees, Tenths, Tenths); 4],
) {
  var struts = [unused; 4]
  for i, (degrees, ease, limit) in limbs {
    struts[i] = strut(degrees, F64(ease) / 10.0, F64(limit) / 10.0)
  }

  forces = share_weight(struts) else return
  var x = 0.0, y = 0.0
  for i, force in forces {
    expect 0.0 <= force <= struts[i].limit
    x += force * struts[i].direction.x
    y += force * struts[i].direction.y
  }

  expect x.hypot(y - 1.0) <= 0.0401
}

type Slant = Int where 0 <= it <= 70

test "a limb on each side always balances" (left: Slant, right: Slant, other: Degrees) {
  expect share_weight([strut(-left), strut(right), strut(other), unused]) is not none
}
