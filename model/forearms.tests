import ./posture { Load }
import ./route { Stance }
import ./samples { average }
import ./wall { Point }

fn gripping(left: Size, right: Size) -> Pose {
  Pose {
    stance: Stance { left_hand: 0, right_hand: 1, left_foot: none, right_foot: none },
    hips: Point { x: 0, y: 0 },
    loads: [Load { strain: left }, Load { strain: right }, Load {}, Load {}],
  }
}

test "all of its strength empties a forearm in the body's endurance" {
  expect pump_after(0, average, full, 20_000) == 5000
  expect pump_after(0, average, full, 40_000) == full
}

test "a free hand recovers in the body's recovery time" {
  expect pump_after(full, average, 0, 60_000) == 5000
  expect pump_after(5000, average, 0, 60_000) == 0
}

test "a sustainable grip neither drains nor restores" (pump: Pump, body: Body, spell: Spell) {
  expect pump_after(pump, body, sustainable, spell) == pump
}

test "one forearm drains while the other recovers" {
  after = Forearms { left: 3000, right: 3000 }.after(average, gripping(0, 5750), 12_000, 0)
  expect after == Forearms { left: 2000, right: 4500 }
}

test "overgripping drains a forearm faster" {
  pose = gripping(5000, 5000)
  expect Forearms {}.after(average, pose, 5000, 20)
    == Forearms {}.after(average, gripping(6000, 6000), 5000, 0)
}

test "a tired hand opens on a hold that a fresh one keeps" {
  expect Forearms {}.opening_hand(gripping(full, full)) is none
  expect Forearms { right: 5000 }.opening_hand(gripping(full, 5750)) is none
  expect Forearms { right: 5000 }.opening_hand(gripping(full, 5751)) == :right_hand
  expect Forearms { left: full }.opening_hand(gripping(1501, 0)) == :left_hand
}
