// How gripping drains a forearm, and letting go restores it.

import ./body { Body, Limb }
import ./posture { Pose, full }

pub type Pump = Int where 0 <= it <= 10_000

// How tired each forearm is, from 0 when it's fresh to 10,000 when it's empty.
pub data Forearms { left: Pump = 0, right: Pump = 0 }

pub fn Forearms.total(self) -> Int { @left + @right }

// The strain that a forearm can keep up for ever. It drains above this, and recovers below it.
const sustainable = 1500

// The most strain that a forearm can hold. It falls from all of its strength when it's fresh to
// what's sustainable when it's empty.
fn strength_left(pump: Pump) -> Int { full - pump * (full - sustainable) / full }

// Returns the hand that can't hold its part of the pose, if there is one.
pub fn Forearms.opening_hand(self, pose: Pose) -> Limb? {
  if pose.strain(:left_hand) > strength_left(@left) { return :left_hand }
  if pose.strain(:right_hand) > strength_left(@right) { return :right_hand }
  none
}

// How long one pose is held, in milliseconds.
pub type Spell = Int where 0 <= it <= 60_000

// The forearms after holding a pose. `overgrip` is the percentage by which the climber squeezes
// harder than the pose needs.
pub fn Forearms.after(self, body: Body, pose: Pose, spell: Spell, overgrip: Overgrip) -> Forearms {
  Forearms {
    left: pump_after(@left, body, squeeze(pose.strain(:left_hand), overgrip), spell),
    right: pump_after(@right, body, squeeze(pose.strain(:right_hand), overgrip), spell),
  }
}

pub type Overgrip = Int where 0 <= it <= 100

// Nobody can squeeze with more than all of their strength.
type Squeeze = Int where 0 <= it <= 10_000

fn squeeze(strain: Size, overgrip: Overgrip) -> Squeeze {
  min(min(strain, full) * (100 + overgrip) / 100, full)
}

fn pump_after(pump: Pump, body: Body, strain: Squeeze, spell: Spell) -> Pump {
  claim if strain <= sustainable { result <= pump } else { result >= pump }

  if strain > sustainable {
    drained = (strain - sustainable) * spell * full / ((full - sustainable) * body.endurance * 1000)
    min(pump + drained, full)
  } else {
    restored = (sustainable - strain) * spell * full / (sustainable * body.recovery * 1000)
    max(pump - restored, 0)
  }
}

// A harder grip never leaves a forearm fresher.
pub proof fn effort_never_refreshes(
  before: Forearms,
  body: Body,
  easy: Pose,
  hard: Pose,
  spell: Spell,
  overgrip: Overgrip,
) {
  spec after_easy = before.after(body, easy, spell, overgrip)
  spec after_hard = before.after(body, hard, spell, overgrip)
  claim if easy.loads[0].strain <= hard.loads[0].strain { after_easy.left <= after_hard.left }
  claim if easy.loads[1].strain <= hard.loads[1].strain { after_easy.right <= after_hard.right }

  left = (squeeze(easy.loads[0].strain, overgrip), squeeze(hard.loads[0].strain, overgrip))
  right = (squeeze(easy.loads[1].strain, overgrip), squeeze(hard.loads[1].strain, overgrip))
  if left.0 <= left.1 {
    pump_is_monotonic(body, spell, (before.left, before.left), left)
  }

  if right.0 <= right.1 {
    pump_is_monotonic(body, spell, (before.right, before.right), right)
  }
}

// Neither a harder grip nor starting more tired ever leaves a forearm fresher.
pub proof fn pump_is_monotonic(
  body: Body,
  spell: Spell,
  pumps: (Pump, Pump),
  strains: (Squeeze, Squeeze),
) {
  require pumps.0 <= pumps.1, strains.0 <= strains.1
  claim pump_after(pumps.0, body, strains.0, spell) <= pump_after(pumps.1, body, strains.1, spell)
}
