// A route, and where a climber's limbs are on it.

import ./body { Limb }
import ./wall { Hold }

// Degrees past vertical. A slab is negative, and a roof is 90.
pub type Overhang = Int where -90 <= it <= 90

// Everywhere else, a hold is named by its index in `holds`.
pub data Route { holds: List<Hold>, overhang: Overhang, start: Stance }

// The hold that each limb is on. A foot may hang free.
pub data Stance { left_hand: Size, right_hand: Size, left_foot: Size?, right_foot: Size? }

pub fn Stance.hold(self, limb: Limb) -> Size? {
  match limb {
    :left_hand => @left_hand
    :right_hand => @right_hand
    :left_foot => @left_foot
    :right_foot => @right_foot
  }
}

// Whether every limb's hold has room for all the limbs that are on it.
pub fn Route.has_room(self, stance: Stance) -> Bool {
  Limb.all.all(limb => {
    index = stance.hold(limb) else return true
    Limb.all.count(other => stance.hold(other) == index) <= @holds[index].room
  })
}
