// What makes one of a climber's attempts differ from the next. The less skill, the more it matters.

import random
import ./body { Body }
import ./forearms { Overgrip }
import ./route { Route }

pub data Luck {
  overgrip: Overgrip,
  // A factor for each hold, by which the climber misjudges it.
  misreading: List<F64>,
}

// Every body draws the same numbers on its nth go, so only their builds and skill tell them apart.
pub fn Luck.new(route: Route, body: Body, seed: Int, go_number: Size) -> Luck {
  claim result.overgrip <= 100 - body.skill

  var dice = random.stream(seed, go_number)
  lack = 100 - body.skill
  overgrip = (dice.float() * F64(lack)).round().to_int(0, lack) else panic("a float is under 1")

  // With no skill at all, a hold typically looks two or three times better or worse than it is.
  misreading = List.filled_by(route.holds.size, _ => (dice.normal() * F64(lack) / 100.0).exp())
  Luck { overgrip, misreading }
}
