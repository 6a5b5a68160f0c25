// A route, and where a climber's limbs are on it.

import ./body { Limb }
import ./rules
import ./wall { Hold }

pub type Overhang = Int where -90 <= it <= 90

pub data Route {
  // Everywhere else, a hold is named by its index in this list.
  holds: List<Hold>,
  // Degrees past vertical. A slab is negative, and a roof is 90.
  overhang: Overhang,
  start: Stance,
}

// The hold that each limb is on. A foot may hang free.
pub data Stance { left_hand: Size, right_hand: Size, left_foot: Size?, right_foot: Size? }

pub fn Stance.hold(self, limb: Limb) -> Size? {
  match limb {
    :left_hand => @left_hand
    :right_hand => @right_hand
    :left_foot => @left_foot
    :right_foot => @right_foot
  }
}

// One limb going to a hold, or a foot coming off the wall.
pub data Step { limb: Limb, to: Size? } where to is not none or not limb.is_hand()

pub fn Stance.after(self, step: Step) -> Stance {
  match step.limb {
    :left_hand => Stance { ..self, left_hand: step.to else panic("a hand goes to a hold") }
    :right_hand => Stance { ..self, right_hand: step.to else panic("a hand goes to a hold") }
    :left_foot => Stance { ..self, left_foot: step.to }
    :right_foot => Stance { ..self, right_foot: step.to }
  }
}

// The higher number of the two holds that the hands are on.
pub fn Route.score(self, stance: Stance) -> Int {
  max(@holds[stance.left_hand].score(), @holds[stance.right_hand].score())
}

// The highest number on the route, or 0 if no hold has one.
pub fn Route.top(self) -> Int {
  claim rules.is_top_score(self, result)
  claim result == 0 or any hold in @holds { rules.number_of(hold) == result }

  var top = 0
  for hold in @holds { top = max(top, hold.score()) }
  top
}

// The holds with the lowest number above `score`.
pub fn Route.next_holds(self, score: Int) -> List<Size> {
  next = @holds.map(hold => hold.score()).filter(number => number > score).min()
  var indexes = List<Size>()
  for index, hold in @holds {
    if hold.score() == next { indexes.push(index) }
  }

  indexes
}

// Whether every limb's hold has room for all the limbs that are on it.
pub fn Route.has_room(self, stance: Stance) -> Bool {
  claim result == rules.is_uncrowded(self, stance)

  Limb.all.all(limb => {
    index = stance.hold(limb) else return true
    Limb.all.count(other => stance.hold(other) == index) <= @holds[index].room
  })
}

// What's wrong with a route as it was given. A hold is named by its index.
pub type BadRoute =
  | nothing_numbered
  | start_on_missing_hold(Size)
  | start_with_hand_on_foothold(Size)
  | start_too_crowded

BadRoute is Shown {
  fn text(self) -> Text {
    match self {
      :nothing_numbered => "no hold has a number, so the route has no top"
      :start_on_missing_hold(index) => "the start uses hold {index}, which doesn't exist"
      :start_with_hand_on_foothold(index) => "the start has a hand on hold {index}, a foothold"
      :start_too_crowded => "the start has more limbs on a hold than it has room for"
    }
  }
}

// Fails for a mistake in the route itself, so that it isn't blamed on the climbers.
pub fn Route.check(self) fails BadRoute {
  claim fails == not rules.is_well_set(self)

  if @top() == 0 { fail :nothing_numbered }

  for limb in Limb.all {
    index = @start.hold(limb) else continue
    hold = @holds.get(index) else fail :start_on_missing_hold(index)
    if limb.is_hand() and hold.role is :foothold { fail :start_with_hand_on_foothold(index) }
  }

  if not @has_room(@start) { fail :start_too_crowded }
}
