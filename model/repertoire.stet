// The moves that one body can make on a route when it's fresh. Finding poses is most of a search's
// work, so the answers are kept for the body's later attempts.

import ./body { Limb }
import ./footing { Footing }
import ./impasse { Miss }
import ./posture { Climber, Pose }
import ./route { Stance, Step }

pub type Repertoire {
  pub readonly climber: Climber,
  placements: Map<Support, List<Placement>> = Map(),
  settling_efforts: Map<Stance, F64?> = Map(),
  shelters: Map<Stance, Shelter?> = Map(),
  misses: Map<(Support, Int), Miss> = Map(),
}

// The holds that carry the climber while one limb is idle. Where that limb can go doesn't depend on
// where it starts from, so this leaves its own hold out.
data Support { idle: Limb, others: (Size?, Size?, Size?) }

fn Support.new(stance: Stance, idle: Limb) -> Support {
  Stance { left_hand, right_hand, left_foot, right_foot } = stance
  others: (Size?, Size?, Size?) = match idle {
    :left_hand => (right_hand, left_foot, right_foot)
    :right_hand => (left_hand, left_foot, right_foot)
    :left_foot => (left_hand, right_hand, right_foot)
    :right_foot => (left_hand, right_hand, left_foot)
  }

  Support { idle, others }
}

// Somewhere that a limb can be while the others carry the climber. `grip` is the strain on their
// hands meanwhile.
data Placement { hold: Size?, effort: F64, grip: Int }

fn Placement.new(hold: Size?, pose: Pose) -> Placement {
  Placement {
    hold,
    effort: pose.effort(),
    grip: pose.strain(:left_hand) + pose.strain(:right_hand),
  }
}

// A step, and the efforts of its release and its reach added together.
pub data Choice { step: Step, effort: F64 }

pub fn Repertoire.new(climber: Climber) -> Repertoire { Repertoire { climber } }

// The effort of standing in a stance, or none if it can't be held.
pub fn Repertoire.settling_effort(edit self, stance: Stance) -> F64? {
  if @settling_efforts.get(stance) is some(known) { return known }

  effort = @climber.easiest_pose(stance).map(pose => pose.effort())
  @settling_efforts[stance] = effort
  effort
}

// The steps that a limb can take from a stance. The climber may be unable to settle after one.
pub fn Repertoire.choices(edit self, stance: Stance, limb: Limb) -> List<Choice> {
  placements = @placements_of(stance, limb)
  release = release_among(placements, stance, limb) else return []
  placements.filter_map(place => {
    if place.hold == release.hold { return none }
    Choice { step: Step { limb, to: place.hold }, effort: release.effort + place.effort }
  })
}

// How much less strain a shelter has to offer to be worth two extra moves.
const shelter_margin = 500

// Returns the step to the neighboring stance that's best for shaking out, if that's clearly better
// than all of `rivals`. It never raises the score, and the climber can take it back afterward.
pub fn Repertoire.step_to_shelter(edit self, stance: Stance, rivals: [Stance]) -> Step? {
  shelter = try @best_shelter(stance)
  for rival in rivals {
    if @shaking_strain(rival) is some(strain) and shelter.strain >= strain - shelter_margin {
      return none
    }
  }

  shelter.step
}

// A step aside, and the strain of shaking out after it.
data Shelter { step: Step, strain: Int }

fn Repertoire.best_shelter(edit self, stance: Stance) -> Shelter? {
  if @shelters.get(stance) is some(known) { return known }

  var best: Shelter? = none
  for limb in Limb.all {
    for choice in @choices(stance, limb) {
      aside = stance.after(choice.step)
      if @climber.route.score(aside) > @climber.route.score(stance) { continue }
      strain = @shaking_strain(aside) else continue
      if strain < (best?.strain else Int.max_value()) and @settling_effort(aside) is not none {
        best = Shelter { step: choice.step, strain }
      }
    }
  }

  @shelters[stance] = best
  best
}

// The strain on each hand while the other is off, added together.
fn Repertoire.shaking_strain(edit self, stance: Stance) -> Int? {
  var total = 0
  for hand in [Limb.left_hand, Limb.right_hand] {
    release = try @release(stance, hand)
    total += release.grip
  }

  total
}

fn Repertoire.release(edit self, stance: Stance, limb: Limb) -> Placement? {
  release_among(@placements_of(stance, limb), stance, limb)
}

// The limb unloaded on its own hold, or none if it can't let go.
fn release_among(placements: [Placement], stance: Stance, limb: Limb) -> Placement? {
  placements.first_where(place => place.hold == stance.hold(limb))
}

fn Repertoire.placements_of(edit self, stance: Stance, limb: Limb) -> List<Placement> {
  key = Support(stance, limb)
  if @placements.get(key) is some(known) { return known }

  found = find_placements(@climber, stance, limb)
  @placements[key] = found
  found
}

// The hand's nearest miss among the holds with the next number after `score`, given that no move to
// one was found.
pub fn Repertoire.miss(edit self, stance: Stance, hand: Limb, score: Int) -> Miss {
  // This depends on the hand's own hold, which the key leaves out.
  if @release(stance, hand) is none {
    return Miss { next: @climber.route.next_holds(score)[0], obstacle: :cannot_let_go }
  }

  key = (Support(stance, hand), score)
  if @misses.get(key) is some(known) { return known }

  found = impasse.nearest_miss(@climber, stance, hand, @climber.route.next_holds(score))
  @misses[key] = found
  found
}

// This gives what `easiest_pose` would for each hold in turn, but balances the other limbs once.
fn find_placements(climber: Climber, stance: Stance, limb: Limb) -> List<Placement> {
  var poses = Footing(climber, stance, limb) else return []
  var placements = List<Placement>()
  if not limb.is_hand() and poses.easiest(none) is some(pose) {
    placements.push(Placement(none, pose))
  }

  for index in 0..climber.route.holds.size {
    pose = poses.easiest(index) else continue
    if climber.route.has_room(stance.after(Step { limb, to: index })) {
      placements.push(Placement(index, pose))
    }
  }

  placements
}
