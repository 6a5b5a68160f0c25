// The rules that tie each phase of an attempt to the one before it, by the clock and the forearms.
// They're stated apart from the code that follows them. The only code that they call finds the
// poses of a move that ended in a fall, since an attempt doesn't list those.

import ./attempt { Attempt, Fall, Move, Phase, Rest }
import ./body { Body }
import ./forearms { Overgrip, Pump, Spell }
import ./posture { Climber, Pose }
import ./route { Route, Stance }
import ./rules

// What stays the same during an attempt. The climber squeezes `overgrip` percent harder than they
// need to, and `time_limit` is in seconds.
pub spec data Terms { build: Body, overgrip: Int, time_limit: Int }

// A forearm's pump after it has held a strain for some milliseconds. All of its strength empties it
// in the body's endurance, no strain restores it in the body's recovery, and 15% does neither.
pub spec fn Terms.pump_after(self, pump: Int, strain: Int, spell: Int) -> Int {
  squeeze = min(min(strain, 10_000) * (100 + @overgrip) / 100, 10_000)
  if squeeze > 1500 {
    min(pump + (squeeze - 1500) * spell * 10_000 / (8500 * @build.endurance * 1000), 10_000)
  } else {
    max(pump - (1500 - squeeze) * spell * 10_000 / (1500 * @build.recovery * 1000), 0)
  }
}

// Nobody rests on a hard grip, recovers faster than their body can, or outlasts their endurance
// with all of their strength. The 1 is for rounding.
pub proof fn nobody_cheats_fatigue(
  build: Body,
  overgrip: Overgrip,
  pump: Pump,
  strain: Size,
  spell: Spell,
) {
  spec after = Terms { build, overgrip, time_limit: 0 }.pump_after(pump, strain, spell)
  claim if strain >= 1500 { after >= pump }
  claim (pump - after) * build.recovery * 1000 <= spell * 10_000
  claim if strain >= 10_000 and after < 10_000 {
    (after - pump + 1) * build.endurance * 1000 > spell * 10_000
  }
}

// The clock, and each forearm's pump.
pub spec data Instant { time: Int, left: Int, right: Int }

pub spec fn fresh() -> Instant { Instant { time: 0, left: 0, right: 0 } }

pub spec fn end_of(phase: Phase) -> Instant {
  Instant { time: phase.ends_at, left: phase.forearms.left, right: phase.forearms.right }
}

// The phase lasts this many milliseconds, ends in time, and tires each forearm by its own strain.
pub spec fn Terms.is_phase_from(self, from: Instant, spell: Int, phase: Phase) -> Bool {
  phase.ends_at == from.time + spell
    and phase.ends_at <= @time_limit * 1000
    and phase.forearms.left == @pump_after(from.left, phase.pose.loads[0].strain, spell)
    and phase.forearms.right == @pump_after(from.right, phase.pose.loads[1].strain, spell)
}

// A hand's move takes 3.6 s and a foot's 1.5 s, in three equal phases.
pub spec fn Terms.is_move_from(self, from: Instant, move: Move) -> Bool {
  spell = if move.limb is :left_hand | :right_hand { 1200 } else { 500 }
  @is_phase_from(from, spell, move.release)
    and @is_phase_from(end_of(move.release), spell, move.reach)
    and @is_phase_from(end_of(move.reach), spell, move.settle)
}

pub spec fn after_shakes(from: Instant, shakes: [Phase], count: Int) -> Instant {
  if 1 <= count <= shakes.size { end_of(shakes[count - 1]) } else { from }
}

// Each shake takes 5 s, and frees one hand.
pub spec fn Terms.are_shakes_from(self, from: Instant, shakes: [Phase]) -> Bool {
  every at in 0..shakes.size {
    @is_phase_from(after_shakes(from, shakes, at), 5000, shakes[at])
      and rules.carries_nothing(shakes[at].pose, rules.shaken_hand(at))
  }
}

pub spec fn pump_shed(from: Instant, shakes: [Phase]) -> Int {
  rested = after_shakes(from, shakes, shakes.size)
  from.left + from.right - rested.left - rested.right
}

// A rest sheds what it says, which is at least a twentieth of one forearm's capacity.
pub spec fn Terms.is_rest_from(self, from: Instant, rest: Rest) -> Bool {
  @are_shakes_from(from, rest.shakes)
    and rest.recovered == pump_shed(from, rest.shakes)
    and rest.recovered >= 500
}

// The end of the last phase. A rest comes after the moves that it counts.
pub spec fn latest(start: Phase, moves: [Move], rests: [Rest]) -> Instant {
  if rests.last() is some(rest)
      and rest.after_moves >= moves.size
      and rest.shakes.last() is some(shake) {
    return end_of(shake)
  }

  if moves.last() is some(move) { end_of(move.settle) } else { end_of(start) }
}

// The rests are in order among the moves, and each move or rest goes on from what came before it.
pub spec fn Terms.is_unbroken(self, start: Phase, moves: [Move], rests: [Rest]) -> Bool {
  decreases moves.size + rests.size

  if rests.last() is some(rest) and rest.after_moves >= moves.size {
    earlier_rests = rests[..rests.size - 1]
    return rest.after_moves == moves.size
      and @is_unbroken(start, moves, earlier_rests)
      and @is_rest_from(latest(start, moves, earlier_rests), rest)
  }

  move = moves.last() else return @is_phase_from(fresh(), 2000, start)
  earlier_moves = moves[..moves.size - 1]
  @is_unbroken(start, earlier_moves, rests)
    and @is_move_from(latest(start, earlier_moves, rests), move)
}

// The clock and the forearms once a pose has been held for this many milliseconds.
pub spec fn Terms.after_pose(self, from: Instant, spell: Int, pose: Pose) -> Instant {
  Instant {
    time: from.time + spell,
    left: @pump_after(from.left, pose.loads[0].strain, spell),
    right: @pump_after(from.right, pose.loads[1].strain, spell),
  }
}

// By the end of the pose, which is within the time limit, it asks more of the hand that the fall
// names than that forearm has left.
pub spec fn Terms.opens_hand(self, from: Instant, spell: Int, pose: Pose, fall: Fall) -> Bool {
  end = @after_pose(from, spell, pose)
  end.time <= @time_limit * 1000 and match fall.hand {
    :left_hand => fall.hold == pose.stance.left_hand
      and not rules.has_strength_for(pose.loads[0].strain, end.left)
    :right_hand => fall.hold == pose.stance.right_hand
      and not rules.has_strength_for(pose.loads[1].strain, end.right)
    :left_foot | :right_foot => false
  }
}

// The hand opens in one of the three poses of the move that the climber was trying from this
// stance, or in the starting pose if they weren't yet on.
pub spec fn Terms.calls_for(
  self,
  climber: Climber,
  from: Instant,
  stance: Stance,
  fall: Fall,
) -> Bool {
  step = fall.trying
    else return climber.easiest_pose(stance) is some(pose) and @opens_hand(from, 2000, pose, fall)

  spell = if step.limb is :left_hand | :right_hand { 1200 } else { 500 }
  climber.easiest_pose(stance, step.limb) is some(release)
    and climber.easiest_pose(stance.after(step), step.limb) is some(reach)
    and climber.easiest_pose(stance.after(step)) is some(settle)
    and {
      released = @after_pose(from, spell, release)
      @opens_hand(from, spell, release, fall)
        or @opens_hand(released, spell, reach, fall)
        or @opens_hand(@after_pose(released, spell, reach), spell, settle, fall)
    }
}

// The attempt starts fresh and is unbroken. It only runs out of time when too little is left for a
// hand's move, or for the start, and nobody falls with strength to spare.
pub spec fn Terms.are_kept_by(self, course: Route, go: Attempt) -> Bool {
  climber = Climber { route: course, body: @build }
  start = go.start
    else return (go.ending != :out_of_time or 2000 > @time_limit * 1000)
      and if go.ending is :fell(fall) { @calls_for(climber, fresh(), course.start, fall) }

  end = latest(start, go.moves, go.rests)
  @is_unbroken(start, go.moves, go.rests)
    and (if go.ending == :out_of_time { end.time + 3600 > @time_limit * 1000 })
    and if go.ending is :fell(fall) {
      @calls_for(climber, end, rules.stance_after(course, go.moves, go.moves.size), fall)
    }
}

// A climber squeezes too hard by at most the skill that they lack.
pub spec fn is_true_to(course: Route, build: Body, time_limit: Int, go: Attempt) -> Bool {
  any overgrip in 0..=100 - build.skill {
    Terms { build, overgrip, time_limit }.are_kept_by(course, go)
  }
}
