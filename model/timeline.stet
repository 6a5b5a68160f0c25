// The rules that tie each phase of an attempt to the one before it, by the clock and the forearms.
// They're stated apart from the code that follows them, and call none of it.

import ./attempt { Attempt, Move, Phase, Rest }
import ./body { Body }
import ./forearms { Overgrip, Pump, Spell }
import ./rules

// What stays the same during an attempt. The climber squeezes `overgrip` percent harder than they
// need to, and `time_limit` is in seconds.
pub spec data Terms { build: Body, overgrip: Int, time_limit: Int }

// A forearm's pump after it has held a strain for some milliseconds. All of its strength empties it
// in the body's endurance, no strain restores it in the body's recovery, and 15% does neither.
pub spec fn Terms.pump_after(self, pump: Int, strain: Int, spell: Int) -> Int {
  squeeze = min(min(strain, 10_000) * (100 + @overgrip) / 100, 10_000)
  if squeeze > 1500 {
    min(pump + (squeeze - 1500) * spell * 10_000 / (8500 * @build.endurance * 1000), 10_000)
  } else {
    max(pump - (1500 - squeeze) * spell * 10_000 / (1500 * @build.recovery * 1000), 0)
  }
}

// Nobody rests on a hard grip, recovers faster than their body can, or outlasts their endurance
// with all of their strength. The 1 is for rounding.
pub proof fn nobody_cheats_fatigue(
  build: Body,
  overgrip: Overgrip,
  pump: Pump,
  strain: Size,
  spell: Spell,
) {
  spec after = Terms { build, overgrip, time_limit: 0 }.pump_after(pump, strain, spell)
  claim if strain >= 1500 { after >= pump }
  claim (pump - after) * build.recovery * 1000 <= spell * 10_000
  claim if strain >= 10_000 and after < 10_000 {
    (after - pump + 1) * build.endurance * 1000 > spell * 10_000
  }
}

// The clock, and each forearm's pump.
pub spec data Instant { time: Int, left: Int, right: Int }

pub spec fn fresh() -> Instant { Instant { time: 0, left: 0, right: 0 } }

pub spec fn end_of(phase: Phase) -> Instant {
  Instant { time: phase.ends_at, left: phase.forearms.left, right: phase.forearms.right }
}

// The phase lasts this many milliseconds, ends in time, and tires each forearm by its own strain.
pub spec fn Terms.is_phase_from(self, from: Instant, spell: Int, phase: Phase) -> Bool {
  phase.ends_at == from.time + spell
    and phase.ends_at <= @time_limit * 1000
    and phase.forearms.left == @pump_after(from.left, phase.pose.loads[0].strain, spell)
    and phase.forearms.right == @pump_after(from.right, phase.pose.loads[1].strain, spell)
}

// A hand's move takes 3.6 s and a foot's 1.5 s, in three equal phases.
pub spec fn Terms.is_move_from(self, from: Instant, move: Move) -> Bool {
  spell = if move.limb is :left_hand | :right_hand { 1200 } else { 500 }
  @is_phase_from(from, spell, move.release)
    and @is_phase_from(end_of(move.release), spell, move.reach)
    and @is_phase_from(end_of(move.reach), spell, move.settle)
}

pub spec fn after_shakes(from: Instant, shakes: [Phase], count: Int) -> Instant {
  if 1 <= count <= shakes.size { end_of(shakes[count - 1]) } else { from }
}

// Each shake takes 5 s, and frees one hand.
pub spec fn Terms.are_shakes_from(self, from: Instant, shakes: [Phase]) -> Bool {
  every at in 0..shakes.size {
    @is_phase_from(after_shakes(from, shakes, at), 5000, shakes[at])
      and rules.carries_nothing(shakes[at].pose, rules.shaken_hand(at))
  }
}

pub spec fn pump_shed(from: Instant, shakes: [Phase]) -> Int {
  rested = after_shakes(from, shakes, shakes.size)
  from.left + from.right - rested.left - rested.right
}

// A rest sheds what it says, which is at least a twentieth of one forearm's capacity.
pub spec fn Terms.is_rest_from(self, from: Instant, rest: Rest) -> Bool {
  @are_shakes_from(from, rest.shakes)
    and rest.recovered == pump_shed(from, rest.shakes)
    and rest.recovered >= 500
}

// The end of the last phase. A rest comes after the moves that it counts.
pub spec fn latest(start: Phase, moves: [Move], rests: [Rest]) -> Instant {
  if rests.last() is some(rest)
      and rest.after_moves >= moves.size
      and rest.shakes.last() is some(shake) {
    return end_of(shake)
  }

  if moves.last() is some(move) { end_of(move.settle) } else { end_of(start) }
}

// The rests are in order among the moves, and each move or rest goes on from what came before it.
pub spec fn Terms.is_unbroken(self, start: Phase, moves: [Move], rests: [Rest]) -> Bool {
  decreases moves.size + rests.size

  if rests.last() is some(rest) and rest.after_moves >= moves.size {
    earlier_rests = rests[..rests.size - 1]
    return rest.after_moves == moves.size
      and @is_unbroken(start, moves, earlier_rests)
      and @is_rest_from(latest(start, moves, earlier_rests), rest)
  }

  move = moves.last() else return @is_phase_from(fresh(), 2000, start)
  earlier_moves = moves[..moves.size - 1]
  @is_unbroken(start, earlier_moves, rests)
    and @is_move_from(latest(start, earlier_moves, rests), move)
}

// The attempt starts fresh and is unbroken, and only runs out of time when too little is left for a
// hand's move, or for the start.
pub spec fn Terms.are_kept_by(self, go: Attempt) -> Bool {
  start = go.start else return go.ending != :out_of_time or 2000 > @time_limit * 1000
  @is_unbroken(start, go.moves, go.rests)
    and if go.ending == :out_of_time {
      latest(start, go.moves, go.rests).time + 3600 > @time_limit * 1000
    }
}

// A climber squeezes too hard by at most the skill that they lack.
pub spec fn is_true_to(build: Body, time_limit: Int, go: Attempt) -> Bool {
  any overgrip in 0..=100 - build.skill { Terms { build, overgrip, time_limit }.are_kept_by(go) }
}
