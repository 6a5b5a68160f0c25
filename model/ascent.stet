// Carries out a list of steps, one limb at a time, until they run out or the climber comes off.

import ./attempt { Attempt, Ending, Fall, Move, Phase, Rest }
import ./body { Limb, Seconds }
import ./clock { Pace }
import ./forearms { Forearms, Overgrip, Spell }
import ./impasse { Impasse }
import ./pose_book { PoseBook }
import ./posture { Pose }
import ./route { Stance, Step }
import ./rules
import ./timeline { Terms, end_of }

// The conditions of one attempt, and the poses that have been found under them.
pub data Go { poses: PoseBook, overgrip: Overgrip, time_limit: Seconds }

pub spec fn Go.terms(self) -> Terms {
  Terms { build: @poses.climber.body, overgrip: @overgrip, time_limit: @time_limit }
}

// How long each of a move's three phases takes.
pub fn phase_spell(limb: Limb) -> Spell {
  if limb.is_hand() { 1200 } else { 500 }
}

// How long a whole move takes, in milliseconds.
pub fn move_time(limb: Limb) -> Int { 3 * phase_spell(limb) }

const start_spell = 2000

// Steps that a body could make when fresh. If they end below the top, `impasse` says why.
pub data Plan {
  steps: List<Step>,
  // For some stances on the way, a step to one that's better for resting.
  detours: Map<Stance, Step> = Map(),
  impasse: Impasse?,
}

// The climber goes on while they can, and rests for as long as `pace` allows. One run can't show
// whether a fall was hurried, so that's left to `clock.make_attempt`.
pub fn Go.perform(edit self, plan: Plan, edit pace: Pace) -> Attempt {
  claim rules.keeps_the_rules(@poses.climber.route, @poses.climber.body, result)
  claim @terms().are_kept_by(@poses.climber.route, result)

  start = @get_on() catch ending {
    return Attempt { start: none, moves: [], rests: [], score: 0, ending }
  }

  var ascent = Ascent { start, now: start, score: @poses.climber.route.score(start.pose.stance) }
  ending = ascent.follow(edit self, plan, edit pace) catch early { early }
  Attempt { start, moves: ascent.moves, rests: ascent.rests, score: ascent.score, ending }
}

type Ascent { start: Phase, now: Phase, moves: List<Move> = [], rests: List<Rest> = [], score: Int }

spec fn Ascent.is_sound(self, go: Go) -> Bool {
  climber = go.poses.climber
  rules.are_legal_moves(climber.route, climber.body, @moves)
    and rules.are_legal_rests(climber.route, climber.body, @moves, @rests)
    and @now.pose.stance == rules.stance_after(climber.route, @moves, @moves.size)
    and @score == rules.highest_controlled(climber.route, @moves)
    and go.terms().is_unbroken(@start, @moves, @rests)
    and end_of(@now) == timeline.latest(@start, @moves, @rests)
}

spec fn Ascent.may_end_by(self, go: Go, ending: Ending) -> Bool {
  rules.is_ending_from(go.poses.climber.route, @now.pose.stance, @score, ending)
    and (if ending == :out_of_time { @now.ends_at + 3600 > go.time_limit * 1000 })
    and if ending is :fell(fall) { go.calls_for(@now, fall) }
}

fn Ascent.follow(edit self, edit go: Go, plan: Plan, edit pace: Pace) -> Ending {
  proved require @is_sound(go)
  claim @is_sound(go) and @start == old @start
  claim if succeeds { @may_end_by(go, result) }
  claim if fails early { @may_end_by(go, early) }

  top = go.poses.climber.route.top()
  for at, step in plan.steps {
    // Whenever the climber comes off, the record so far keeps the rules.
    invariant @is_sound(go) and @start == old @start

    if @score == top { break }

    if go.shake_out(@now, until => pace.grants_rest(at, until)) is some(shakes) {
      @add_rest(go, shakes)
    }

    if plan.detours.get(@now.pose.stance) is some(aside)
        and go.detour(@now, aside, until => pace.grants_rest(at, until)) is some(detour) {
      @add_move(go, detour.out)
      @add_rest(go, detour.shakes)
      @add_move(go, detour.back)
      if @score == top { break }
    }

    // A move that fails partway leaves no trace, so a hold that was only touched never scores.
    move = go.move(@now, step)
    @add_move(go, move)
  }

  if @score == top { return :topped }
  :no_move_found(plan.impasse else panic("a plan that stops short says why"))
}

fn Ascent.add_move(edit self, go: Go, move: Move) {
  proved require @is_sound(go) and go.is_move_from(@now, move)
  claim @is_sound(go) and @now == move.settle and @start == old @start

  @now = move.settle
  @score = max(@score, go.poses.climber.route.score(move.settle.pose.stance))
  @moves.push(move)
}

fn Ascent.add_rest(edit self, go: Go, shakes: [Phase]) {
  proved require @is_sound(go) and go.is_rest_from(@now, shakes)
  claim @is_sound(go) and @now == shakes.last() and @start == old @start

  last = shakes.last() else panic("a rest has shakes")
  recovered = @now.forearms.total() - last.forearms.total()
  @rests.push(Rest { after_moves: @moves.size, stance: @now.pose.stance, shakes, recovered })
  @now = last
}

const shake_spell = 5000

// The pump that one shake of each hand has to shed, and that a whole rest has to, to be worthwhile.
const least_gain_of_a_round = 100
const least_gain_of_a_rest = 500

// Shakes out for as long as that helps and there's time. Returns none if this is no place to rest,
// or there's no need.
fn Go.shake_out(edit self, from: Phase, has_time_until: fn(Int) -> Bool) -> List<Phase>? {
  claim if result is some(shakes) { @is_rest_from(from, shakes) }

  if from.forearms.total() < least_gain_of_a_rest { return none }
  left_free = try @poses.easiest(from.pose.stance, :left_hand)
  right_free = try @poses.easiest(from.pose.stance, :right_hand)

  var shakes = List<Phase>(), now = from
  loop {
    // The shakes so far would make a legal rest, since any round may be the last.
    invariant rules.are_legal_shakes(
      @poses.climber.route, @poses.climber.body, from.pose.stance, shakes,
    )
    invariant @terms().are_shakes_from(end_of(from), shakes) and shakes.size % 2 == 0
    invariant end_of(now) == timeline.after_shakes(end_of(from), shakes, shakes.size)

    if not has_time_until(now.ends_at + 2 * shake_spell) { break }

    // A climber can feel that a round would end badly, and doesn't begin it.
    first = @hold(now, left_free, shake_spell, none) catch _ { break }
    second = @hold(first, right_free, shake_spell, none) catch _ { break }
    if not is_fresher(second.forearms, now.forearms, least_gain_of_a_round) { break }

    shakes.push(first)
    shakes.push(second)
    now = second
  }

  if is_fresher(now.forearms, from.forearms, least_gain_of_a_rest) { shakes } else { none }
}

data Detour { out: Move, shakes: List<Phase>, back: Move }

// Steps aside, rests and steps back. Returns none unless the climber would be fresher for all that.
fn Go.detour(edit self, from: Phase, aside: Step, has_time_until: fn(Int) -> Bool) -> Detour? {
  claim if result is some(detour) {
    @is_move_from(from, detour.out)
      and @is_rest_from(detour.out.settle, detour.shakes)
      and detour.shakes.last() is some(rested)
      and @is_move_from(rested, detour.back)
  }

  out = @move(from, aside) catch _ { return none }
  shakes = try @shake_out(out.settle, until => has_time_until(until + move_time(aside.limb)))
  rested = shakes.last() else panic("a rest has shakes")
  home = Step { limb: aside.limb, to: from.pose.stance.hold(aside.limb) }
  back = @move(rested, home) catch _ { return none }
  if not is_fresher(back.settle.forearms, from.forearms, least_gain_of_a_rest) { return none }
  Detour { out, shakes, back }
}

// Whether the forearms have shed this much pump, without the worse of them getting worse.
fn is_fresher(after: Forearms, before: Forearms, gain: Int) -> Bool {
  after.total() <= before.total() - gain
    and max(after.left, after.right) <= max(before.left, before.right)
}

fn Go.get_on(edit self) -> Phase {
  pose = @poses.easiest(@poses.climber.route.start) else fail Ending.no_start_found
  @hold(Phase { pose, forearms: Forearms {}, ends_at: 0 }, pose, start_spell, none)
}

spec fn Go.is_move_from(self, from: Phase, move: Move) -> Bool {
  rules.is_legal_move(@poses.climber.route, @poses.climber.body, move)
    and move.release.pose.stance == from.pose.stance
    and @terms().is_move_from(end_of(from), move)
}

spec fn Go.calls_for(self, from: Phase, fall: Fall) -> Bool {
  @terms().calls_for(@poses.climber, end_of(from), from.pose.stance, fall)
}

spec fn Go.is_rest_from(self, from: Phase, shakes: [Phase]) -> Bool {
  rules.are_legal_shakes(@poses.climber.route, @poses.climber.body, from.pose.stance, shakes)
    and @terms().are_shakes_from(end_of(from), shakes)
    and timeline.pump_shed(end_of(from), shakes) >= 500
}

fn Go.move(edit self, from: Phase, step: Step) -> Move {
  claim if succeeds { @is_move_from(from, result) }
  claim if fails ending {
    (ending == :out_of_time and from.ends_at + 3600 > @time_limit * 1000)
      or (ending is :fell(fall)
        and fall.trying == step
        and rules.is_fall_from(from.pose.stance, fall)
        and @calls_for(from, fall))
  }

  before = from.pose.stance
  after = before.after(step)
  leaving = @poses.easiest(before, step.limb) else panic("a planned limb can let go")
  arriving = @poses.easiest(after, step.limb) else panic("a planned hold can be reached")
  settled = @poses.easiest(after) else panic("a planned stance can be held")

  spell = phase_spell(step.limb)
  release = @hold(from, leaving, spell, step)
  reach = @hold(release, arriving, spell, step)
  Move { limb: step.limb, release, reach, settle: @hold(reach, settled, spell, step) }
}

// Holds a pose for a while after `previous`, and fails if the time or a forearm runs out.
fn Go.hold(self, previous: Phase, pose: Pose, spell: Spell, trying: Step?) -> Phase {
  claim if succeeds { @terms().is_phase_from(end_of(previous), spell, result) }

  // Nobody falls with strength to spare.
  claim if fails :fell(fall) { @terms().opens_hand(end_of(previous), spell, pose, fall) }

  ends_at = previous.ends_at + spell
  if ends_at > @time_limit * 1000 { fail Ending.out_of_time }

  tired = previous.forearms.after(@poses.climber.body, pose, spell, @overgrip)
  if tired.opening_hand(pose) is some(hand) {
    hold = if hand == :left_hand { pose.stance.left_hand } else { pose.stance.right_hand }
    fail Ending.fell(Fall { hand, hold, trying })
  }

  Phase { pose, forearms: tired, ends_at }
}
