// Carries out a list of steps, one limb at a time, until they run out or the climber comes off.

import ./attempt { Attempt, Ending, Fall, Move, Phase }
import ./body { Limb, Seconds }
import ./forearms { Forearms, Overgrip, Spell }
import ./impasse { Impasse }
import ./posture { Climber, Pose }
import ./route { Step }

// All that stays the same during one attempt.
pub data Go { climber: read Climber, overgrip: Overgrip, time_limit: Seconds }

// How long each of a move's three phases takes.
pub fn phase_spell(limb: Limb) -> Spell {
  if limb.is_hand() { 1200 } else { 500 }
}

const start_spell = 2000

// Steps that a body could make when fresh. If they end below the top, `impasse` says why.
pub data Plan { steps: List<Step>, impasse: Impasse? }

pub fn Go.perform(self, plan: Plan) -> Attempt {
  start = @get_on() catch ending { return Attempt { start: none, moves: [], score: 0, ending } }
  var ascent = Ascent { now: start, moves: [], score: @climber.route.score(start.pose.stance) }
  ending = ascent.follow(self, plan) catch early { early }
  Attempt { start, moves: ascent.moves, score: ascent.score, ending }
}

type Ascent { now: Phase, moves: List<Move>, score: Int }

fn Ascent.follow(edit self, go: Go, plan: Plan) -> Ending {
  for step in plan.steps { @make(go, step) }
  if @score == go.climber.route.top() { return :topped }
  :no_move_found(plan.impasse else panic("a plan that stops short says why"))
}

// A move that fails partway leaves no trace, so a hold that was only touched never scores.
fn Ascent.make(edit self, go: Go, step: Step) {
  move = go.move(@now, step)
  @now = move.settle
  @score = max(@score, go.climber.route.score(move.settle.pose.stance))
  @moves.push(move)
}

fn Go.get_on(self) -> Phase {
  pose = @climber.easiest_pose(@climber.route.start) else fail Ending.no_start_found
  @hold(Phase { pose, forearms: Forearms {}, ends_at: 0 }, pose, start_spell, none)
}

fn Go.move(self, from: Phase, step: Step) -> Move {
  before = from.pose.stance
  after = before.after(step)
  leaving = @climber.easiest_pose(before, step.limb) else panic("a planned limb can let go")
  arriving = @climber.easiest_pose(after, step.limb) else panic("a planned hold can be reached")
  settled = @climber.easiest_pose(after) else panic("a planned stance can be held")

  spell = phase_spell(step.limb)
  release = @hold(from, leaving, spell, step)
  reach = @hold(release, arriving, spell, step)
  Move { limb: step.limb, release, reach, settle: @hold(reach, settled, spell, step) }
}

// Holds a pose for a while after `previous`, and fails if the time or a forearm runs out.
fn Go.hold(self, previous: Phase, pose: Pose, spell: Spell, trying: Step?) -> Phase {
  ends_at = previous.ends_at + spell
  if ends_at > @time_limit * 1000 { fail Ending.out_of_time }

  tired = previous.forearms.after(@climber.body, pose, spell, @overgrip)
  if tired.opening_hand(pose) is some(hand) {
    hold = if hand == :left_hand { pose.stance.left_hand } else { pose.stance.right_hand }
    fail Ending.fell(Fall { hand, hold, trying })
  }

  Phase { pose, forearms: tired, ends_at }
}
