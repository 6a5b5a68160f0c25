// Chooses among the ways that a search found, and so decides where a stuck climber stops.

import ./ascent { Plan }
import ./impasse { Impasse, Miss, Risk }
import ./planner { NodeId, Search }
import ./repertoire { Repertoire }

// The ways that a climber found. They don't depend on the clock or on tiring.
pub type Ways = no_start | to_the_top(Plan) | short_of_the_top(Stops)

// The places where a stuck climber could stop without losing their best number.
pub type Stops {
  search: Search,
  // Those that come nearest to the next number are first.
  nearest_first: List<Stop>,
  // The one on the best number that's cheapest to get to.
  easiest: Stop,
}

// A node of the search, and the nearest that a hand comes to the next number from there.
data Stop { node: NodeId, miss: Miss }

pub fn found_by(take search: Search, edit repertoire: Repertoire) -> Ways {
  cheapest = search.finalists.first() else return :no_start
  if search.has_topped() {
    return :to_the_top(search.plan_to(edit repertoire, cheapest, none))
  }

  beyond = search.go_beyond_finalists(edit repertoire)
  var stops = (search.finalists + beyond).map(node => stop_at(search, edit repertoire, node))
  easiest = stops[0]
  stops.sort_by(stop => stop.miss.rank())
  :short_of_the_top(Stops { search, nearest_first: stops, easiest })
}

fn stop_at(search: Search, edit repertoire: Repertoire, node: NodeId) -> Stop {
  left = repertoire.miss(search.stance_at(node), :left_hand, search.best_score)
  right = repertoire.miss(search.stance_at(node), :right_hand, search.best_score)
  Stop { node, miss: if right.rank() < left.rank() { right } else { left } }
}

// `risk_of` says what would keep the climber from the end of a plan, if anything.
pub fn Ways.choose(self, edit repertoire: Repertoire, risk_of: fn(Plan) -> Risk?) -> Plan {
  match self {
    :no_start => Plan { steps: [], impasse: none }
    :to_the_top(plan) => plan
    :short_of_the_top(stops) => stops.choose(edit repertoire, risk_of)
  }
}

// Returns the plan for the nearest stop that the climber can get to safely.
fn Stops.choose(self, edit repertoire: Repertoire, risk_of: fn(Plan) -> Risk?) -> Plan {
  var nearest_unsafe: (Miss, Risk)? = none
  for stop in @nearest_first {
    plan = @plan_to(edit repertoire, stop, nearest_unsafe)
    risk = risk_of(plan) else return plan
    if nearest_unsafe is none { nearest_unsafe = (stop.miss, risk) }
  }

  // Every way ends badly, and getting nearer mustn't make that worse.
  @plan_to(edit repertoire, @easiest, nearest_unsafe)
}

fn Stops.plan_to(
  self,
  edit repertoire: Repertoire,
  stop: Stop,
  nearest_unsafe: (Miss, Risk)?,
) -> Plan {
  impasse = Impasse(stop.miss, @search.is_cut_short(), nearest_unsafe)
  @search.plan_to(edit repertoire, stop.node, impasse)
}
