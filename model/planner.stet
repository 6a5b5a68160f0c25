// Reads a route: searches for a cheap sequence of steps to the top, or as high as it can get.
//
// Stances are sorted into bands by how much of the route they have left. A sweep goes up through
// the bands, and tries the few cheapest stances in each. While the top isn't found, more sweeps
// follow, each starting further below the highest band. So the search is light where the climbing
// is easy, and thorough around a crux. It takes the climber to be fresh throughout.

import ./ascent { Plan }
import ./body { Limb }
import ./impasse { Impasse }
import ./progress { Progress }
import ./repertoire { Repertoire }
import ./route { Route, Stance, Step }

// How many more stances a search tries after its last progress, before it gives up.
pub type Patience = Int where it >= 0

// Searches until the top is found or patience runs out. `misreading` has a factor for each hold, by
// which this climber misjudges the cost of going to it.
pub fn explore(
  edit repertoire: Repertoire,
  progress: Progress,
  misreading: [F64],
  patience: Patience,
) -> Search {
  start = repertoire.climber.route.start
  var search = Search { progress, misreading, top: repertoire.climber.route.top() }
  search.offer(repertoire, Node { stance: start, cost: 0.0, came_by: none })

  var lookback = 0
  while not search.has_topped() and not search.bands.is_empty() {
    highest = search.highest_band
    search.sweep(edit repertoire, from: highest.map(band => band - lookback))
    if search.tried.size - search.tried_at_last_progress > patience { break }
    lookback = if search.highest_band == highest { lookback + 1 } else { 0 }
  }

  search.finalists.sort_by(id => search.nodes[id].cost)
  search
}

// A stance, and the way to it.
data Node { stance: Stance, cost: F64, came_by: (NodeId, Step)? }
pub type NodeId = Size

data Waiting { cost: F64, id: NodeId }

fn is_cheaper(a: Waiting, b: Waiting) -> Bool { (a.cost, a.id) < (b.cost, b.id) }

pub type Search {
  progress: read Progress,
  misreading: [F64],
  top: Int,
  nodes: List<Node> = [],
  // The nodes that haven't been tried. A higher band is nearer the top, and none is empty.
  bands: Map<Int, Heap<Waiting>> = Map(),
  tried: Set<Stance> = Set(),
  highest_band: Int? = none,
  pub readonly best_score: Int = 0,
  // The nodes that were tried, could be held, and have a hand on the best number. There are none if
  // the start can't be held. `explore` leaves the cheapest first.
  pub readonly finalists: List<NodeId> = [],
  tried_at_last_progress: Size = 0,
}

pub fn Search.has_topped(self) -> Bool { @best_score == @top }

// Whether there were stances left to try.
pub fn Search.is_cut_short(self) -> Bool { not @bands.is_empty() }

pub fn Search.stance_at(self, id: NodeId) -> Stance { @nodes[id].stance }

// The millimeters of limb travel that one band covers, and the stances that a sweep tries in it.
const band_depth = 300.0
const sweep_width = 16

fn Search.offer(edit self, repertoire: Repertoire, node: Node) {
  if @tried.has(node.stance) { return }

  @bands.get_or_insert(@band(repertoire, node.stance), Heap())
    .push(Waiting { cost: node.cost, id: @nodes.size }, is_cheaper)
  @nodes.push(node)
}

fn Search.band(self, repertoire: Repertoire, stance: Stance) -> Int {
  build = repertoire.climber.body
  remaining =
    @progress.remaining(repertoire.climber.route, stance, build.arm + build.torso + build.leg)
  (-remaining / band_depth).floor().to_int() else panic("a route's length is finite")
}

fn Search.sweep(edit self, edit repertoire: Repertoire, from: Int?) {
  var unchecked = @nodes.size, lowest = from else Int.min_value()
  while @bands.keys().filter(band => band >= lowest).min() is some(band) {
    var held = 0
    while held < sweep_width and @take_cheapest(band) is some(id) {
      if @try_node(edit repertoire, id) { held += 1 }
    }

    lowest = band + 1
  }

  // A stance that would raise the score is always tried, however costly it looks.
  while unchecked < @nodes.size {
    if repertoire.climber.route.score(@nodes[unchecked].stance) > @best_score {
      _ = @try_node(edit repertoire, unchecked)
    }

    unchecked += 1
  }
}

fn Search.take_cheapest(edit self, band: Int) -> NodeId? {
  edit waiting = @bands.get(band) else return none
  cheapest = waiting.pop(is_cheaper) else panic("no band is empty")
  if waiting.is_empty() { _ = @bands.swap_remove(band) }
  cheapest.id
}

// Offers every step from a node. Returns false if its stance was tried before, or can't be held.
fn Search.try_node(edit self, edit repertoire: Repertoire, id: NodeId) -> Bool {
  node = @nodes[id]
  if @tried.has(node.stance) { return false }
  @tried.add(node.stance)
  if repertoire.settling_effort(node.stance) is none { return false }

  score = repertoire.climber.route.score(node.stance)
  @note_progress(id, score, @band(repertoire, node.stance))
  if score == @top { return true }

  for next in @successors(edit repertoire, id) { @offer(repertoire, next) }
  true
}

// What a second on the wall costs, beside the effort of the pose.
const cost_of_time = 0.05

// Returns a node for each step from this one, or nothing if its stance can't be held.
fn Search.successors(self, edit repertoire: Repertoire, id: NodeId) -> List<Node> {
  node = @nodes[id]
  settling = repertoire.settling_effort(node.stance) else return []

  var found = List<Node>()
  for limb in Limb.all {
    seconds = F64(ascent.phase_spell(limb)) / 1000.0
    for choice in repertoire.choices(node.stance, limb) {
      stance = node.stance.after(choice.step)
      effort = settling + choice.effort + 3.0 * cost_of_time
      misjudged = if choice.step.to is some(hold) { @misreading[hold] } else { 1.0 }
      cost =
        node.cost + seconds * effort * misjudged + awkwardness(repertoire.climber.route, stance)
      found.push(Node { stance, cost, came_by: (id, choice.step) })
    }
  }

  found
}

fn Search.note_progress(edit self, id: NodeId, score: Int, band: Int) {
  if score > @best_score {
    (@best_score, @tried_at_last_progress) = (score, @tried.size)
    @finalists.clear()
  }

  if score == @best_score { @finalists.push(id) }
  if band > (@highest_band else Int.min_value()) {
    (@highest_band, @tried_at_last_progress) = (band, @tried.size)
  }
}

const cost_of_crossing_a_meter = 1.0

// Climbers would rather not cross their hands or their feet.
fn awkwardness(route: Route, stance: Stance) -> F64 {
  crossed = crossing(route, stance.left_hand, stance.right_hand)
    + crossing(route, stance.left_foot, stance.right_foot)
  cost_of_crossing_a_meter * F64(crossed) / 1000.0
}

// How far the left limb is to the right of the right one.
fn crossing(route: Route, left: Size?, right: Size?) -> Int {
  (some(left_hold), some(right_hold)) = (left, right) else return 0
  max(route.holds[left_hold].at.x - route.holds[right_hold].at.x, 0)
}

// Returns the tried stances that the finalists lead to over unnumbered holds, cheapest first. These
// get new nodes, since the ways by which the search found them may skip the best number.
pub fn Search.go_beyond_finalists(edit self, edit repertoire: Repertoire) -> List<NodeId> {
  var beyond = List<NodeId>(), reached = Set<Stance>(), waiting = Heap<Waiting>()
  for id in @finalists {
    waiting.push(Waiting { cost: @nodes[id].cost, id }, is_cheaper)
  }

  while waiting.pop(is_cheaper) is some(cheapest) {
    stance = @nodes[cheapest.id].stance
    if not reached.add(stance) or repertoire.settling_effort(stance) is none { continue }
    if repertoire.climber.route.score(stance) < @best_score { beyond.push(cheapest.id) }

    for next in @successors(edit repertoire, cheapest.id) {
      if not @leads_on(repertoire.climber.route, next) { continue }
      waiting.push(Waiting { cost: next.cost, id: @nodes.size }, is_cheaper)
      @nodes.push(next)
    }
  }

  beyond
}

// Whether this is a tried stance that has left the best number, and not by going back to a lower
// one.
fn Search.leads_on(self, route: Route, node: Node) -> Bool {
  (_, step) = node.came_by else return false
  takes_a_number = step.limb.is_hand() and step.to is some(hold) and route.holds[hold].score() > 0
  not takes_a_number and route.score(node.stance) < @best_score and @tried.has(node.stance)
}

// Nobody steps aside to rest if they'd get as good a rest within this many steps anyway.
const rest_lookahead = 4

pub fn Search.plan_to(self, edit repertoire: Repertoire, last: NodeId, impasse: Impasse?) -> Plan {
  var steps = List<Step>(), detours = Map<Stance, Step>(), id = last, later = List<Stance>()
  while @nodes[id].came_by is some((parent, step)) {
    steps.push(step)
    stance = @nodes[parent].stance
    later.push(stance)
    if repertoire.step_to_shelter(stance, later.last_items(1 + rest_lookahead)) is some(aside) {
      detours[stance] = aside
    }

    id = parent
  }

  Plan { steps: steps.reversed(), detours, impasse }
}
