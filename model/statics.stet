// Shares a weight among up to four limbs, each of which acts along one line through the hips.
// Forces here are fractions of the weight.

import vectors { Vec2, vec2 }
import ./load_rules

pub data Strut {
  // The unit direction in which the limb can move the hips.
  direction: Vec2<F64>,
  // How readily the limb takes load. A force f costs f² / ease, and a limb that's off has none.
  ease: F64,
  // The force at which the limb would slip.
  limit: F64,
}

pub const unused = Strut { direction: vec2(0.0, 0.0), ease: 0.0, limit: 0.0 }

// The force that may be left to body tension. Without it, nobody could hang from one hand unless
// their hips were exactly below it.
const max_imbalance = 0.04

// Leaving a force f unbalanced costs f² / slack, which is far more than any limb charges.
const slack = 0.0002

// Returns each limb's force, or none if it finds no way to hold the weight up. A limb that would
// slip gives what it can, and the others share the rest.
pub fn share_weight(struts: [Strut; 4]) -> [F64; 4]? {
  claim if result is some(forces) {
    load_rules.are_balanced(
      [struts[0].direction, struts[1].direction, struts[2].direction, struts[3].direction],
      forces,
    )
  }

  var open = struts, forces = [0.0; 4], needed = vec2(0.0, 1.0)
  loop {
    shares = cheapest_shares(open, needed)
    slipping = first_to_slip(open, shares) else {
      for i in 0..4 { forces[i] += shares[i] }
      imbalance = (vec2(0.0, 1.0) - total(struts, forces)).length()
      return if imbalance <= max_imbalance { forces } else { none }
    }

    forces[slipping] = open[slipping].limit
    needed -= open[slipping].direction * forces[slipping]
    open[slipping] = unused
  }
}

fn first_to_slip(struts: [Strut; 4], forces: [F64; 4]) -> Size? {
  for i in 0..4 {
    if forces[i] > struts[i].limit { return i }
  }

  none
}

fn total(struts: [Strut; 4], forces: [F64; 4]) -> Vec2<F64> {
  var sum = vec2(0.0, 0.0)
  for i in 0..4 { sum += struts[i].direction * forces[i] }
  sum
}

// An arm can't push and a leg can't pull, so the cheapest answer leaves some limbs slack. This
// tries each set of working limbs, as a mask of bits.
fn cheapest_shares(struts: [Strut; 4], needed: Vec2<F64>) -> [F64; 4] {
  var off = 0
  for i in 0..4 {
    if struts[i].ease == 0.0 { off |= 1 << i }
  }

  var best = [0.0; 4], lowest_cost = F64.infinity()
  for working in 0..16 {
    if (working & off) != 0 { continue }
    (forces, cost) = least_squares(struts, working, needed)
    if cost < lowest_cost and forces.all(force => force >= 0.0) {
      (best, lowest_cost) = (forces, cost)
    }
  }

  best
}

// Returns the cheapest forces of either sign for the working limbs, and their cost. The limbs act
// as springs, so this solves for how far the hips sag against their combined stiffness.
fn least_squares(struts: [Strut; 4], working: Int, needed: Vec2<F64>) -> ([F64; 4], F64) {
  var xx = slack, xy = 0.0, yy = slack, eases = [0.0; 4]
  for i, strut in struts {
    if (working & (1 << i)) == 0 { continue }
    eases[i] = strut.ease
    xx += strut.ease * strut.direction.x * strut.direction.x
    xy += strut.ease * strut.direction.x * strut.direction.y
    yy += strut.ease * strut.direction.y * strut.direction.y
  }

  sag = vec2(yy * needed.x - xy * needed.y, xx * needed.y - xy * needed.x) / (xx * yy - xy * xy)
  var forces = [0.0; 4]
  for i in 0..4 { forces[i] = eases[i] * struts[i].direction.dot(sag) }
  (forces, needed.dot(sag))
}

// What a limb might do from hips whose place is only roughly known. Its unit direction is within
// `swing` of this one, which is under 1, and its force is at most `limit`.
pub data Prospect { direction: Vec2<F64>, swing: F64, limit: F64 }

pub const no_prospect = Prospect { direction: vec2(0.0, 0.0), swing: 0.0, limit: 0.0 }

// False if these limbs can't hold the weight up, however it's shared. To hold it, they have to
// match it along every axis. The telling ones are straight up, and those that a limb just can't
// help with.
pub fn may_carry_weight(prospects: [Prospect; 4]) -> Bool {
  may_match_weight(prospects, vec2(0.0, 1.0)) and prospects.all(prospect => {
    Prospect { direction, swing, limit } = prospect
    side = if direction.x > 0.0 { 1.0 } else { -1.0 }
    across = vec2(-direction.y, direction.x) * side

    // It's turned a hair farther than the swing, since a limit can be infinite on a roof.
    turn = min(swing + 1e-9, 1.0)
    limit == 0.0
      or may_match_weight(prospects, across * (1.0 - turn * turn).sqrt() - direction * turn)
  })
}

fn may_match_weight(prospects: [Prospect; 4], axis: Vec2<F64>) -> Bool {
  var most = max_imbalance
  for prospect in prospects {
    help = prospect.direction.dot(axis) + prospect.swing
    if help > 0.0 { most += prospect.limit * help }
  }

  most >= axis.y
}
