//! Works out the suggestions from `climb` and `compare`, with no shortcuts, and checks that
//! `suggest` returns the same.
mod drawn;

use drawn::{start_on_jugs, Dice};
use std::cmp::Reverse;
use stet_climbers::*;

fn distance(from: &Point, to: &Point) -> f64 {
    (((to.x - from.x).pow(2) + (to.y - from.y).pow(2)) as f64).sqrt()
}

fn best_scores(attempts: &[Vec<Attempt>]) -> Vec<i64> {
    attempts.iter().map(|goes| goes.iter().map(|go| go.score).max().unwrap()).collect()
}

fn stuck_attempt<'a>(report: &'a Comparison, reach: &UnfairReach) -> &'a Attempt {
    let mut goes = report.attempts[reach.body].iter();
    goes.find(|go| go.score == reach.score && go.ending == reach.ending).unwrap()
}

fn reason_to_skip(report: &Comparison, reach: &UnfairReach, limits: &Limits) -> Option<Reason> {
    if stuck_attempt(report, reach).start.is_none() {
        return Some(Reason::AtTheStart);
    }

    (matches!(reach.ending, Ending::Fell(_)) && !limits.treats_falls)
        .then_some(Reason::UntreatedFall)
}

/// Looks through the holes around a place for the nearest, then the lowest, then the leftmost.
fn on_a_hole(place: Point, limits: &Limits) -> Point {
    let Some(Grid { hole, across, up }) = limits.grid else { return place };
    let xs = (place.x - across..=place.x + across).filter(|x| (x - hole.x) % across == 0);
    let ys = (place.y - up..=place.y + up).filter(|y| (y - hole.y) % up == 0);
    let holes = xs.flat_map(|x| ys.clone().map(move |y| Point { x, y }));
    holes.min_by_key(|at| ((at.x - place.x).pow(2) + (at.y - place.y).pow(2), at.y, at.x)).unwrap()
}

/// Each trial for this reach, as the index of a hold and the route that it's changed in.
fn trials(so_far: &Suggestions, reach: &UnfairReach, limits: &Limits) -> Vec<(usize, Route)> {
    let Route { holds, start, .. } = &so_far.route;
    let last_move = stuck_attempt(&so_far.comparison, reach).moves.last();
    let stance = last_move.map_or(start, |last| &last.settle.pose.stance);
    let (left, right) = (&holds[stance.left_hand].at, &holds[stance.right_hand].at);
    let anchor = Point { x: (left.x + right.x) >> 1, y: (left.y + right.y) >> 1 };

    let mut found = Vec::new();
    for depth in [1200, 1000, 800, 600, 400].into_iter().filter(|_| limits.adds_footholds) {
        for across in [0, -200, 200, -400, 400] {
            let at = on_a_hole(Point { x: anchor.x + across, y: anchor.y - depth }, limits);
            let hold = Hold::with_defaults(at, Role::Foothold, Pull { toward: 0, spread: 70 }, 40);
            let mut route = so_far.route.clone();
            route.holds.push(Hold { room: 1, ..hold });
            found.push((holds.len(), route));
        }
    }

    let higher = holds.iter().enumerate().filter_map(|(index, hold)| match hold.role {
        Role::Numbered(number) if number > reach.score => {
            Some((number, distance(&anchor, &hold.at), index))
        }
        _ => None,
    });
    let next = match &reach.ending {
        Ending::NoMoveFound(stuck) => stuck.next,
        _ => higher.min_by(|a, b| a.partial_cmp(b).unwrap()).unwrap().2,
    };
    let starting =
        [Some(start.left_hand), Some(start.right_hand), start.left_foot, start.right_foot];
    let stays_put = starting.contains(&Some(next))
        || limits.locked.contains(&next)
        || so_far.changes.iter().any(|change| change.hold == next);

    let (from, farthest) = (&holds[next].at, limits.farthest_move as f64);
    let whole = distance(from, &anchor);
    let lengths = (1..).map(|steps| 20.0 * steps as f64);
    for length in lengths.take_while(|&length| !stays_put && length <= whole.min(farthest)) {
        let along =
            |from: i64, to: i64| (from as f64 + (to - from) as f64 * length / whole).round();
        let at = Point { x: along(from.x, anchor.x) as i64, y: along(from.y, anchor.y) as i64 };
        let at = on_a_hole(at, limits);
        if distance(from, &at).round() <= farthest {
            let mut route = so_far.route.clone();
            route.holds[next].at = at;
            found.push((next, route));
        }
    }

    found.retain(|(index, route)| {
        let near = |hold: &&Hold| distance(&hold.at, &route.holds[*index].at) < 100.0;
        route.holds.iter().filter(near).count() == 1
    });
    found
}

fn harms_anyone(highest: &[i64], attempts: &[Vec<Attempt>], slack: i64) -> bool {
    best_scores(attempts).iter().enumerate().any(|(body, &best)| {
        let mut best_goes = attempts[body].iter().filter(|go| go.score == best);
        let found_no_way =
            best_goes.any(|go| matches!(go.ending, Ending::NoMoveFound(_) | Ending::NoStartFound));
        highest[body] - best > slack || (best < highest[body] && found_no_way)
    })
}

/// Also notes in `seen` which of the rarer rules came into it.
fn reckon(
    route: &Route,
    field: &[Body],
    options: &Options,
    limits: &Limits,
    seen: &mut Vec<&str>,
) -> Suggestions {
    let as_drawn = compare(route, field, options).unwrap();
    let mut highest = best_scores(&as_drawn.attempts);
    let mut so_far = Suggestions {
        changes: vec![],
        route: route.clone(),
        comparison: as_drawn.clone(),
        new_rests: vec![],
        reaches_left: vec![],
    };

    'changes: while (so_far.changes.len() as i64) < limits.most_changes {
        let scores_before = best_scores(&so_far.comparison.attempts);
        let mut reaches = so_far.comparison.unfair_reaches.clone();
        reaches.sort_by_key(|reach| {
            let Body { arm, leg, torso, shoulder, .. } = field[reach.body];
            (reach.score, arm + leg + torso + shoulder, reach.body)
        });

        for reach in &reaches {
            if reason_to_skip(&so_far.comparison, reach, limits).is_some() {
                continue;
            }

            let mut working = Vec::new();
            for (hold, changed) in trials(&so_far, reach, limits) {
                let attempts: Vec<_> =
                    field.iter().map(|body| climb(&changed, body, options).unwrap()).collect();
                let scores = best_scores(&attempts);
                let is_raised = |body: usize| scores[body] > scores_before[body];
                let stuck = reaches.iter().filter(|other| other.score == reach.score);
                let raised = stuck.filter(|other| is_raised(other.body)).count();
                if is_raised(reach.body) && harms_anyone(&highest, &attempts, limits.slack) {
                    seen.push("harm");
                } else if is_raised(reach.body) {
                    working.push((Reverse(raised), working.len(), hold, changed));
                }
            }

            let best = working.into_iter().min_by_key(|trial| (trial.0, trial.1));
            let Some((_, place, hold, changed)) = best else { continue };
            let report = compare(&changed, field, options).unwrap();
            let from = so_far.route.holds.get(hold).map(|old| old.at.clone());
            seen.push(if from.is_some() { "a move" } else { "a foothold" });
            seen.extend((place > 0).then_some("a later trial"));
            seen.extend((reach != &reaches[0]).then_some("a later reach"));
            seen.extend((!so_far.changes.is_empty()).then_some("a later change"));
            seen.extend(matches!(reach.ending, Ending::Fell(_)).then_some("a treated fall"));

            let (to, scores_after) =
                (changed.holds[hold].at.clone(), best_scores(&report.attempts));
            highest = highest.iter().zip(&scores_after).map(|(old, new)| *old.max(new)).collect();
            let body = reach.body;
            so_far.changes.push(Change { hold, from, to, body, scores_before, scores_after });
            (so_far.route, so_far.comparison) = (changed, report);
            continue 'changes;
        }

        break;
    }

    so_far.new_rests = so_far.comparison.unintended_rests.clone();
    so_far
        .new_rests
        .retain(|new| as_drawn.unintended_rests.iter().all(|old| old.holds != new.holds));
    seen.extend(so_far.new_rests.first().map(|_| "a new rest"));

    let ran_out = so_far.changes.len() as i64 == limits.most_changes;
    for reach in &so_far.comparison.unfair_reaches {
        let otherwise = if ran_out { Reason::ChangesRanOut } else { Reason::NothingWorked };
        let reason = reason_to_skip(&so_far.comparison, reach, limits).unwrap_or(otherwise);
        so_far.reaches_left.push(ReachLeft { reach: reach.clone(), reason });
    }

    so_far
}

/// A few good holds a long way apart, above a start on jugs.
fn reachy_route(dice: &mut Dice) -> Route {
    // Few sequences of routes show all of the rarer rules, and this keeps to one that does.
    dice.skip();

    let mut route = Route { overhang: dice.between(0, 15), ..start_on_jugs() };
    let (pull, mut y) = (Pull { toward: 0, spread: 70 }, 1300);
    for number in 2..5 {
        y += dice.between(450, 950);
        let at = Point { x: dice.between(-300, 300), y };
        let role = Role::Numbered(number + dice.between(0, 1));
        route.holds.push(Hold::with_defaults(at, role, pull.clone(), dice.between(50, 100)));
    }

    route
}

/// One tall body, and three short ones whose heights may tie, so that they stick at the same reach.
fn random_field(dice: &mut Dice) -> Vec<Body> {
    let heights = [1850, 1450 + 50 * dice.between(0, 2), 1500, 1450 + 50 * dice.between(0, 2)];
    let field = heights.map(|height| {
        let build = body_of_height(height, 60, dice.between(450, 900)).unwrap();
        Body { endurance: dice.between(10, 40), skill: dice.between(0, 100), ..build }
    });
    field.into()
}

/// Mostly fine, since a coarse grid seldom has a hole within the farthest move.
fn random_grid(dice: &mut Dice) -> Grid {
    let hole = Point { x: dice.between(-900_000, 900_000), y: dice.between(-900_000, 900_000) };
    let widest = dice.between(50, 500);
    Grid { hole, across: dice.between(50, widest), up: dice.between(50, widest) }
}

/// Checks 20 routes, and returns the rarer rules that came into them.
fn check_random_routes(grid: fn(&mut Dice) -> Option<Grid>) -> Vec<&'static str> {
    let mut dice = Dice(23);
    let mut seen = Vec::new();
    for seed in 0..20 {
        let route = reachy_route(&mut dice);
        let field = random_field(&mut dice);
        let options = Options { attempts: 2, seed, time_limit: 200, patience: dice.between(0, 40) };
        let limits = Limits {
            most_changes: dice.between(0, 4),
            farthest_move: dice.between(0, 500),
            locked: (0..route.holds.len()).filter(|_| dice.between(0, 5) == 0).collect(),
            adds_footholds: dice.between(0, 1) == 0,
            treats_falls: dice.between(0, 1) == 0,
            slack: dice.between(0, 3),
            grid: grid(&mut dice),
        };

        let found = suggest(&route, &field, &options, &limits).unwrap();
        let expected = reckon(&route, &field, &options, &limits, &mut seen);
        assert_eq!(found.changes, expected.changes, "seed {seed}");
        assert!(found == expected, "seed {seed}");
    }

    seen
}

#[test]
fn the_suggestions_for_random_routes_are_those_that_the_rules_give() {
    let seen = check_random_routes(|_| None);
    for case in [
        "a move",
        "a foothold",
        "harm",
        "a later trial",
        "a later reach",
        "a later change",
        "a treated fall",
        "a new rest",
    ] {
        assert!(seen.contains(&case), "the routes should show {case}");
    }
}

#[test]
fn the_suggestions_on_random_grids_are_those_that_the_rules_give() {
    let seen = check_random_routes(|dice| Some(random_grid(dice)));
    for case in ["a move", "a foothold", "a later change"] {
        assert!(seen.contains(&case), "the routes should show {case}");
    }
}
