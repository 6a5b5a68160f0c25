//! Judges attempts against the spec's rules, with its own trigonometry and none of the library's.
mod drawn;

use drawn::{random_route, Dice};
use forerun::{sample_bodies, sample_route};
use stet_climbers::*;

const SLOP: f64 = 1e-3;

fn holds_of(stance: &Stance) -> [Option<usize>; 4] {
    [Some(stance.left_hand), Some(stance.right_hand), stance.left_foot, stance.right_foot]
}

/// Limbs are numbered as in `Pose::loads`, so 0 and 1 are the hands.
/// Returns the newtons that the limb can put on the hold when it's fresh.
fn check_contact(body: &Body, limb: usize, (x, y): (f64, f64), hold: &Hold) -> f64 {
    let (dx, dy) = (hold.at.x as f64 - x, hold.at.y as f64 - y);
    let (shoulder, torso) = (body.shoulder as f64, body.torso as f64);
    let (distance, length, heading) = match limb {
        0 => ((dx + shoulder).hypot(dy - torso), body.arm, (-dx).atan2(dy)),
        1 => ((dx - shoulder).hypot(dy - torso), body.arm, (-dx).atan2(dy)),
        _ => (dx.hypot(dy), body.leg, dx.atan2(-dy)),
    };
    assert!(distance <= length as f64 + SLOP, "beyond reach");

    let off = (heading.to_degrees() - hold.pull.toward as f64 + 180.0).rem_euclid(360.0) - 180.0;
    assert!(off.abs() <= hold.pull.spread as f64 + SLOP, "outside the pulling direction");
    assert!(limb >= 2 || hold.role != Role::Foothold, "a hand on a foothold");

    let bend = 1.0 - distance / length as f64;
    let on_a_jug = match limb {
        0 | 1 => body.grip as f64 * (1.0 - 0.3 * bend),
        _ => 2.5 * weight_of(body) * (1.0 - 0.6 * bend),
    };
    on_a_jug * hold.quality as f64 / 100.0 * (off / 2.0).to_radians().cos().powi(2)
}

fn weight_of(body: &Body) -> f64 {
    body.mass as f64 * 9.81
}

/// Rounding moves a force's two parts by half a newton each, and a strain by half a unit.
fn check_strain(load: &Load, strength: f64) {
    let force = (load.along as f64).hypot(load.outward as f64);
    let implied = load.strain as f64 / 10_000.0 * strength;
    let rounding = 0.71 + 0.00006 * strength;
    assert!((force - implied).abs() <= rounding, "a strain that its load doesn't give");
}

/// The hands that are at work pull in equally, and hard enough to stop the body from tipping. They
/// also take the rest of the pull off the wall, but for the feet's parts of it.
fn check_outward(route: &Route, body: &Body, pose: &Pose, idle: Option<usize>) {
    let height = |limbs: [usize; 2]| {
        let working = limbs.into_iter().filter(|limb| Some(*limb) != idle);
        let holds: Vec<_> = working.filter_map(|limb| holds_of(&pose.stance)[limb]).collect();
        let sum: f64 = holds.iter().map(|&index| route.holds[index].at.y as f64).sum();
        (!holds.is_empty()).then(|| sum / holds.len() as f64)
    };
    let (sine, cosine) = (route.overhang as f64).to_radians().sin_cos();
    let standoff = body.leg as f64 / 5.0;
    let share = height([2, 3]).map_or(sine, |feet| {
        let moment = standoff * cosine + (pose.hips.y as f64 - feet) * sine;
        moment / (height([0, 1]).unwrap() - feet).max(standoff)
    });

    let remaining = (sine - share.max(0.1)).max(0.0);
    let foot = |limb: usize| {
        let hold = holds_of(&pose.stance)[limb].filter(|_| Some(limb) != idle);
        hold.map_or(0.0, |index| remaining * 0.0015 * route.holds[index].quality as f64)
    };
    let hands: Vec<_> = (0..2).filter(|limb| Some(*limb) != idle).collect();
    let each = (share.max(0.1).max(sine) - foot(2) - foot(3)) / hands.len() as f64;
    for (limb, load) in pose.loads.iter().enumerate() {
        let part = match limb {
            0 | 1 if hands.contains(&limb) => each,
            0 | 1 => 0.0,
            _ => foot(limb),
        };
        let expected = weight_of(body) * part;
        assert!((load.outward as f64 - expected).abs() <= 0.55, "the wrong pull toward the wall");
    }
}

fn check_phase(route: &Route, body: &Body, phase: &Phase, idle: Option<usize>) {
    let Pose { stance, hips, loads } = &phase.pose;
    let weight = weight_of(body) * (route.overhang as f64).to_radians().cos();
    let (mut across, mut up) = (0.0, -weight);
    for (limb, index) in holds_of(stance).into_iter().enumerate() {
        let Some(hold) = index.map(|index| &route.holds[index]) else {
            assert_eq!(loads[limb], Load::with_defaults(), "a load on a foot that's off");
            continue;
        };
        let strength = check_contact(body, limb, (hips.x as f64, hips.y as f64), hold);
        check_strain(&loads[limb], strength);
        assert!(loads[limb].strain <= 10_000, "more load than the limb can put on its hold");
        let sharing = holds_of(stance).iter().filter(|other| **other == index).count();
        assert!(sharing as i64 <= hold.room, "an overcrowded hold");

        let (dx, dy) = ((hold.at.x - hips.x) as f64, (hold.at.y - hips.y) as f64);
        let tension = loads[limb].along as f64 * if limb < 2 { 1.0 } else { -1.0 };
        across += tension * dx / dx.hypot(dy);
        up += tension * dy / dx.hypot(dy);
    }

    if let Some(limb) = idle {
        assert_eq!(loads[limb], Load::with_defaults(), "a load on a limb that's idle");
    }

    check_outward(route, body, &phase.pose, idle);

    // Each of the four loads is rounded to a newton.
    assert!(across.hypot(up) <= 0.04 * weight + 2.0, "the weight isn't carried");
    let pull_off = weight_of(body) * (route.overhang as f64).to_radians().sin();
    let held_in: usize = loads.iter().map(|load| load.outward).sum();
    assert!(held_in as f64 >= pull_off - 2.0, "the climber isn't held in to the wall");
    for (load, pump) in loads.iter().zip([phase.forearms.left, phase.forearms.right]) {
        assert!(load.strain as f64 <= 10_001.0 - 0.85 * pump as f64, "more grip than is left");
    }
}

/// Follows the hips from one pose to the next, with the limbs that stay on their holds.
fn check_shift(route: &Route, body: &Body, from: &Pose, to: &Pose) {
    let (before, after) = (holds_of(&from.stance), holds_of(&to.stance));
    let staying: Vec<_> = (0..4).filter(|&limb| before[limb] == after[limb]).collect();
    assert!(staying.len() >= 3, "two limbs moved at once");

    for part in (1..10).map(|tenths| tenths as f64 / 10.0) {
        let between = |a: i64, b: i64| a as f64 + (b - a) as f64 * part;
        let hips = (between(from.hips.x, to.hips.x), between(from.hips.y, to.hips.y));
        for &limb in &staying {
            if let Some(index) = before[limb] {
                check_contact(body, limb, hips, &route.holds[index]);
            }
        }
    }
}

/// Every phase in order, with the limb that's idle in it.
fn timeline(attempt: &Attempt) -> Vec<(&Phase, Option<usize>)> {
    let mut phases: Vec<_> = attempt.start.iter().map(|start| (start, None)).collect();
    for done in 0..=attempt.moves.len() {
        for rest in attempt.rests.iter().filter(|rest| rest.after_moves == done) {
            phases.extend(rest.shakes.iter().enumerate().map(|(at, shake)| (shake, Some(at % 2))));
        }

        if let Some(next) = attempt.moves.get(done) {
            let limbs = [Limb::LeftHand, Limb::RightHand, Limb::LeftFoot, Limb::RightFoot];
            let idle = limbs.iter().position(|limb| *limb == next.limb);
            phases.extend([(&next.release, idle), (&next.reach, idle), (&next.settle, None)]);
        }
    }

    phases
}

/// Whether each forearm's pump follows from its last, for a climber who squeezes this percentage
/// harder than they need to.
fn is_tired_by(body: &Body, overgrip: usize, phases: &[&Phase]) -> bool {
    let (mut time, mut pumps) = (0, [0, 0]);
    phases.iter().all(|phase| {
        let seconds = (phase.ends_at - time) as f64 / 1000.0;
        let before = pumps;
        (time, pumps) = (phase.ends_at, [phase.forearms.left, phase.forearms.right]);
        (0..2).all(|hand| {
            let squeeze = (phase.pose.loads[hand].strain * (100 + overgrip) / 100).min(10_000);
            let excess = squeeze as f64 - 1500.0;
            let scale = if excess > 0.0 { 8500 * body.endurance } else { 1500 * body.recovery };
            let expected = before[hand] as f64 + 10_000.0 * seconds * excess / scale as f64;
            (pumps[hand] as f64 - expected.clamp(0.0, 10_000.0)).abs() <= 1.0
        })
    })
}

/// The hand that opened was on the hold that's named, or had just been moved to it.
fn check_fall(route: &Route, attempt: &Attempt, fall: &Fall) {
    let stance = attempt.moves.last().map_or(&route.start, |last| &last.settle.pose.stance);
    let held = match fall.hand {
        Limb::LeftHand => stance.left_hand,
        Limb::RightHand => stance.right_hand,
        _ => panic!("a foot opened"),
    };
    let taken = fall.trying.as_ref().filter(|step| step.limb == fall.hand).and_then(|step| step.to);
    assert!(fall.hold == held || Some(fall.hold) == taken, "a fall from another hold");
    assert_eq!(fall.trying.is_some(), attempt.start.is_some());
}

fn check_attempt(route: &Route, body: &Body, options: &Options, attempt: &Attempt) {
    let mut phases = Vec::new();
    for (phase, idle) in timeline(attempt) {
        check_phase(route, body, phase, idle);
        assert!(phase.ends_at as i64 <= options.time_limit * 1000, "over the time limit");
        phases.push(phase);
    }

    for pair in phases.windows(2) {
        assert!(pair[0].ends_at < pair[1].ends_at, "time ran backward");
        check_shift(route, body, &pair[0].pose, &pair[1].pose);
    }

    let mut overgrips = 0..=100 - body.skill as usize;
    assert!(overgrips.any(|overgrip| is_tired_by(body, overgrip, &phases)), "the wrong pump");
    if let Ending::Fell(fall) = &attempt.ending {
        check_fall(route, attempt, fall);
    }

    let number = |hold: &Hold| if let Role::Numbered(number) = hold.role { number } else { 0 };
    let gripped = phases.iter().flat_map(|phase| {
        let hands = holds_of(&phase.pose.stance).into_iter().zip(phase.pose.loads).take(2);
        hands.filter(|(_, load)| load.outward > 0).filter_map(|(index, _)| index)
    });
    assert_eq!(attempt.score, gripped.map(|index| number(&route.holds[index])).max().unwrap_or(0));

    let is_top = Some(attempt.score) == route.holds.iter().map(number).max();
    assert_eq!(attempt.ending == Ending::Topped, is_top);
    assert_eq!(describe(route, &attempt.ending).unwrap().contains("isn't proof"), !is_top);
}

fn judge(route: &Route, body: &Body, options: &Options) -> Vec<Attempt> {
    let attempts = climb(route, body, options).unwrap();
    assert_eq!(attempts.len(), options.attempts);
    attempts.iter().for_each(|attempt| check_attempt(route, body, options, attempt));
    attempts
}

#[test]
fn the_sample_field_keeps_the_rules() {
    for body in sample_bodies() {
        judge(&sample_route(), &body, &Options::with_defaults());
    }
}

#[test]
fn random_climbers_keep_the_rules_on_random_routes() {
    let mut dice = Dice(1);
    let (mut endings, mut rests) = (std::collections::HashSet::new(), 0);
    for seed in 0..150 {
        let route = random_route(&mut dice, 30, 600, 170);
        let build = body_of_height(dice.between(700, 2100), 60, dice.between(300, 1200)).unwrap();
        let body = Body { endurance: dice.between(5, 40), skill: dice.between(0, 100), ..build };
        let time_limit = dice.between(20, 300);
        let options = Options { attempts: 2, seed, time_limit, patience: 300 };
        for attempt in judge(&route, &body, &options) {
            endings.insert(std::mem::discriminant(&attempt.ending));
            rests += attempt.rests.len();
        }
    }

    assert!(endings.len() == 5 && rests > 20, "the routes should bring out every kind of attempt");
}

#[test]
fn a_crowded_wall_of_a_thousand_holds_is_topped_in_modest_memory() {
    let route = Route { overhang: 15, ..random_route(&mut Dice(2), 1000, 1500, 15) };
    let body = body_of_height(1700, 60, 900).unwrap();
    let options = Options { attempts: 1, seed: 1, ..Options::with_defaults() };
    let attempts = stet::Limits::new().memory(512 << 20).run(|| judge(&route, &body, &options));
    assert_eq!(attempts[0].ending, Ending::Topped);
}

#[test]
fn a_climber_who_is_stuck_and_short_of_time_tries_every_way_on_a_crowded_wall() {
    let mut route = Route { overhang: 15, ..random_route(&mut Dice(2), 1000, 1500, 15) };
    let far = Point { x: 0, y: 20_000 };
    route.holds.push(Hold { at: far, role: Role::Numbered(2000), ..route.holds[0].clone() });
    let body = body_of_height(1700, 60, 900).unwrap();
    let options = Options { attempts: 1, time_limit: 60, ..Options::with_defaults() };
    let attempts = stet::Limits::new().memory(512 << 20).run(|| judge(&route, &body, &options));
    assert_eq!(attempts[0].ending, Ending::OutOfTime);
}

#[test]
fn bodies_and_walls_at_the_ends_of_their_ranges_keep_the_rules() {
    let mut route = random_route(&mut Dice(3), 8, 600, 300);
    for hold in &mut route.holds {
        hold.at = Point { x: hold.at.x - 899_400, y: hold.at.y + 897_000 };
    }

    let options = Options { attempts: 1, seed: i64::MIN, time_limit: 86_400, patience: 20 };
    for overhang in [-90, 0, 90] {
        for length in [1, 800, 3000] {
            for (mass, grip) in [(1000, 1), (1000, 100_000), (30, 100_000)] {
                let build = Body::with_defaults(length, length, length / 2 + 1, 1, mass, grip);
                let body = Body { endurance: 1, recovery: 86_400, skill: 0, ..build };
                judge(&Route { overhang, ..route.clone() }, &body, &options);
            }
        }
    }
}
