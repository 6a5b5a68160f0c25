//! A sample route and field of climbers, standing in for what a route setter's editor would supply.
use stet_climbers::{
    body_of_height, stet::CallError, Body, Hold, Point, Pull, Role, Route, Stance,
};

/// x, y, quality and pulling direction of each handhold, in the order of their numbers.
#[rustfmt::skip]
const HANDHOLDS: [(i64, i64, i64, i64); 30] = [
    (-250, 1400, 90, 0), (250, 1500, 90, 0), (-200, 1900, 60, 0), (300, 2250, 55, -20),
    (-100, 2600, 50, 20), (450, 2900, 50, 0), (100, 3300, 45, 30), (700, 3550, 50, -30),
    (400, 3950, 45, 0), (950, 4200, 45, 0), (650, 4600, 100, 0), (1150, 4900, 45, -30),
    (700, 5250, 45, 0), (1000, 5600, 45, 0), (450, 5850, 45, 20), (700, 6250, 55, 0),
    // The long reach.
    (350, 7250, 60, 0), (750, 7450, 50, 0), (200, 7800, 42, 20), (500, 8150, 42, -20),
    (-50, 8400, 40, 0), (250, 8800, 38, 0), (-300, 9050, 38, 30), (50, 9450, 36, 0),
    (-450, 9750, 35, 0), (0, 10100, 34, -20), (-400, 10450, 33, 0), (100, 10750, 32, 0),
    (-250, 11100, 32, 0), (0, 11500, 90, 0),
];

#[rustfmt::skip]
const FOOTHOLDS: [(i64, i64); 22] = [
    (-200, 300), (250, 350), (-150, 800), (300, 1100), (0, 1550), (550, 1950), (200, 2400),
    (800, 2700), (400, 3200), (950, 3450), (650, 3900), (1050, 4450), (500, 4900), (850, 5250),
    (350, 5500), (650, 6700), (100, 6850), (350, 7600), (-250, 8050), (150, 8500), (-350, 9350),
    (100, 9800),
];

/// A 12 m lead route with two flaws: a long reach to hold 17, and a jug at 11 that gives a rest.
pub fn sample_route() -> Route {
    let mut holds = Vec::new();
    for (number, (x, y, quality, toward)) in (1..).zip(HANDHOLDS) {
        let pull = Pull { toward, spread: 60 };
        holds.push(Hold::with_defaults(Point { x, y }, Role::Numbered(number), pull, quality));
    }

    let first_foothold = holds.len();
    for (x, y) in FOOTHOLDS {
        let pull = Pull { toward: 0, spread: 70 };
        holds.push(Hold {
            room: 1,
            ..Hold::with_defaults(Point { x, y }, Role::Foothold, pull, 40)
        });
    }

    let start = Stance {
        left_hand: 0,
        right_hand: 1,
        left_foot: Some(first_foothold),
        right_foot: Some(first_foothold + 1),
    };
    Route { holds, overhang: 15, start }
}

/// Three heights at two levels. Within a level, each has the same grip for their weight.
pub fn sample_field() -> Result<Vec<(String, Body)>, CallError> {
    let mut field = Vec::new();
    for (level, newtons_per_kilogram, skill) in [("elite", 14, 90), ("club", 12, 60)] {
        for (height, mass) in [(1520, 46), (1700, 60), (1880, 74)] {
            let build = body_of_height(height, mass, mass * newtons_per_kilogram)?;
            field.push((format!("{level} {} cm", height / 10), Body { skill, ..build }));
        }
    }

    Ok(field)
}

/// The field's bodies, without their names.
pub fn sample_bodies() -> Vec<Body> {
    let field = sample_field().expect("the sample's sizes are in range");
    field.into_iter().map(|(_, body)| body).collect()
}
