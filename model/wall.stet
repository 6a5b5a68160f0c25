// The holds of a route, and which way each may be pulled.

// A distance across or up the wall, in millimeters.
pub type Coordinate = Int where -1_000_000 <= it <= 1_000_000

// A place on the wall's surface, in millimeters. x grows to the right, and y grows up the wall.
pub data Point { x: Coordinate, y: Coordinate }

pub type Heading = Int where -180 <= it <= 180

// Up to a right angle, a hold that can be used at both ends of a straight shift of the hips can be
// used all along it.
pub type Spread = Int where 0 <= it <= 90

// The directions in which a hold can be loaded, by a hand's pull or a foot's push.
pub data Pull {
  // In degrees. 0 is straight down, 90 is right, -90 is left and 180 is up.
  toward: Heading,
  // Degrees to each side of that.
  spread: Spread,
}

pub type Quality = Int where 1 <= it <= 100

pub type Room = Int where 1 <= it <= 4

// A hold's number on the judges' sheet.
pub type Number = Int where it >= 1

// What a hold is for. A foot may use any of them.
pub type Role =
  | numbered(Number)  // A handhold that scores.
  | unnumbered        // A handhold that doesn't score.
  | foothold          // Too small for a hand.

pub data Hold {
  at: Point,
  role: Role,
  pull: Pull,
  // The percentage of a limb's strength that it can use here. A jug is 100, and a bad crimp 30.
  quality: Quality,
  // How many limbs fit on it at once.
  room: Room = 2,
  // Whether the setter means climbers to rest with a hand here.
  is_planned_rest: Bool = false,
}
  // This leaves room for a body around any hold.
  where at.x.abs() <= 900_000 and at.y.abs() <= 900_000, "a hold is over 900 m from the origin"

// What controlling this hold scores, which is 0 if it has no number.
pub fn Hold.score(self) -> Int {
  if @role is :numbered(number) { number } else { 0 }
}

// The difference between two points.
pub data Offset { x: Span, y: Span }
pub type Span = Int where -3_000_000 <= it <= 3_000_000

pub fn Point.to(self, other: Point) -> Offset { Offset { x: other.x - @x, y: other.y - @y } }

pub fn Point.squared_distance(self, other: Point) -> Int { @to(other).dot(@to(other)) }

pub fn Offset.dot(self, other: Offset) -> Int { @x * other.x + @y * other.y }

// Positive if `other` is counterclockwise from this.
pub fn Offset.cross(self, other: Offset) -> Int { @x * other.y - @y * other.x }

pub fn Offset.length(self) -> F64 { F64(@dot(self)).sqrt() }

// Directions are whole numbers, so that whether a hold may be used never turns on a float's
// rounding. This is their length.
pub const direction_length = 1_000_000

const directions: List<Offset> = List.filled_by(541, index => work_out_direction(index - 270))

fn work_out_direction(degrees: Int) -> Offset {
  angle = F64(degrees).to_radians()
  Offset { x: scale_to_direction(angle.sin()), y: scale_to_direction(-angle.cos()) }
}

fn scale_to_direction(part: F64) -> Span {
  scaled = (part * F64(direction_length)).round()
  scaled.to_int(-direction_length, direction_length) else panic("a sine is between -1 and 1")
}

// The direction that's this many degrees counterclockwise from straight down.
pub fn direction(degrees: Int) -> Offset {
  require -270 <= degrees <= 270

  directions[degrees + 270]
}

// Whether a force along `line` is between the edges of the pull, and less than a right angle from
// its middle.
pub fn Pull.allows(self, line: Offset) -> Bool {
  direction(@toward).dot(line) > 0
    and direction(@toward - @spread).cross(line) >= 0
    and line.cross(direction(@toward + @spread)) >= 0
}

// False if no line that ends under `margin` millimeters from this one's end is allowed.
pub fn Pull.nearly_allows(self, line: Offset, margin: Int) -> Bool {
  least = -margin * direction_length
  direction(@toward).dot(line) > least
    and direction(@toward - @spread).cross(line) >= least
    and line.cross(direction(@toward + @spread)) >= least
}

// The cosine of the angle between a force along `line` and the middle of the pull.
pub fn Pull.alignment(self, line: Offset) -> F64 {
  F64(direction(@toward).dot(line)) / F64(direction_length) / line.length()
}
