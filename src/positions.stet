// Points on the ground, and how far apart they are.

// This is more than the distance between any two points on Earth.
const max_meters = 20_000_000

// The WGS 84 ellipsoid, which GPS and web maps use.
const equator_radius_cm = 637_813_700.0
const eccentricity_squared = 0.00669437999014

pub type Meters = Int where 0 <= it <= max_meters

pub type Degrees = Decimal(6)
pub type Centimeters = Int where -640_000_000 <= it <= 640_000_000

// x, y and z are measured from the center of the Earth. With those, a distance needs only whole
// numbers, is the same in both directions, and has no special case at a pole or the date line.
pub data Position {
  latitude: Degrees,
  longitude: Degrees,
  x: Centimeters,
  y: Centimeters,
  z: Centimeters,
}

// Reads a latitude and a longitude in degrees, such as "40.7306,-73.9866".
pub fn parse(text: Str) -> Position? {
  [latitude, longitude] = text.split(',').list() else return none
  at(try parse_degrees(latitude, 90.0), try parse_degrees(longitude, 180.0))
}

fn parse_degrees(text: Str, limit: F64) -> Degrees? {
  degrees = try text.trim().to_float()
  if degrees.abs() <= limit { Degrees.from_float(degrees, :half_even) } else { none }
}

fn at(latitude: Degrees, longitude: Degrees) -> Position {
  north = F64(latitude).to_radians()
  east = F64(longitude).to_radians()
  radius = equator_radius_cm / (1.0 - eccentricity_squared * north.sin().powi(2)).sqrt()
  Position {
    latitude,
    longitude,
    x: centimeters(radius * north.cos() * east.cos()),
    y: centimeters(radius * north.cos() * east.sin()),
    z: centimeters(radius * (1.0 - eccentricity_squared) * north.sin()),
  }
}

fn centimeters(length: F64) -> Centimeters {
  Centimeters.of(length.round().to_int() else panic("not a number")) else panic("not on Earth")
}

pub fn Position.text(self) -> Text { "{@latitude},{@longitude}" }

// This measures a straight line. Over 10 km, that's a millimeter shorter than the way along the
// ground.
pub fn Position.is_within(self, distance: Meters, other: Position) -> Bool {
  claim result
    == (squared_gap(@x, other.x) + squared_gap(@y, other.y) + squared_gap(@z, other.z)
      <= 10_000 * distance * distance)

  (x, y, z) = (@x - other.x, @y - other.y, @z - other.z)
  limit = distance * 100
  x * x + y * y + z * z <= limit * limit
}

spec fn squared_gap(a: Int, b: Int) -> Int { (a - b) * (a - b) }
