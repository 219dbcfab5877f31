// Points on the earth, in millionths of a degree. One of those is at most 11 cm on the ground.
import ./courses
import ./refusal { Refusal }

pub const degree = 1_000_000
pub const half_turn = 180 * degree

// Near a pole, compass directions change within a short walk, so they can't describe a place.
pub type Latitude = Int where -85 * degree <= it <= 85 * degree
pub type Longitude = Int where -half_turn <= it < half_turn

pub data Point { latitude: Latitude, longitude: Longitude }

// Returns the same meridian, between 180 west and 180 east. For a difference between two
// longitudes, that's the short way around.
pub fn wrapped(angle: Int) -> Longitude { (angle + half_turn).floor_mod(2 * half_turn) - half_turn }

// Returns the point that's `step` of `count` equal steps along the way to another.
pub fn Point.toward(self, other: Point, step: Int, count: Int) -> Point {
  require 0 <= step <= count, count > 0
  claim courses.is_at(self, other, courses.Share { part: step, whole: count }, result)

  Point {
    latitude: @latitude + (other.latitude - @latitude) * step / count,
    longitude: wrapped(@longitude + wrapped(other.longitude - @longitude) * step / count),
  }
}

pub fn Point.text(self) -> Text { coordinate_text(@latitude, @longitude) }

// The corner of an area may be beyond a Point's range.
pub fn coordinate_text(latitude: Int, longitude: Int) -> Text {
  "{degrees_text(latitude)},{degrees_text(wrapped(longitude))}"
}

fn degrees_text(angle: Int) -> Text {
  sign = if angle < 0 { "-" } else { "" }
  "{sign}{angle.abs() / degree}.{(angle.abs() % degree).zero_pad(6)}"
}

// Reads degrees north and east, as in "27.7045,85.3077".
pub fn parse_point(text: Str) -> Point fails Refusal {
  [north, east] = text.split(',').list()[..] else fail :bad_point
  latitude = parse_degrees(north, limit: 85) else fail :bad_point
  longitude = parse_degrees(east, limit: 180) else fail :bad_point
  Point { latitude, longitude: wrapped(longitude) }
}

// Rounds to the nearest millionth.
fn parse_degrees(text: Str, limit: Int) -> Int? {
  degrees = try text.trim().to_float()
  (degrees * F64(degree)).round().to_int(-limit * degree, limit * degree)
}
