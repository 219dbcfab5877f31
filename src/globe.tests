// Travel on a round earth, by the navigator's formulas. It shares no arithmetic with the server.
import ./points { Point }

const earth_radius = 6_371_000.0

// Returns where a great circle leads. The heading is in degrees, clockwise from north.
pub fn travel(start: Point, meters: F64, heading: F64) -> Point {
  latitude = (F64(start.latitude) / 1e6).to_radians()
  arc = meters / earth_radius
  turn = heading.to_radians()
  end = (latitude.sin() * arc.cos() + latitude.cos() * arc.sin() * turn.cos()).asin()
  eastward = (turn.sin() * arc.sin() * latitude.cos()).atan2(arc.cos() - latitude.sin() * end.sin())
  longitude = (start.longitude + millionths(eastward) + 540_000_000) % 360_000_000 - 180_000_000
  Point { latitude: millionths(end), longitude }
}

// Returns how far it is along a great circle, and the heading to set out on.
pub fn route(start: Point, end: Point) -> (F64, F64) {
  (from, to) = (radians(start.latitude), radians(end.latitude))
  eastward = radians(end.longitude - start.longitude)
  east = eastward.sin() * to.cos()
  north = from.cos() * to.sin() - from.sin() * to.cos() * eastward.cos()
  arc = east.hypot(north).atan2(from.sin() * to.sin() + from.cos() * to.cos() * eastward.cos())
  (arc * earth_radius, east.atan2(north).to_degrees())
}

// The ground that a clue allows, in meters and degrees.
pub data Allowed { center: Point, least: F64, most: F64, heading: F64? = none }

pub fn Allowed.meters_from(self, point: Point) -> F64 {
  (meters, heading) = route(@center, point)
  turn = ((heading - (@heading else heading)).to_radians().cos()).acos()
  beyond = max(turn - 26.5.to_radians(), 0.0)
  (ahead, sideways) = (meters * beyond.cos(), meters * beyond.sin())
  sideways.hypot(ahead - ahead.clamp(@least, @most))
}

fn radians(angle: Int) -> F64 { (F64(angle) / 1e6).to_radians() }

fn millionths(radians: F64) -> Int {
  (radians.to_degrees() * 1e6).round().to_int() else panic("an angle is finite")
}

// Kathmandu, where the equator meets Greenwich, Fiji on the 180th meridian, and the far north.
pub const towns: List<Point> = [
  Point { latitude: 27_700_000, longitude: 85_300_000 },
  Point { latitude: 0, longitude: 0 },
  Point { latitude: -16_800_000, longitude: 179_999_000 },
  Point { latitude: 84_500_000, longitude: -180_000_000 },
]
