// Where a point is from a landmark, in round figures, and the area that those figures stand for.
import ./areas { Area, Offset, Span }
import ./points { Point }

// A landmark that's further away than this, in meters, is no guide.
pub const max_guide_distance = 5_000

// No distance is taken to be more exact than this, in meters. A nearer point is "at" the landmark.
const min_margin = 25

// In meters. A driver may give a longer distance than the server would.
pub type Distance = Int where 1 <= it <= 10_000

pub table Direction | word: Str    | letters: Str | eastward: Int | northward: Int {
  north             | "north"      | "n"          | 0             | 1
  north_east        | "north-east" | "ne"         | 1             | 1
  east              | "east"       | "e"          | 1             | 0
  south_east        | "south-east" | "se"         | 1             | -1
  south             | "south"      | "s"          | 0             | -1
  south_west        | "south-west" | "sw"         | -1            | -1
  west              | "west"       | "w"          | -1            | 0
  north_west        | "north-west" | "nw"         | -1            | 1
}

pub type Bearing = at | away(Distance, Direction)

// Returns none if the landmark is too far away.
pub fn bearing_from(landmark: Point, point: Point) -> Bearing? {
  offset = areas.offset_between(landmark, point)
  meters = offset.length()
  if meters > max_guide_distance { return none }
  if meters < min_margin { :at } else { :away(round_figure(meters), direction_of(offset)) }
}

fn round_figure(meters: Int) -> Distance {
  step = if meters < 100 { 10 } else if meters < 1_000 { 50 } else { 100 }
  (meters + step / 2) / step * step
}

// The tangent of 22.5 degrees, which is half of one direction's share, is close to 29/70.
fn direction_of(offset: Offset) -> Direction {
  Offset { east, north } = offset
  if 70 * east.abs() <= 29 * north.abs() {
    return if north > 0 { :north } else { :south }
  }

  if 70 * north.abs() <= 29 * east.abs() {
    return if east > 0 { :east } else { :west }
  }

  if north > 0 {
    return if east > 0 { :north_east } else { :north_west }
  }

  if east > 0 { :south_east } else { :south_west }
}

// Returns a box with every point that the bearing could mean. A distance may be out by a tenth, and
// a direction by 26.5 degrees.
pub fn Bearing.area(self, landmark: Point) -> Area {
  :away(distance, direction) = self else return areas.square(landmark, min_margin)
  margin = max(distance / 10, min_margin)
  ring = Span { low: max(distance - margin, 0), high: distance + margin }
  areas.around(
    landmark,
    east: extent(ring, direction.eastward, direction.northward),
    north: extent(ring, direction.northward, direction.eastward),
  )
}

// How far a slice of the ring reaches along one axis, given the direction's step along that axis
// and along the other. The percentages are sines and cosines of the slice's edges, rounded outward.
fn extent(ring: Span, along: Int, across: Int) -> Span {
  if along == 0 {
    return Span { low: -(ring.high * 45 / 100), high: ring.high * 45 / 100 }
  }

  low = ring.low * (if across == 0 { 89 } else { 31 }) / 100
  high = ring.high * (if across == 0 { 100 } else { 95 }) / 100
  if along > 0 { Span { low, high } } else { Span { low: -high, high: -low } }
}
