// Where a point is from a landmark, in round figures, and the area that those figures stand for.
import ./areas { Area, Offset, Span }
import ./points { Point }
import ./zones { Zone }

// A landmark that's further away than this, in meters, is no guide.
pub const max_guide_distance = 5_000

// No distance is taken to be more exact than this, in meters. A nearer point is "at" the landmark.
const min_margin = 25

// In meters. A driver may give a longer distance than the server would.
pub type Distance = Int where 1 <= it <= 10_000

pub table Direction | word: Str    | letters: Str | eastward: Int | northward: Int {
  north             | "north"      | "n"          | 0             | 1
  north_east        | "north-east" | "ne"         | 1             | 1
  east              | "east"       | "e"          | 1             | 0
  south_east        | "south-east" | "se"         | 1             | -1
  south             | "south"      | "s"          | 0             | -1
  south_west        | "south-west" | "sw"         | -1            | -1
  west              | "west"       | "w"          | -1            | 0
  north_west        | "north-west" | "nw"         | -1            | 1
}

pub type Bearing = at | away(Distance, Direction)

// What a bearing means. A distance may be out by a tenth or by 25 m, and a direction by 26.5
// degrees, whose tangent is a half.
pub spec fn Bearing.fits(self, offset: Offset) -> Bool {
  :away(distance, direction) = self else return is_in_ring(offset, 0, 25)
  margin = max(distance / 10, 25)
  is_in_ring(offset, max(distance - margin, 0), distance + margin) and direction.fits(offset)
}

pub spec fn is_in_ring(offset: Offset, inner: Int, outer: Int) -> Bool {
  inner * inner <= offset.east * offset.east + offset.north * offset.north <= outer * outer
}

pub spec fn Direction.fits(self, offset: Offset) -> Bool {
  ahead = offset.east * @eastward + offset.north * @northward
  sideways = offset.east * @northward - offset.north * @eastward
  2 * sideways.abs() <= ahead
}

// What's worth searching. It's near the spot that the figures name: within a fifth of the distance
// along a line due north, east, south or west, and otherwise within half of it, plus 27 m.
pub spec fn Bearing.is_near(self, offset: Offset) -> Bool {
  :away(distance, direction) = self else return offset.east.abs() <= 27 and offset.north.abs() <= 27
  is_near_along(offset.east, distance, direction.eastward, direction.northward)
    and is_near_along(offset.north, distance, direction.northward, direction.eastward)
}

// A diagonal takes 71% of its distance along each axis.
spec fn is_near_along(meters: Int, distance: Int, along: Int, across: Int) -> Bool {
  if across == 0 {
    return (meters - along * distance).abs() <= distance / 5 + 27
  }

  (meters - along * distance * 71 / 100).abs() <= distance / 2 + 27
}

// Returns none if the landmark is too far away.
pub fn bearing_from(landmark: Point, point: Point) -> Bearing? {
  claim (result is none) == (areas.offset_between(landmark, point).length() > 5_000)
  claim if result is some(bearing) { bearing.fits(areas.offset_between(landmark, point)) }

  offset = areas.offset_between(landmark, point)
  meters = offset.length()
  if meters > max_guide_distance { return none }
  proof ring_has_length(offset, meters)
  if meters < min_margin { :at } else { :away(round_figure(meters), direction_of(offset)) }
}

proof fn ring_has_length(offset: Offset, meters: Int) {
  spec square = offset.east * offset.east + offset.north * offset.north

  require 0 <= meters, meters * meters <= square < (meters + 1) * (meters + 1)

  claim every inner: Int, outer: Int {
    if 0 <= inner <= meters < outer { is_in_ring(offset, inner, outer) }
  }
}

fn round_figure(meters: Int) -> Distance {
  claim 2 * (result - meters).abs()
    <= if meters < 100 { 10 } else if meters < 1_000 { 50 } else { 100 }

  step = if meters < 100 { 10 } else if meters < 1_000 { 50 } else { 100 }
  (meters + step / 2) / step * step
}

// The tangent of 22.5 degrees, which is half of one direction's share, is close to 29/70.
fn direction_of(offset: Offset) -> Direction {
  claim result.fits(offset)

  Offset { east, north } = offset
  if 70 * east.abs() <= 29 * north.abs() {
    return if north > 0 { :north } else { :south }
  }

  if 70 * north.abs() <= 29 * east.abs() {
    return if east > 0 { :east } else { :west }
  }

  if north > 0 {
    return if east > 0 { :north_east } else { :north_west }
  }

  if east > 0 { :south_east } else { :south_west }
}

// Returns a box with every point that the bearing could mean.
pub fn Bearing.area(self, landmark: Point) -> Area {
  claim every point: Point {
    if @fits(areas.offset_between(landmark, point)) { result.contains(point) }
  }

  claim every point: Point {
    if result.contains(point) { @is_near(areas.offset_between(landmark, point)) }
  }

  (east, north) = @extents()
  areas.around(landmark, east, north)
}

pub fn Bearing.zone(self, landmark: Point) -> Zone {
  claim result.center == landmark
  claim every offset: Offset { result.fits(offset) == @fits(offset) }

  :away(_, direction) = self else return Zone { center: landmark, ring: @ring() }
  Zone { center: landmark, ring: @ring(), direction }
}

// Returns how far east, and how far north, the bearing could reach.
fn Bearing.extents(self) -> (Span, Span) {
  claim every offset: Offset {
    if @fits(offset) { result.0.has(offset.east) and result.1.has(offset.north) }
  } by {
    spec ring = @ring()
    shares_of_radius(offset.east.abs(), offset.north.abs(), ring.low, ring.high)
    shares_of_radius(offset.north.abs(), offset.east.abs(), ring.low, ring.high)
  }

  claim -100_000 <= result.0.low and result.0.high <= 100_000
  claim every offset: Offset {
    if result.0.low - 1 <= offset.east <= result.0.high + 1
        and result.1.low - 1 <= offset.north <= result.1.high + 1 {
      @is_near(offset)
    }
  }

  ring = @ring()
  :away(_, direction) = self else {
    whole = Span { low: -ring.high, high: ring.high }
    return (whole, whole)
  }

  (
    extent(ring, direction.eastward, direction.northward),
    extent(ring, direction.northward, direction.eastward),
  )
}

// Returns the least and the greatest distance that the bearing could mean.
fn Bearing.ring(self) -> Span {
  if self is :away(distance, _) { ring_at(distance) } else { Span { low: 0, high: min_margin } }
}

pub fn ring_at(distance: Distance) -> Span {
  margin = max(distance / 10, min_margin)
  Span { low: max(distance - margin, 0), high: distance + margin }
}

// How far a slice of the ring reaches along one axis, given the direction's step along that axis
// and along the other. The percentages are sines and cosines of the slice's edges, rounded outward.
fn extent(ring: Span, along: Int, across: Int) -> Span {
  if along == 0 {
    return Span { low: -(ring.high * 45 / 100), high: ring.high * 45 / 100 }
  }

  low = ring.low * (if across == 0 { 89 } else { 31 }) / 100
  high = ring.high * (if across == 0 { 100 } else { 95 }) / 100
  if along > 0 { Span { low, high } } else { Span { low: -high, high: -low } }
}

// Where the percentages in `extent` come from, for a point that's x and y from a ring's center.
proof fn shares_of_radius(x: Int, y: Int, inner: Int, outer: Int) {
  require 0 <= x, 0 <= y, 0 <= inner <= outer

  spec is_inside = x * x + y * y <= outer * outer
  spec is_outside = inner * inner <= x * x + y * y
  claim if is_inside { x <= outer }
  claim if is_inside and 2 * x <= y { 100 * x <= 45 * outer }
  claim if is_inside and x <= 3 * y { 100 * x <= 95 * outer }
  claim if is_outside and 2 * y <= x { 100 * x >= 89 * inner }
  claim if is_outside and y <= 3 * x { 100 * x >= 31 * inner }
}
