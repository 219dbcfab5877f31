// Boxes on the map, and meters on the ground. Over a few kilometers the earth is taken to be flat.
import ./courses { short_way }
import ./points { degree, half_turn, Point }

const meters_per_degree = 111_195

// Meters east and north of some point.
pub data Offset { east: Int, north: Int }

// Both ends are included.
pub data Span { low: Int, high: Int }

pub spec fn Span.has(self, n: Int) -> Bool { @low <= n <= @high }

pub fn Span.widened(self, margin: Int) -> Span { Span { low: @low - margin, high: @high + margin } }

// How near to 0 the span comes, and how far from it.
pub fn Span.nearest(self) -> Int { max(max(@low, -@high), 0) }
pub fn Span.furthest(self) -> Int { max(-@low, @high) }

pub proof fn Span.bounds_square(self, n: Int) {
  claim if @has(n) {
    @nearest() * @nearest() <= n * n <= @furthest() * @furthest()
  }
}

// The most that a number in the span can come to, once it's multiplied.
pub fn Span.most_times(self, factor: Int) -> Int { max(@low * factor, @high * factor) }

pub type Edge = south | north | west | east

// The edges are in millionths of a degree, and are included. A box that crosses the 180th meridian
// has a longitude beyond it, so that west is never more than east.
pub data Area { south: Int, north: Int, west: Int, east: Int }
  where south <= north, west <= east, east - west < half_turn / 2

fn meters_per_degree_east(latitude: Int) -> Int {
  claim 9_000 <= result <= meters_per_degree

  cosine = (F64(latitude) / F64(degree)).to_radians().cos()
  (cosine * F64(meters_per_degree)).round().to_int(9_000, meters_per_degree)
    else panic("a degree is over 9 km wide anywhere near the map")
}

pub spec fn is_to_scale(angle: Int, meters: Int) -> Bool {
  (angle < 0) == (meters < 0)
    and angle.abs() * 9_000 <= (meters.abs() + 1) * degree
    and (meters.abs() - 1) * degree <= angle.abs() * meters_per_degree
}

pub fn offset_between(origin: Point, point: Point) -> Offset {
  // A degree is at least 9 km, and at most 112.
  claim is_to_scale(points.wrapped(point.longitude - origin.longitude), result.east)
  claim is_to_scale(point.latitude - origin.latitude, result.north)

  eastward = points.wrapped(point.longitude - origin.longitude)
  Offset {
    east: in_meters(eastward, meters_per_degree_east(origin.latitude)),
    north: in_meters(point.latitude - origin.latitude, meters_per_degree),
  }
}

fn in_meters(angle: Int, scale: Int) -> Int { (angle * scale).floor_div(degree) }

pub fn Offset.length(self) -> Int {
  claim result * result <= @east * @east + @north * @north < (result + 1) * (result + 1)
  claim result >= @east.abs() and result >= @north.abs()

  (@east * @east + @north * @north).isqrt()
}

pub spec fn Offset.is_within(self, meters: Int) -> Bool {
  @east * @east + @north * @north <= meters * meters
}

// Whether a line through these corners comes within some meters of the point. It doesn't use
// offsets, since their rounding can add over a meter.
pub fn is_near_line(point: Point, corners: [Point], meters: Int) -> Bool {
  east_scale = F64(meters_per_degree_east(point.latitude)) / F64(degree)
  north_scale = F64(meters_per_degree) / F64(degree)
  for i in 1..corners.size {
    (from, to) = (corners[i - 1], corners[i])
    east = F64(points.wrapped(point.longitude - from.longitude)) * east_scale
    north = F64(point.latitude - from.latitude) * north_scale
    run_east = F64(points.wrapped(to.longitude - from.longitude)) * east_scale
    run_north = F64(to.latitude - from.latitude) * north_scale

    // How much of the way from one corner to the next the nearest spot is.
    ahead = east * run_east + north * run_north
    share = if ahead > 0.0 { min(ahead / (run_east.powi(2) + run_north.powi(2)), 1.0) } else { 0.0 }
    square = (east - share * run_east).powi(2) + (north - share * run_north).powi(2)
    if square <= F64(meters).powi(2) { return true }
  }

  false
}

// Returns a box with every point whose offset from `origin` is in these spans.
pub fn around(origin: Point, east: Span, north: Span) -> Area {
  claim every point: Point {
    offset = offset_between(origin, point)
    if east.has(offset.east) and north.has(offset.north) { result.contains(point) }
  }

  // It reaches no more than a meter beyond them.
  claim every point: Point {
    offset = offset_between(origin, point)
    if -100_000 <= east.low and east.high <= 100_000 and result.contains(point) {
      east.low - 1 <= offset.east <= east.high + 1
        and north.low - 1 <= offset.north <= north.high + 1
    }
  }

  across = angles(east, meters_per_degree_east(origin.latitude))
  spanning(origin, across, up: angles(north, meters_per_degree))
}

// The spans are in millionths of a degree from `origin`.
fn spanning(origin: Point, across: Span, up: Span) -> Area {
  claim every point: Point {
    eastward = points.wrapped(point.longitude - origin.longitude)
    if across.has(eastward) and up.has(point.latitude - origin.latitude) { result.contains(point) }
  }

  claim every point: Point {
    if -half_turn <= across.low and across.high < half_turn and result.contains(point) {
      across.has(points.wrapped(point.longitude - origin.longitude))
        and up.has(point.latitude - origin.latitude)
    }
  }

  Area {
    south: origin.latitude + up.low,
    north: origin.latitude + up.high,
    west: origin.longitude + across.low,
    east: origin.longitude + across.high,
  }
}

pub fn square(center: Point, reach: Int) -> Area {
  claim every point: Point {
    offset = offset_between(center, point)
    if offset.east.abs() <= reach and offset.north.abs() <= reach { result.contains(point) }
  }

  span = Span { low: -reach, high: reach }
  around(center, span, span)
}

pub fn between(a: Point, b: Point) -> Area {
  b_longitude = a.longitude + points.wrapped(b.longitude - a.longitude)
  Area {
    south: min(a.latitude, b.latitude),
    north: max(a.latitude, b.latitude),
    west: min(a.longitude, b_longitude),
    east: max(a.longitude, b_longitude),
  }
}

// An offset is rounded down, so its last meter reaches up to the next one.
fn angles(meters: Span, scale: Int) -> Span {
  require scale > 0
  claim every angle: Int {
    if meters.has((angle * scale).floor_div(degree)) { result.has(angle) }
  }

  claim every angle: Int {
    if scale <= degree and result.has(angle) {
      meters.low - 1 <= (angle * scale).floor_div(degree) <= meters.high + 1
    }
  }

  Span {
    low: (meters.low * degree).floor_div(scale),
    high: ((meters.high + 1) * degree).floor_div(scale),
  }
}

pub fn Area.contains(self, point: Point) -> Bool {
  @south <= point.latitude <= @north
    and 0 <= points.wrapped(point.longitude - @west) <= @east - @west
}

// Whether none of this box's edges is beyond the other's.
pub spec fn Area.is_inside(self, other: Area) -> Bool {
  other.south <= @south and @north <= other.north and other.west <= @west and @east <= other.east
}

// Returns the part of this box that's also in the other.
pub fn Area.overlap(self, other: Area) -> Area? {
  claim every point: Point {
    (result is some(both) and both.contains(point)) == (@contains(point) and other.contains(point))
  }

  claim if result is some(both) { both.is_inside(self) }

  other_west = @west + points.wrapped(other.west - @west)
  south = max(@south, other.south)
  north = min(@north, other.north)
  west = max(@west, other_west)
  east = min(@east, other_west + other.east - other.west)
  if south <= north and west <= east { Area { south, north, west, east } } else { none }
}

// Returns the smallest box around two that are near each other.
pub fn Area.joined(self, other: Area) -> Area {
  claim every point: Point {
    if @contains(point) or other.contains(point) { result.contains(point) }
  }

  claim every outer: Area {
    if @is_inside(outer) and other.is_inside(outer) { result.is_inside(outer) }
  }

  other_west = @west + points.wrapped(other.west - @west)
  Area {
    south: min(@south, other.south),
    north: max(@north, other.north),
    west: min(@west, other_west),
    east: max(@east, other_west + other.east - other.west),
  }
}

// Returns how far east, and how far north, of `origin` the box reaches.
pub fn Area.offsets_from(self, origin: Point) -> (Span, Span) {
  claim every spot: Spot {
    (east, north) = (spot.east_of(origin), spot.north_of(origin))
    if @has_spot(spot) and (east.abs() <= 100_000 or result.0.high <= 100_000) {
      result.0.has(east) and result.1.has(north)
    }
  } by {
    spec west = short_way(@west - origin.longitude)
    spec angle = short_way(spot.longitude - origin.longitude)
    if @has_spot(spot) and (spot.east_of(origin).abs() <= 100_000 or result.0.high <= 100_000) {
      prove angle == west + spot.longitude - @west
    }
  }

  claim (result.0.high - result.0.low - 1) * degree <= (@east - @west) * meters_per_degree
  claim (result.1.high - result.1.low - 1) * degree <= (@north - @south) * meters_per_degree

  scale = meters_per_degree_east(origin.latitude)
  west = points.wrapped(@west - origin.longitude)
  (
    Span { low: in_meters(west, scale), high: in_meters(west + @east - @west, scale) },
    Span {
      low: in_meters(@south - origin.latitude, meters_per_degree),
      high: in_meters(@north - origin.latitude, meters_per_degree),
    },
  )
}

// The further out that edge is, the greater this is.
pub fn Area.reach(self, edge: Edge) -> Int {
  match edge {
    :south => -@south
    :north => @north
    :west => -@west
    :east => @east
  }
}

// A measure of a box's size, for comparing it with others nearby.
pub fn Area.extent(self) -> Int { (@north - @south) * (@east - @west) }

// Returns the longitudes that the box covers. That takes two spans if it crosses the 180th
// meridian.
pub fn Area.longitudes(self) -> List<Span> {
  claim every point: Point {
    if @contains(point) {
      any span in result { span.has(point.longitude) }
    }
  }

  west = points.wrapped(@west)
  east = points.wrapped(@east)
  if west <= east { return [Span { low: west, high: east }] }
  [Span { low: west, high: half_turn }, Span { low: -half_turn, high: east }]
}

// Gives the south-west and north-east corners, the center, and the width and height. The corners
// are moved out by a millionth, so that the box also has a point that was rounded on its way in.
pub fn Area.text(self) -> Text {
  claim result.size <= 190

  latitude = (@south + @north) / 2
  south_west = points.coordinate_text(@south - 1, @west - 1)
  north_east = points.coordinate_text(@north + 1, @east + 1)
  center = points.coordinate_text(latitude, (@west + @east) / 2)
  width = ((@east - @west + 2) * meters_per_degree_east(latitude)).ceil_div(degree)
  height = ((@north - @south + 2) * meters_per_degree).ceil_div(degree)
  "area {south_west} to {north_east}; center {center}; {width} by {height} m"
}

// ## For claims about edges

// Like a Point, but it may be past the top of the map or the 180th meridian, as an edge may.
pub spec data Spot { latitude: Int, longitude: Int }

pub spec fn Spot.is_at(self, point: Point) -> Bool {
  @latitude == point.latitude and short_way(@longitude) == point.longitude
}

// These are in meters.
pub spec fn Spot.east_of(self, origin: Point) -> Int {
  (short_way(@longitude - origin.longitude) * meters_per_degree_east(origin.latitude)).floor_div(
    degree
  )
}

pub spec fn Spot.north_of(self, origin: Point) -> Int {
  ((@latitude - origin.latitude) * meters_per_degree).floor_div(degree)
}

pub proof fn Spot.has_offsets_of(self, point: Point, origin: Point) {
  require @is_at(point)

  claim if offset_between(origin, point) returns offset {
    @east_of(origin) == offset.east and @north_of(origin) == offset.north
  }
}

// Whether the spot is within 50 m of the ground that's at this offset from `origin`.
pub spec fn Spot.is_close_to(self, origin: Point, ground: Offset) -> Bool {
  (east, north) = (@east_of(origin) - ground.east, @north_of(origin) - ground.north)
  east * east + north * north <= 50 * 50
}

pub spec fn Spot.reach(self, edge: Edge) -> Int {
  match edge {
    :south => -@latitude
    :north => @latitude
    :west => -@longitude
    :east => @longitude
  }
}

pub spec fn Area.spot_of(self, point: Point) -> Spot {
  Spot { latitude: point.latitude, longitude: @west + short_way(point.longitude - @west) }
}

pub spec fn Area.has_spot(self, spot: Spot) -> Bool {
  @south <= spot.latitude <= @north and @west <= spot.longitude <= @east
}

pub spec fn Area.has_on(self, edge: Edge, spot: Spot) -> Bool {
  @has_spot(spot) and match edge {
    :south => spot.latitude == @south
    :north => spot.latitude == @north
    :west => spot.longitude == @west
    :east => spot.longitude == @east
  }
}
