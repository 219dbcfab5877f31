// The ground that a clue about landmarks allows, and a tight box around what several of them share.
// Two rings may cross in two small patches, though the boxes around them hardly differ.
import ./areas { Area, Edge, Offset, Span, Spot }
import ./bearings { Direction }
import ./points { Point }

// In meters along each axis. It covers the rounding of offsets, and the curve of the earth.
const leeway = 10

// In millionths of a degree, so a cell is at most 7 m each way.
const cell_size = 64

// A ring around a point, or the slice of it that lies in one direction.
pub data Zone { center: Point, ring: Span, direction: Direction? = none }
  where 0 <= ring.low <= ring.high <= 20_000

pub spec fn Zone.fits(self, offset: Offset) -> Bool {
  bearings.is_in_ring(offset, @ring.low, @ring.high)
    and if @direction is some(direction) { direction.fits(offset) }
}

pub spec fn all_have(zones: [Zone], point: Point) -> Bool {
  every zone in zones { zone.fits(areas.offset_between(zone.center, point)) }
}

spec fn Zone.has_spot(self, spot: Spot) -> Bool {
  any offset: Offset {
    @fits(offset)
      and offset.east == spot.east_of(@center)
      and offset.north == spot.north_of(@center)
  }
}

pub spec fn Zone.is_close(self, spot: Spot) -> Bool {
  any ground: Offset { @fits(ground) and spot.is_close_to(@center, ground) }
}

// Whether each edge has a spot that's close to every zone.
pub spec fn hugs(area: Area, zones: [Zone]) -> Bool {
  every edge: Edge {
    any spot: Spot { area.has_on(edge, spot) and are_all_close(zones, spot) }
  }
}

// Whether some spot is close to every zone.
pub spec fn agree(zones: [Zone]) -> Bool {
  any spot: Spot { are_all_close(zones, spot) }
}

pub spec fn are_all_close(zones: [Zone], spot: Spot) -> Bool {
  every zone in zones { zone.is_close(spot) }
}

// Returns a box with all of the zone, which may be far from tight.
pub fn Zone.area(self) -> Area {
  claim every point: Point {
    if @fits(areas.offset_between(@center, point)) { result.contains(point) }
  }

  areas.square(@center, @ring.high + leeway)
}

// Whether some of the area is in every zone. It takes a check for each box that it looks at, and
// looks at far fewer than `tighten` does.
pub fn meet_in(area: Area, zones: [Zone], edit checks_left: Int) -> Bool {
  claim every point: Point {
    if area.contains(point) and all_have(zones, point) { result }
  } by {
    point_is_a_spot(area, zones, point)
  }

  claim if result { agree(zones) }

  has_shared_cell(area, zones, edit checks_left)
}

// allow(deep-input): each level halves the box, which takes under 50 levels.
fn has_shared_cell(box: Area, zones: [Zone], edit checks_left: Int) -> Bool {
  decreases (box.north - box.south) + (box.east - box.west)
  claim every spot: Spot {
    if is_shared_spot(spot, box, zones) { result }
  }

  claim if result { agree(zones) }

  checks_left -= 1
  match look_at(box, zones) {
    :nothing_shared => false
    :shared_cell => true
    :too_large_to_tell => {
      (one, other) = halves(box, :south)
      has_shared_cell(one, zones, edit checks_left)
        or has_shared_cell(other, zones, edit checks_left)
    }
  }
}

// Returns a tight box around the part of `area` that's in every zone, or none if no part is. It
// takes a step for each box that it looks at.
pub fn tighten(area: Area, zones: [Zone], edit steps_left: Int) -> Area? {
  claim every point: Point {
    if area.contains(point) and all_have(zones, point) {
      result is some(part) and part.contains(point)
    }
  } by {
    point_is_a_spot(area, zones, point)
    prove result is some(part) and part.has_spot(area.spot_of(point))
  }

  claim if result is some(part) { part.is_inside(area) and hugs(part, zones) }

  var hull: Area? = none
  for at, edge in Edge.all {
    invariant is_hull_in(hull, area, zones)
    invariant every done: Edge {
      if Int(done) < at { reaches(hull, done, area, zones) }
    }

    hull = try push_out(hull, edge, area, zones, edit steps_left)
  }

  hull
}

// Whether the hull has every point of the box that's in all the zones, as far as that edge goes.
spec fn reaches(hull: Area?, edge: Edge, box: Area, zones: [Zone]) -> Bool {
  every spot: Spot {
    if is_shared_spot(spot, box, zones) {
      hull is some(area) and spot.reach(edge) <= area.reach(edge)
    }
  }
}

// `hull` is the box around the cells that have been found to meet every zone. This adds any from
// `box` that move one of its edges out. By looking outermost first, it can skip most of them.
// allow(deep-input): each level halves the box, which takes under 50 levels.
fn push_out(hull: Area?, edge: Edge, box: Area, zones: [Zone], edit steps_left: Int) -> Area? {
  decreases (box.north - box.south) + (box.east - box.west)
  claim every whole: Area {
    if box.is_inside(whole) and is_hull_in(hull, whole, zones) {
      is_hull_in(result, whole, zones)
        and reaches(result, edge, box, zones)
        and if hull is some(before) { result is some(after) and before.is_inside(after) }
    }
  }

  if hull is some(so_far) and box.reach(edge) <= so_far.reach(edge) { return hull }
  steps_left -= 1
  match look_at(box, zones) {
    :nothing_shared => hull
    :shared_cell => if hull is some(so_far) { so_far.joined(box) } else { box }
    :too_large_to_tell => {
      (outer, inner) = halves(box, edge)
      pushed = push_out(hull, edge, outer, zones, edit steps_left)
      push_out(pushed, edge, inner, zones, edit steps_left)
    }
  }
}

spec fn is_hull_in(hull: Area?, whole: Area, zones: [Zone]) -> Bool {
  if hull is some(area) { area.is_inside(whole) and hugs(area, zones) }
}

// ## Looking at one box, for both of those searches

spec fn is_shared_spot(spot: Spot, box: Area, zones: [Zone]) -> Bool {
  box.has_spot(spot) and every zone in zones { zone.has_spot(spot) }
}

// The searches' claims are about spots, and their callers' are about points.
proof fn point_is_a_spot(area: Area, zones: [Zone], point: Point) {
  spec spot = area.spot_of(point)
  claim if area.contains(point) { area.has_spot(spot) and spot.is_at(point) }
  claim every zone in zones {
    if areas.offset_between(zone.center, point) returns offset {
      if spot.is_at(point) and zone.fits(offset) { zone.has_spot(spot) }
    }
  } by {
    // A point and its spot are the same distance from any center.
    if spot.is_at(point) { spot.has_offsets_of(point, zone.center) }
  }
}

type Finding = nothing_shared | shared_cell | too_large_to_tell

fn look_at(box: Area, zones: [Zone]) -> Finding {
  claim every spot: Spot {
    if is_shared_spot(spot, box, zones) { result is not :nothing_shared }
  }

  claim if result is :shared_cell { agree(zones) and hugs(box, zones) }
  claim if result is :too_large_to_tell { not is_cell(box) }

  if not zones.all(zone => zone.may_meet(box)) { return :nothing_shared }
  if not is_cell(box) { return :too_large_to_tell }
  if not zones.all(zone => zone.meets(box)) { return :nothing_shared }
  prove are_all_close(zones, Spot { latitude: box.south, longitude: box.west })
  prove are_all_close(zones, Spot { latitude: box.north, longitude: box.east })
  :shared_cell
}

fn is_cell(box: Area) -> Bool {
  box.north - box.south <= cell_size and box.east - box.west <= cell_size
}

// If only one half has that edge, it comes first. Boxes are cut into strips along the edge, since
// squares would have it creep out a cell at a time, in up to 15 times the steps.
fn halves(box: Area, edge: Edge) -> (Area, Area) {
  require not is_cell(box)
  claim result.0.is_inside(box) and result.1.is_inside(box)
  claim every spot: Spot {
    if box.has_spot(spot) { result.0.has_spot(spot) or result.1.has_spot(spot) }
  }

  (height, width) = (box.north - box.south, box.east - box.west)
  is_tall = if edge is :south | :north { 8 * height > width } else { height > 8 * width }
  (one, other) = if width <= cell_size or (is_tall and height > cell_size) {
    middle = box.south + height / 2
    (Area { ..box, north: middle }, Area { ..box, south: middle + 1 })
  } else {
    middle = box.west + width / 2
    (Area { ..box, east: middle }, Area { ..box, west: middle + 1 })
  }

  if one.reach(edge) >= other.reach(edge) { (one, other) } else { (other, one) }
}

// Returns how far east, and how far north, of the center the box and its leeway reach.
fn Zone.spans_of(self, box: Area) -> (Span, Span) {
  claim every spot: Spot {
    if box.has_spot(spot) and @has_spot(spot) {
      result.0.has(spot.east_of(@center)) and result.1.has(spot.north_of(@center))
    }
  }

  claim every spot: Spot, ground: Offset {
    if is_cell(box)
        and box.has_spot(spot)
        and @fits(ground)
        and result.0.has(ground.east)
        and result.1.has(ground.north) {
      spot.is_close_to(@center, ground)
    }
  } by {
    prove (spot.east_of(@center) - ground.east).abs() <= 30
    prove (spot.north_of(@center) - ground.north).abs() <= 30
  }

  (east, north) = box.offsets_from(@center)
  (east.widened(leeway), north.widened(leeway))
}

fn Zone.may_meet(self, box: Area) -> Bool {
  claim every spot: Spot {
    if box.has_spot(spot) and @has_spot(spot) { result }
  }

  (east, north) = @spans_of(box)
  @may_fit(east, north)
}

// A cell may pass each limit at a different place, so this looks for one place that passes all.
fn Zone.meets(self, cell: Area) -> Bool {
  claim every spot: Spot {
    if cell.has_spot(spot) and @has_spot(spot) { result }
  }

  claim every spot: Spot {
    if result and is_cell(cell) and cell.has_spot(spot) { @is_close(spot) }
  }

  (east, north) = @spans_of(cell)
  for x in east.low..east.high + 1 {
    invariant every offset: Offset {
      if east.low <= offset.east < x and north.has(offset.north) { not @fits(offset) }
    }

    column = Span { low: x, high: x }
    if not @may_fit(column, north) { continue }
    for y in north.low..north.high + 1 {
      invariant every offset: Offset {
        if offset.east == x and north.low <= offset.north < y { not @fits(offset) }
      }

      if @may_fit(column, Span { low: y, high: y }) { return true }
    }
  }

  false
}

// Whether each of the zone's limits is met by some offset in these spans.
fn Zone.may_fit(self, east: Span, north: Span) -> Bool {
  claim every offset: Offset {
    if east.has(offset.east) and north.has(offset.north) and @fits(offset) { result }
  } by {
    east.bounds_square(offset.east)
    north.bounds_square(offset.north)
  }

  claim if result and east.low == east.high and north.low == north.high {
    @fits(Offset { east: east.low, north: north.low })
  }

  if east.nearest().pow(2) + north.nearest().pow(2) > @ring.high.pow(2) { return false }
  if east.furthest().pow(2) + north.furthest().pow(2) < @ring.low.pow(2) { return false }
  direction = @direction else return true

  // A slice has a straight limit on each hand, where it's twice as far ahead as to that side.
  (x, y) = (direction.eastward, direction.northward)
  east.most_times(x - 2 * y) + north.most_times(y + 2 * x) >= 0
    and east.most_times(x + 2 * y) + north.most_times(y - 2 * x) >= 0
}
