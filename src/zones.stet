// The ground that a clue about landmarks allows, and a tight box around what several of them share.
// Two rings may cross in two small patches, though the boxes around them hardly differ.
import ./areas { Area, Edge, Offset, Span, Spot }
import ./bearings { Direction }
import ./points { Point }

// In meters along each axis. It covers the rounding of offsets, and the curve of the earth.
const leeway = 10

// In millionths of a degree, so a cell is at most 7 m each way.
const cell_size = 64

// A ring around a point, or the slice of it that lies in one direction.
pub data Zone { center: Point, ring: Span, direction: Direction? = none }
  where 0 <= ring.low <= ring.high <= 20_000

pub spec fn Zone.fits(self, offset: Offset) -> Bool {
  bearings.is_in_ring(offset, @ring.low, @ring.high)
    and if @direction is some(direction) { direction.fits(offset) }
}

pub spec fn all_have(zones: [Zone], point: Point) -> Bool {
  every zone in zones { zone.fits(areas.offset_between(zone.center, point)) }
}

pub spec fn Zone.is_close(self, spot: Spot) -> Bool {
  any ground: Offset {
    @fits(ground) and ground.is_close_to(areas.offset_to(@center, spot))
  }
}

pub spec fn are_all_close(zones: [Zone], spot: Spot) -> Bool {
  every zone in zones { zone.is_close(spot) }
}

// Returns a box with all of the zone, which may be far from tight.
pub fn Zone.area(self) -> Area {
  claim every point: Point {
    if @fits(areas.offset_between(@center, point)) { result.contains(point) }
  }

  areas.square(@center, @ring.high + leeway)
}

// Returns a tight box around the part of `area` that's in every zone, or none if no part is. It
// takes a step for each box that it looks at.
pub fn tighten(area: Area, zones: [Zone], edit steps_left: Int) -> Area? {
  claim every point: Point {
    if area.contains(point) and all_have(zones, point) {
      result is some(part) and part.contains(point)
    }
  }

  claim if result is some(part) {
    part.is_inside(area) and part.has_on_each_edge(spot => are_all_close(zones, spot))
  }

  var hull: Area? = none
  for edge in Edge.all {
    hull = try push_out(hull, edge, area, zones, edit steps_left)
  }

  hull
}

// `hull` is the box around the cells that have been found to meet every zone. This adds any from
// `box` that move one of its edges out. By looking outermost first, it can skip most of them.
fn push_out(hull: Area?, edge: Edge, box: Area, zones: [Zone], edit steps_left: Int) -> Area? {
  decreases (box.north - box.south) + (box.east - box.west)

  if hull is some(so_far) and box.reach(edge) <= so_far.reach(edge) { return hull }
  steps_left -= 1
  if not zones.all(zone => zone.may_meet(box)) { return hull }
  if is_cell(box) {
    if not zones.all(zone => zone.meets(box)) { return hull }
    return if hull is some(so_far) { so_far.joined(box) } else { box }
  }

  (outer, inner) = halves(box, edge)
  pushed = push_out(hull, edge, outer, zones, edit steps_left)
  push_out(pushed, edge, inner, zones, edit steps_left)
}

fn is_cell(box: Area) -> Bool {
  box.north - box.south <= cell_size and box.east - box.west <= cell_size
}

// If only one half has that edge, it comes first. Boxes are cut into strips along the edge, since
// squares would have it creep out a cell at a time, in up to 15 times the steps.
fn halves(box: Area, edge: Edge) -> (Area, Area) {
  require not is_cell(box)

  (height, width) = (box.north - box.south, box.east - box.west)
  is_tall = if edge is :south | :north { 8 * height > width } else { height > 8 * width }
  (one, other) = if width <= cell_size or (is_tall and height > cell_size) {
    middle = box.south + height / 2
    (Area { ..box, north: middle }, Area { ..box, south: middle + 1 })
  } else {
    middle = box.west + width / 2
    (Area { ..box, east: middle }, Area { ..box, west: middle + 1 })
  }

  if one.reach(edge) >= other.reach(edge) { (one, other) } else { (other, one) }
}

// Returns how far east, and how far north, of the center the box and its leeway reach.
fn Zone.spans_of(self, box: Area) -> (Span, Span) {
  (east, north) = box.offsets_from(@center)
  (east.widened(leeway), north.widened(leeway))
}

fn Zone.may_meet(self, box: Area) -> Bool {
  (east, north) = @spans_of(box)
  @may_fit(east, north)
}

// A cell may pass each limit at a different place, so this looks for one place that passes all.
fn Zone.meets(self, cell: Area) -> Bool {
  (east, north) = @spans_of(cell)
  for x in east.low..=east.high {
    column = Span { low: x, high: x }
    if not @may_fit(column, north) { continue }
    for y in north.low..=north.high {
      if @may_fit(column, Span { low: y, high: y }) { return true }
    }
  }

  false
}

// Whether each of the zone's limits is met by some offset in these spans.
fn Zone.may_fit(self, east: Span, north: Span) -> Bool {
  if east.nearest().pow(2) + north.nearest().pow(2) > @ring.high.pow(2) { return false }
  if east.furthest().pow(2) + north.furthest().pow(2) < @ring.low.pow(2) { return false }
  direction = @direction else return true

  // A slice has a straight limit on each hand, where it's twice as far ahead as to that side.
  (x, y) = (direction.eastward, direction.northward)
  east.most_times(x - 2 * y) + north.most_times(y + 2 * x) >= 0
    and east.most_times(x + 2 * y) + north.most_times(y - 2 * x) >= 0
}
