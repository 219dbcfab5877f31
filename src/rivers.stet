// Which side of a river a point is on. A point is on the north side if the river is due south of
// it, and likewise for the others. That stays true around bends, and needs no knowledge of the
// flow.
//
// Reading a side back takes two questions. `part_in_reach` says whether it fits an area, going only
// by ground within 5 km of the river. If it does, `part_at_any_distance` says what it leaves.
part proofs/rivers

import ./areas { Area, Offset }
import ./courses { Share, step_between }
import ./points { Point }
import ./refusal { Refusal }

const max_points = 1_000

// These are in meters.
const max_length = 100_000
const max_piece_length = 20
const side_reach = 5_000         // a side only fits an area that's this near its river
const max_side_distance = 1_000  // a river that's further away isn't mentioned
const min_side_distance = 10     // a nearer point may be on a bridge, or on either side

// `side_reach` is never more than this, in millionths of a degree. It comes closest when it's
// measured east or west near a pole, where a degree is only 9 km wide.
const max_reach_angle = 600_000

pub table Side | eastward: Int | northward: Int {
  north        | 0             | 1
  east         | 1             | 0
  south        | 0             | -1
  west         | -1            | 0
}

pub table Side.opposite(self) -> Side {
  :north => :south
  :east  => :west
  :south => :north
  :west  => :east
}

// `vicinity` has all that's within `side_reach`, so that a far river costs nothing to rule out.
pub data River { course: List<Point>, vicinity: Area } where course.size >= 2

// Where a straight walk along a compass line would meet a river. `is_clear` is false if the side
// isn't worth stating, since the point is on the river, or the river runs nearly along that line.
pub data Sighting { side: Side, meters: Int, is_clear: Bool }

// A short length of a river. `run` is the whole straight line that it's part of.
data Piece { start: Point, end: Point, run: Offset }

spec fn is_near_a_corner(course: [Point], point: Point) -> Bool {
  any corner in course {
    offset = areas.offset_between(corner, point)
    offset.east.abs() <= 5_000 and offset.north.abs() <= 5_000
  }
}

pub fn River.new(course: [Point]) -> River fails Refusal {
  claim if succeeds { result.course == course }

  // It goes somewhere. That's no rule of the type, since a saved river may not.
  claim if succeeds {
    any i in 1..course.size { course[i - 1] != course[i] }
  }

  claim every point: Point {
    if succeeds and is_near_a_corner(course, point) { result.vicinity.contains(point) }
  }

  if not (2 <= course.size <= max_points) { fail :bad_river }
  if (every i in 1..course.size { course[i - 1] == course[i] }) { fail :bad_river }
  var vicinity = areas.square(course[0], side_reach), length = 0
  for i in 1..course.size {
    invariant every point: Point {
      if is_near_a_corner(course[..i], point) { vicinity.contains(point) }
    }

    length += areas.offset_between(course[i - 1], course[i]).length()
    if length > max_length { fail :bad_river }
    vicinity = vicinity.joined(areas.square(course[i], side_reach))
  }

  River { course, vicinity }
}

fn River.pieces(self) -> List<Piece> {
  claim every spot: Point {
    if courses.is_on(@course, spot) { covers(result, spot) }
  }

  claim every side: Side, spot: Point {
    if is_on_crossing(@course, side, spot) { covers_across(result, side, spot) }
  }

  claim every piece in result {
    courses.has_stretch(@course, piece.start, piece.end) and piece.is_short()
  }

  claim every piece in result { piece.has_run_of(@course) }

  var pieces = List<Piece>()
  for i in 1..@course.size {
    invariant every side: Side, spot: Point {
      if is_on_crossing(@course[..i], side, spot) { covers_across(pieces, side, spot) }
    }

    invariant every piece in pieces { piece.has_run_of(@course) }

    (from, to) = (@course[i - 1], @course[i])
    run = areas.offset_between(from, to)
    count = run.length() / max_piece_length + 1
    for step in 0..count {
      invariant every piece in pieces {
        courses.has_stretch(@course, piece.start, piece.end) and piece.is_short()
      }

      invariant every piece in pieces { piece.has_run_of(@course) }
      invariant every side: Side, spot: Point {
        if is_on_crossing(@course[..i], side, spot) { covers_across(pieces, side, spot) }
      }

      invariant every share: Share, spot: Point {
        if step > 0
            and courses.is_at(from, to, share, spot)
            and share.is_at_most(Share { part: step, whole: count }) {
          any piece in pieces {
            piece.run == run and courses.is_in_box(piece.start, piece.end, spot)
          }
        }
      }

      piece = Piece {
        start: from.toward(to, step, count),
        end: from.toward(to, step + 1, count),
        run,
      }

      spec first = Share { part: step, whole: count }
      spec last = Share { part: step + 1, whole: count }
      proof courses.box_has_line(from, to, first, last, piece.start, piece.end)
      prove courses.has_stretch(@course, piece.start, piece.end)
      prove courses.has_stretch(@course[i - 1..i + 1], piece.start, piece.end)
      prove piece.has_run_of(@course)
      proof courses.steps_are_even(step_between(from, to).east, step, count, 2_250)
      proof courses.steps_are_even(step_between(from, to).north, step, count, 2_250)
      pieces.push(piece)
    }
  }

  pieces
}

// Returns `side_reach` in millionths of a degree, as it is where the river starts.
fn River.depth(self) -> Depth {
  claim 44_000 <= result.latitude <= max_reach_angle
  claim 44_000 <= result.longitude <= max_reach_angle
  claim every point: Point {
    step = step_between(@course[0], point)
    offset = areas.offset_between(@course[0], point)
    (if step.north == result.latitude { (offset.north - 5_000).abs() <= 1 })
      and (if step.east == result.longitude { (offset.east - 5_000).abs() <= 1 })
  }

  square = areas.square(@course[0], side_reach)
  Depth { latitude: (square.north - square.south) / 2, longitude: (square.east - square.west) / 2 }
}

// How far a strip goes from the river, in millionths of a degree.
data Depth { latitude: Int, longitude: Int }

// No part of a river is this far from an area that's near it, even by a pole.
const any_depth = Depth { latitude: 45 * points.degree, longitude: 45 * points.degree }

// Returns the narrow strip of ground that's on one side of a box.
fn strip(box: Area, side: Side, depth: Depth) -> Area {
  match side {
    :north => Area { ..box, north: box.north + depth.latitude }
    :east => Area { ..box, east: box.east + depth.longitude }
    :south => Area { ..box, south: box.south - depth.latitude }
    :west => Area { ..box, west: box.west - depth.longitude }
  }
}

fn Piece.strip(self, side: Side, depth: Depth) -> Area {
  claim every spot: Point, point: Point {
    if courses.is_in_box(@start, @end, spot) and side.leads(spot, point, depth) {
      result.contains(point)
    }
  }

  claim every point: Point {
    if @is_short() and 0 <= side.depth(depth) <= max_reach_angle and result.contains(point) {
      @faces(side, point, depth)
    }
  }

  strip(areas.between(@start, @end), side, depth)
}

// Whether a straight walk from the point, back along that side's compass line, meets the river as
// it's drawn. It may go an eighth of the way around the earth.
pub spec fn River.has_on_side_at_any_distance(self, side: Side, point: Point) -> Bool {
  any spot: Point {
    courses.is_on(@course, spot)
      and side.leads(spot, point, Depth { latitude: 45_000_000, longitude: 45_000_000 })
  }
}

// Whether that walk meets the river within `side_reach`, at a line of the drawing that isn't nearly
// along the walk.
//
// The last condition follows from the one before it, so it changes nothing. It's there for the
// proof of `part_at_any_distance`, which needs to know that the reach is less than `any_depth`.
// That function never calls `depth`, so the prover won't use what `depth` claims.
pub spec fn River.has_clearly_on_side(self, side: Side, point: Point) -> Bool {
  @vicinity.contains(point) and any spot: Point {
    is_on_crossing(@course, side, spot)
      and side.leads(spot, point, @depth())
      and side.gap(spot, point) <= max_reach_angle
  }
}

spec fn is_on_crossing(course: [Point], side: Side, spot: Point) -> Bool {
  any i in 1..course.size {
    courses.is_on_line(course[i - 1], course[i], spot)
      and side.is_crossed_by(areas.offset_between(course[i - 1], course[i]))
  }
}

// Whether a run is over 26.5 degrees from this side's compass line. The tangent of that is a half.
spec fn Side.is_crossed_by(self, run: Offset) -> Bool {
  (east, north) = (run.east.abs(), run.north.abs())
  if self is :north | :south { 2 * east > north } else { 2 * north > east }
}

// Whether the point is due north of the spot, or east, south or west, and within that depth of it.
spec fn Side.leads(self, spot: Point, point: Point, depth: Depth) -> Bool {
  is_in_line = if self is :north | :south {
    spot.longitude == point.longitude
  } else {
    spot.latitude == point.latitude
  }

  is_in_line and 0 <= @gap(spot, point) <= @depth(depth)
}

// How far the point is from the spot toward this side, in millionths of a degree.
spec fn Side.gap(self, spot: Point, point: Point) -> Int {
  step = step_between(spot, point)
  match self {
    :north => step.north
    :east => step.east
    :south => -step.north
    :west => -step.east
  }
}

spec fn Side.depth(self, depth: Depth) -> Int {
  if self is :north | :south { depth.latitude } else { depth.longitude }
}

// Returns the nearest sighting of the river from a point, if there's one near enough to mention.
pub fn River.sighting_from(self, point: Point) -> Sighting? {
  claim if result is some(sighting) and sighting.is_clear {
    @has_clearly_on_side(sighting.side, point)
  }

  if not @vicinity.contains(point) { return none }

  // No sighting is as far as half of a side's depth. That leaves room for its piece's length.
  full = @depth()
  depth = Depth { latitude: full.latitude / 2, longitude: full.longitude / 2 }
  var nearest: Sighting? = none
  for piece in @pieces() {
    for side in Side.all {
      if not piece.strip(side, depth).contains(point) { continue }
      sighting = piece.sighting(side, point)
      prove if sighting.is_clear { @has_clearly_on_side(side, point) } by {
        walk_meets_crossing(@course, piece, side, point, depth, full)
      }

      if sighting.meters <= (nearest?.meters else max_side_distance) { nearest = sighting }
    }
  }

  // A river may pass nearer than it is along any compass line.
  sighting = try nearest
  is_clear = sighting.is_clear and not areas.is_near_line(point, @course, min_side_distance)
  Sighting { ..sighting, is_clear }
}

fn Piece.sighting(self, side: Side, point: Point) -> Sighting {
  claim result.side == side
  claim if result.is_clear { side.is_crossed_by(@run) }
  claim if result.is_clear { side.gap(@start, point) > 0 and side.gap(@end, point) > 0 }

  meters = min(
    side.ahead(areas.offset_between(@start, point)),
    side.ahead(areas.offset_between(@end, point)),
  )
  Sighting { side, meters, is_clear: @runs_across(side) and meters > 0 }
}

// A river that runs nearly along a side's compass line has no such side.
fn Piece.runs_across(self, side: Side) -> Bool {
  claim result == side.is_crossed_by(@run)

  2 * side.sideways(@run).abs() > side.ahead(@run).abs()
}

fn Side.ahead(self, offset: Offset) -> Int { offset.east * @eastward + offset.north * @northward }

fn Side.sideways(self, offset: Offset) -> Int {
  offset.east * @northward - offset.north * @eastward
}

// Whether the spot is in line with the area, for someone who faces this side.
spec fn Side.is_in_line(self, spot: Point, area: Area, margin: Int) -> Bool {
  if self is :east | :west {
    return area.south - margin <= spot.latitude <= area.north + margin
  }

  -margin <= courses.short_way(spot.longitude - area.west) <= area.east - area.west + margin
}

// Whether all of the box is on this side of the spot.
spec fn Side.has_box(self, spot: Point, box: Area) -> Bool {
  match self {
    :north => box.south >= spot.latitude
    :east => courses.short_way(box.west - spot.longitude) >= 0
    :south => box.north <= spot.latitude
    :west => courses.short_way(spot.longitude - box.east) >= 0
  }
}

// Whether `part` reaches no further to the wrong side than the river does as it passes the area.
spec fn River.is_behind(self, part: Area, area: Area, side: Side) -> Bool {
  any spot: Point {
    courses.is_on(@course, spot)
      and side.is_in_line(spot, area, max_piece_span)
      and side.has_box(spot, part)
  }
}

// Whether `part` is cut off at the river, or else the drawing stops in line with the area.
pub spec fn River.cuts_off(self, part: Area, area: Area, side: Side) -> Bool {
  side.is_in_line(@course[0], area, margin: 0)
    or side.is_in_line(@course[@course.size - 1], area, margin: 0)
    or @is_behind(part, area, side)
}

// Returns the part of `area` that's on a side, out to `side_reach`. With none, it doesn't fit.
pub fn River.part_in_reach(self, area: Area, side: Side) -> Area? {
  claim every point: Point {
    if area.contains(point) and @has_clearly_on_side(side, point) {
      result is some(part) and part.contains(point)
    }
  }

  if area.overlap(@vicinity) is none { return none }
  @part_on(area, side, @depth())
}

// Returns the part of `area` that's on a side, however far from the river.
pub fn River.part_at_any_distance(self, area: Area, side: Side) -> Area? {
  claim every point: Point {
    if area.contains(point) and @has_clearly_on_side(side, point) {
      result is some(part) and part.contains(point)
    }
  }

  claim every point: Point {
    if result is some(part) and area.contains(point) and @has_on_side_at_any_distance(side, point) {
      part.contains(point)
    }
  }

  claim if result is some(part) { part.is_inside(area) and @cuts_off(part, area, side) }

  @part_on(area, side, any_depth)
}

// Returns a box around the part of `area` that's on one side of the river, out to some depth.
// Returns none if no part is, or if all of the river that puts it there runs nearly along that
// compass line.
fn River.part_on(self, area: Area, side: Side, depth: Depth) -> Area? {
  claim every spot: Point, point: Point {
    if is_on_crossing(@course, side, spot)
        and side.leads(spot, point, depth)
        and area.contains(point) {
      result is some(part) and part.contains(point)
    }
  }

  claim every spot: Point, point: Point {
    if result is some(part)
        and courses.is_on(@course, spot)
        and side.leads(spot, point, depth)
        and area.contains(point) {
      part.contains(point)
    }
  }

  claim if result is some(part) { part.is_inside(area) and @cuts_off(part, area, side) }

  if @stops_in_line_with(area, side, depth) { return area }
  var hull: Area? = none, runs_across = false
  pieces = @pieces()
  for at, piece in pieces {
    invariant every spot: Point, point: Point {
      if covers(pieces[..at], spot) and side.leads(spot, point, depth) and area.contains(point) {
        hull is some(so_far) and so_far.contains(point)
      }
    }

    invariant every spot: Point, point: Point {
      if covers_across(pieces[..at], side, spot)
          and side.leads(spot, point, depth)
          and area.contains(point) {
        runs_across
      }
    }

    invariant if hull is some(so_far) { so_far.is_inside(area) and @is_behind(so_far, area, side) }

    part = area.overlap(piece.strip(side, depth)) else continue
    proof courses.stretch_crosses_box(@course, piece.start, piece.end, piece.start)
    prove side.is_in_line(piece.start, area, max_piece_span)
        and side.is_in_line(piece.end, area, max_piece_span) by {
      cases side
    }

    prove side.has_box(piece.start, part) or side.has_box(piece.end, part) by { cases side }
    prove @is_behind(part, area, side)
    hull = if hull is some(earlier) { earlier.joined(part) } else { part }
    if piece.runs_across(side) { runs_across = true }
  }

  if runs_across { hull } else { none }
}

// The real river goes on where its drawing stops, so there it can't rule out any of an area.
fn River.stops_in_line_with(self, area: Area, side: Side, depth: Depth) -> Bool {
  claim if result {
    side.is_in_line(@course[0], area, 0) or side.is_in_line(@course[@course.size - 1], area, 0)
  }

  [@course[0], @course[@course.size - 1]].any(end => {
    area.overlap(strip(areas.between(end, end), side, depth)) is not none
  })
}

// Whether any of the area is within `side_reach` of the river, in any direction. It tries spots up
// to 200 m apart, which from so far away adds about a meter.
pub fn River.passes_by(self, area: Area) -> Bool {
  if area.overlap(@vicinity) is none { return false }
  for i in 1..@course.size {
    (from, to) = (@course[i - 1], @course[i])
    count = areas.offset_between(from, to).length() / 200 + 1
    for step in 0..=count {
      (east, north) = area.offsets_from(from.toward(to, step, count))
      if east.nearest().pow(2) + north.nearest().pow(2) <= side_reach.pow(2) { return true }
    }
  }

  false
}
