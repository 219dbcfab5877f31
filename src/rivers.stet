// Which side of a river a point is on. A point is on the north side if the river is due south of
// it, and likewise for the others. That stays true around bends, and needs no knowledge of the
// flow.
import ./areas { Area, Offset }
import ./points { Point }
import ./refusal { Refusal }

const max_points = 1_000

// These are in meters.
const max_length = 100_000
const max_piece_length = 20
const side_depth = 5_000         // how far a side extends from its river
const max_side_distance = 1_000  // a river that's further away isn't mentioned
const min_side_distance = 10     // a nearer point may be on a bridge, or on either side

pub table Side | eastward: Int | northward: Int {
  north        | 0             | 1
  east         | 1             | 0
  south        | 0             | -1
  west         | -1            | 0
}

// `vicinity` has the river and all of its sides, so that a far one costs nothing to rule out.
pub data River { course: List<Point>, vicinity: Area } where course.size >= 2

// Where a straight walk along a compass line would meet a river. `is_clear` is false if the side
// isn't worth stating, since the point is on the river, or the river runs nearly along that line.
pub data Sighting { side: Side, meters: Int, is_clear: Bool }

// A short length of a river. `run` is the whole straight line that it's part of.
data Piece { start: Point, end: Point, run: Offset }

pub fn River.new(course: [Point]) -> River fails Refusal {
  if not (2 <= course.size <= max_points) { fail :bad_river }
  var vicinity = areas.square(course[0], side_depth), length = 0
  for i in 1..course.size {
    length += areas.offset_between(course[i - 1], course[i]).length()
    if length > max_length { fail :bad_river }
    vicinity = vicinity.joined(areas.square(course[i], side_depth))
  }

  River { course, vicinity }
}

fn River.pieces(self) -> List<Piece> {
  var pieces = List<Piece>()
  for i in 1..@course.size {
    (from, to) = (@course[i - 1], @course[i])
    run = areas.offset_between(from, to)
    count = run.length() / max_piece_length + 1
    for step in 0..count {
      pieces.push(Piece {
        start: from.toward(to, step, count),
        end: from.toward(to, step + 1, count),
        run,
      })
    }
  }

  pieces
}

// Returns `side_depth` in millionths of a degree, as it is where the river starts.
fn River.depth(self) -> Depth {
  square = areas.square(@course[0], side_depth)
  Depth { latitude: (square.north - square.south) / 2, longitude: (square.east - square.west) / 2 }
}

data Depth { latitude: Int, longitude: Int }

// Returns the narrow strip of ground that's on one side of a box.
fn strip(box: Area, side: Side, depth: Depth) -> Area {
  match side {
    :north => Area { ..box, north: box.north + depth.latitude }
    :east => Area { ..box, east: box.east + depth.longitude }
    :south => Area { ..box, south: box.south - depth.latitude }
    :west => Area { ..box, west: box.west - depth.longitude }
  }
}

fn Piece.strip(self, side: Side, depth: Depth) -> Area {
  strip(areas.between(@start, @end), side, depth)
}

pub spec fn River.has_on_side(self, side: Side, point: Point) -> Bool {
  @vicinity.contains(point)
    and any piece in @pieces() { piece.strip(side, @depth()).contains(point) }
}

// Returns the nearest sighting of the river from a point, if there's one near enough to mention.
pub fn River.sighting_from(self, point: Point) -> Sighting? {
  claim if result is some(sighting) { @has_on_side(sighting.side, point) }

  if not @vicinity.contains(point) { return none }
  depth = @depth()
  var nearest: Sighting? = none
  for piece in @pieces() {
    for side in Side.all {
      if not piece.strip(side, depth).contains(point) { continue }
      sighting = piece.sighting(side, point)
      if sighting.meters <= (nearest?.meters else max_side_distance) { nearest = sighting }
    }
  }

  nearest
}

fn Piece.sighting(self, side: Side, point: Point) -> Sighting {
  meters = min(
    side.ahead(areas.offset_between(@start, point)),
    side.ahead(areas.offset_between(@end, point)),
  )
  runs_across = 2 * side.sideways(@run).abs() > side.ahead(@run).abs()
  Sighting { side, meters, is_clear: runs_across and meters >= min_side_distance }
}

fn Side.ahead(self, offset: Offset) -> Int { offset.east * @eastward + offset.north * @northward }

fn Side.sideways(self, offset: Offset) -> Int {
  offset.east * @northward - offset.north * @eastward
}

// Returns a box around the part of `area` that's on one side of the river.
pub fn River.narrow(self, area: Area, side: Side) -> Area? {
  claim every point: Point {
    if area.contains(point) and @has_on_side(side, point) {
      result is some(part) and part.contains(point)
    }
  }

  claim if result is some(part) { part.is_inside(area) }

  if area.overlap(@vicinity) is none { return none }
  depth = @depth()
  if @stops_in_line_with(area, side, depth) { return area }
  var hull: Area? = none
  for piece in @pieces() {
    part = area.overlap(piece.strip(side, depth)) else continue
    hull = if hull is some(earlier) { earlier.joined(part) } else { part }
  }

  hull
}

// The real river goes on where its drawing stops, so there it can't rule out any of an area.
fn River.stops_in_line_with(self, area: Area, side: Side, depth: Depth) -> Bool {
  [@course[0], @course[@course.size - 1]].any(end => {
    area.overlap(strip(areas.between(end, end), side, depth)) is not none
  })
}
