// What the proofs in rivers.stet need to say about the pieces of a river.
part of rivers

// In millionths of a degree, of which 20 m can take over 2,200 near a pole.
const max_piece_span = 2_300

spec fn Piece.is_short(self) -> Bool {
  step = step_between(@start, @end)
  step.east.abs() <= max_piece_span and step.north.abs() <= max_piece_span
}

spec fn covers(pieces: [Piece], spot: Point) -> Bool {
  any piece in pieces { courses.is_in_box(piece.start, piece.end, spot) }
}

spec fn covers_across(pieces: [Piece], side: Side, spot: Point) -> Bool {
  any piece in pieces {
    side.is_crossed_by(piece.run) and courses.is_in_box(piece.start, piece.end, spot)
  }
}

// Whether the piece is part of one of the course's lines, and has that line's run.
spec fn Piece.has_run_of(self, course: [Point]) -> Bool {
  any i in 1..course.size {
    @run == areas.offset_between(course[i - 1], course[i])
      and courses.has_stretch(course[i - 1..i + 1], @start, @end)
  }
}

// Whether the point is in line with the piece, and not much further from it than the depth.
spec fn Piece.faces(self, side: Side, point: Point, depth: Depth) -> Bool {
  is_in_line = if side is :north | :south {
    courses.is_between(step_between(@start, point).east, 0, step_between(@start, @end).east)
  } else {
    courses.is_between(point.latitude, @start.latitude, @end.latitude)
  }

  is_in_line and side.gap(@start, point).abs() <= side.depth(depth) + max_piece_span
}

proof fn walk_meets_piece(
  course: [Point],
  piece: Piece,
  side: Side,
  point: Point,
  depth: Depth,
  full: Depth,
) {
  require courses.has_stretch(course, piece.start, piece.end), piece.is_short()
  require piece.faces(side, point, depth),
    side.depth(depth) + 2 * max_piece_span <= side.depth(full) <= max_reach_angle
  require side.gap(piece.start, point) > 0, side.gap(piece.end, point) > 0

  claim any spot: Point {
    courses.is_on(course, spot) and side.leads(spot, point, full)
  }

  courses.stretch_crosses_box(course, piece.start, piece.end, point)
  prove every spot: Point {
    if courses.is_in_box(piece.start, piece.end, spot) {
      0 < side.gap(spot, point) <= side.depth(full)
    }
  }
}

proof fn walk_meets_crossing(
  course: [Point],
  piece: Piece,
  side: Side,
  point: Point,
  depth: Depth,
  full: Depth,
) {
  require piece.has_run_of(course), piece.is_short(), side.is_crossed_by(piece.run)
  require piece.faces(side, point, depth),
    side.depth(depth) + 2 * max_piece_span <= side.depth(full) <= max_reach_angle
  require side.gap(piece.start, point) > 0, side.gap(piece.end, point) > 0

  claim any spot: Point {
    is_on_crossing(course, side, spot) and side.leads(spot, point, full)
  }

  prove every i in 1..course.size {
    if courses.has_stretch(course[i - 1..i + 1], piece.start, piece.end) {
      any spot: Point {
        courses.is_on_line(course[i - 1], course[i], spot) and side.leads(spot, point, full)
      }
    }
  } by {
    walk_meets_piece(course[i - 1..i + 1], piece, side, point, depth, full)
  }
}
