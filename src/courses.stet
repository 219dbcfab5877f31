// What it means to be on a river's course, for the claims in rivers.stet. None of this runs, and
// it uses none of the code that those claims check.
import ./points { Point }

// A difference between two longitudes, taken the short way around the earth.
pub spec fn short_way(angle: Int) -> Int {
  (angle + 180_000_000).floor_mod(360_000_000) - 180_000_000
}

// In millionths of a degree.
pub spec data Step { east: Int, north: Int }

pub spec fn step_between(from: Point, to: Point) -> Step {
  Step { east: short_way(to.longitude - from.longitude), north: to.latitude - from.latitude }
}

// A share of the way along a line.
pub spec data Share { part: Int, whole: Int }

pub spec fn Share.is_proper(self) -> Bool { 0 <= @part <= @whole and @whole > 0 }

pub spec fn Share.is_at_most(self, other: Share) -> Bool {
  @part * other.whole <= other.part * @whole
}

pub spec fn Share.of(self, length: Int) -> Int {
  if @whole > 0 { length * @part / @whole } else { 0 }
}

// Whether `spot` is that share of the way along a straight line, to a millionth of a degree.
pub spec fn is_at(from: Point, to: Point, share: Share, spot: Point) -> Bool {
  line = step_between(from, to)
  step = step_between(from, spot)
  share.is_proper() and step.east == share.of(line.east) and step.north == share.of(line.north)
}

pub spec fn is_on_line(from: Point, to: Point, spot: Point) -> Bool {
  any share: Share { is_at(from, to, share, spot) }
}

pub spec fn is_on(course: [Point], spot: Point) -> Bool {
  any i in 1..course.size { is_on_line(course[i - 1], course[i], spot) }
}

pub spec fn is_between(n: Int, a: Int, b: Int) -> Bool { a <= n <= b or b <= n <= a }

// Whether `spot` is in the box that has these two corners.
pub spec fn is_in_box(start: Point, end: Point, spot: Point) -> Bool {
  is_between(spot.latitude, start.latitude, end.latitude)
    and is_between(step_between(start, spot).east, 0, step_between(start, end).east)
}

proof fn shares_keep_order(a: Share, b: Share, length: Int) {
  require a.is_proper(), b.is_proper(), a.is_at_most(b)

  claim is_between(a.of(length), 0, b.of(length)) and is_between(b.of(length), 0, length)

  shares_of_a_size(a, b, length.abs())
  prove a.of(-length) == -a.of(length) and b.of(-length) == -b.of(length)
}

proof fn shares_of_a_size(a: Share, b: Share, size: Int) {
  require a.is_proper(), b.is_proper(), a.is_at_most(b), size >= 0

  claim 0 <= a.of(size) <= b.of(size) <= size

  spec less = a.of(size)
  prove less * a.whole <= size * a.part
}

// What lies between two spots on a line is in their box.
pub proof fn box_has_line(
  from: Point,
  to: Point,
  first: Share,
  last: Share,
  start: Point,
  end: Point,
) {
  require is_at(from, to, first, start), is_at(from, to, last, end)

  claim every share: Share, spot: Point {
    if is_at(from, to, share, spot) and first.is_at_most(share) and share.is_at_most(last) {
      is_in_box(start, end, spot)
    }
  } by {
    spec line = step_between(from, to)

    // The spot is between the two ends along each axis.
    shares_keep_order(first, share, line.east)

    // The prover can do without it, but it's one of four.
    shares_keep_order(share, last, line.east)
    shares_keep_order(first, share, line.north)
    shares_keep_order(share, last, line.north)
  }
}

// Returns a share that takes `length` to `n`, and is no less than `first`.
spec fn share_reaching(n: Int, length: Int, first: Share) -> Share {
  if n == first.of(length) { first } else { Share { part: n.abs(), whole: length.abs() } }
}

proof fn no_gaps(n: Int, length: Int, first: Share, last: Share) {
  require first.is_proper(), last.is_proper(), first.is_at_most(last)
  require is_between(n, first.of(length), last.of(length))

  spec share = share_reaching(n, length, first)
  claim share.is_proper() and share.of(length) == n
  claim first.is_at_most(share) and share.is_at_most(last)

  shares_keep_order(first, last, length)
}

spec fn spot_at(from: Point, to: Point, share: Share) -> Point {
  require share.is_proper()
  claim is_at(from, to, share, result)

  line = step_between(from, to)
  proof shares_keep_order(share, share, line.east)
  proof shares_keep_order(share, share, line.north)
  Point {
    latitude: from.latitude + share.of(line.north),
    longitude: short_way(from.longitude + share.of(line.east)),
  }
}

// Between two spots on a line, it crosses each meridian and each parallel of their box.
pub proof fn line_crosses_box(
  from: Point,
  to: Point,
  first: Share,
  last: Share,
  start: Point,
  end: Point,
  point: Point,
) {
  require is_at(from, to, first, start), is_at(from, to, last, end), first.is_at_most(last)

  claim if is_between(step_between(start, point).east, 0, step_between(start, end).east) {
    any spot: Point {
      is_on_line(from, to, spot)
        and is_in_box(start, end, spot)
        and spot.longitude == point.longitude
    }
  } by {
    spec line = step_between(from, to)
    spec n = step_between(from, point).east
    shares_keep_order(first, last, line.east)
    no_gaps(n, line.east, first, last)
    box_has_line(from, to, first, last, start, end)
    spec spot = spot_at(from, to, share_reaching(n, line.east, first))
    prove is_on_line(from, to, spot)
      and is_in_box(start, end, spot)
      and spot.longitude == point.longitude
  }

  claim if is_between(point.latitude, start.latitude, end.latitude) {
    any spot: Point {
      is_on_line(from, to, spot) and is_in_box(start, end, spot) and spot.latitude == point.latitude
    }
  } by {
    spec line = step_between(from, to)
    spec n = step_between(from, point).north
    no_gaps(n, line.north, first, last)
    box_has_line(from, to, first, last, start, end)
    spec spot = spot_at(from, to, share_reaching(n, line.north, first))
    prove is_on_line(from, to, spot)
      and is_in_box(start, end, spot)
      and spot.latitude == point.latitude
  }
}

// Whether the course runs straight from one spot to the other.
pub spec fn has_stretch(course: [Point], start: Point, end: Point) -> Bool {
  opaque
  any i in 1..course.size {
    any first: Share, last: Share {
      is_at(course[i - 1], course[i], first, start)
        and is_at(course[i - 1], course[i], last, end)
        and first.is_at_most(last)
    }
  }
}

// A stretch of a course crosses each meridian and each parallel of its box.
pub proof fn stretch_crosses_box(course: [Point], start: Point, end: Point, point: Point) {
  require has_stretch(course, start, end)

  claim is_on(course, start) and is_on(course, end)
  claim crosses_box(course, start, end, point)

  prove every i in 1..course.size {
    every first: Share, last: Share {
      if is_at(course[i - 1], course[i], first, start)
          and is_at(course[i - 1], course[i], last, end)
          and first.is_at_most(last) {
        crosses_box(course, start, end, point)
      }
    }
  } by {
    line_crosses_box(course[i - 1], course[i], first, last, start, end, point)
  }
}

pub spec fn crosses_box(course: [Point], start: Point, end: Point, point: Point) -> Bool {
  (if is_between(step_between(start, point).east, 0, step_between(start, end).east) {
    any spot: Point {
      is_on(course, spot) and is_in_box(start, end, spot) and spot.longitude == point.longitude
    }
  })
    and (if is_between(point.latitude, start.latitude, end.latitude) {
      any spot: Point {
        is_on(course, spot) and is_in_box(start, end, spot) and spot.latitude == point.latitude
      }
    })
}

pub proof fn steps_are_even(length: Int, step: Int, count: Int, limit: Int) {
  require 0 <= step < count, length.abs() <= limit * count

  spec first = Share { part: step, whole: count }
  spec last = Share { part: step + 1, whole: count }
  claim (last.of(length) - first.of(length)).abs() <= limit + 1
}
