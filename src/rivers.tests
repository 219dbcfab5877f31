import random
import ./globe { towns, travel }
import ./sketches { Sketch }

fn Sketch.side(self, river: River, east: Int, north: Int) -> Side? {
  sighting = try river.sighting_from(@point(east, north))
  if sighting.is_clear { sighting.side } else { none }
}

test "a side is right around a horseshoe bend, whichever way the river was drawn" {
  sketch = Sketch { town: towns[each(0..towns.size)] }
  corners: List<(Int, Int)> = [(-2_000, 0), (0, 0), (0, 600), (-2_000, 600)]
  river = sketch.course(if each(false, true) { corners.reversed() } else { corners })
  expect sketch.side(river, -900, -50) == :south
  expect sketch.side(river, -900, 50) == :north
  expect sketch.side(river, -900, 550) == :south
  expect sketch.side(river, -50, 300) == :west
  expect sketch.side(river, 50, 300) == :east
}

test "no side is given on the river, far from it, or beyond its end" {
  sketch = Sketch {}
  river = sketch.course([(0, 0), (0, 0), (2_000, 100)])
  expect sketch.side(river, 1_000, 53) is none
  expect sketch.side(river, 1_000, 1_100) is none
  expect sketch.side(river, 2_300, 50) is none
}

test "a side cuts off the part of an area that's across the river" {
  sketch = Sketch { town: towns[each(0..towns.size)] }
  river = sketch.course([(-2_000, -100), (2_000, 100)])
  north = river.part_at_any_distance(areas.square(sketch.town, 200), :north)
    else panic("half of it is north")
  for east in [-190, 0, 190] {
    expect north.contains(sketch.point(east, 12)) and north.contains(sketch.point(east, 190))
    expect not north.contains(sketch.point(east, -20))
  }

  expect river.part_in_reach(areas.square(sketch.point(0, -500), 200), :north) is none
}

test "where the drawing of a river stops, it doesn't cut an area short" {
  sketch = Sketch {}
  area = areas.square(sketch.point(0, 300), 200)
  expect sketch.course([(-2_000, 0), (0, 0)]).part_at_any_distance(area, :north) == area
}

test "a drawing that stops in line with an area doesn't cut it short, even from over 5 km away" {
  sketch = Sketch {}
  area = areas.square(sketch.town, 2_000)
  river = sketch.course([(-3_000, -5_000), (0, -9_000)])
  expect river.part_in_reach(area, :north) is not none
    and river.part_at_any_distance(area, :north) == area
}

test "a river's course has limits" {
  sketch = Sketch {}
  expect sketch.course([(0, 0)]) fails :bad_river
  expect sketch.course([(0, 0), (0, 50_000), (0, -100)]) fails :bad_river
  expect sketch.course(List.filled(each(2, 1_000), (0, 0))) fails :bad_river
  expect sketch.course(List.filled_by(1_001, i => (i, 0))) fails :bad_river
  expect River(towns) fails :bad_river
}

// A degree is a sixth narrower at the north end of this river than at the south.
test "a side is given up to 1 km away, even at the far end of a long river near the pole" {
  sketch = Sketch { town: Point { latitude: 84_100_000, longitude: 0 } }
  corners: List<(Int, Int)> = [(0, 0), (0, 99_000)]
  river = sketch.course(if each(false, true) { corners.reversed() } else { corners })
  north = each(500, 98_500)
  expect sketch.side(river, 990, north) == :east and sketch.side(river, -990, north) == :west
  expect sketch.side(river, 1_010, north) is none
}

test "when it's read back, a side fits up to 5 km from the river" {
  sketch = Sketch {}
  side = each(Side.all)
  (east, north) = (side.eastward, side.northward)
  river = sketch.course([(-2_000 * north, -2_000 * east), (2_000 * north, 2_000 * east)])
  expect river.part_in_reach(areas.square(sketch.point(4_950 * east, 4_950 * north), 20), side)
    is not none
  expect river.part_in_reach(areas.square(sketch.point(5_050 * east, 5_050 * north), 20), side)
    is none
}

test "a side that fits keeps all of an area that's on that side, however the river winds" (
  seed: u64,
  town: u8,
) {
  sketch = Sketch { town: towns[town % 4] }
  var dice = random.new(seed)
  corners = List.filled_by(4, _ => (dice.between(-9_000, 9_000), dice.between(-9_000, 9_000)))
  river = sketch.course(corners)
  area = areas.square(sketch.town, dice.between(100, 9_000))
  for side in Side.all {
    part = river.part_at_any_distance(area, side) else continue
    for spot in river.course {
      for far in 0..2_000_000 by 1_000 {
        point = Point {
          latitude: spot.latitude + far / 8 * side.northward,
          longitude: points.wrapped(spot.longitude + far * side.eastward),
        }

        expect part.contains(point) == area.contains(point)
      }
    }
  }
}

test "no side is given within 10 m of the river, on either bank" {
  sketch = Sketch {}
  river = sketch.course([(-500, 0), (500, 0)])
  expect sketch.side(river, 0, 9) is none and sketch.side(river, 0, -9) is none
  expect sketch.side(river, 0, 11) == :north and sketch.side(river, 0, -11) == :south
}

test "no side is given within 10 m of a slanting river, or of the tip of a bend" {
  sketch = Sketch {}
  slanting = sketch.course(List.filled_by(201, i => (i - 100, i - 100)))
  expect sketch.side(slanting, 0, 13) is none

  // The tip is 3 m away but on no compass line, and the next reach is over 500 m to the south.
  bend = sketch.course([(-500, -500), (0, 0), (-400, -500), (500, -600)])
  expect sketch.side(bend, 2, 2) is none
}

// Walks down the river a quarter of a meter at a time.
fn meters_to_river(corners: [(Int, Int)], east: Int, north: Int) -> F64 {
  var least = F64.infinity()
  for i in 1..corners.size {
    (from, to) = (corners[i - 1], corners[i])
    steps = 4 * ((to.0 - from.0).abs() + (to.1 - from.1).abs()) + 1
    for step in 0..=steps {
      share = F64(step) / F64(steps)
      across = F64(from.0 - east) + share * F64(to.0 - from.0)
      up = F64(from.1 - north) + share * F64(to.1 - from.1)
      least = min(least, (across * across + up * up).sqrt())
    }
  }

  least
}

// Rounding to a millionth of a degree may move a point and a river 0.2 m closer or further apart.
test "however a river winds, no side is given within 10 m of it" (seed: u64, town: u8) {
  sketch = Sketch { town: towns[town % 4] }
  var dice = random.new(seed), corners: List<(Int, Int)> = [(0, 0)]
  stride = [4, 20, 80][dice.below(3)]
  for i in 0..dice.between(1, 12) {
    (east, north) = corners[i]
    corners.push((east + dice.between(-stride, stride), north + dice.between(-stride, stride)))
  }

  if corners.all(corner => corner == (0, 0)) {
    expect sketch.course(corners) fails :bad_river
    return
  }

  river = sketch.course(corners)
  for (corner_east, corner_north) in corners {
    for _ in 0..10 {
      (east, north) = (corner_east + dice.between(-15, 15), corner_north + dice.between(-15, 15))
      if sketch.side(river, east, north) is not none {
        expect meters_to_river(corners, east, north) > 9.8
      }
    }
  }
}

test "whichever way a straight river runs, a side is given 40 m from it" {
  sketch = Sketch { town: towns[each(0..towns.size)] }
  for degrees in 0..360 by 5 {
    heading = F64(degrees)
    river = River([travel(sketch.town, 500.0, heading), travel(sketch.town, -500.0, heading)])
    expect river.sighting_from(travel(sketch.town, 40.0, heading + 90.0))?.is_clear == true
  }
}

// Each river is due south of the point, and stops before it comes due east or west of it.
test "no side is given where the river runs nearly along the compass line" {
  sketch = Sketch {}
  expect sketch.side(sketch.course([(-110, -200), (110, 200)]), 0, 300) == :north
  expect sketch.side(sketch.course([(-90, -200), (90, 200)]), 0, 300) is none
}

// Nearly along is within 26.6 degrees, whose tangent is a half. Both ends are too far away to
// count.
test "a side fits a straight river exactly when it doesn't run nearly along that compass line" {
  town = towns[each(0..towns.size)]
  for degrees in 0..360 by 5 {
    river = River([travel(town, 6_500.0, F64(degrees)), travel(town, -6_500.0, F64(degrees))])
    for (side, heading) in [(Side.north, 0), (Side.east, 90), (Side.south, 180), (Side.west, 270)] {
      is_across = 27 <= (degrees - heading).floor_mod(180) <= 153
      expect (degrees, side, river.part_in_reach(areas.square(town, 200), side) is not none)
        == (degrees, side, is_across)
    }
  }
}

test "a side fits if any of the river that puts the area on that side runs across" {
  sketch = Sketch {}
  area = areas.square(sketch.town, 200)
  river = sketch.course([(0, -9_000), (0, 100), (0, 100), (9_000, 100)])
  north = river.part_in_reach(area, :north) else panic("the reach that runs east has a north side")
  expect north.contains(sketch.point(100, 150)) and north.contains(sketch.point(0, -100))

  // This one only turns once it has passed the area.
  bend = sketch.course([(0, -9_000), (0, 0), (0, 0), (0, 300), (9_000, 300)])
  expect bend.part_in_reach(area, :north) is none and bend.part_in_reach(area, :south) is not none
}

test "where a drawing stops in line with an area, it takes nothing off it, however it runs" {
  sketch = Sketch {}
  area = areas.square(sketch.town, 200)
  river = sketch.course([(0, -9_000), (0, -1_000)])
  expect river.part_in_reach(area, :north) == area
    and river.part_at_any_distance(area, :north) == area
}

// The claim of `part_at_any_distance` only knows a piece's length in degrees, as it would be near a
// pole.
test "a side cuts an area within 25 m of where a slanting river leaves it" {
  sketch = Sketch { town: towns[each(0..towns.size)] }
  side = each(Side.all)
  slant = each(-500, 500)
  (east, north) = (side.eastward, side.northward)
  (reach_east, reach_north) = (1_000 * north + slant * east, 1_000 * east + slant * north)
  river = sketch.course([(-reach_east, -reach_north), (reach_east, reach_north)])
  part = river.part_at_any_distance(areas.square(sketch.town, 200), side)
    else panic("half of it is on each side")
  expect part.contains(sketch.point(-97 * east, -97 * north))
  expect not part.contains(sketch.point(-125 * east, -125 * north))
}
