import random
import ./globe { towns, travel }
import ./points { wrapped }
import ./sketches { Sketch }

fn tight_box(zones: [Zone]) -> Area? {
  var steps_left = 0
  tighten(zones[0].area(), zones, edit steps_left)
}

fn ring(center: Point, low: Int, high: Int) -> Zone { Zone { center, ring: Span { low, high } } }

test "the box around two rings has both of the places where they cross, and little else" {
  sketch = Sketch { town: towns[each(0..towns.size)] }
  box = tight_box([ring(sketch.point(-600, 0), 900, 1_100), ring(sketch.point(600, 0), 900, 1_100)])
    else panic("they cross")
  for sign in [-1, 1] {
    expect box.contains(sketch.point(0, 920 * sign)) and box.contains(sketch.point(165 * sign, 0))
    expect not box.contains(sketch.point(0, 960 * sign))
    expect not box.contains(sketch.point(210 * sign, 0))
  }
}

test "rings that run side by side without meeting have no box" {
  town = towns[each(0..towns.size)]
  expect tight_box([ring(town, 8_100, 9_000), ring(town, 9_050, 11_000)]) is none
}

test "a box may reach past the top of the map" {
  box = tight_box([ring(Point { latitude: 85_000_000, longitude: 0 }, 0, 13_334)])
    else panic("one zone always has a box")
  expect 85_119_915 <= box.north <= 85_120_300
}

// ## A plain version, which tries points on a grid

// This is by angles, which the server never works out.
fn Zone.plainly_has(self, offset: Offset) -> Bool {
  (east, north) = (F64(offset.east), F64(offset.north))
  if not (F64(@ring.low) <= east.hypot(north) <= F64(@ring.high)) { return false }
  direction = @direction else return true
  (east.atan2(north).to_degrees() - 45.0 * F64(Int(direction))).to_radians().cos()
    >= 26.57.to_radians().cos()
}

fn Zone.is_plainly_close(self, spot: Point) -> Bool {
  Offset { east, north } = areas.offset_between(@center, spot)
  for x in -35..=35 by 5 {
    for y in -35..=35 by 5 {
      if @plainly_has(Offset { east: east + x, north: north + y }) { return true }
    }
  }

  false
}

fn any_zone(town: Point, edit dice: random.Rng) -> Zone {
  center = travel(town, F64(dice.below(400)), F64(dice.below(360)))
  low = if dice.below(3) == 0 { 0 } else { dice.below(500) }
  direction = Direction.all.get(dice.below(16))
  Zone { center, ring: Span { low, high: low + dice.between(30, 300) }, direction }
}

test "a box has all that its zones share, and each edge has a spot that's close to them all" (
  seed: u64,
  town: u8,
) {
  var dice = random.new(seed), zones = List<Zone>()
  for _ in 0..dice.between(1, 3) { zones.push(any_zone(towns[town % 4], edit dice)) }
  found = tight_box(zones)
  for meters in zones[0].ring.low..=zones[0].ring.high by 10 {
    for heading in 0..360 {
      point = travel(zones[0].center, F64(meters), F64(heading))
      if zones.all(zone => zone.plainly_has(areas.offset_between(zone.center, point))) {
        expect found?.contains(point) == true
      }
    }
  }

  box = found else return
  for latitude in [box.south, box.north] {
    expect any i in 0..=200 {
      spot = Point { latitude, longitude: wrapped(box.west + (box.east - box.west) * i / 200) }
      zones.all(zone => zone.is_plainly_close(spot))
    }
  }

  for longitude in [wrapped(box.west), wrapped(box.east)] {
    expect any i in 0..=200 {
      spot = Point { latitude: box.south + (box.north - box.south) * i / 200, longitude }
      zones.all(zone => zone.is_plainly_close(spot))
    }
  }
}
