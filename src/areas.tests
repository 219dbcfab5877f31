import ./globe { towns, travel }

test "an overlap has just the points that are in both boxes, even across the 180th meridian" {
  town = towns[each(0..towns.size)]
  first = square(town, 300)
  second = square(travel(town, 400.0, F64(45 * each(0..8))), 200)
  both = first.overlap(second) else panic("they overlap")
  for meters in 0..800 by 25 {
    for heading in 0..360 by 10 {
      point = travel(town, F64(meters), F64(heading))
      expect both.contains(point) == (first.contains(point) and second.contains(point))
    }
  }

  expect first.overlap(square(travel(town, 510.0, 90.0), 200)) is none
}

expect Area { south: -900, north: 900, west: 179_999_000, east: 180_002_000 }.text()
  == "area -0.000901,179.998999 to 0.000901,-179.997999; center 0.000000,-179.999500; 334 by 201 m"

// The claim that `describe` finds a landmark within 5 km allows 2% for this.
test "the width of a degree changes by at most 1% over 5 km, anywhere on the map" {
  for latitude in -85 * degree..=85 * degree by 1_000 {
    for step in [-46_000, 46_000] {
      expect 100 * meters_per_degree_east(latitude + step) <= 101 * meters_per_degree_east(latitude)
    }
  }
}

test meters_per_degree_east {
  0           => 111_195
  27_700_000  => 98_451
  -45_000_000 => 78_627
  85_000_000  => 9_691
}
