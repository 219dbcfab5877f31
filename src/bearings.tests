import ./globe { towns, travel }

fn bearing_after(meters: F64, heading: F64) -> Bearing? {
  bearing_from(towns[0], travel(towns[0], meters, heading))
}

expect bearing_after(0.0, 0.0) == :at
expect bearing_after(23.0, 200.0) == :at
expect bearing_after(42.0, 200.0) == :away(40, :south)
expect bearing_after(430.0, 50.0) == :away(450, :north_east)
expect bearing_after(4_990.0, 280.0) == :away(5_000, :west)
expect bearing_after(5_010.0, 280.0) is none

test "a bearing is true on a round earth, and its area has the point" {
  landmark = towns[each(0..towns.size)]
  for meters in 30..4_950 by 37 {
    for heading in 0..360 by 3 {
      point = travel(landmark, F64(meters), F64(heading))
      bearing = bearing_from(landmark, point) else panic("the landmark is near enough")
      expect bearing.area(landmark).contains(point)

      :away(distance, direction) = bearing else panic("the point isn't at the landmark")
      expect (distance - meters).abs()
        <= if meters < 100 { 7 } else if meters < 1_000 { 27 } else { 65 }
      error = (heading - 45 * Int(direction) + 540) % 360 - 180
      expect error.abs() <= 24
    }
  }
}

test "an area allows for a driver's estimate, but doesn't reach the landmark or far past the point" {
  landmark = towns[each(0..towns.size)]
  direction = each(Direction.all)
  heading = F64(45 * Int(direction))
  area = Bearing.away(1_000, direction).area(landmark)
  for meters in [905.0, 1_095.0] {
    for error in [-26.0, 0.0, 26.0] {
      expect area.contains(travel(landmark, meters, heading + error))
    }
  }

  for meters in [0.0, 350.0, 1_500.0] {
    expect not area.contains(travel(landmark, meters, heading))
  }

  for error in [-45.0, 45.0] {
    expect not area.contains(travel(landmark, 1_000.0, heading + error))
  }
}
