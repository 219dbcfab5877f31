expect parse_point("27.7045, 85.3077") == Point { latitude: 27_704_500, longitude: 85_307_700 }
expect parse_point("-0.0000014,-0.0000016").text() == "-0.000001,-0.000002"
expect parse_point("-85,180").text() == "-85.000000,-180.000000"

test "a point that's malformed or off the map is refused" {
  text = each("", "1", "1,2,3", "1,", "x,1", "85.000001,0", "0,-180.000001", "nan,0", "1e400,0")
  expect parse_point(text) fails :bad_point
}

test "a point reads back as it was written" (point: Point) {
  expect parse_point(point.text()) == point
}
