import ./globe { towns }
import ./sketches { Sketch }

test "a landmark is found from any side, up to 5 km away, anywhere on the earth" {
  var sketch = Sketch { town: towns[each(0..towns.size)] }
  sketch.landmark("Tower (Old Town)", 0, 0)
  expect sketch.describe(5, 5) == "at Tower"
  expect sketch.describe(4_990, 0) == "5000 m east of Tower"
  expect sketch.describe(-4_990, 0) == "5000 m west of Tower"
  expect sketch.describe(0, 4_990) == "5000 m north of Tower"
  expect sketch.describe(0, -4_990) == "5000 m south of Tower"
  expect sketch.describe(4_000, 4_000) fails :nothing_nearby
}

test "a prominent landmark beats an obscure one that's somewhat nearer" {
  var sketch = Sketch {}
  sketch.landmark("Kiosk (Market)", 100, 0, prominence: 1)
  sketch.landmark("Tower (Old Town)", 400, 0, prominence: 5)
  expect sketch.describe(0, 0) == "400 m west of Tower; 100 m west of Kiosk"
}

test "a destroyed landmark is never offered, even if it's the only one" {
  var sketch = Sketch {}
  sketch.landmark("Tower (Old Town)", 0, 0, prominence: 5)
  sketch.destroy("Tower")
  expect sketch.describe(0, 0) fails :nothing_nearby
  sketch.landmark("Kiosk (Market)", 3_000, 0, prominence: 1)
  expect sketch.describe(0, 0) == "3000 m west of Kiosk"
}

test "a shared name gets its qualifier, even if the namesake is far away or destroyed" {
  var sketch = Sketch {}
  sketch.landmark("St. Mary's (Harbor)", 0, 0)
  sketch.landmark("st marys (Hill)", each(300, 90_000), 0)
  sketch.destroy("St Marys (Hill)")
  expect sketch.describe(0, 200) == "200 m north of St. Mary's (Harbor)"
}

test "a namesake counts against a landmark, and more so if it's nearby" {
  var sketch = Sketch {}
  sketch.landmark("School (A)", 0, 100)
  sketch.landmark("Tower (Old Town)", 0, -200)
  sketch.landmark("Bridge (Old Town)", 0, -600)
  expect sketch.describe(0, 0).cut(';').0 == "100 m south of School"
  sketch.landmark("School (B)", 90_000, 0)
  expect sketch.describe(0, 0).cut(';').0 == "200 m north of Tower"
  sketch.destroy("Tower")
  expect sketch.describe(0, 0).cut(';').0 == "100 m south of School (A)"
  sketch.landmark("School (C)", 4_000, 0)
  expect sketch.describe(0, 0).cut(';').0 == "600 m north of Bridge"
}

test "a second landmark has to narrow the search" {
  var sketch = Sketch {}
  sketch.landmark("Tower (Old Town)", 0, -400, prominence: 5)
  sketch.landmark("Tower Cafe (Old Town)", 2, -400)
  expect sketch.describe(0, 0) == "400 m north of Tower"
  sketch.landmark("Well (Market)", 500, 0)
  expect sketch.describe(0, 0) == "400 m north of Tower; 500 m west of Well"
}

test "a long name is said in full or not at all" {
  long = "x".repeat(160)
  var sketch = Sketch {}
  sketch.landmark("{long} (Old Town)", 0, -400)
  sketch.landmark("Well (Market)", 500, 0)
  expect sketch.describe(0, 0) == "400 m north of {long}"
  expect sketch.describe(200, 0) == "300 m west of Well"
}

test "the side of the nearest river is given, unless that river is marked destroyed" {
  var sketch = Sketch {}
  sketch.landmark("Tower (Old Town)", 0, 500)
  sketch.river("Mill Creek (Upper)", [(-2_000, 0), (2_000, 0)])
  expect sketch.describe(0, 100) == "400 m south of Tower; north side of Mill Creek"
  sketch.river("Mill Creek (Lower)", [(-2_000, 150), (2_000, 150)])
  expect sketch.describe(0, 100) == "400 m south of Tower; south side of Mill Creek (Lower)"
  expect sketch.describe(0, 150) == "350 m south of Tower"
  sketch.destroy("Mill Creek (Lower)")
  expect sketch.describe(0, 100) == "400 m south of Tower; north side of Mill Creek (Upper)"
}
