import random
import ./bearings { Bearing, Direction }
import ./globe { Allowed, route, towns, travel }
import ./rivers { Side }
import ./sketches { Sketch }

fn Sketch.locate(self, text: Str) -> Readings { locate(@map, clues.parse_description(text)) }

// Returns each reading's description.
fn Sketch.understand(self, text: Str) -> List<Text> {
  @locate(text).found.map(reading => guides.text(reading.guides))
}

// Returns "ok", or the code of a refusal.
fn Sketch.outcome(self, text: Str) -> Text {
  _ = @locate(text) catch Refusal(refusal) { return refusal.name }
  "ok"
}

fn two_schools() -> Sketch {
  var sketch = Sketch {}
  sketch.landmark("School (West)", 0, 0)
  sketch.landmark("School (East)", 3_000, 0)
  sketch.landmark("Tower (Old Town)", 3_500, 400)
  sketch
}

test "a shared name without its qualifier has a reading for each place" {
  expect two_schools().understand("400 m N of school")
    == ["400 m north of School (West)", "400 m north of School (East)"]
}

test "a second clue settles which namesake is meant" {
  expect two_schools().understand("400 m N of school; 500 m W of tower")
    == ["400 m north of School (East); 500 m west of Tower"]
}

test "clues that disagree, or name nothing, give no area" {
  expect two_schools().locate("400 m N of school; 500 m E of tower") fails :contradiction
  expect two_schools().locate("400 m N of school; at Temple") fails :unknown_name
}

test "an old description keeps its meaning when its landmark falls and gains many namesakes" {
  var sketch = Sketch {}
  sketch.landmark("Well (Zoo)", 0, 0)
  description = sketch.describe(0, 300)
  sketch.destroy("Well")
  for i in 1..=50 { sketch.landmark("Well (Alley {i})", 1_000 * i, 0) }

  readings = sketch.locate(description)
  expect guides.text(readings.found[0].guides) == "300 m north of Well (Zoo) [destroyed]"
  expect readings.found[0].area.contains(sketch.point(0, 300))
  expect not readings.is_complete
}

test "a side of the river settles which namesake is meant, and narrows its area" {
  var sketch = two_schools()
  sketch.river("Bagmati (City)", [(-2_000, -600), (1_500, -600), (2_000, 0), (5_000, 0)])
  text = "south side of Bagmati; 400 m W of School"
  expect sketch.understand(text) == ["400 m west of School (East); south side of Bagmati"]
  area = sketch.locate(text).found[0].area
  expect area.contains(sketch.point(2_600, -100)) and not area.contains(sketch.point(2_600, 100))

  expect sketch.locate("400 m N of Bagmati") fails :wrong_kind
  expect sketch.locate("at Tower; north side of School") fails :wrong_kind
}

// One way to take the clues so far, as it would be repeated, and the area that it leaves.
data Guess { clues: List<Text>, area: Area?, grounds: List<Allowed> }

// Whether a spot is within some meters of every clue's ground. It tries spots about 10 m apart, out
// to 60 m around the area.
fn Guess.has_spot_within(self, meters: F64) -> Bool {
  area = @area else panic("it has a clue")
  for latitude in area.south - 600..area.north + 600 by 90 {
    for longitude in area.west - 600..area.east + 600 by 100 {
      spot = Point { latitude, longitude }
      if @grounds.all(ground => ground.meters_from(spot) <= meters) { return true }
    }
  }

  false
}

// A plain version, which tries every combination of namesakes, oldest first.
test "a description has a reading for each combination of places that agrees" (seed: u64) {
  var sketch = Sketch {}, dice = random.new(seed), description = List<Text>()
  var guesses: List<Guess> = [Guess { clues: [], area: none, grounds: [] }]
  for name in ["School", "Temple", "Well"][..dice.between(1, 3)] {
    (meters, direction) = (dice.between(400, 600), Direction.all[dice.below(3)])
    clue = "{meters} m {direction.word} of {name}"
    description.push(clue)
    var options = List<(Text, Area, Allowed)>()
    for age in 0..dice.between(2, 5) {
      (east, north) = (dice.between(-300, 300), dice.between(-300, 300))
      qualifier = "Ward {9 - age}"
      sketch.landmark("{name} ({qualifier})", east, north)
      center = sketch.point(east, north)
      ground = Allowed {
        center,
        least: 0.9 * F64(meters),
        most: 1.1 * F64(meters),
        heading: 45.0 * F64(Int(direction)),
      }

      options.push(("{clue} ({qualifier})", Bearing.away(meters, direction).area(center), ground))
    }

    guesses = guesses.flat_map(guess => options.filter_map(((text, own, ground)) => {
      area = if guess.area is some(earlier) { try earlier.overlap(own) } else { own }
      some(Guess { clues: guess.clues + [text], area, grounds: guess.grounds + [ground] })
    }))
  }

  readings = sketch.locate(description.join("; ")) catch :contradiction { Readings {} }
  listed =
    readings.found.map(reading => (reading.guides.map(guide => guide.clue.text()), reading.area))

  // Clues that miss each other, but are all within 50 m of some spot, may go either way.
  guesses.retain(guess => {
    is_listed = listed.any(((said, _)) => said == guess.clues)
    guess.has_spot_within(if is_listed { 50.0 } else { 0.0 })
  })

  expect listed.map(((said, area)) => (copy said, some(area)))
    == guesses.first_items(10).map(guess => (copy guess.clues, guess.area))

  // With exactly ten, it may stop before it knows that there are no more.
  if guesses.size != 10 { expect readings.is_complete == (guesses.size < 10) }
}

test "it's a contradiction exactly when the landmarks disagree, whatever sides follow" (seed: u64) {
  var sketch = Sketch {}, dice = random.new(seed)
  for i in 0..2 {
    for name in ["School", "Temple"] {
      sketch.landmark("{name} (Ward {i})", dice.between(-400, 400), dice.between(-400, 400))
    }

    start = (dice.between(-900, 900), dice.between(-900, 900))
    end = (dice.between(-900, 900), dice.between(-900, 900))
    sketch.river("Creek (Reach {i})", [start, end])
  }

  landmarks = [
    "500 m N of School",
    "500 m N of School; 500 m N of Temple",
    "near School; 900 m from Temple",
    "between School and Temple",
  ][dice.below(4)]
  do_agree = sketch.outcome(landmarks) == "ok"
  for side in ["north", "east", "south", "west"] {
    outcome = sketch.outcome("{side} side of Creek; {landmarks}")
    expect if do_agree { outcome is "ok" | "unfit_side" } else { outcome == "contradiction" }
  }
}

test "a between takes two different landmarks that are at most 10 km apart, even if they're namesakes" {
  var sketch = Sketch { town: towns[each(0..towns.size)] }
  heading = each(0.0, 45.0, 90.0)
  for (label, meters) in [("Well (A)", 0.0), ("Well (B)", 9_995.0), ("Well (C)", -10_005.0)] {
    sketch.landmark_at(label, travel(sketch.town, meters, heading))
  }

  expect sketch.understand("between Well and Well")
    == ["between Well (A) and Well (B)", "between Well (B) and Well (A)"]
}

test "two landmarks in one place have a small area between them" {
  var sketch = Sketch {}
  sketch.landmark("Well (A)", 0, 0)
  sketch.landmark("Pump (A)", 0, 0)
  area = sketch.locate("between Well and Pump").found[0].area
  expect area.contains(sketch.point(25, 0)) and not area.contains(sketch.point(75, 0))
}

test "the earliest split comes first, even after a clue that has namesakes" {
  var sketch = Sketch {}
  for label in ["Well (Old)", "A and B (1)", "C (1)"] { sketch.landmark(label, 0, 0) }
  for label in ["Well (New)", "A (1)", "B and C (1)"] { sketch.landmark(label, 2_000, 0) }
  expect sketch.understand("near Well; between A and B and C") == [
    "near Well (New); between A (1) and B and C (1)",
    "near Well (Old); between A and B (1) and C (1)",
  ]
}

test "a side that takes nothing off a loose area leaves it just as it was" {
  var sketch = two_schools()
  sketch.river("Bagmati (City)", [(-20_000, -2_000), (20_000, -2_000)])
  for meters in 100..1_000 by 7 {
    landmark = "about {meters} m north-east of Tower"
    expect sketch.locate("{landmark}; north side of Bagmati").found[0].area
      == sketch.locate(landmark).found[0].area
  }
}

test "a side leaves no more of a loose area than its river does, and all the ground that's in that" (
  seed: u64,
) {
  var sketch = Sketch {}, dice = random.new(seed)
  sketch.landmark("Tower (A)", 0, 0)
  corners = [-1, 0, 1].map(i => (2_000 * i + dice.between(-900, 900), dice.between(-900, 900)))
  sketch.river("Creek (A)", corners)
  side = Side.all[dice.below(4)]
  text = "600 m from Tower; {side.name} side of Creek"
  cut = sketch.course(corners)
      .part_in_reach(sketch.locate("600 m from Tower").found[0].area, side) else {
    expect sketch.locate(text) fails :unfit_side
    return
  }

  var ground = List<Point>()
  for heading in 0..360 {
    ground.extend([541.0, 600.0, 659.0].map(meters => travel(sketch.town, meters, F64(heading))))
  }

  ground.retain(point => cut.contains(point))
  area = some(sketch.locate(text).found[0].area) catch :unfit_side { none }
  expect ground.all(point => area?.contains(point) == true)
  if area is some(left) { expect cut.overlap(left) == left }
}

test "a side doesn't fit if it leaves only a corner of a loose area, where there's no ground" {
  var sketch = Sketch {}
  sketch.landmark("Tower (A)", 0, 0)
  sketch.river("Creek (A)", [(-1_000, 1_590), (1_590, -1_000)])
  box = sketch.locate("near Tower").found[0].area
  expect sketch.course([(-1_000, 1_590), (1_590, -1_000)]).part_in_reach(box, :north) is not none
  expect sketch.locate("near Tower; north side of Creek") fails :unfit_side
}

test "a side doesn't fit if only such a corner is within 5 km, though all the ground is on it" {
  var sketch = Sketch {}
  sketch.landmark("Tower (A)", 0, 0)
  corners: List<(Int, Int)> = [(-3_000, -2_590), (3_000, -8_590)]
  sketch.river("Creek (A)", corners)
  box = sketch.locate("near Tower").found[0].area
  expect sketch.course(corners).part_in_reach(box, :north) is not none
  expect sketch.locate("near Tower; north side of Creek") fails :unfit_side
}

// ## A plain version of when a side leaves room for doubt

// How far it is from an area to a river on a round earth, trying spots up to 50 m apart.
fn meters_between(area: Area, course: [Point]) -> F64 {
  var least = F64.infinity()
  for i in 1..course.size {
    for step in 0..=500 {
      spot = course[i - 1].toward(course[i], step, 500)
      east = points.wrapped(spot.longitude - area.west).clamp(0, area.east - area.west)
      nearest = Point {
        latitude: spot.latitude.clamp(area.south, area.north),
        longitude: points.wrapped(area.west + east),
      }

      least = min(least, route(spot, nearest).0)
    }
  }

  least
}

// Each reading is judged alone, by asking about it with its qualifiers.
test "a list is complete unless a side drops a reading near its river, and the opposite would too" (
  seed: u64,
  town: u8,
) {
  var sketch = Sketch { town: towns[town % 3] }, dice = random.new(seed)
  for i in 0..3 {
    sketch.landmark("School ({i})", dice.between(-9_000, 9_000), dice.between(-9_000, 9_000))
  }

  var courses = List<List<Point>>()
  for i in 0..dice.between(1, 2) {
    corners = List.filled_by(3, _ => (dice.between(-8_000, 8_000), dice.between(-8_000, 8_000)))
    sketch.river("Creek ({i})", corners)
    courses.push(sketch.course(corners).course)
  }

  words = ["near", "at", "2000 m north-east of", "about 3 km from"][dice.below(4)]
  for at, side in Side.all {
    opposite = Side.all[(at + 2) % 4]
    var kept = List<Area>(), least = F64.infinity()
    for school in 0..3 {
      clue = "{words} School ({school})"
      for creek, course in courses {
        said = "{clue}; {side.name} side of Creek ({creek})"
        if sketch.outcome(said) == "ok" {
          kept.push(sketch.locate(said).found[0].area)
        } else if sketch.outcome("{clue}; {opposite.name} side of Creek ({creek})") != "ok" {
          least = min(least, meters_between(sketch.locate(clue).found[0].area, course))
        }
      }
    }

    text = "{words} School; {side.name} side of Creek"
    if kept.is_empty() {
      expect sketch.locate(text) fails :unfit_side
      continue
    }

    readings = sketch.locate(text)
    expect readings.found.map(reading => reading.area) == kept
    if (least - 5_000.0).abs() > 10.0 { expect readings.is_complete == (least > 5_000.0) }
  }
}

// The river is straight and goes on past its drawing, so that the driver is on just one side of it.
test "a driver who names the right bank is in an area, or the reply says that they may not be" (
  seed: u64,
) {
  var sketch = Sketch {}, dice = random.new(seed)
  (east, north) = (dice.between(-3_000, 3_000), dice.between(-3_000, 3_000))
  (run_east, run_north) = (dice.between(1, 4_000), dice.between(-8_000, 8_000))
  sketch.river("Creek (A)", [(0, 0), (run_east, run_north)])
  sketch.landmark("School (Meant)", east, north)
  for i in 0..4 {
    sketch.landmark("School ({i})", dice.between(-3_000, 6_000), dice.between(-6_000, 6_000))
  }

  // It's how far they are to the left of the river, times its length.
  left = north * run_east - east * run_north
  if left.abs() < 50 * (run_east + run_north.abs()) { return }
  for side in [
    if left > 0 { "north" } else { "south" },
    if (left > 0) == (run_north > 0) { "west" } else { "east" },
  ] {
    readings = sketch.locate("at School; {side} side of Creek") catch :unfit_side { continue }
    expect not readings.is_complete
      or readings.found.any(reading => reading.area.contains(sketch.point(east, north)))
  }
}

// ## Where a search gives up

test "a search that runs out of steps doesn't claim that the clues disagree" {
  description = clues.parse_description("400 m N of school; 500 m W of tower")
  expect locate(two_schools().map, description, Budget { steps_left: 3 }) fails :ambiguous
  expect locate(two_schools().map, description, Budget { steps_left: 4 }).is_complete
}

// Returns the least allowance with which a search still gets to its end.
fn least_to_finish(text: Str, budget: fn(Int) -> Budget) -> Int {
  var sketch = Sketch {}
  for i in 0..3 {
    sketch.landmark("School ({i})", 150 * i, 0)
    sketch.landmark("Temple ({i})", 500, 400 + 200 * i)
  }

  sketch.river("Creek (A)", [(-3_000, 300), (3_000, 700)])
  sketch.river("Creek (B)", [(-3_000, 6_000), (3_000, 6_000)])
  sketch.river("Kosi (A)", [(100, -3_000), (200, 3_000)])
  description = clues.parse_description(text)
  whole = locate(sketch.map, description)
  expect whole.is_complete

  var too_few = -1, enough = 1_000_000
  while enough - too_few > 1 {
    middle = (too_few + enough) / 2
    does_finish = locate(sketch.map, description, budget(middle)).is_complete catch _ { false }
    if does_finish { enough = middle } else { too_few = middle }
  }

  enough
}

fn steps_and_checks(text: Str) -> (Int, Int) {
  (
    least_to_finish(text, steps => Budget { steps_left: steps }),
    least_to_finish(text, checks => Budget { checks_left: checks }),
  )
}

// If one of these changes, so do some replies on a crowded map.
test steps_and_checks {
  "400 m N of School; 500 m W of Temple"                      => (12, 667)
  "400 m N of School; 500 m W of Temple; west side of Kosi"   => (4_012, 1_000)
  "400 m N of School; 500 m W of Temple; south side of Creek" => (4_016, 1_000)
  "600 m from School; 500 m W of Temple"                      => (1_166, 1)
  "600 m from School; north side of Creek"                    => (4_308, 48)
  "600 m from School; north side of Creek; east side of Kosi" => (7_610, 94)
  "between School and Temple; north side of Creek"            => (12_262, 111)
}
