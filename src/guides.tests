import random
import ./globe { towns }
import ./sketches { Sketch }

test "a landmark is found from any side, up to 5 km away, anywhere on the earth" {
  var sketch = Sketch { town: towns[each(0..towns.size)] }
  sketch.landmark("Tower (Old Town)", 0, 0)
  expect sketch.describe(5, 5) == "at Tower"
  expect sketch.describe(4_990, 0) == "5000 m east of Tower"
  expect sketch.describe(-4_990, 0) == "5000 m west of Tower"
  expect sketch.describe(0, 4_990) == "5000 m north of Tower"
  expect sketch.describe(0, -4_990) == "5000 m south of Tower"
  expect sketch.describe(4_000, 4_000) fails :nothing_nearby
}

test "a prominent landmark beats an obscure one that's somewhat nearer" {
  var sketch = Sketch {}
  sketch.landmark("Kiosk (Market)", 100, 0, prominence: 1)
  sketch.landmark("Tower (Old Town)", 400, 0, prominence: 5)
  expect sketch.describe(0, 0) == "400 m west of Tower; 100 m west of Kiosk"
}

test "a destroyed landmark is never offered, even if it's the only one" {
  var sketch = Sketch {}
  sketch.landmark("Tower (Old Town)", 0, 0, prominence: 5)
  sketch.destroy("Tower")
  expect sketch.describe(0, 0) fails :nothing_nearby
  sketch.landmark("Kiosk (Market)", 3_000, 0, prominence: 1)
  expect sketch.describe(0, 0) == "3000 m west of Kiosk"
}

test "a shared name gets its qualifier, even if the namesake is far away or destroyed" {
  var sketch = Sketch {}
  sketch.landmark("St. Mary's (Harbor)", 0, 0)
  sketch.landmark("st marys (Hill)", each(300, 90_000), 0)
  sketch.destroy("St Marys (Hill)")
  expect sketch.describe(0, 200) == "200 m north of St. Mary's (Harbor)"
}

test "a shared name gets its qualifier, even if it was typed on another keyboard" {
  (first, second) = each(
    ("Chợ Đông Ba", "Cho Dong Ba"),
    ("Łódź Gate", "Lodz Gate"),
    ("Sacré-Cœur", "Sacre-Coeur"),
    ("St Mary's", "St Mary\u{2bc}s"),
    ("Jami\u{2bf} Mosque", "Jami' Mosque"),
    ("مسجد", "مس\u{640}جد"),
    ("\u{6a9}تابخانه", "\u{643}تابخانه"),
    ("Tower", "Tower\u{3164}"),
  )
  var sketch = Sketch {}
  sketch.landmark("{first} (Harbor)", 0, 0)
  sketch.landmark("{second} (Hill)", 90_000, 0)
  expect sketch.describe(0, 200) == "200 m north of {first} (Harbor)"
}

test "a namesake counts against a landmark, and more so if it's nearby" {
  var sketch = Sketch {}
  sketch.landmark("School (A)", 0, 100)
  sketch.landmark("Tower (Old Town)", 0, -200)
  sketch.landmark("Bridge (Old Town)", 0, -600)
  expect sketch.describe(0, 0).cut(';').0 == "100 m south of School"
  sketch.landmark("School (B)", 90_000, 0)
  expect sketch.describe(0, 0).cut(';').0 == "200 m north of Tower"
  sketch.destroy("Tower")
  expect sketch.describe(0, 0).cut(';').0 == "100 m south of School (A)"
  sketch.landmark("School (C)", 4_000, 0)
  expect sketch.describe(0, 0).cut(';').0 == "600 m north of Bridge"
}

test "a namesake is nearby if it's within 5 km, whether it's a landmark or a river" {
  var sketch = Sketch {}
  sketch.landmark("Bagmati (Market)", 0, 100)
  sketch.landmark("Tower (Old Town)", 0, -500)
  sketch.landmark("Bagmati (Hill)", 5_000, 5_400)
  expect sketch.describe(0, 0).cut(';').0 == "100 m south of Bagmati (Market)"
  sketch.river("Bagmati (City)", [(-9_000, 1_500), (9_000, 1_500)])
  expect sketch.describe(0, 0).cut(';').0 == "500 m north of Tower"
}

test "a name that another only has with its qualifier doesn't count against a landmark" {
  var sketch = Sketch {}
  sketch.landmark("Blue School (A)", 0, 100)
  sketch.landmark("Tower (Old Town)", 0, -200)
  sketch.landmark("Blue (School)", each(4_000, 90_000), 0)
  expect sketch.describe(0, 0).cut(';').0 == "100 m south of Blue School (A)"
}

test "a second landmark has to narrow the search" {
  var sketch = Sketch {}
  sketch.landmark("Tower (Old Town)", 0, -400, prominence: 5)
  sketch.landmark("Tower Cafe (Old Town)", 2, -400)
  expect sketch.describe(0, 0) == "400 m north of Tower"
  sketch.landmark("Well (Market)", 500, 0)
  expect sketch.describe(0, 0) == "400 m north of Tower; 500 m west of Well"
}

test "a long name is said in full or not at all" {
  long = "x".repeat(160)
  var sketch = Sketch {}
  sketch.landmark("{long} (Old Town)", 0, -400)
  sketch.landmark("Well (Market)", 500, 0)
  expect sketch.describe(0, 0) == "400 m north of {long}"
  expect sketch.describe(200, 0) == "300 m west of Well"
}

test "the side of the nearest river is given, unless that river is marked destroyed" {
  var sketch = Sketch {}
  sketch.landmark("Tower (Old Town)", 0, 500)
  sketch.river("Mill Creek (Upper)", [(-2_000, 0), (2_000, 0)])
  expect sketch.describe(0, 100) == "400 m south of Tower; north side of Mill Creek"
  sketch.river("Mill Creek (Lower)", [(-2_000, 150), (2_000, 150)])
  expect sketch.describe(0, 100) == "400 m south of Tower; south side of Mill Creek (Lower)"
  expect sketch.describe(0, 150) == "350 m south of Tower"
  sketch.destroy("Mill Creek (Lower)")
  expect sketch.describe(0, 100) == "400 m south of Tower; north side of Mill Creek (Upper)"
}

// Rivers are looked up by the latitude of their first point.
test "a river is found near its far end, however long it is" {
  var sketch = Sketch {}
  sketch.landmark("Tower (Old Town)", 300, 0)
  toward = each(1, -1)
  sketch.river("Bagmati (City)", [(0, 99_800 * toward), (0, -100 * toward)])
  expect sketch.describe(300, 0) == "at Tower; east side of Bagmati"
}

// ## Starting from a landmark that's named

test "a named landmark comes first from any side, up to 5 km away, anywhere on the earth" {
  var sketch = Sketch { town: towns[each(0..towns.size)] }
  sketch.landmark("Kiosk (Market)", 0, 0, prominence: 1)
  (east, north, word) = each((1, 0, "east"), (-1, 0, "west"), (0, 1, "north"), (0, -1, "south"))
  sketch.landmark("Tower (Old Town)", 4_990 * east, 4_990 * north, prominence: 5)
  expect sketch.describe_from("Kiosk", 4_990 * east, 4_990 * north)
    == "5000 m {word} of Kiosk; at Tower"
  expect sketch.describe_from("Kiosk", 5_010 * east, 5_010 * north) fails :unfit_landmark
}

test "a named landmark that's destroyed is passed over, even if it's the nearest" {
  var sketch = Sketch {}
  sketch.landmark("School (Near)", 0, 10)
  sketch.landmark("School (Far)", 0, 3_000)
  sketch.destroy("School (Near)")
  expect sketch.describe_from("School", 0, 0) == "3000 m south of School (Far)"
  expect sketch.describe_from("School (Near)", 0, 0) fails :unfit_landmark
  sketch.destroy("School (Far)")
  sketch.landmark("Tower (Old Town)", 0, 100)
  sketch.river("School (Brook)", [(-2_000, 50), (2_000, 50)])
  expect sketch.describe_from("School", 0, 0) fails :unfit_landmark
  sketch.destroy("School (Brook)")
  expect sketch.describe_from("School (Brook)", 0, 0) fails :wrong_kind
}

test "a tie in whole meters goes to the oldest, even if it only fits with its qualifier" {
  var sketch = Sketch { town: Point { latitude: 0, longitude: 0 } }

  // These are 1,000.9 m and 1,000.1 m south of the town.
  sketch.landmark_at("Blue (School)", Point { latitude: -9_001, longitude: 0 })
  sketch.landmark_at("Blue School (A)", Point { latitude: -8_994, longitude: 0 })
  expect sketch.describe_from("Blue School", 0, 0) == "1000 m north of Blue"
}

// ## A plain version of the rules in NOTES.md for choosing landmarks

// A river runs due north and south, and its point is where it passes the town.
data Site {
  name: Text,
  qualifier: Text,
  point: Point,
  prominence: Prominence,
  is_river: Bool,
  is_destroyed: Bool,
}

// Half of the names are long, and take two bytes for each letter. Sites lie near the town, on
// either side of 5 km from it, and 90 km away. No river is near enough for its side to be given.
fn Sketch.scatter(edit self, edit dice: random.Rng) -> List<Site> {
  names = List.filled_by(8, i => "Place {i}" + "é".repeat(i % 2 * dice.between(20, 75)))
  reach = if dice.below(2) == 0 { 150 } else { 2_000 }
  var sites = List<Site>()
  for i in 0..dice.between(1, 12) {
    kind = dice.below(10)
    is_river = kind == 0
    (east, north) = match kind {
      0 => (dice.between(1_500, 8_000), 0)
      1 | 2 => (dice.between(-7_000, 7_000), dice.between(-7_000, 7_000))
      3 | 4 => (90_000, dice.between(-reach, reach))
      else => (dice.between(-reach, reach), dice.between(-reach, reach))
    }

    site = Site {
      name: names[dice.below(names.size)],
      qualifier: "Ward {i}",
      point: @point(east, north),
      prominence: dice.between(1, 5),
      is_river,
      is_destroyed: dice.below(5) == 0,
    }

    label = "{site.name} ({site.qualifier})"
    if is_river {
      @river(label, [(east, -9_000), (east, 0), (east, 9_000)])
    } else {
      @landmark(label, east, north, site.prominence)
    }

    if site.is_destroyed { @destroy(label) }
    sites.push(site)
  }

  sites
}

fn Site.meters_from(self, point: Point) -> Int {
  offset = areas.offset_between(point, @point)
  if @is_river { offset.east } else { offset.length() }
}

// The rule is exactly 5 km, but `meters_from` doesn't measure quite as the server does. It goes
// from the point where the server goes from the landmark, and only due east to a river. So near
// that limit, the two may disagree on whether a namesake is nearby.
fn Site.is_borderline(self, point: Point) -> Bool { (@meters_from(point) - 5_000).abs() <= 100 }

// What a site would be worth as a guide to the point.
data Offer { text: Text, score: Int, area: Area }

fn Site.offer(self, sites: [Site], point: Point) -> Offer? {
  if @is_destroyed or @is_river { return none }
  bearing = try bearings.bearing_from(@point, point)
  namesakes = sites.filter(other => other.name == @name and other.qualifier != @qualifier)
  penalty = if namesakes.is_empty() {
    1
  } else if namesakes.all(other => other.meters_from(point) > 5_000) {
    2
  } else {
    6
  }

  name = if namesakes.is_empty() { @name } else { "{@name} ({@qualifier})" }
  Offer {
    text: if bearing is :away(meters, direction) {
      "{meters} m {direction.word} of {name}"
    } else {
      "at {name}"
    },
    score: 600 * penalty * (areas.offset_between(@point, point).length() + 100) / @prominence,
    area: bearing.area(@point),
  }
}

fn Offer.may_follow(self, first: Offer) -> Bool {
  both = first.area.overlap(@area) else return false
  not first.text.starts_with("at ")
    and @score <= 4 * first.score
    and F64(both.extent()) <= 0.75 * F64(first.area.extent())
    and "{first.text}; {@text}".char_count() <= 160
}

// Any of them will do in a tie.
fn best_of(offers: [Offer]) -> List<Offer> {
  offers.filter(offer => offers.all(other => offer.score <= other.score))
}

fn fair_descriptions(offers: [Offer]) -> List<Text> {
  best_of(offers).flat_map(first => fair_descriptions_from(first, offers))
}

fn fair_descriptions_from(first: Offer, offers: [Offer]) -> List<Text> {
  seconds = best_of(offers.filter(offer => offer.may_follow(first)))
  if seconds.is_empty() {
    [first.text]
  } else {
    seconds.map(second => "{first.text}; {second.text}")
  }
}

test "the landmarks that are chosen are those that a plain version chooses" (seed: u64, town: u8) {
  var sketch = Sketch { town: towns[town % 4] }, dice = random.new(seed)
  sites = sketch.scatter(edit dice)
  for _ in 0..20 {
    (east, north) = (dice.between(-150, 150), dice.between(-150, 150))
    point = sketch.point(east, north)
    if sites.any(site => site.is_borderline(point)) { continue }

    offers = sites.filter_map(site => site.offer(sites, point))
    if offers.is_empty() {
      expect sketch.describe(east, north) fails :nothing_nearby
    } else {
      expect fair_descriptions(offers).has(sketch.describe(east, north))
    }
  }
}

fn Site.is_called(self, typed: Str) -> Bool {
  typed == @name or typed == "{@name} ({@qualifier})" or typed == "{@name} {@qualifier}"
}

// Returns the descriptions that would do, or the code of the refusal. The oldest site is first.
fn fair_replies_from(typed: Str, sites: [Site], point: Point) -> List<Text> {
  fitting = sites.filter(site => site.is_called(typed))
  if fitting.is_empty() {
    return [if typed.cut('(').0.trim().size > 160 { "name_too_long" } else { "unknown_name" }]
  }

  if fitting.all(site => site.is_river) { return ["wrong_kind"] }
  nearest_first = fitting.sorted_by(site => areas.offset_between(site.point, point).length())
  usable = nearest_first.filter_map(site => site.offer(sites, point))
  first = usable.first() else return ["unfit_landmark"]
  fair_descriptions_from(first, sites.filter_map(site => site.offer(sites, point)))
}

test "from a named landmark, the reply is one that a plain version gives" (seed: u64, town: u8) {
  var sketch = Sketch { town: towns[town % 4] }, dice = random.new(seed)
  sites = sketch.scatter(edit dice)
  for _ in 0..20 {
    (east, north) = (dice.between(-150, 150), dice.between(-150, 150))
    point = sketch.point(east, north)
    if sites.any(site => site.is_borderline(point)) { continue }

    // The qualifier may be another site's, so that some names fit nothing.
    site = sites[dice.below(sites.size)]
    qualifier = if dice.below(4) == 0 {
      sites[dice.below(sites.size)].qualifier
    } else {
      site.qualifier
    }

    for typed in ["{site.name}", "{site.name} ({qualifier})", "{site.name} {qualifier}"] {
      reply = sketch.describe_from(typed, east, north) catch e { "{e.name}" }
      expect fair_replies_from(typed, sites, point).has(reply)
    }
  }
}
