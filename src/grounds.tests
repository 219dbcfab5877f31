// Has a lost driver say true things, and checks the areas against a plain version of what the words
// mean. That's on a round earth, and shares no arithmetic with the server.
import random
import ./bearings { Direction }
import ./globe { Allowed, route, towns, travel }
import ./search
import ./sketches { Sketch }

// `said` has each clue with its qualifiers, and `allowed` has what each one about landmarks allows.
type Driver {
  sketch: Sketch,
  dice: random.Rng,
  reach: F64,  // how far away a landmark may be
  said: List<Text> = [],
  allowed: List<Allowed> = [],
}

// Half of these are at one limit or the other.
fn Driver.number(edit self, low: F64, high: F64) -> F64 {
  low + (high - low) * (2.0 * @dice.float() - 0.5).clamp(0.0, 1.0)
}

// It may have an older namesake.
fn Driver.add_landmark(edit self, name: Str, point: Point) {
  if @dice.below(2) == 0 {
    @sketch.landmark_at(
      "{name} (Other)",
      travel(point, @number(100.0, 900.0), F64(@dice.below(360))),
    )
  }

  @sketch.landmark_at("{name} (Meant)", point)
}

// Puts the landmark where the driver, who's at the town's center, is within the clue's margins.
fn Driver.say(edit self, name: Str, words: Str, least: F64, most: F64, direction: Direction?) {
  heading = direction.map(way => 45.0 * F64(Int(way)))
  meters = @number(least, min(most, max(least, @reach)))
  outward = if heading is some(way) { way + @number(-26.5, 26.5) } else { F64(@dice.below(360)) }

  // A great circle turns on its way, so the way back isn't quite the opposite.
  guess = travel(@sketch.town, meters, outward + 180.0)
  center = travel(@sketch.town, meters, 2.0 * outward + 180.0 - route(guess, @sketch.town).1)
  @add_landmark(name, center)
  @said.push("{words} {name} (Meant)")
  @allowed.push(Allowed { center, least, most, heading })
}

fn Driver.say_loosely(edit self, name: Str) {
  direction = Direction.all[@dice.below(8)]
  distance = max(@number(0.0, 1.0).powi(2) * @reach, 1.0).round()
  tenth = max(distance / 10.0, 25.0)
  third = max(distance / 3.0, 50.0)
  (least, most) = (max(distance - third, 0.0), distance + third)
  match @dice.below(5) {
    0 => @say(name, "near", 0.0, 300.0, none)
    1 => @say(name, "{direction.word} of", 0.0, 5_000.0, direction)
    2 => @say(name, "{distance} m from", max(distance - tenth, 0.0), distance + tenth, none)
    3 => @say(name, "about {distance} m from", least, most, none)
    else => @say(name, "about {distance} m {direction.word} of", least, most, direction)
  }
}

// A bearing's box has no leeway for a round earth, so this one is well inside its margins.
fn Driver.say_exactly(edit self, name: Str) {
  direction = Direction.all[@dice.below(8)]
  heading = 45.0 * F64(Int(direction))
  center = travel(@sketch.town, @number(920.0, 1_080.0), heading + 180.0 + @number(-24.0, 24.0))
  @add_landmark(name, center)
  @said.push("1000 m {direction.word} of {name} (Meant)")
  @allowed.push(Allowed { center, least: 900.0, most: 1_100.0, heading })
}

fn Driver.say_between(edit self) {
  half = @number(0.0, min(@reach, 9_995.0) / 2.0)
  center = travel(@sketch.town, @number(0.0, half + 25.0), F64(@dice.below(360)))
  heading = F64(@dice.below(360))
  @add_landmark("Salt and Pepper", travel(center, half, heading))
  @add_landmark("Mill", travel(center, -half, heading))
  @said.push("between Salt and Pepper (Meant) and Mill (Meant)")
  @allowed.push(Allowed { center, least: 0.0, most: half + 25.0 })
}

// The river passes within 900 m. It has a corner there, since a long line bows near the pole.
fn Driver.say_side(edit self, name: Str) {
  (side, east, north) =
    [("north", 0, -1), ("east", -1, 0), ("south", 0, 1), ("west", 1, 0)][@dice.below(4)]
  (gap, slant) = (@dice.between(20, 900), @dice.between(-5_000, 5_000))
  corners = [-1, 0, 1].map(sign => {
    (across, back) = (sign * 8_000, gap + sign * slant)
    (east * back + north * across, north * back + east * across)
  })

  @sketch.river("{name} (Meant)", corners)
  @said.push("{side} side of {name} (Meant)")
}

fn Driver.has_close_spot(self, from: Point, to: Point) -> Bool {
  any step in 0..=2_000 {
    spot = from.toward(to, step, 2_000)
    @allowed.all(ground => ground.meters_from(spot) <= 50.0)
  }
}

fn corner(latitude: Int, longitude: Int) -> Point {
  Point { latitude, longitude: points.wrapped(longitude) }
}

test "a driver's true words give an area that has them, and that's worth searching" (
  seed: u64,
  town: u8,
) {
  // So near the pole, a flat map is only good to 10 m for a short way.
  reach = if town % 4 == 3 { 1_500.0 } else { 10_000.0 }
  var driver = Driver { sketch: Sketch { town: towns[town % 4] }, dice: random.new(seed), reach }
  has_between = driver.dice.below(4) == 0
  if has_between { driver.say_between() } else { driver.say_loosely("Tower") }
  for name in ["School", "Temple"][..driver.dice.below(if has_between { 2 } else { 3 })] {
    match driver.dice.below(4) {
      0 => driver.say_side(name)
      1 => driver.say_exactly(name)
      else => driver.say_loosely(name)
    }
  }

  driver.dice.shuffle(edit driver.said)
  text = driver.said.join("; ")
  meant = search.locate(driver.sketch.map, clues.parse_description(text))
  expect meant.is_complete and meant.found.size == 1
  area = meant.found[0].area
  expect area.contains(driver.sketch.town)

  corners = [
    corner(area.south, area.west),
    corner(area.south, area.east),
    corner(area.north, area.east),
    corner(area.north, area.west),
  ]
  for i in 0..4 {
    expect driver.has_close_spot(corners[i], corners[(i + 1) % 4])
  }

  heard = search.locate(driver.sketch.map, clues.parse_description(text.replace("(Meant)", "")))
  expect heard.is_complete and heard.found.any(reading => reading.area == area)
}
