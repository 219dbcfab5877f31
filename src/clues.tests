const tower = Mention { name: "Tower of Hope", qualifier: none }

test "a clue can be typed as it was heard" {
  text = each(
    "430 m north-east of Tower of Hope",
    " 430m  NE  OF Tower of Hope",
    "430 M North East of Tower of Hope",
    "430mne of Tower of Hope",
    "0.43 KM Northeast of Tower of Hope",
  )
  expect parse_description(text)
    == [Clue { relation: :bearing(:away(430, :north_east)), mention: tower }]
}

fn meters_in(distance: Str) -> Int {
  :bearing(:away(meters, :south_west)) = parse_clue("{distance} southwest of Tower").relation
    else panic("it has a distance and that direction")
  meters
}

test "a distance may be in meters or kilometers, however they're spelled" {
  gap = each("", " ", "  ")
  for unit in ["m", "meter", "meters", "metre", "Metres"] { expect meters_in("7{gap}{unit}") == 7 }
  for unit in ["km", "kilometer", "kilometers", "kilometre", "Kilometres"] {
    expect meters_in("7{gap}{unit}") == 7_000
  }
}

test meters_in {
  "0.001 km"  => 1
  "1.5 km"    => 1_500
  "1.05 km"   => 1_050
  "1.005 km"  => 1_005
  "10.000 km" => 10_000
}

test "a distance that's malformed or out of range is refused" {
  distance = each(
    "0 km",
    "10.001 km",
    "1.2345 km",
    "1.5000 km",
    ".5 km",
    "1. km",
    "1,5 km",
    "1 .5 km",
    "1.-5 km",
    "1.2.3 km",
    "9223372036854776 km",
    "1.5 m",
    "1 mile",
    "km",
    "400",
  )
  expect parse_description("{distance} north of Tower") fails :bad_clue
}

test "the s of a plural isn't taken for south" {
  expect parse_description(
    "4 {each("meters", "metres", "kms", "metersw")} of Tower"
  ) fails :bad_clue
}

test "a clue that's incomplete or out of range is refused" {
  text = each(
    "",
    "Tower",
    "400 m of Tower",
    "400 km north of Tower",
    "400 m up of Tower",
    "0 m north of Tower",
    "10001 m north of Tower",
    "-4 m north of Tower",
    "at Tower;",
    "near",
    "between Tower",
    "between Tower and",
    "between  and Tower",
    "between Sand Tower",
    "nearby Tower",
    "from Tower",
    "of Tower",
    "north from Tower",
    "400 m north from Tower",
    "400 m from",
    "about north of Tower",
    "about near Tower",
    "about 400 m of Tower",
    "about about 400 m from Tower",
    "about 10001 m from Tower",
  )
  expect parse_description(text) fails :bad_clue
}

expect parse_description("at A; at B; at C; at D") fails :too_many_clues
expect parse_description("at A; between B and C; at D") fails :too_many_clues
expect parse_description("between A and B; between C and D") fails :too_many_clues
expect parse_description("north side of Bagmati") fails :needs_landmark

test "a clue reads back as it was written" (bearing: Bearing, side: Side, which: u8) {
  awkward = ["Tower of Hope", "at Home (of of)", "400 m north of Well", "धरहरा (सुन्धारा)", "a  b"]
  mention = names.parse_mention(awkward[which % 5])
  landmark = Clue { relation: :bearing(bearing), mention }
  river = Clue { relation: :side(side), mention }
  expect parse_description("{landmark.text()}; {river.text()}") == [landmark, river]
  expect parse_description("{river.text()}; {landmark.text()}") == [landmark, river]
}

test "an estimate reads back as it was written, in any case" (estimate: Estimate, which: u8) {
  awkward = ["Tower of Hope", "from Home of Rest", "near Well (of 1 km from A)", "Salt and Pepper"]
  mention = names.parse_mention(awkward[which % 4])
  clue = Clue { relation: :estimate(estimate), mention }
  expect parse_description(clue.text()) == [clue]
  expect parse_clue(clue.text().upper_ascii()).relation == clue.relation
}

fn repeated(text: Str) -> Text { parse_clue(text).text() }

test repeated {
  "NEAR  Well"                      => "near Well"
  "south west  of Well"             => "south-west of Well"
  "1km  From Well"                  => "1000 m from Well"
  "About  0.4 kilometres from Well" => "about 400 m from Well"
  "about 400mse of Well"            => "about 400 m south-east of Well"
  "400 m N of Far from Home"        => "400 m north of Far from Home"
  "400 m N of from Home"            => "400 m north of from Home"
  "north side of from Home"         => "north side of from Home"
  "at near Home"                    => "at near Home"
}

// The claims take a direction's steps on trust, and say nothing of what it's called.
test "each direction's word and letters mean that way on a compass" {
  (word, letters, eastward, northward) = each(
    ("north", "N", 0, 1),
    ("north-east", "NE", 1, 1),
    ("east", "E", 1, 0),
    ("south-east", "SE", 1, -1),
    ("south", "S", 0, -1),
    ("south-west", "SW", -1, -1),
    ("west", "W", -1, 0),
    ("north-west", "NW", -1, 1),
  )
  clue = parse_clue("400 m {each(word, letters)} of Tower")
  :bearing(:away(_, direction)) = clue.relation else panic("it has a direction")
  expect (direction.eastward, direction.northward) == (eastward, northward)
  expect clue.text() == "400 m {word} of Tower"
}
