const tower = Mention { name: "Tower of Hope", qualifier: none }

test "a clue can be typed as it was heard" {
  text = each(
    "430 m north-east of Tower of Hope",
    " 430m  NE  OF Tower of Hope",
    "430 M North East of Tower of Hope",
  )
  expect parse_description(text)
    == [Clue { relation: :bearing(:away(430, :north_east)), mention: tower }]
}

test "a clue that's incomplete or out of range is refused" {
  text = each(
    "",
    "Tower",
    "400 m of Tower",
    "400 km north of Tower",
    "400 m up of Tower",
    "0 m north of Tower",
    "10001 m north of Tower",
    "-4 m north of Tower",
    "at Tower;",
  )
  expect parse_description(text) fails :bad_clue
}

expect parse_description("at A; at B; at C; at D") fails :too_many_clues
expect parse_description("north side of Bagmati") fails :needs_landmark

test "a clue reads back as it was written" (bearing: Bearing, side: Side, which: u8) {
  awkward = ["Tower of Hope", "at Home (of of)", "400 m north of Well", "धरहरा (सुन्धारा)", "a  b"]
  mention = names.parse_mention(awkward[which % 5])
  landmark = Clue { relation: :bearing(bearing), mention }
  river = Clue { relation: :side(side), mention }
  expect parse_description("{landmark.text()}; {river.text()}") == [landmark, river]
  expect parse_description("{river.text()}; {landmark.text()}") == [landmark, river]
}

// The claims take a direction's steps on trust, and say nothing of what it's called.
test "each direction's word and letters mean that way on a compass" {
  (word, letters, eastward, northward) = each(
    ("north", "N", 0, 1),
    ("north-east", "NE", 1, 1),
    ("east", "E", 1, 0),
    ("south-east", "SE", 1, -1),
    ("south", "S", 0, -1),
    ("south-west", "SW", -1, -1),
    ("west", "W", -1, 0),
    ("north-west", "NW", -1, 1),
  )
  clue = parse_clue("400 m {each(word, letters)} of Tower")
  :bearing(:away(_, direction)) = clue.relation else panic("it has a direction")
  expect (direction.eastward, direction.northward) == (eastward, northward)
  expect clue.text() == "400 m {word} of Tower"
}
