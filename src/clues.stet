// A description is a few clues, as in "450 m north-east of Clock Tower; 200 m west of Well (East)".
import ./bearings { Bearing, Direction, Distance }
import ./names { Mention }
import ./refusal { Refusal }

// One reply has room for this many of the longest names.
const max_clues = 3

pub data Clue { bearing: Bearing, mention: Mention }

pub fn Clue.text(self) -> Text {
  match @bearing {
    :at => "at {@mention.text()}"
    :away(distance, direction) => "{distance} m {direction.word} of {@mention.text()}"
  }
}

pub fn parse_description(text: Str) -> List<Clue> fails Refusal {
  parts = text.split(';').list()
  if parts.size > max_clues { fail :too_many_clues }
  parts.map(part => parse_clue(part.trim()))
}

fn parse_clue(text: Str) -> Clue fails Refusal {
  lower = text.lower_ascii()
  if lower.starts_with("at ") {
    return Clue { bearing: :at, mention: names.parse_mention(text["at ".size..]) }
  }

  // The name may have an "of" too, but that comes later.
  cut = lower.find_bytes(" of ") else fail :bad_clue
  bearing = parse_bearing(lower[..cut]) else fail :bad_clue
  Clue { bearing, mention: names.parse_mention(text[cut + " of ".size..]) }
}

// Reads "400 m north-east", "400 m north east" or "400m ne".
fn parse_bearing(text: Str) -> Bearing? {
  (number, rest) = text.cut('m')
  distance = try Distance.of(try number.trim().parse_digits(10))
  :away(distance, try parse_direction(try rest))
}

fn parse_direction(text: Str) -> Direction? {
  word = text.words().list().join("-")
  try Direction.all.first_where(direction => word == direction.word or word == direction.letters)
}
