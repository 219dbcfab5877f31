// A description is a few clues, as in "450 m north-east of Clock Tower; south side of Bagmati".
import ./areas { Area }
import ./atlas { Shape }
import ./bearings { Bearing, Direction, Distance }
import ./names { Mention }
import ./points { Point }
import ./refusal { Refusal }
import ./rivers { Side }

// One reply has room for this many of the longest names.
const max_clues = 3

pub type Relation = bearing(Bearing) | side(Side)

pub data Clue { relation: Relation, mention: Mention }

pub type Description = List<Clue> where 1 <= it.size <= max_clues

pub const max_clue_size = "10000 m north-east of ".size + names.max_mention_size

pub fn Clue.text(self) -> Text {
  claim if @mention.name.size <= names.max_name_size { result.size <= max_clue_size }
  claim result.ends_with(@mention.text())

  match @relation {
    :bearing(:at) => "at {@mention.text()}"
    :bearing(:away(distance, direction)) => "{distance} m {direction.word} of {@mention.text()}"
    :side(side) => "{side.name} side of {@mention.text()}"
  }
}

pub spec fn Relation.holds(self, shape: Shape, point: Point) -> Bool {
  match (self, shape) {
    (:bearing(bearing), :landmark(landmark)) =>
      bearing.fits(areas.offset_between(landmark.point, point))
    (:side(side), :river(river)) => river.has_clearly_on_side(side, point)
    else => false
  }
}

// A side sets no limit of its own on how large an area is.
pub spec fn Relation.is_near(self, shape: Shape, point: Point) -> Bool {
  :bearing(bearing) = self else return true
  shape is :landmark(landmark) and bearing.is_near(areas.offset_between(landmark.point, point))
}

// If this is a side, whether `part` lies within what its river leaves of `whole`.
pub spec fn Relation.cuts_off(self, shape: Shape, part: Area, whole: Area) -> Bool {
  :side(side) = self else return true
  shape is :river(river)
    and any left: Area { part.is_inside(left) and river.cuts_off(left, whole, side) }
}

// Returns the part of `area` that agrees with one more clue. A description begins with a landmark,
// and before that there's no area.
pub fn Relation.narrow(self, area: Area?, shape: Shape) -> Area? {
  claim every point: Point {
    was_possible = if area is some(earlier) { earlier.contains(point) } else { self is :bearing(_) }
    if was_possible and @holds(shape, point) { result is some(part) and part.contains(point) }
  }

  claim if result is some(part) {
    if area is some(earlier) { part.is_inside(earlier) } else { self is :bearing(_) }
  }

  claim every point: Point {
    if result is some(part) and part.contains(point) { @is_near(shape, point) }
  }

  claim every whole: Area {
    if result is some(part) and area is some(earlier) and earlier.is_inside(whole) {
      @cuts_off(shape, part, whole)
    }
  }

  match (self, shape) {
    (:bearing(bearing), :landmark(landmark)) => {
      own = bearing.area(landmark.point)
      if area is some(earlier) { earlier.overlap(own) } else { own }
    }
    (:side(side), :river(river)) => river.narrow(try area, side)
    else => none
  }
}

// Puts the landmarks before the rivers.
pub fn parse_description(text: Str) -> Description fails Refusal {
  parts = text.split(';').list()
  if parts.size > max_clues { fail :too_many_clues }
  description =
    parts.map(part => parse_clue(part.trim())).sorted_by(clue => clue.relation is :side(_))
  if description[0].relation is :side(_) { fail :needs_landmark }
  description
}

fn parse_clue(text: Str) -> Clue fails Refusal {
  lower = text.lower_ascii()
  if lower.starts_with("at ") {
    return Clue { relation: :bearing(:at), mention: names.parse_mention(text["at ".size..]) }
  }

  // The name may have an "of" too, but that comes later.
  cut = lower.find_bytes(" of ") else fail :bad_clue
  relation = parse_relation(lower[..cut]) else fail :bad_clue
  Clue { relation, mention: names.parse_mention(text[cut + " of ".size..]) }
}

// Reads "400 m north-east", "400 m north east", "400m ne" or "north side".
fn parse_relation(text: Str) -> Relation? {
  if text.words().list()[..] is [side, "side"] { return :side(try Side.from_name(side)) }
  (distance, rest) = try parse_distance(text)
  :bearing(:away(distance, try parse_direction(rest)))
}

// Reads "400 m" or "1.5km", and also returns what follows it.
fn parse_distance(text: Str) -> (Distance, Str)? {
  unit_start = try text.bytes.find_where(byte => byte.is_letter())
  (number, words) = (text[..unit_start].trim(), text[unit_start..])
  (unit, rest) = words.cut(' ')
  (meters, after) = match unit {
    "km" | "kilometer" | "kilometers" | "kilometre" | "kilometres" =>
      (try parse_thousandths(number), rest else "")
    "meter" | "meters" | "metre" | "metres" => (try number.parse_digits(10), rest else "")

    // This one may run into a direction, as in "400mne".
    else => (try number.parse_digits(10), try words.strip_prefix("m"))
  }

  (try Distance.of(meters), after)
}

fn parse_thousandths(text: Str) -> Int? {
  (whole, fraction) = text.cut('.')
  decimals = fraction else "0"
  if whole.is_empty() or not (1 <= decimals.size <= 3) { return none }
  "{whole}{decimals.pad_end(3, '0')}".parse_digits(10)
}

fn parse_direction(text: Str) -> Direction? {
  word = text.words().list().join("-")
  try Direction.all.first_where(direction => {
    word == direction.word or word == direction.letters or word == direction.word.replace("-", "")
  })
}
