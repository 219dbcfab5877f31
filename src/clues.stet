// A description is a few clues, as in "450 m north-east of Clock Tower; south side of Bagmati".
import ./areas { Area, Offset, Spot }
import ./atlas { Feature, Shape }
import ./bearings { Bearing, Direction, Distance }
import ./estimates { Estimate }
import ./names { Mention }
import ./points { Point }
import ./refusal { Refusal }
import ./rivers { Side }
import ./splits

// One reply has room for this many of the longest names.
const max_clues = 3

// A `between` is two clues in a row, one for each landmark. Only the map can tell which "and"
// divides their names, so in a request each has both names as its mention.
pub type Relation = bearing(Bearing) | estimate(Estimate) | between(End) | side(Side)
pub type End = first | second

pub data Clue { relation: Relation, mention: Mention }

pub type Description = List<Clue> where 1 <= it.size <= max_clues

pub const max_clue_size = "about 10000 m north-east of ".size + names.max_mention_size

pub fn Clue.text(self) -> Text {
  claim if @mention.name.size <= names.max_name_size { result.size <= max_clue_size }
  claim result.ends_with(@mention.text())

  match @relation {
    :bearing(:at) => "at {@mention.text()}"
    :bearing(:away(distance, direction)) => "{distance} m {direction.word} of {@mention.text()}"
    :estimate(:near) => "near {@mention.text()}"
    :estimate(:toward(direction)) => "{direction.word} of {@mention.text()}"
    :estimate(:away(distance)) => "{distance} m from {@mention.text()}"
    :estimate(:about(distance, none)) => "about {distance} m from {@mention.text()}"
    :estimate(:about(distance, some(direction))) =>
      "about {distance} m {direction.word} of {@mention.text()}"
    :between(:first) => "between {@mention.text()}"
    :between(:second) => "and {@mention.text()}"
    :side(side) => "{side.name} side of {@mention.text()}"
  }
}

// A loose clue is one that only a driver would give, and `describe` never does. The box around it
// can be far larger than its ground, so an area with any such clue has to be tightened.
pub spec fn Relation.is_loose(self) -> Bool { self is :estimate(_) | :between(_) }

// It begins with a landmark, and any `between` has its two ends in a row.
pub spec fn is_in_order(description: [Clue]) -> Bool {
  description.size > 0
    and description[0].relation is not :side(_) | :between(:second)
    and description[description.size - 1].relation is not :between(:first)
    and every i in 1..description.size {
      (description[i - 1].relation is :between(:first))
        == (description[i].relation is :between(:second))
    }
}

// What that order means for one clue, given the one before it, if any.
pub spec fn may_follow(previous: Relation?, relation: Relation) -> Bool {
  earlier = previous else return relation is not :side(_) | :between(:second)
  (earlier is :between(:first)) == (relation is :between(:second))
}

pub spec fn may_end(last: Relation?) -> Bool {
  last is some(relation) and relation is not :between(:first)
}

// ## What it takes for a clue to be true
// Each of these three allows all that the one before it does.

// Whether a clue about one place is true of the point, so it's false for either end of a `between`.
// A side is only clearly true within 5 km of its river, and where that isn't too steep to count.
pub spec fn Relation.is_clearly_true_alone(self, shape: Shape, point: Point) -> Bool {
  match (self, shape) {
    (:bearing(bearing), :landmark(landmark)) =>
      bearing.fits(areas.offset_between(landmark.point, point))
    (:estimate(estimate), :landmark(landmark)) =>
      estimate.fits(areas.offset_between(landmark.point, point))
    (:side(side), :river(river)) => river.has_clearly_on_side(side, point)
    else => false
  }
}

// Where a driver is, and which two places they mean if they say that they're between any.
pub spec data Truth { point: Point, ends: (Feature, Feature)? = none }

// This also covers a `between`. The search is sure to find a reading whose clues are clearly true.
pub spec fn Relation.is_clearly_true(self, feature: Feature, truth: Truth) -> Bool {
  :between(end) = self else return @is_clearly_true_alone(feature.shape, truth.point)
  truth.ends is some((first, second))
    and identical(feature, if end is :first { first } else { second })
    and first.label != second.label
    and (first.shape, second.shape) is (:landmark(a), :landmark(b))
    and estimates.fits_between(
      a.point,
      b.point,
      areas.offset_between(estimates.halfway(a.point, b.point), truth.point),
    )
}

// This also allows a side that's further away or steeper, since a driver can't know those limits.
// The search may drop such a reading, but if it gives one, that has the driver.
pub spec fn Relation.is_true_at_any_distance(self, feature: Feature, truth: Truth) -> Bool {
  @is_clearly_true(feature, truth)
    or (self is :side(side)
      and feature.shape is :river(river)
      and river.has_on_side_at_any_distance(side, truth.point))
}

// ## What a clue says of its area

// Whether the spot is within 50 m of ground that a clue about landmarks allows. The second end of a
// `between` answers for both.
pub spec fn Relation.is_close(self, feature: Feature, previous: Feature?, spot: Spot) -> Bool {
  opaque
  if self is :side(_) | :between(:first) { return true }
  feature.shape is :landmark(landmark) and any ground: Offset {
    match self {
      :bearing(bearing) => bearing.fits(ground) and spot.is_close_to(landmark.point, ground)
      :estimate(estimate) => estimate.fits(ground) and spot.is_close_to(landmark.point, ground)
      else => previous is some(other)
        and other.label != feature.label
        and other.shape is :landmark(first)
        and estimates.fits_between(first.point, landmark.point, ground)
        and spot.is_close_to(estimates.halfway(first.point, landmark.point), ground)
    }
  }
}

// Only a bearing sets a limit of its own on how large an area is.
pub spec fn Relation.is_near(self, shape: Shape, point: Point) -> Bool {
  :bearing(bearing) = self else return true
  shape is :landmark(landmark) and bearing.is_near(areas.offset_between(landmark.point, point))
}

// If this is a side, whether `part` lies within what its river leaves of `whole`.
pub spec fn Relation.cuts_off(self, shape: Shape, part: Area, whole: Area) -> Bool {
  :side(side) = self else return true
  shape is :river(river)
    and any left: Area { part.is_inside(left) and river.cuts_off(left, whole, side) }
}

// ## Reading clues

// Puts the landmarks before the rivers.
pub fn parse_description(text: Str) -> Description fails Refusal {
  parts = text.split(';').list()
  if parts.size > max_clues { fail :too_many_clues }
  description =
    parts.flat_map(part => parse_part(part.trim())).sorted_by(clue => clue.relation is :side(_))
  if description.size > max_clues { fail :too_many_clues }
  if description[0].relation is :side(_) { fail :needs_landmark }
  description
}

fn parse_part(text: Str) -> List<Clue> fails Refusal {
  if not text.lower_ascii().starts_with("between ") { return [parse_clue(text)] }
  mention = Mention { name: text["between ".size..].trim(), qualifier: none }
  if splits.ands_in(mention.name).is_empty() { fail :bad_clue }
  End.all.map(end => Clue { relation: :between(end), mention })
}

fn parse_clue(text: Str) -> Clue fails Refusal {
  lower = text.lower_ascii()
  (relation, name) = parse_relation(lower) else fail :bad_clue
  Clue { relation, mention: names.parse_mention(text[text.size - name.size..]) }
}

// Reads the words before a name, and also returns the name.
fn parse_relation(text: Str) -> (Relation, Str)? {
  if text.strip_prefix("at ") is some(name) { return (:bearing(:at), name) }
  if text.strip_prefix("near ") is some(name) { return (:estimate(:near), name) }

  // The name may have an "of" or a "from" too, but that comes later.
  if text.cut_text(" from ") is (words, some(name)) and not words.contains(" of") {
    return (:estimate(try parse_before_from(words)), name)
  }

  (words, name) = text.cut_text(" of ")
  (try parse_before_of(words), try name)
}

// Reads "400 m" or "about 400 m".
fn parse_before_from(text: Str) -> Estimate? {
  (distance, "") = try parse_distance(text.trim_prefix("about ").trim()) else return none
  if text.starts_with("about ") { :about(distance, none) } else { :away(distance) }
}

// Reads "north side", "north east", "400m ne" or "about 400 m north-east".
fn parse_before_of(text: Str) -> Relation? {
  if text.words().list()[..] is [side, "side"] { return :side(try Side.from_name(side)) }
  if parse_direction(text) is some(direction) { return :estimate(:toward(direction)) }
  (distance, rest) = try parse_distance(text.trim_prefix("about "))
  direction = try parse_direction(rest)
  if text.starts_with("about ") {
    :estimate(:about(distance, direction))
  } else {
    :bearing(:away(distance, direction))
  }
}

// Reads "400 m" or "1.5km", and also returns what follows it.
fn parse_distance(text: Str) -> (Distance, Str)? {
  unit_start = try text.bytes.find_where(byte => byte.is_letter())
  (number, words) = (text[..unit_start].trim(), text[unit_start..])
  (unit, rest) = words.cut(' ')
  (meters, after) = match unit {
    "km" | "kilometer" | "kilometers" | "kilometre" | "kilometres" =>
      (try parse_thousandths(number), rest else "")
    "meter" | "meters" | "metre" | "metres" => (try number.parse_digits(10), rest else "")

    // This one may run into a direction, as in "400mne".
    else => (try number.parse_digits(10), try words.strip_prefix("m"))
  }

  (try Distance.of(meters), after)
}

fn parse_thousandths(text: Str) -> Int? {
  (whole, fraction) = text.cut('.')
  decimals = fraction else "0"
  if whole.is_empty() or not (1 <= decimals.size <= 3) { return none }
  "{whole}{decimals.pad_end(3, '0')}".parse_digits(10)
}

fn parse_direction(text: Str) -> Direction? {
  word = text.words().list().join("-")
  try Direction.all.first_where(direction => {
    word == direction.word or word == direction.letters or word == direction.word.replace("-", "")
  })
}
