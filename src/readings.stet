// Turns a description back into a search area. A name without its qualifier may fit several
// features, so a description may have several readings.
import ./areas { Area }
import ./atlas { Atlas, Feature, Shape }
import ./clues { Clue }
import ./grounds { Ground }
import ./guides { Guide }
import ./names { Mention }
import ./points { Point }
import ./refusal { Refusal }
import ./replies
import ./splits

// About this many fit in a reply, if their names are short.
const max_readings = 10

// Three common names have billions of combinations, and other requests are waiting.
const max_steps = 1_000_000

// One feature for each clue, and the area that they have in common.
pub data Reading { guides: List<Guide>, area: Area }

// All of its area is near the spot that each distance and direction names. And each river cuts it
// off, as that river passes the spot that the first of them names.
pub spec fn Reading.is_searchable(self) -> Bool {
  is_near_all(@area, @guides) and any whole: Area {
    is_near_all(whole, @guides.first_items(1)) and is_cut_by_all(@area, whole, @guides)
  }
}

spec fn is_cut_by_all(part: Area, whole: Area, guides: [Guide]) -> Bool {
  part.is_inside(whole) and every guide in guides {
    guide.clue.relation.cuts_off(guide.feature.shape, part, whole)
  }
}

spec fn is_near_all(area: Area, guides: [Guide]) -> Bool {
  every point: Point {
    if area.contains(point) {
      every guide in guides { guide.clue.relation.is_near(guide.feature.shape, point) }
    }
  }
}

// Returns none if the guides disagree.
fn Reading.of(guides: [Guide], edit steps_left: Int) -> Reading? {
  claim if result is some(reading) {
    identical(reading.guides[..], guides) and reading.is_searchable()
  }

  claim every point: Point {
    if guides.size > 0
        and guides[0].clue.relation is :bearing(_)
        and guides.all(guide => guide.is_true_of(point)) {
      result is some(reading) and reading.area.contains(point)
    }
  }

  var ground = Ground {}
  spec var first: Area? = none
  for at, guide in guides {
    invariant (at == 0) == (ground.area is none)
    invariant if ground.area is some(so_far) {
      first is some(whole)
        and is_near_all(whole, guides.first_items(1))
        and is_cut_by_all(so_far, whole, guides[..at])
    }

    invariant if ground.area is some(so_far) { is_near_all(so_far, guides[..at]) }
    invariant every point: Point {
      if ground.area is some(so_far)
          and guides[0].clue.relation is :bearing(_)
          and guides[..at].all(earlier => earlier.is_true_of(point)) {
        so_far.contains(point)
      }
    }

    if guide.clue.relation is :side(_) { ground = try ground.tightened(edit steps_left) }
    ground = try ground.narrow(guide.clue.relation, guide.feature)
    spec first = if at == 0 { ground.area } else { first }
  }

  Reading { guides, area: try ground.tightened(edit steps_left)?.area }
}

// `is_complete` is false if the search stopped early, so that there may be other readings.
pub data Readings { found: List<Reading> = [], is_complete: Bool = true }

// Whether one of the areas has the point, or the caller is told that there may be others.
spec fn Readings.allow_for(self, point: Point) -> Bool {
  not @is_complete or any reading in @found { reading.area.contains(point) }
}

// Whether a description is true of the point, for some choice of what its names mean.
spec fn may_be_true(map: Atlas, description: [Clue], point: Point) -> Bool {
  description.size > 0 and description[0].relation is :bearing(_) and every clue in description {
    any feature: Feature {
      map.may_mean(clue.mention, feature) and clue.relation.holds(feature.shape, point)
    }
  }
}

// Whether a description is true of the point, taking each name to mean the oldest that has it.
spec fn is_true_of_oldest(map: Atlas, description: [Clue], point: Point) -> Bool {
  description.size > 0 and description[0].relation is :bearing(_) and every clue in description {
    any feature: Feature {
      map.first_means(clue.mention, feature) and clue.relation.holds(feature.shape, point)
    }
  }
}

// It has each of the clues, and names each one's feature unmistakably.
pub spec fn Reading.repeats(self, map: Atlas, description: [Clue]) -> Bool {
  @guides.size == description.size and every i, guide in @guides {
    guide.clue.relation == description[i].relation and guide.is_unmistakable(map)
  }
}

spec fn Reading.is_of_oldest(self, map: Atlas, description: [Clue]) -> Bool {
  @guides.size == description.size
    and every i, clue in description { map.first_means(clue.mention, @guides[i].feature) }
}

// The oldest feature that has each very name is tried first. The server only leaves out the
// qualifier of a name that's unique, so whatever was added since, the first reading is the one that
// it meant.
pub fn locate(map: Atlas, description: [Clue], steps: Int = max_steps) -> Readings fails Refusal {
  claim if succeeds {
    result.found.size > 0 and every reading in result.found {
      reading.repeats(map, description) and reading.is_searchable()
    }
  }

  claim every point: Point {
    if is_true_of_oldest(map, description, point) and steps > 1_000 * description.size {
      succeeds and result.found.first() is some(reading) and reading.is_of_oldest(map, description)
    }
  }

  claim every point: Point {
    if is_true_of_oldest(map, description, point) and steps > 1_000 * description.size {
      succeeds and result.found[0].area.contains(point)
    }
  }

  claim every point: Point {
    if may_be_true(map, description, point) {
      if fails { fails :ambiguous } else { result.allow_for(point) }
    }
  }

  choices =
    description.map(clue => if clue.relation is :between(_) { [] } else { choices_for(map, clue) })
  var search = Search { map, description, choices, steps_left: steps }
  if description.find_where(clue => clue.relation is :between(:first)) is some(at) {
    for split in splits.of_landmarks(map, description[at].mention.name) {
      search.choices[at] = split.firsts
      search.choices[at + 1] = split.seconds
      search.continue_from([], Ground {})
    }
  } else {
    search.continue_from([], Ground {})
  }

  if search.readings.found.is_empty() {
    if not search.readings.is_complete { fail :ambiguous }
    fail if search.do_landmarks_agree { :unfit_side } else { :contradiction }
  }

  search.readings
}

// Rule 1, about the two functions that answer `describe` and `locate`. However the map has changed
// since a point was described, the first reading is of the same places, and its area has the point.
pub fn leads_back(earlier: Atlas, later: Atlas, point: Point) -> Bool {
  proved require earlier.is_valid() and later.follows(earlier)
  claim succeeds and result

  given = guides.describe(earlier, point) catch _ { return true }
  prove every guide in given { stays_true(later, guide, point) } by {
    atlas.mention_keeps_its_meaning(earlier, later, guide.clue.mention, guide.feature)
  }

  description = given.map(guide => guide.clue)
  prove every i, guide in given { description[i] == guide.clue }
  prove is_true_of_oldest(later, description, point)
  located = locate(later, description)
  reading = located.found.first() else return false
  prove reading.is_of_oldest(later, description)
  prove every i, guide in given {
    identical(reading.guides[i].feature, later.latest(guide.feature))
  }

  reading.area.contains(point)
    and reading.guides.size == given.size
    and every i, guide in given { reading.guides[i].feature.label == guide.feature.label }
}

// Rule 9, for a description that's typed with each qualifier straight after its name.
pub fn leads_back_as_heard(earlier: Atlas, later: Atlas, point: Point) -> Bool {
  proved require earlier.is_valid() and later.follows(earlier)
  claim result

  given = guides.describe(earlier, point) catch _ { return true }
  description = given.map(as_heard)
  prove every i, guide in given {
    now = later.latest(guide.feature)
    later.may_mean(description[i].mention, now) and description[i].relation.holds(now.shape, point)
  } by {
    atlas.mention_is_heard(
      earlier,
      later,
      guide.clue.mention,
      guide.feature,
      description[i].mention,
    )
  }

  prove may_be_true(later, description, point)
  located = locate(later, description) catch refusal { return refusal is :ambiguous }
  not located.is_complete or located.found.any(reading => reading.area.contains(point))
}

fn as_heard(guide: Guide) -> Clue {
  label = guide.feature.label
  name: Text = if guide.clue.mention.qualifier is none { label.name } else { label.spoken() }
  Clue { ..guide.clue, mention: Mention { name, qualifier: none } }
}

spec fn stays_true(later: Atlas, guide: Guide, point: Point) -> Bool {
  now = later.latest(guide.feature)
  now.is_still(guide.feature)
    and later.first_means(guide.clue.mention, now)
    and guide.clue.relation.holds(now.shape, point)
}

fn choices_for(map: Atlas, clue: Clue) -> List<Feature> fails Refusal {
  claim every feature: Feature {
    if map.first_means(clue.mention, feature)
        and (feature.shape is :river(_)) == (clue.relation is :side(_)) {
      succeeds and result.size > 0 and identical(result[0], feature)
    }
  }

  claim every feature: Feature {
    if map.may_mean(clue.mention, feature)
        and (feature.shape is :river(_)) == (clue.relation is :side(_)) {
      succeeds and any choice in result { identical(choice, feature) }
    }
  }

  var choices = map.named(clue.mention)
  choices.retain(feature => (feature.shape is :river(_)) == (clue.relation is :side(_)))
  if choices.is_empty() { fail :wrong_kind }
  choices
}

type Search {
  map: read Atlas,
  description: [Clue],
  choices: List<List<Feature>>,  // what each clue could be about
  steps_left: Int,
  do_landmarks_agree: Bool = false,  // whether any try has got as far as the sides, which come last
  readings: Readings = Readings {},
}
  claim every reading in @readings.found {
    reading.repeats(@map, @description) and reading.is_searchable()
  }

// Whether the search is still on its first try, and that will lead to the point.
spec fn Search.is_bound_for(self, point: Point, picks: [Int]) -> Bool {
  @readings.found.is_empty()
    and (every pick in picks { pick == 0 })
    and @steps_left > 1_000 * (@description.size - picks.size)
    and @description.size > 0
    and @description[0].relation is :bearing(_)
    and every i, clue in @description {
      @choices.get(i) is some(features)
        and features.size > 0
        and clue.relation.holds(features[0].shape, point)
    }
}

// Whether the picks so far are true of the point, and each later clue has a choice that is.
spec fn Search.may_reach(self, point: Point, picks: [Int]) -> Bool {
  @description.size > 0
    and @description[0].relation is :bearing(_)
    and every i, clue in @description {
      @choices.get(i) is some(features)
        and if i < picks.size {
          features.get(picks[i]) is some(feature) and clue.relation.holds(feature.shape, point)
        } else {
          any feature in features { clue.relation.holds(feature.shape, point) }
        }
    }
}

spec fn leaves(ground: Ground, picks: [Int], point: Point) -> Bool {
  ground.has(point) and (ground.area is not none or picks.is_empty())
}

spec fn Search.has_found(self, point: Point) -> Bool {
  @readings.found.first() is some(reading)
    and reading.area.contains(point)
    and reading.guides.size == @description.size
    and every i, guide in reading.guides {
      @choices.get(i) is some(features)
        and features.size > 0
        and identical(guide.feature, features[0])
    }
}

spec fn Search.continues(self, earlier: Search) -> Bool {
  identical(@map, earlier.map)
    and identical(@description, earlier.description)
    and identical(@choices, earlier.choices)
    and (every point: Point {
      if earlier.readings.allow_for(point) { @readings.allow_for(point) }
    })
    and if earlier.readings.found.first() is some(first) {
      @readings.found.size > 0 and identical(@readings.found[0], first)
    }
}

// `picks` has a position in `choices` for each clue so far, and `ground` is what those leave.
// allow(may-not-terminate): it goes one level deeper for each clue.
fn Search.continue_from(edit self, picks: [Int], ground: Ground) {
  require picks.size <= @description.size
  claim @continues(old self)
  claim every point: Point {
    if (old self).is_bound_for(point, picks) and leaves(ground, picks, point) { @has_found(point) }
  }

  claim every point: Point {
    if (old self).may_reach(point, picks) and leaves(ground, picks, point) {
      @readings.allow_for(point)
    }
  }

  at = picks.size
  are_landmarks_done = at == @description.size or @description[at].relation is :side(_)
  left = if are_landmarks_done { ground.tightened(edit @steps_left) else return } else { ground }
  if at == @description.size { return @record(picks) }

  for pick in 0..@choices[at].size {
    invariant if pick == 0 { identical(self, old self) }
    invariant every point: Point {
      if pick > 0 and (old self).is_bound_for(point, picks) and leaves(ground, picks, point) {
        @has_found(point)
      }
    }

    invariant every point: Point, tried: Int {
      if 0 <= tried < pick
          and (old self).may_reach(point, picks)
          and leaves(ground, picks, point)
          and @description[at].relation.holds(@choices[at][tried].shape, point) {
        @readings.allow_for(point)
      }
    }

    if @steps_left <= 0 or @readings.found.size == max_readings {
      @readings.is_complete = false
      return
    }

    if @description[at].relation is :side(_) { @do_landmarks_agree = true }
    @steps_left -= steps_to_try(@choices[at][pick].shape, left.area)
    if left.narrow(@description[at].relation, @choices[at][pick]) is some(smaller) {
      @continue_from(picks + [pick], smaller)
    }
  }
}

// A river that's near the area has to be followed piece by piece.
fn steps_to_try(shape: Shape, area: Area?) -> Int {
  if shape is :river(river) and area?.overlap(river.vicinity) is not none { 1_000 } else { 1 }
}

fn Search.record(edit self, picks: [Int]) {
  require picks.size == @description.size
  claim @continues(old self)
  claim every point: Point {
    if (old self).is_bound_for(point, picks) { @has_found(point) }
  }

  claim every point: Point {
    if (old self).may_reach(point, picks) { @readings.allow_for(point) }
  }

  var guides = List<Guide>()
  for at, pick in picks {
    invariant guides.size == at
    invariant every guide in guides { guide.is_unmistakable(@map) }
    invariant every i in 0..at {
      identical(guides[i].feature, @choices[i][picks[i]])
        and guides[i].clue.relation == @description[i].relation
    }

    guides.push(Guide(@map, @choices[at][pick], @description[at].relation))
  }

  reading = Reading.of(guides, edit @steps_left) else panic("the search found that these agree")
  @readings.found.push(reading)
}

// Repeats the description as it was understood, and gives its area on a second line.
pub fn Reading.text(self) -> Text {
  claim if @guides.size <= 3 { result.size < replies.room_for_entries }
  claim result.starts_with(guides.text(@guides)) and result.ends_with(@area.text())

  "{guides.text(@guides)}\n{@area.text()}"
}
