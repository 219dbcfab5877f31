// A guide is a clue together with the place that it's about. Both `describe` and `locate` answer
// with guides, so this file begins with those and their text. The rest is `describe`, which chooses
// the landmarks and the river for a point.
import ./areas { Area }
import ./atlas { Atlas, Feature, Landmark, Prominence }
import ./bearings { Bearing, max_guide_distance }
import ./clues { Clue, Relation }
import ./names { LabelKey, Mention }
import ./points { Point }
import ./refusal { Refusal }
import ./rivers { Sighting }

// A clue, and the feature that it's about.
pub data Guide { feature: Feature, clue: Clue } where clue.mention.name == feature.label.name

pub fn Guide.new(map: Atlas, feature: Feature, relation: Relation) -> Guide {
  claim identical(result.feature, feature) and result.clue.relation == relation
  claim result.is_unmistakable(map)

  label = feature.label
  mention = if relation is :between(_) { label.in_full() } else { map.mention_of(label) }
  Guide { feature, clue: Clue { relation, mention } }
}

// In a `between`, the qualifiers also show where one name ends and the other begins.
pub spec fn Guide.is_unmistakable(self, map: Atlas) -> Bool {
  if @clue.relation is not :between(_) { return map.identifies(@clue.mention, @feature.label) }
  @clue.mention.name == @feature.label.name
    and @clue.mention.qualifier == some(@feature.label.qualifier)
}

// Only a description that's being read back can name a ruin.
pub fn text(guides: [Guide]) -> Text {
  claim if guides.size <= 3 {
    result.size <= 3 * (clues.max_clue_size + " [destroyed]; ".size)
  }

  claim if guides.size <= 3 {
    every guide in guides { result.contains(guide.clue.mention.text()) }
  }

  var joined = ""
  for at, guide in guides {
    invariant joined.size <= at * (clues.max_clue_size + " [destroyed]; ".size)
    invariant every earlier in guides[..at] { joined.contains(earlier.clue.mention.text()) }

    if at > 0 {
      joined.add(if guide.clue.relation is :between(:second) { " " } else { "; " })
    }

    joined.add(guide.clue.text())
    if guide.feature.is_destroyed { joined.add(" [destroyed]") }
  }

  joined
}

// ## Describing a point

// In characters. A second landmark is left out if it would make a description longer than this.
const comfortable_length = 160

// A second landmark is left out if it costs more than this many times the first.
const max_cost_ratio = 4

// All that a driver relies on.
pub spec fn Guide.is_fit(self, map: Atlas, point: Point) -> Bool {
  may_guide(map, @feature, @clue.relation, point) and map.identifies(@clue.mention, @feature.label)
}

spec fn may_guide(map: Atlas, feature: Feature, relation: Relation, point: Point) -> Bool {
  map.has(feature)
    and not feature.is_destroyed
    and not relation.is_loose()
    and relation.is_clearly_true_alone(feature.shape, point)
}

// How likely a driver is to go to another place of the same name, and what that multiplies a
// landmark's cost by.
table Confusion      | factor: Int {
  unique_name        | 1
  namesake_elsewhere | 2
  namesake_nearby    | 6
}

// A landmark that could guide a driver, and the way from there to the point.
data Approach { landmark: Landmark, bearing: Bearing, meters: Int }

// The lower its cost, the better a guide a landmark is.
data Candidate { feature: Feature, approach: Approach, confusion: Confusion, cost: Int }

// The landmarks around a point, standing or not, and how many places within 5 km have each name.
type Surroundings { landmarks: List<(LabelKey, Feature)>, count_by_name: Map<Text, Int> }

// A standing landmark within 5 km. A degree is a little wider at one end than at the other, so the
// distance back is allowed 100 m more. areas.tests shows that it never needs that much.
spec fn is_in_reach(map: Atlas, feature: Feature, point: Point) -> Bool {
  map.has(feature)
    and not feature.is_destroyed
    and feature.shape is :landmark(landmark)
    and areas.offset_between(landmark.point, point).is_within(5_000)
    and areas.offset_between(point, landmark.point).is_within(5_100)
}

// How far the point is from a feature, in whole meters, if that's a standing landmark within 5 km.
spec fn meters_from(feature: Feature, point: Point) -> Int? {
  :landmark(landmark) = feature.shape else return none
  meters = areas.offset_between(landmark.point, point).length()
  if feature.is_destroyed or meters > 5_000 { none } else { meters }
}

// Whether it's a standing landmark within 5 km, and any other is further, or as far and no older.
spec fn is_as_near(feature: Feature, other: Feature, point: Point) -> Bool {
  meters_from(feature, point) is some(meters)
    and if meters_from(other, point) is some(others) {
      meters < others or (meters == others and feature.serial <= other.serial)
    }
}

spec fn is_nearest_named(map: Atlas, mention: Mention, point: Point, feature: Feature) -> Bool {
  map.may_mean(mention, feature) and every other: Feature {
    if map.may_mean(mention, other) { is_as_near(feature, other, point) }
  }
}

// Whether this is why no description of the point can start from that name.
spec fn is_reason(refusal: Refusal, map: Atlas, mention: Mention, point: Point) -> Bool {
  fits_place = any feature: Feature { map.may_mean(mention, feature) }
  fits_landmark = any feature: Feature {
    map.may_mean(mention, feature) and feature.shape is :landmark(_)
  }

  match refusal {
    :unknown_name | :name_too_long => not fits_place
    :wrong_kind => fits_place and not fits_landmark
    :unfit_landmark => fits_landmark and every feature: Feature {
      if map.may_mean(mention, feature) { meters_from(feature, point) is none }
    }
    else => false
  }
}

// Returns the landmark that `from` names, or else the best one. A second follows if that helps, and
// then a side if a river is near.
pub fn describe(map: Atlas, point: Point, from: Mention? = none) -> List<Guide> fails Refusal {
  claim if succeeds {
    1 <= result.size <= 3 and result[0].clue.relation is :bearing(_)
  }

  claim if succeeds {
    every guide in result { guide.is_fit(map, point) }
  }

  claim if from is none and fails { fails :nothing_nearby }
  claim every feature: Feature {
    if from is none and is_in_reach(map, feature, point) { succeeds }
  }

  // It never starts from a landmark that the name doesn't fit.
  claim if from is some(mention) and succeeds { map.may_mean(mention, result[0].feature) }
  claim if from is some(mention) and succeeds {
    is_nearest_named(map, mention, point, result[0].feature)
  }

  claim if from is some(mention) and fails Refusal(refusal) {
    is_reason(refusal, map, mention, point)
  }

  surroundings = Surroundings(map, point)
  candidates = surroundings.candidates(map, point)
  first = if from is some(mention) {
    (feature, approach) = nearest_named(map, mention, point)
    surroundings.candidate(map, names.sound_of(feature.label.name), feature, approach)
  } else {
    candidates.first() else fail :nothing_nearby
  }

  var guides: List<Guide> = [first.guide(map)]
  prove guides[0].is_fit(map, point)
  if river_guide(map, point) is some(river) { guides.push(river) }
  prove every guide in guides { guide.is_fit(map, point) }
  if second_guide(map, candidates, first, guides) is some(second) {
    prove second.is_fit(map, point)
    guides.insert(1, second)
  }

  guides
}

// Returns none unless it's a standing landmark within 5 km. No other landmark is ever offered.
fn approach_from(feature: Feature, point: Point) -> Approach? {
  claim result?.meters == meters_from(feature, point)
  claim if result is some(approach) { approach.is_of(feature, point) }

  if feature.is_destroyed { return none }
  :landmark(landmark) = feature.shape else return none
  bearing = try bearings.bearing_from(landmark.point, point)
  Approach { landmark, bearing, meters: areas.offset_between(landmark.point, point).length() }
}

spec fn Approach.is_of(self, feature: Feature, point: Point) -> Bool {
  not feature.is_destroyed
    and Relation.bearing(@bearing).is_clearly_true_alone(feature.shape, point)
}

// Returns the nearest standing landmark that a mention could mean, and the oldest in a tie.
fn nearest_named(map: Atlas, mention: Mention, point: Point) -> (Feature, Approach) fails Refusal {
  claim if succeeds {
    is_nearest_named(map, mention, point, result.0) and result.1.is_of(result.0, point)
  }

  claim if fails Refusal(refusal) { is_reason(refusal, map, mention, point) }

  named = map.named(mention)
  if named.all(feature => feature.shape is :river(_)) { fail :wrong_kind }

  var nearest: (Feature, Approach)? = none
  for at, feature in named {
    invariant if nearest is some((best, least)) {
      map.may_mean(mention, best)
        and least.is_of(best, point)
        and meters_from(best, point) == least.meters
        and every i in 0..at { is_as_near(best, named[i], point) }
    } else {
      every i in 0..at { meters_from(named[i], point) is none }
    }

    approach = approach_from(feature, point) else continue
    if nearest is some((best, least))
        and (least.meters, best.serial) <= (approach.meters, feature.serial) {
      continue
    }

    nearest = (feature, approach)
  }

  nearest else fail :unfit_landmark
}

fn Surroundings.new(map: Atlas, point: Point) -> Surroundings {
  claim result.are_around(map, point)

  // The scale at a landmark differs a little from the scale at the point, so look further.
  landmarks = map.landmarks_in(areas.square(point, max_guide_distance + 100))

  // A ruin counts here, since a driver may not know that it has fallen.
  var count_by_name = Map<Text, Int>()
  count_names_near(point, landmarks, edit count_by_name)
  count_names_near(point, map.rivers_around(point), edit count_by_name)
  Surroundings { landmarks, count_by_name }
}

spec fn Surroundings.are_around(self, map: Atlas, point: Point) -> Bool {
  (every (_, feature) in @landmarks { map.has(feature) }) and every feature: Feature {
    if is_in_reach(map, feature, point) {
      any (_, listed) in @landmarks { identical(listed, feature) }
    }
  }
}

// Returns the standing landmarks that are near enough, with the best first.
fn Surroundings.candidates(self, map: Atlas, point: Point) -> List<Candidate> {
  proved require @are_around(map, point)
  claim every candidate in result {
    may_guide(map, candidate.feature, :bearing(candidate.approach.bearing), point)
  }

  claim every feature: Feature {
    if is_in_reach(map, feature, point) { result.size > 0 }
  }

  var candidates = List<Candidate>()
  for at, ((name, _), feature) in @landmarks {
    invariant every i in 0..at {
      if is_in_reach(map, @landmarks[i].1, point) { candidates.size > 0 }
    }

    approach = approach_from(feature, point) else continue
    candidates.push(@candidate(map, name, feature, approach))
  }

  candidates.sort_by_int(candidate => candidate.cost)
  candidates
}

// `sound` is that of the landmark's name.
fn Surroundings.candidate(
  self,
  map: Atlas,
  sound: Str,
  feature: Feature,
  approach: Approach,
) -> Candidate {
  claim identical(result.feature, feature) and result.approach == approach

  confusion: Confusion = if @count_by_name.get(sound) != 1 {
    :namesake_nearby
  } else if map.is_shared(sound) {
    :namesake_elsewhere
  } else {
    :unique_name
  }

  Candidate {
    feature,
    approach,
    confusion,
    cost: cost(approach.meters, approach.landmark.prominence, confusion),
  }
}

fn count_names_near(point: Point, features: [(LabelKey, Feature)], edit counts: Map<Text, Int>) {
  for ((name, _), feature) in features {
    is_near = match feature.shape {
      :landmark(landmark) => bearings.bearing_from(landmark.point, point) is not none
      :river(river) => areas.is_near_line(point, river.course, max_guide_distance)
    }

    if is_near { counts.increment(name) }
  }
}

// The extra 100 m keeps an obscure landmark from winning just by being next door. Every prominence
// divides 60.
fn cost(meters: Int, prominence: Prominence, confusion: Confusion) -> Int {
  (meters + 100) * confusion.factor * (60 / prominence)
}

// Returns the best other landmark that takes a quarter off the search area, and is quick to say.
fn second_guide(map: Atlas, candidates: [Candidate], first: Candidate, chosen: [Guide]) -> Guide? {
  claim if result is some(guide) {
    map.identifies(guide.clue.mention, guide.feature.label) and any candidate in candidates {
      identical(guide.feature, candidate.feature)
        and guide.clue.relation == :bearing(candidate.approach.bearing)
    }
  }

  if first.approach.bearing is :at { return none }
  area = first.area()
  room = comfortable_length - text(chosen).char_count() - "; ".size
  for candidate in candidates {
    if candidate.cost > max_cost_ratio * first.cost { break }
    both = area.overlap(candidate.area()) else panic("each area has the point")
    if 4 * both.extent() > 3 * area.extent() { continue }
    if candidate.least_length() > room { continue }
    guide = candidate.guide(map)
    if guide.clue.text().char_count() <= room { return guide }
  }

  none
}

fn Candidate.area(self) -> Area { @approach.bearing.area(@approach.landmark.point) }

// Its clue takes at least this many characters. Looking up what to call it is much slower, and a
// far landmark that was named may leave the whole map to be tried as the second.
fn Candidate.least_length(self) -> Int {
  label = @feature.label
  mention = if @confusion is :unique_name {
    Mention { name: label.name, qualifier: none }
  } else {
    label.in_full()
  }

  Clue { relation: :bearing(@approach.bearing), mention }.text().char_count()
}

fn Candidate.guide(self, map: Atlas) -> Guide { Guide(map, @feature, :bearing(@approach.bearing)) }

// Only the nearest river counts, since a farther one's side may be across it.
fn river_guide(map: Atlas, point: Point) -> Guide? {
  claim if result is some(guide) { guide.is_fit(map, point) }

  var nearest: (Feature, Sighting)? = none
  for (_, feature) in map.rivers_around(point) {
    invariant if nearest is some((best, seen)) and seen.is_clear {
      may_guide(map, best, :side(seen.side), point)
    }

    if feature.is_destroyed { continue }
    :river(river) = feature.shape else panic("only rivers are in that index")
    sighting = river.sighting_from(point) else continue
    if nearest is some((_, earlier)) and earlier.meters <= sighting.meters { continue }
    nearest = (feature, sighting)
  }

  (feature, sighting) = try nearest
  if sighting.is_clear { Guide(map, feature, :side(sighting.side)) } else { none }
}
