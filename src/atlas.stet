// The saved map, and the rules that every change to it has to follow. What happens to it when a
// release hears names differently is in upgrades.stet.
part upgrades

import server/saved_state
import server/store
import ./areas { Area, Span }
import ./names { Label, LabelKey, Mention }
import ./points { degree, Point }
import ./refusal { Refusal }
import ./rivers { River }

const max_features = 100_000
const max_rivers = 2_000

// 1 is known only to its neighbors, and 5 to the whole city.
pub type Prominence = Int where 1 <= it <= 5

pub data Landmark { point: Point, prominence: Prominence }

pub type Shape = landmark(Landmark) | river(River)

pub data Feature {
  label: Label,
  shape: Shape,
  serial: Size,  // how many features were on the map before this one
  is_destroyed: Bool = false,
  reports: Size = 0,  // how often it has been reported destroyed
}

// Landmarks are indexed by bands of latitude, each about 1 km high, and then by longitude.
// Rivers are indexed by the latitude of their first point.
const band_height = 10_000

data FeatureIndexes {
  landmarks: store.Index<(Int, Int)>,
  rivers: store.Index<Int>,
  spoken: store.Index<Text>,      // the sound of a name followed by its qualifier
  labels: store.Index<LabelKey>,  // only for refusing twins, in upgrades.stet
}

FeatureIndexes is store.Indexes<LabelKey, Feature> {
  fn add_keys(edit self, key: LabelKey, feature: Feature) {
    // The key already finds it by its name, and it mustn't be found twice.
    spoken = names.sound_of(feature.label.spoken())
    if spoken != key.0 { @spoken.add(spoken) }

    if may_have_saved_twin(spoken) { @labels.add_unique(feature.label.key()) }

    match feature.shape {
      :landmark(Landmark { point, .. }) =>
        @landmarks.add((band_of(point.latitude), point.longitude))
      :river(river) => @rivers.add(river.course[0].latitude)
    }
  }
}

fn band_of(latitude: Int) -> Int { latitude.floor_div(band_height) }

pub type Atlas {
  pub readonly features: store.Table<LabelKey, Feature, store.InMemory, FeatureIndexes> =
    store.Table(max_rows: max_features),
}

pub const database = saved_state.Database<Atlas>.new()

pub fn Atlas.new() -> Atlas { Atlas {} }

pub Atlas is saved_state.Stored {
  fn rules(before: Atlas, after: Atlas, edit tx: saved_state.Tx) {
    is_refiled = only_refiles(before, after)
    stays = after.features.all_changes(before.features, (_, was, now) => may_become(was, now))
    tx.guard_rule("nothing on the map is moved, renamed, reordered or removed", stays or is_refiled)
    comes_last = after.features.all_changes(before.features, (key, was, now) => {
      if was is not none { return true }
      added = now else return true
      key == added.label.key() and before.features.size() <= added.serial < after.features.size()
    })

    tx.guard_rule(
      "a new feature is filed under its label, and comes last",
      comes_last or is_refiled,
    )
    proved require if before.is_valid() { stays and comes_last }
    proved require if before.is_valid() { after.is_valid() and after.follows(before) }
  }
}

// A description that has been read out must keep its meaning, and no report's number is used twice.
fn may_become(before: Feature?, after: Feature?) -> Bool {
  was = before else return true
  now = after else return false
  now.label == was.label
    and is_same_place(was.shape, now.shape)
    and now.serial == was.serial
    and now.reports >= was.reports
}

fn is_same_place(a: Shape, b: Shape) -> Bool {
  if (a, b) is (:landmark(one), :landmark(other)) { one.point == other.point } else { a == b }
}

// Each feature is filed under its own label, and is older than the next to be added.
pub spec fn Atlas.is_valid(self) -> Bool {
  every key: LabelKey {
    if @features.row(key) is some(feature) {
      feature.label.key() returns _
        and feature.label.key() == key
        and feature.serial < @features.count_in(:all)
    }
  }
}

// Whether this could be what the map has since become. All that it had is still there, and anything
// else is newer than all of that.
pub spec fn Atlas.follows(self, earlier: Atlas) -> Bool {
  size = earlier.features.count_in(:all)
  @features.count_in(:all) >= size and every key: LabelKey {
    if earlier.features.row(key) is some(was) {
      @features.row(key) is some(now) and now.is_still(was)
    } else {
      if @features.row(key) is some(added) { added.serial >= size }
    }
  }
}

pub spec fn Feature.is_still(self, was: Feature) -> Bool {
  is_in_place = match (@shape, was.shape) {
    (:landmark(now), :landmark(then)) => now.point == then.point
    (:river(now), :river(then)) => identical(now, then)
    else => false
  }

  is_in_place and @label == was.label and @serial == was.serial and @reports >= was.reports
}

// With these, what `rules` proves of one change holds from a new map through any number of them.
pub proof fn new_map_is_valid() { claim Atlas.new().is_valid() }

pub proof fn changes_add_up(first: Atlas, second: Atlas, third: Atlas) {
  claim first.follows(first)
  claim if second.follows(first) and third.follows(second) { third.follows(first) }
}

// ## Finding

pub spec fn Atlas.has(self, feature: Feature) -> Bool {
  any key: LabelKey { identical(@features.row(key), some(feature)) }
}

spec fn Atlas.has_at(self, key: LabelKey, feature: Feature) -> Bool {
  identical(@features.row(key), some(feature))
}

// Whether there's a feature at this key that has the mention's very name, and any qualifier in it.
spec fn Atlas.is_called(self, mention: Mention, key: LabelKey) -> Bool {
  @features.row(key) is not none
    and key.0 == names.sound_of(mention.name)
    and if mention.qualifier is some(qualifier) { key.1 == names.sound_of(qualifier) }
}

// Whether there's a feature at this key whose name only has this sound with its qualifier after it.
spec fn Atlas.is_heard_as(self, sound: Text, key: LabelKey) -> Bool {
  @features.row(key) is some(feature)
    and key.0 != sound
    and names.sound_of(feature.label.spoken()) == sound
}

spec fn Atlas.could_mean(self, mention: Mention, key: LabelKey) -> Bool {
  @is_called(mention, key)
    or (mention.qualifier is none and @is_heard_as(names.sound_of(mention.name), key))
}

pub spec fn Atlas.may_mean(self, mention: Mention, feature: Feature) -> Bool {
  any key: LabelKey { @could_mean(mention, key) and @has_at(key, feature) }
}

// Whether the mention could mean the feature at this key, and no other.
spec fn Atlas.singles_out(self, mention: Mention, key: LabelKey) -> Bool {
  @could_mean(mention, key) and every other: LabelKey {
    if @could_mean(mention, other) { other == key }
  }
}

// Whether this is the oldest feature that has the mention's very name.
pub spec fn Atlas.first_means(self, mention: Mention, feature: Feature) -> Bool {
  any key: LabelKey {
    @is_called(mention, key) and @has_at(key, feature) and every other: LabelKey {
      if other != key and @is_called(mention, other) and @features.row(other) is some(namesake) {
        feature.serial < namesake.serial
      }
    }
  }
}

// Returns all that a mention could mean, standing or not. Those with that very name come first.
pub fn Atlas.named(self, mention: Mention) -> List<Feature> fails Refusal {
  claim if fails { fails :unknown_name | :name_too_long } else { result.size > 0 }
  claim every key: LabelKey {
    if @could_mean(mention, key) {
      succeeds and any feature in result { @has_at(key, feature) }
    }
  }

  claim if succeeds {
    every feature in result {
      any key: LabelKey { @could_mean(mention, key) and @has_at(key, feature) }
    }
  }

  // Each group has its oldest first.
  claim if succeeds {
    namesakes = @features.count_in(:under(names.sound_of(mention.name)))
    if mention.qualifier is none {
      namesakes <= result.size
        and is_oldest_first(result[..namesakes])
        and is_oldest_first(result[namesakes..])
        and every feature in result[..namesakes] {
          any key: LabelKey { @is_called(mention, key) and @has_at(key, feature) }
        }
    }
  }

  claim every feature: Feature {
    if @first_means(mention, feature) { succeeds and identical(result[0], feature) }
  }

  // None comes twice.
  claim if succeeds {
    sound = names.sound_of(mention.name)
    result.size
      == if mention.qualifier is none {
        @features.count_in(:under(sound)) + @features.rows_with(it => it.spoken, sound).size()
      } else {
        1
      }
  }

  claim every key: LabelKey {
    if @singles_out(mention, key) { succeeds and result.size == 1 }
  }

  claim every key: LabelKey {
    if succeeds and result.size == 1 and @could_mean(mention, key) { @singles_out(mention, key) }
  }

  name = names.sound_of(mention.name)
  if mention.qualifier is some(qualifier) {
    return [@features.get((name, names.sound_of(qualifier))) else fail :unknown_name]
  }

  found = @with_name(name) + @heard_as(name)
  if found.is_empty() {
    fail if mention.name.size > names.max_name_size { :name_too_long } else { :unknown_name }
  }

  found
}

spec fn is_oldest_first(features: [Feature]) -> Bool {
  every j in 0..features.size {
    every i in 0..j { features[i].serial <= features[j].serial }
  }
}

// Whether the list has each feature whose key passes the test, and no other, with the oldest first.
spec fn Atlas.lists_just(self, found: [Feature], test: fn(LabelKey) -> Bool) -> Bool {
  is_oldest_first(found)
    and (every key: LabelKey {
      if @features.row(key) is not none and test(key) {
        any feature in found { @has_at(key, feature) }
      }
    })
    and (every feature in found {
      any key: LabelKey { test(key) and @has_at(key, feature) }
    })
    and (found.size > 1) == any one: LabelKey, other: LabelKey {
      one != other
        and @features.row(one) is not none
        and @features.row(other) is not none
        and test(one)
        and test(other)
    }
}

fn Atlas.with_name(self, sound: Text) -> List<Feature> {
  claim @lists_just(result, key => key.0 == sound)
  claim result.size == @features.count_in(:under(sound))

  rows = @features.all().under(sound).to_list()
  spec keys = rows.map(row => row.0)
  prove every key in keys { @features.row(key) is not none and key.0 == sound }
  prove every key: LabelKey {
    if @features.row(key) is not none and key.0 == sound { keys.has(key) }
  }

  prove if keys.size > 1 { keys[0] != keys[1] }
  oldest_first(rows)
}

fn Atlas.heard_as(self, sound: Text) -> List<Feature> {
  claim @lists_just(result, key => @is_heard_as(sound, key))
  claim result.size == @features.rows_with(it => it.spoken, sound).size()

  rows = @features.all_with_key(it => it.spoken, sound).to_list()
  spec keys = rows.map(row => row.0)
  prove every key in keys { @is_heard_as(sound, key) }
  prove every key: LabelKey {
    if @is_heard_as(sound, key) { keys.has(key) }
  }

  prove if keys.size > 1 { keys[0] != keys[1] }
  oldest_first(rows)
}

fn oldest_first(rows: [(LabelKey, Feature)]) -> List<Feature> {
  claim result.size == rows.size and is_oldest_first(result)
  claim every (_, feature) in rows {
    any listed in result { identical(listed, feature) }
  }

  claim every listed in result {
    any (_, feature) in rows { identical(listed, feature) }
  }

  var features = rows.map(row => row.1)
  features.sort_by_int(feature => feature.serial)
  features
}

fn Atlas.only(self, mention: Mention) -> Feature fails Refusal {
  claim if succeeds {
    any key: LabelKey { @singles_out(mention, key) and @has_at(key, result) }
  }

  claim every key: LabelKey {
    if @singles_out(mention, key) { succeeds }
  }

  [feature] = @named(mention)[..] else fail :ambiguous
  feature
}

// Whether the list has each landmark whose point passes the test.
spec fn Atlas.lists_all(self, found: [(LabelKey, Feature)], test: fn(Point) -> Bool) -> Bool {
  every key: LabelKey {
    if @features.row(key) is some(feature)
        and feature.shape is :landmark(landmark)
        and test(landmark.point) {
      any (_, listed) in found { identical(listed, feature) }
    }
  }
}

// Returns the landmarks in an area, standing or not, and some that are just north or south of it.
pub fn Atlas.landmarks_in(self, area: Area) -> List<(LabelKey, Feature)> {
  claim every (_, feature) in result { @has(feature) }
  claim @lists_all(result, point => area.contains(point))

  var found = List<(LabelKey, Feature)>()
  spans = area.longitudes()
  for band in band_of(area.south)..=band_of(area.north) {
    invariant @lists_all(found, point => area.contains(point) and band_of(point.latitude) < band)

    for at, span in spans {
      invariant @lists_all(found, point => area.contains(point) and band_of(point.latitude) < band)
      invariant @lists_all(
        found,
        point => band_of(point.latitude) == band
          and any i in 0..at { spans[i].has(point.longitude) },
      )

      found.append(@landmarks_along(band, span))
    }
  }

  found
}

fn Atlas.landmarks_along(self, band: Int, span: Span) -> List<(LabelKey, Feature)> {
  claim every (_, feature) in result { @has(feature) }
  claim @lists_all(result, point => band_of(point.latitude) == band and span.has(point.longitude))

  rows =
    @features.all_by(it => it.landmarks).from((band, span.low)).through((band, span.high)).to_list()
  prove every key: LabelKey {
    if @features.row(key) is some(feature)
        and feature.shape is :landmark(landmark)
        and band_of(landmark.point.latitude) == band
        and span.has(landmark.point.longitude) {
      @features.rows_with(it => it.landmarks, (band, landmark.point.longitude)).has(key)
    }
  }

  prove every key: LabelKey {
    if @features.row(key) is some(feature)
        and feature.shape is :landmark(landmark)
        and band_of(landmark.point.latitude) == band
        and span.has(landmark.point.longitude) {
      rows.map(row => row.0).has(key)
    }
  }

  rows
}

// Returns the rivers that could be near a point. None is as long as a degree of latitude.
pub fn Atlas.rivers_around(self, point: Point) -> List<(LabelKey, Feature)> {
  claim every (_, feature) in result { @has(feature) }
  claim every key: LabelKey {
    if @features.row(key) is some(feature)
        and feature.shape is :river(river)
        and (river.course[0].latitude - point.latitude).abs() <= degree {
      any (_, listed) in result { identical(listed, feature) }
    }
  }

  @features
    .all_by(it => it.rivers)
    .from(point.latitude - degree)
    .through(point.latitude + degree)
    .to_list()
}

// Whether anything has a name with this sound, or has it once its qualifier follows.
pub fn Atlas.has_sound(self, sound: Str) -> Bool {
  @features.count_under(sound) > 0 or not @heard_as(sound).is_empty()
}

pub fn Atlas.is_shared(self, sound: Str) -> Bool { @features.count_under(sound) > 1 }

// The name is whole, and has its qualifier exactly when it would fit another feature without it.
pub spec fn Atlas.identifies(self, mention: Mention, label: Label) -> Bool {
  namesakes = @features.count_in(:under(names.sound_of(label.name)))
  mention.name == label.name
    and if namesakes > 1 or any key: LabelKey { @is_heard_as(names.sound_of(label.name), key) } {
      mention.qualifier == some(label.qualifier)
    } else {
      mention.qualifier is none
    }
}

// Returns what to call a feature, which includes its qualifier if its name could mean another.
pub fn Atlas.mention_of(self, label: Label) -> Mention {
  claim @identifies(result, label)

  sound = names.sound_of(label.name)
  fits_another = @is_shared(sound) or not @heard_as(sound).is_empty()
  if fits_another { label.in_full() } else { Mention { name: label.name, qualifier: none } }
}

// Returns what has become of a feature that an earlier map had.
pub spec fn Atlas.latest(self, feature: Feature) -> Feature {
  @features.row(feature.label.key()) else feature
}

// However many namesakes a feature gains, what it was once called still means it first.
pub proof fn mention_keeps_its_meaning(
  earlier: Atlas,
  later: Atlas,
  mention: Mention,
  feature: Feature,
) {
  require earlier.is_valid(), later.follows(earlier)
  require earlier.has(feature), earlier.identifies(mention, feature.label)

  claim later.latest(feature).is_still(feature)
    and later.first_means(mention, later.latest(feature))
}

// And what it was called may still mean it when that's typed without brackets.
pub proof fn mention_is_heard(
  earlier: Atlas,
  later: Atlas,
  mention: Mention,
  feature: Feature,
  heard: Mention,
) {
  require earlier.is_valid(), later.follows(earlier)
  require earlier.has(feature), earlier.identifies(mention, feature.label)
  require heard.qualifier is none,
    heard.name
      == if mention.qualifier is none { feature.label.name } else { feature.label.spoken() }

  claim later.latest(feature).is_still(feature) and later.may_mean(heard, later.latest(feature))
}

// ## Changing

spec fn Atlas.is_ruin(self, key: LabelKey) -> Bool { @features.row(key)?.is_destroyed == true }

// Adding a landmark again only sets its prominence, so a repeated datagram does no harm.
pub fn Atlas.add(edit self, label: Label, shape: Shape) fails Refusal {
  claim every key: LabelKey {
    if (old self).is_ruin(key) { @is_ruin(key) }
  }

  claim if fails { identical(self, old self) }
  claim if succeeds {
    @features.differs_only_at(old @features, label.key())
      and @features.row(label.key()) is some(now)
      and identical(now.shape, shape)
      and if (old @features).row(label.key()) is some(was) {
        identical(now, Feature { ..was, shape })
      } else {
        now.label == label and not now.is_destroyed
      }
  }

  // A new landmark is only refused for lack of room.
  claim if shape is :landmark(_) and (old @features).row(label.key()) is none {
    succeeds == ((old @features).count_in(:all) < 100_000)
  }

  key = label.key()
  if @features.get(key) is some(known) {
    if not is_same_place(known.shape, shape) { fail :taken }
    return @features.put(key, Feature { ..known, shape })
  }

  if @features.size() >= max_features { fail :full }
  if shape is :river(_) and @features.all_by(it => it.rivers).count() >= max_rivers { fail :full }
  @features.insert(key, Feature { label, shape, serial: @features.size() })
}

// Returns the number of this report. Even a second report of the same ruin gets a new one.
pub fn Atlas.mark_destroyed(edit self, mention: Mention) -> Size fails Refusal {
  claim succeeds == any key: LabelKey { (old self).singles_out(mention, key) }
  claim if fails { identical(self, old self) }

  // It marks the place that was named, and changes nothing else.
  claim every key: LabelKey {
    if (old self).is_valid()
        and (old self).singles_out(mention, key)
        and (old @features).row(key) is some(was) {
      succeeds
        and result == was.reports + 1
        and @has_at(key, Feature { ..was, is_destroyed: true, reports: result })
        and @features.differs_only_at(old @features, key)
    }
  }

  feature = @only(mention)
  reports = feature.reports + 1
  @features.put(feature.label.key(), Feature { ..feature, is_destroyed: true, reports })
  reports
}

// Takes back a mistaken report. It has to be the latest, or a datagram that was delayed or repeated
// could bring back a landmark that has fallen since.
pub fn Atlas.mark_standing(edit self, mention: Mention, report: Int) fails Refusal {
  claim if succeeds { (old self).only(mention).reports == report }
  claim succeeds == any key: LabelKey {
    (old self).singles_out(mention, key) and (old @features).row(key)?.reports == report
  }

  claim if fails { identical(self, old self) }

  // It clears the mark on the place that was named, and changes nothing else.
  claim every key: LabelKey {
    if succeeds
        and (old self).is_valid()
        and (old self).singles_out(mention, key)
        and (old @features).row(key) is some(was) {
      @has_at(key, Feature { ..was, is_destroyed: false })
        and @features.differs_only_at(old @features, key)
    }
  }

  feature = @only(mention)
  if report != feature.reports { fail :stale }
  @features.put(feature.label.key(), Feature { ..feature, is_destroyed: false })
}
