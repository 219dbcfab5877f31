import ./names

const origin = Point { latitude: 0, longitude: 0 }

fn atlas_of(labels: [Str]) -> Atlas {
  var atlas = Atlas.new()
  for label in labels {
    atlas.add(names.parse_label(label), :landmark(Landmark { point: origin, prominence: 1 }))
  }

  atlas
}

fn Atlas.qualifiers_of(self, text: Str) -> List<Text> {
  @named(names.parse_mention(text)).map(feature => feature.label.qualifier)
}

test "a name finds all that sound like it, oldest first, and a qualifier picks one" {
  atlas = atlas_of(["Well (West)", "Wells (East)", "well (East)"])
  expect atlas.qualifiers_of("WELL") == ["West", "East"]
  expect atlas.qualifiers_of("Well (west)") == ["West"]
  expect atlas.qualifiers_of("Well (North)") fails :unknown_name
  expect atlas.qualifiers_of("Wel") fails :unknown_name
}

fn would_save(before: Atlas, after: Atlas) -> Bool {
  var tx = saved_state.fake_tx("", Moment.epoch())
  saved_state.run_rules(before, after, edit tx)
  tx.broken_rule is none
}

// Returns whether the store would save a change to a map whose only feature is a ruined well.
fn is_allowed(change: fn(edit Atlas, LabelKey, Feature)) -> Bool {
  var before = atlas_of(["Well (West)"])
  mention = names.parse_mention("Well")
  _ = before.mark_destroyed(mention)
  well = before.only(mention)
  var after = copy before
  change(edit after, well.label.key(), well)
  would_save(before, after)
}

fn may_put(change: fn(Feature) -> Feature) -> Bool {
  is_allowed((edit map, key, well) => map.features.put(key, change(well)))
}

test "the store's rule refuses to move, rename, reorder or remove a feature" {
  moved = Landmark { point: Point { latitude: 1, longitude: 0 }, prominence: 1 }
  pump = names.parse_label("Pump (West)")
  expect may_put(well => Feature { ..well, is_destroyed: false })
  expect may_put(well => Feature { ..well, reports: 2 })
  expect not may_put(well => Feature { ..well, shape: :landmark(moved) })
  expect not may_put(well => Feature { ..well, label: pump })
  expect not may_put(well => Feature { ..well, serial: 1 })
  expect not may_put(well => Feature { ..well, reports: 0 })
  expect not is_allowed((edit map, key, _) => map.features.remove(key))
}

test "the store's rule refuses a new feature that's misfiled, or could pass for an older one" {
  label = names.parse_label("Well (East)")
  key = each(label.key(), ("pump", "east"))
  serial = each(0..3)
  expect is_allowed((edit map, _, well) => map.features.put(key, Feature { ..well, label, serial }))
    == (key == label.key() and serial == 1)
}

// ## Upgrades

expect sounded_again(("łodz", "đong")) == ("lodz", "dong")
expect sounded_again(("well", "\u{1160}")) is none

// The same features, each under the key of the label that's given for it.
fn Atlas.filed_as(self, labels: [Str]) -> Atlas {
  var atlas = Atlas.new()
  for feature in @features.all().values() {
    atlas.features.put(names.parse_label(labels[feature.serial]).key(), feature)
  }

  atlas
}

test "refiling restores a map, whatever keys its features were saved under" {
  labels = ["Well (West)", "Well (East)", "Pump (West)", "Pump (East)", "Mill (West)"]
  var right = atlas_of(labels[..3])
  _ = right.mark_destroyed(names.parse_mention("Pump"))
  keys = [labels[each(0..5)], labels[each(0..5)], labels[each(0..5)]]
  if Set.of(keys).size < 3 { return }

  saved = right.filed_as(keys)
  var loaded = copy saved
  loaded.refile()
  expect loaded.features.all().to_list() == right.features.all().to_list()
  expect would_save(saved, loaded)
}

test "refiling never puts one place over another" {
  var saved = atlas_of(["Well (West)"])
  well = saved.only(names.parse_mention("Well"))
  twin = Feature { ..well, label: names.parse_label("WELL (west)"), serial: 1 }
  saved.features.put(("WELL", "west"), twin)
  expect saved.refile() fails Twins { .. }
}

test "the store's rule lets nothing else change while a map is refiled" {
  right = atlas_of(["Well (West)", "Pump (West)"])
  saved = right.filed_as(["Mill (West)", "Pump (West)"])
  feature = right.only(names.parse_mention(each("Well", "Pump")))
  var after = copy right
  match each(0..4) {
    0 => after.features.put(feature.label.key(), Feature { ..feature, is_destroyed: true })
    1 => after.features.remove(feature.label.key())
    2 => after.features.put(("mill", "east"), feature)
    else => after = right.filed_as(["Well (East)", "Pump (West)"])
  }

  expect not would_save(saved, after)
}
