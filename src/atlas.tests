import ./names

const origin = Point { latitude: 0, longitude: 0 }

fn atlas_of(labels: [Str]) -> Atlas {
  var atlas = Atlas.new()
  for label in labels {
    atlas.add(names.parse_label(label), :landmark(Landmark { point: origin, prominence: 1 }))
  }

  atlas
}

fn Atlas.qualifiers_of(self, text: Str) -> List<Text> {
  @named(names.parse_mention(text)).map(feature => feature.label.qualifier)
}

test "a name finds all that sound like it, oldest first, and a qualifier picks one" {
  atlas = atlas_of(["Well (West)", "Wells (East)", "well (East)"])
  expect atlas.qualifiers_of("WELL") == ["West", "East"]
  expect atlas.qualifiers_of("Well (west)") == ["West"]
  expect atlas.qualifiers_of("Well (North)") fails :unknown_name
  expect atlas.qualifiers_of("Wel") fails :unknown_name
}

// Returns whether the store would save a change to a map whose only feature is a ruined well.
fn is_allowed(change: fn(edit Atlas, LabelKey, Feature)) -> Bool {
  var before = atlas_of(["Well (West)"])
  mention = names.parse_mention("Well")
  _ = before.mark_destroyed(mention)
  well = before.only(mention)
  var after = copy before, tx = saved_state.fake_tx("", Moment.epoch())
  change(edit after, well.label.key(), well)
  saved_state.run_rules(before, after, edit tx)
  tx.broken_rule is none
}

fn may_put(change: fn(Feature) -> Feature) -> Bool {
  is_allowed((edit map, key, well) => map.features.put(key, change(well)))
}

test "the store's rule refuses to move, rename, reorder or remove a feature" {
  moved = Landmark { point: Point { latitude: 1, longitude: 0 }, prominence: 1 }
  pump = names.parse_label("Pump (West)")
  expect may_put(well => Feature { ..well, is_destroyed: false })
  expect may_put(well => Feature { ..well, reports: 2 })
  expect not may_put(well => Feature { ..well, shape: :landmark(moved) })
  expect not may_put(well => Feature { ..well, label: pump })
  expect not may_put(well => Feature { ..well, serial: 1 })
  expect not may_put(well => Feature { ..well, reports: 0 })
  expect not is_allowed((edit map, key, _) => map.features.remove(key))
}

test "the store's rule refuses a new feature that's misfiled, or could pass for an older one" {
  label = names.parse_label("Well (East)")
  key = each(label.key(), ("pump", "east"))
  serial = each(0..3)
  expect is_allowed((edit map, _, well) => map.features.put(key, Feature { ..well, label, serial }))
    == (key == label.key() and serial == 1)
}
