import ./names

const origin = Point { latitude: 0, longitude: 0 }

fn atlas_of(labels: [Str]) -> Atlas {
  var atlas = Atlas.new()
  for label in labels {
    atlas.add(names.parse_label(label), :landmark(Landmark { point: origin, prominence: 1 }))
  }

  atlas
}

fn Atlas.qualifiers_of(self, text: Str) -> List<Text> {
  @named(names.parse_mention(text)).map(feature => feature.label.qualifier)
}

test "a name finds all that sound like it, oldest first, and a qualifier picks one" {
  atlas = atlas_of(["Well (West)", "Wells (East)", "well (East)"])
  expect atlas.qualifiers_of("WELL") == ["West", "East"]
  expect atlas.qualifiers_of("Well (west)") == ["West"]
  expect atlas.qualifiers_of("Well (North)") fails :unknown_name
  expect atlas.qualifiers_of("Wel") fails :unknown_name
}

test "the store's rule refuses to move, rename or remove a feature" {
  well = atlas_of(["Well (West)"]).only(names.parse_mention("Well"))
  moved = Landmark { point: Point { latitude: 1, longitude: 0 }, prominence: 1 }
  expect may_become(none, well) and may_become(well, Feature { ..well, is_destroyed: true })
  expect not may_become(well, none)
  expect not may_become(well, Feature { ..well, shape: :landmark(moved) })
  expect not may_become(well, Feature { ..well, label: names.parse_label("Pump (West)") })
}
