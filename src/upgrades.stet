// What happens to a saved map when a release hears names differently.
//
// A place is saved under a key, which is how its label sounded to the release that saved it. That
// can change with `names.sound_of`, or with the libraries that it calls. The place then can't be
// found by its name, and two places may have become twins, whose labels sound the same. Nothing can
// choose between twins, so the server won't start on them.
//
// Starting takes the three steps below, and each refuses the twins that it can see.
//
// 1. The store brings the keys up to their latest version. It refuses two that come out the same.
// 2. The store builds the unique index `labels`. It refuses two labels in that which sound the
//    same.
// 3. `refile_saved_map`, in main.stet, moves each place to today's key. It fails with `Twins` if
//    that key is taken.
//
// A refusal in the first two leaves the map as it was. By the third, the keys have their new
// version, so the earlier release won't start either. That one is only a last resort, for a change
// that nobody planned.
//
// So if you change `sound_of`:
//
// - Add a `key_version` with `left_to_refile`, so that no earlier release starts on the new keys.
// - Widen `may_have_saved_twin` to cover every label that could now have a twin.
// - Run `stet accept`, and commit saved/. It will ask you to vouch for `sounded_again`, which calls
//   `sound_of` on keys of the first version.
// - Add a data folder from the last release to samples/, with a scene in scenes/upgrades.tests, and
//   add the new kind of twins to test/old_map.stet and to README.md.
part of atlas

// ## 1. The keys' versions

pub Atlas is store.Tables {
  features as store
    .key_version(2, by: sounded_again)
    .key_version(3, by: left_to_refile)
    .key_version(4, by: left_to_refile)
}

// Returns none for a label that has no sound left, since nobody could name its place. What the old
// key left out is put back by `refile`.
fn sounded_again(key: LabelKey) -> LabelKey? {
  (name, qualifier) = (names.sound_of(key.0), names.sound_of(key.1))
  if name.is_empty() or qualifier.is_empty() { none } else { (name, qualifier) }
}

// An old key doesn't show where its digits were broken, so only `refile` can mend it.
fn left_to_refile(key: LabelKey) -> LabelKey? { key }

// ## 2. The index `labels`

// Whether a label with this sound goes in the index. Putting them all in would slow each start. So
// far, only those with a break between digits can have become twins without their keys showing it,
// and a break sounds as a dot.
fn may_have_saved_twin(spoken: Str) -> Bool { spoken.has('.') }

// ## 3. Refiling

// Two saved places whose labels have come to sound the same.
pub data Twins { one: Label, other: Label }

pub Twins is Shown {
  fn text(self) -> Text {
    "the map has both {@one.in_full().text()} and {@other.in_full().text()}, which sound the same"
  }
}

// Returns the features whose keys aren't how their labels sound today.
pub fn Atlas.misfiled(self) -> List<(LabelKey, Feature)> {
  claim if @is_valid() { result.is_empty() }
  claim every (key, feature) in result { @has_at(key, feature) }
  claim every key: LabelKey {
    if @features.row(key) is some(feature) and key != feature.label.key() {
      any (listed, _) in result { listed == key }
    }
  }

  @features.all().to_list().filter(((key, feature)) => key != feature.label.key())
}

// Whether this map has just the features that were saved, unchanged, and each under its own label.
pub spec fn Atlas.is_refiling_of(self, saved: Atlas) -> Bool {
  every key: LabelKey {
    (if @features.row(key) is some(feature) { saved.has(feature) and key == feature.label.key() })
      and (if saved.features.row(key) is some(feature) { @has(feature) })
  }
}

// Files each feature under its label as that sounds today.
pub fn Atlas.refile(edit self) fails Twins {
  claim if (old self).is_valid() { succeeds and identical(self, old self) }
  claim if succeeds { @is_refiling_of(old self) }

  misfiled = @misfiled()
  if misfiled.is_empty() { return }
  for at, (key, _) in misfiled {
    invariant every other: LabelKey {
      if any i in 0..at { misfiled[i].0 == other } {
        @features.row(other) is none
      } else {
        identical(@features.row(other), (old @features).row(other))
      }
    }

    @features.remove(key)
  }

  spec kept = self
  for at, (_, feature) in misfiled {
    invariant every key: LabelKey {
      if @features.row(key) is some(filed) { (old self).has(filed) and key == filed.label.key() }
    }

    invariant every key: LabelKey {
      if kept.features.row(key) is some(filed) { @has_at(key, filed) }
    }

    invariant every i in 0..at { @has(misfiled[i].1) }

    key = feature.label.key()
    if @features.get(key) is some(twin) { fail Twins { one: twin.label, other: feature.label } }
    @features.insert(key, feature)
  }
}

// Whether all that happened is that some features went, unchanged, to their own labels' keys. The
// store's rules let that through, though they refuse any other move.
fn only_refiles(before: Atlas, after: Atlas) -> Bool {
  after.features.size() == before.features.size()
    and after.features.all_changes(before.features, (_, was, _) => {
      moved = was else return true
      after.features.get(moved.label.key()) == moved
    })
}
