// The saved map, and the rules that every change to it has to follow.
import server/saved_state
import server/store
import ./names { Label, LabelKey }
import ./points { Point }
import ./refusal { Refusal }

const max_features = 100_000

// 1 is known only to its neighbors, and 5 to the whole city.
pub type Prominence = Int where 1 <= it <= 5

pub data Landmark { point: Point, prominence: Prominence }

pub data Feature { label: Label, landmark: Landmark }

pub type Atlas {
  pub readonly features: store.Table<LabelKey, Feature> = store.Table(max_rows: max_features),
}

pub Atlas is store.Tables

pub const database = saved_state.Database<Atlas>.new()

pub fn Atlas.new() -> Atlas { Atlas {} }

pub Atlas is saved_state.Stored {
  fn rules(before: Atlas, after: Atlas, edit tx: saved_state.Tx) {
    stays = after.features.all_changes(before.features, (_, was, now) => may_become(was, now))
    tx.guard_rule("nothing on the map is moved, renamed or removed", stays)
  }
}

// A description that has been read out must keep its meaning.
fn may_become(before: Feature?, after: Feature?) -> Bool {
  was = before else return true
  after is some(now) and now.label == was.label and now.landmark.point == was.landmark.point
}

// Adding a landmark again only sets its prominence, so a repeated datagram does no harm.
pub fn Atlas.add(edit self, label: Label, landmark: Landmark) fails Refusal {
  key = label.key()
  if @features.get(key) is some(known) {
    if known.landmark.point != landmark.point { fail :taken }
    return @features.put(key, Feature { ..known, landmark })
  }

  if @features.size() >= max_features { fail :full }
  @features.insert(key, Feature { label, landmark })
}
