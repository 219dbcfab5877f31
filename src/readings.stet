// One way to take a description: a place for each of its clues, and the area that they leave.
part drafts, proofs/drafts

import ./areas { Area, Edge, Spot }
import ./atlas { Atlas, Feature }
import ./budgets { Budget }
import ./clues { Clue, Relation, Truth }
import ./grounds { Ground }
import ./guides { Guide }
import ./points { Point }
import ./replies
import ./zones { Zone }

// One feature for each clue, and the area that they have in common.
pub type Reading { pub readonly guides: List<Guide>, pub readonly area: Area }
  claim @is_searchable()
  claim leaves_nobody_out(@area, picks_of(@guides))

// Repeats the description as it was understood, and gives its area on a second line.
pub fn Reading.text(self) -> Text {
  claim if @guides.size <= 3 { result.size < replies.room_for_entries }
  claim result.starts_with(guides.text(@guides)) and result.ends_with(@area.text())

  "{guides.text(@guides)}\n{@area.text()}"
}

// It has each of the clues, and names each one's feature unmistakably.
pub spec fn Reading.repeats(self, map: Atlas, description: [Clue]) -> Bool {
  @guides.size == description.size and every i, guide in @guides {
    guide.clue.relation == description[i].relation and guide.is_unmistakable(map)
  }
}

// ## Picks

// A clue, and the place that it's taken to be about. A search may try a million of these, so unlike
// a guide, it doesn't copy the place or look up what to call it.
pub data Pick { relation: Relation, feature: read Feature }

pub spec fn Pick.is_clearly_true(self, truth: Truth) -> Bool {
  @relation.is_clearly_true(@feature, truth)
}

spec fn picks_of(guides: [Guide]) -> [Pick] {
  guides.map(guide => Pick { relation: guide.clue.relation, feature: guide.feature })
}

pub spec fn Reading.is_of(self, picks: [Pick], map: Atlas) -> Bool {
  @guides.size == picks.size and every i, guide in @guides {
    guide.clue.relation == picks[i].relation
      and identical(guide.feature, picks[i].feature)
      and guide.is_unmistakable(map)
  }
}

// ## What's claimed of a reading's area

// The area has any driver who could honestly have given these clues about these places.
spec fn leaves_nobody_out(area: Area, picks: [Pick]) -> Bool {
  opaque
  every truth: Truth {
    if are_all_true_at_any_distance(picks, truth) { area.contains(truth.point) }
  }
}

spec fn are_all_true_at_any_distance(picks: [Pick], truth: Truth) -> Bool {
  every pick in picks { pick.relation.is_true_at_any_distance(pick.feature, truth) }
}

// All of its area is near the spot that each distance and direction names. And each river cuts it
// off, as that river passes the spot that the first of them names. Some spot is close to every clue
// about landmarks, and if any clue is loose, each edge has such a spot.
pub spec fn Reading.is_searchable(self) -> Bool { is_searchable(@area, picks_of(@guides)) }

spec fn is_searchable(area: Area, picks: [Pick]) -> Bool {
  opaque
  is_narrowed(area, picks)
    and if has_loose_clue(picks) { hugs_clues(area, picks) } else { do_agree(picks) }
}

spec fn is_narrowed(area: Area, picks: [Pick]) -> Bool {
  opaque
  is_near_all(area, picks) and any whole: Area {
    is_near_all(whole, picks.first_items(1)) and is_cut_by_all(area, whole, picks)
  }
}

spec fn do_agree(picks: [Pick]) -> Bool {
  opaque
  any spot: Spot { is_close_to_all(spot, picks) }
}

spec fn hugs_clues(area: Area, picks: [Pick]) -> Bool {
  every edge: Edge {
    any spot: Spot { area.has_on(edge, spot) and is_close_to_all(spot, picks) }
  }
}

spec fn has_loose_clue(picks: [Pick]) -> Bool {
  any pick in picks { pick.relation.is_loose() }
}

spec fn is_close_to_all(spot: Spot, picks: [Pick]) -> Bool {
  every i, pick in picks {
    pick.relation.is_close(pick.feature, picks.get(i - 1)?.feature, spot)
  }
}

spec fn is_cut_by_all(part: Area, whole: Area, picks: [Pick]) -> Bool {
  part.is_inside(whole)
    and every pick in picks { pick.relation.cuts_off(pick.feature.shape, part, whole) }
}

spec fn is_near_all(area: Area, picks: [Pick]) -> Bool {
  every point: Point {
    if area.contains(point) {
      every pick in picks { pick.relation.is_near(pick.feature.shape, point) }
    }
  }
}

pub spec fn are_all_clearly_true(picks: [Pick], truth: Truth) -> Bool {
  every pick in picks { pick.is_clearly_true(truth) }
}
