// One way to take a description: a place for each of its clues, and the area that they leave.
import ./areas { Area, Edge, Spot }
import ./atlas { Atlas }
import ./budgets { Budget }
import ./clues { Clue, Truth }
import ./grounds { Ground }
import ./guides { Guide }
import ./points { Point }
import ./replies
import ./zones

// One feature for each clue, and the area that they have in common.
pub type Reading { pub readonly guides: List<Guide>, pub readonly area: Area }
  claim @is_searchable()
  claim leaves_nobody_out(@area, @guides)

// The area has any driver who could honestly have given these clues about these places.
spec fn leaves_nobody_out(area: Area, guides: [Guide]) -> Bool {
  opaque
  every truth: Truth {
    if are_all_true_at_any_distance(guides, truth) { area.contains(truth.point) }
  }
}

spec fn are_all_true_at_any_distance(guides: [Guide], truth: Truth) -> Bool {
  every guide in guides {
    guide.clue.relation.is_true_at_any_distance(guide.feature, truth)
  }
}

// All of its area is near the spot that each distance and direction names. And each river cuts it
// off, as that river passes the spot that the first of them names. Some spot is close to every clue
// about landmarks, and if any clue is loose, each edge has such a spot.
pub spec fn Reading.is_searchable(self) -> Bool {
  opaque
  is_narrowed(@area, @guides)
    and if has_loose_clue(@guides) { is_tight(@area, @guides) } else { do_agree(@guides) }
}

spec fn is_narrowed(area: Area, guides: [Guide]) -> Bool {
  opaque
  is_near_all(area, guides) and any whole: Area {
    is_near_all(whole, guides.first_items(1)) and is_cut_by_all(area, whole, guides)
  }
}

spec fn do_agree(guides: [Guide]) -> Bool {
  opaque
  any spot: Spot { is_close_to_all(spot, guides) }
}

spec fn is_tight(area: Area, guides: [Guide]) -> Bool {
  every edge: Edge {
    any spot: Spot { area.has_on(edge, spot) and is_close_to_all(spot, guides) }
  }
}

spec fn has_loose_clue(guides: [Guide]) -> Bool {
  any guide in guides { guide.clue.relation.is_loose() }
}

spec fn is_close_to_all(spot: Spot, guides: [Guide]) -> Bool {
  every i, guide in guides {
    guide.clue.relation.is_close(guide.feature, guides.get(i - 1)?.feature, spot)
  }
}

spec fn is_cut_by_all(part: Area, whole: Area, guides: [Guide]) -> Bool {
  part.is_inside(whole) and every guide in guides {
    guide.clue.relation.cuts_off(guide.feature.shape, part, whole)
  }
}

spec fn is_near_all(area: Area, guides: [Guide]) -> Bool {
  every point: Point {
    if area.contains(point) {
      every guide in guides { guide.clue.relation.is_near(guide.feature.shape, point) }
    }
  }
}

pub spec fn are_all_clearly_true(guides: [Guide], truth: Truth) -> Bool {
  every guide in guides { guide.clue.relation.is_clearly_true(guide.feature, truth) }
}

// It has each of the clues, and names each one's feature unmistakably.
pub spec fn Reading.repeats(self, map: Atlas, description: [Clue]) -> Bool {
  @guides.size == description.size and every i, guide in @guides {
    guide.clue.relation == description[i].relation and guide.is_unmistakable(map)
  }
}

// Returns none if the guides disagree.
pub fn Reading.of(guides: [Guide], edit budget: Budget) -> Reading? {
  claim if result is some(reading) { identical(reading.guides[..], guides) }

  spec description = guides.map(guide => guide.clue)
  claim every truth: Truth {
    if clues.is_in_order(description) and are_all_clearly_true(guides, truth) {
      result is some(reading) and reading.area.contains(truth.point)
    }
  }

  var ground = Ground()
  spec var first: Area? = none
  for at, guide in guides {
    invariant ground.has_loose_clue == has_loose_clue(guides[..at])
    invariant if ground.area is some(so_far) {
      first is some(whole)
        and is_near_all(whole, guides.first_items(1))
        and is_cut_by_all(so_far, whole, guides[..at])
    } else {
      every earlier in guides[..at] { earlier.clue.relation is :between(:first) }
    }

    invariant if ground.area is some(so_far) { is_near_all(so_far, guides[..at]) }
    invariant if at > 0 and guides[at - 1].clue.relation is :between(:first) {
      identical(ground.first_end, some(guides[at - 1].feature))
    } else {
      ground.first_end is none
    }

    invariant every spot: Spot {
      if zones.are_all_close(ground.zones, spot) { is_close_to_all(spot, guides[..at]) }
    }

    invariant every truth: Truth {
      if are_all_true_at_any_distance(guides, truth) { ground.allows(truth) }
    }

    spec is_first = ground.area is none
    if guide.clue.relation is :side(_) { ground = try ground.tightened(edit budget) }
    ground = try ground.narrow(guide.clue.relation, guide.feature)
    spec first = if is_first { ground.area } else { first }
  }

  prove every spot: Spot {
    if zones.are_all_close(ground.zones, spot) { is_close_to_all(spot, guides) }
  } by {
    prove identical(guides[..guides.size], guides)
  }

  ground = try ground.tightened(edit budget)
  area = try ground.area
  prove if has_loose_clue(guides) { zones.hugs(area, ground.zones) }
  prove if has_loose_clue(guides) { is_tight(area, guides) }
  prove is_narrowed(area, guides)
  prove leaves_nobody_out(area, guides)
  if not ground.has_loose_clue and not ground.is_possible(edit budget) { return none }
  prove if not has_loose_clue(guides) { do_agree(guides) }
  Reading { guides, area }
}

// Repeats the description as it was understood, and gives its area on a second line.
pub fn Reading.text(self) -> Text {
  claim if @guides.size <= 3 { result.size < replies.room_for_entries }
  claim result.starts_with(guides.text(@guides)) and result.ends_with(@area.text())

  "{guides.text(@guides)}\n{@area.text()}"
}
