// What a draft claims of its picks so far, and the lemmas that carry that to one more pick, and to
// a reading.
part of readings

spec fn is_narrowed_so_far(area: Area?, picks: [Pick]) -> Bool {
  if area is some(so_far) {
    picks.size > 0 and is_narrowed(so_far, picks)
  } else {
    every pick in picks { pick.relation is :between(:first) }
  }
}

// Returns the first end of a `between` whose second hasn't been picked yet.
spec fn open_end(picks: [Pick]) -> Feature? {
  if picks.last() is some(pick) and pick.relation is :between(:first) { pick.feature } else { none }
}

// Whether a spot that's close to all of the zones is close to all of the clues.
spec fn are_zones_of(clue_zones: [Zone], picks: [Pick]) -> Bool {
  every spot: Spot {
    if zones.are_all_close(clue_zones, spot) { is_close_to_all(spot, picks) }
  }
}

// `earlier` is the area that the picks leave, and `area` is what one more leaves of that.
proof fn is_narrowed_by_one_more(
  earlier: Area?,
  area: Area,
  picks: [Pick],
  pick: Pick,
  longer: [Pick],
) {
  require identical(longer, picks + [pick]), is_narrowed_so_far(earlier, picks)
  require if earlier is some(before) {
    area.is_inside(before)
  } else {
    pick.relation is not :side(_)
  }

  require every point: Point {
    if area.contains(point) { pick.relation.is_near(pick.feature.shape, point) }
  }

  require every whole: Area {
    if earlier is some(before) and before.is_inside(whole) {
      pick.relation.cuts_off(pick.feature.shape, area, whole)
    }
  }

  claim is_narrowed(area, longer)

  prove is_near_all(area, longer)
  prove if earlier is none {
    is_near_all(area, longer.first_items(1)) and is_cut_by_all(area, area, longer)
  }

  prove every whole: Area {
    if earlier is some(before) and is_cut_by_all(before, whole, picks) {
      is_cut_by_all(area, whole, longer)
    }
  }

  prove if earlier is not none { identical(longer.first_items(1), picks.first_items(1)) }
}

proof fn is_true_of_one_less(truth: Truth, picks: [Pick], pick: Pick, longer: [Pick]) {
  require identical(longer, picks + [pick])

  claim if are_all_true_at_any_distance(longer, truth) {
    are_all_true_at_any_distance(picks, truth)
      and pick.relation.is_true_at_any_distance(pick.feature, truth)
  }

  prove identical(longer[picks.size], pick) and identical(longer[..picks.size], picks)
}

proof fn is_close_to_one_more(spot: Spot, picks: [Pick], pick: Pick, longer: [Pick]) {
  require identical(longer, picks + [pick])

  claim if is_close_to_all(spot, picks)
      and pick.relation.is_close(pick.feature, open_end(picks), spot) {
    is_close_to_all(spot, longer)
  }
}

proof fn same_picks_are_as_close(spot: Spot, picks: [Pick], others: [Pick]) {
  require identical(picks, others)

  claim if is_close_to_all(spot, picks) { is_close_to_all(spot, others) }
}

proof fn same_picks_say_the_same(area: Area, picks: [Pick], others: [Pick]) {
  require identical(picks, others)

  claim if is_searchable(area, picks) { is_searchable(area, others) }
  claim if leaves_nobody_out(area, picks) { leaves_nobody_out(area, others) }

  prove every spot: Spot {
    if is_close_to_all(spot, picks) { is_close_to_all(spot, others) }
  } by {
    same_picks_are_as_close(spot, picks, others)
  }
}
