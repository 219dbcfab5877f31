// Builds a reading, one clue at a time. What a draft claims of its clues so far is what a reading
// claims of them all.
part of readings

pub type Draft {
  pub readonly picks: List<Pick> = [],
  pub readonly ground: Ground = Ground(),
  steps_to_settle: Int = 0,  // what `settled` has taken, over all of these picks
}
  claim @ground.has_loose_clue == has_loose_clue(@picks)
  claim is_narrowed_so_far(@ground.area, @picks)
  claim identical(@ground.first_end, open_end(@picks))
  claim are_zones_of(@ground.zones, @picks)
  claim every truth: Truth {
    if are_all_true_at_any_distance(@picks, truth) { @ground.allows(truth) }
  }

pub fn Draft.new() -> Draft {
  claim result.picks.is_empty()

  Draft {}
}

// Whether the pick may come next, and is as true of the driver as those before it.
pub spec fn Draft.can_take(self, pick: Pick, truth: Truth) -> Bool {
  are_all_clearly_true(@picks, truth)
    and pick.is_clearly_true(truth)
    and clues.may_follow(@picks.last()?.relation, pick.relation)
}

// Returns none if that place disagrees with the picks so far. For a landmark this only goes by the
// boxes around the clues, which is quick, and `settled` looks closer.
pub fn Draft.followed_by(self, pick: Pick, edit budget: Budget) -> Draft? {
  claim if result is some(longer) { identical(longer.picks, @picks + [pick]) }
  claim budget.steps_left == old budget.steps_left
  claim every truth: Truth {
    if @can_take(pick, truth) { result is not none }
  }

  ground = try @ground.narrow(pick.relation, pick.feature, edit budget)
  picks = copy @picks + [pick]
  if ground.area is some(area) {
    proof is_narrowed_by_one_more(@ground.area, area, @picks, pick, picks)
  }

  prove every spot: Spot {
    if zones.are_all_close(ground.zones, spot) { is_close_to_all(spot, picks) }
  } by {
    prove is_close_to_all(spot, @picks)
    prove pick.relation.is_close(pick.feature, @ground.first_end, spot)
    is_close_to_one_more(spot, @picks, pick, picks)
  }

  prove every truth: Truth {
    if are_all_true_at_any_distance(picks, truth) { ground.allows(truth) }
  } by {
    is_true_of_one_less(truth, @picks, pick, picks)
    prove @ground.allows(truth)
  }

  Draft { picks, ground, steps_to_settle: @steps_to_settle }
}

// A side is judged by the area that the landmarks leave, so they're settled first. But one exact
// clue can't disagree with itself, and there may be thousands of them to try.
pub fn Draft.must_settle_for(self, relation: Relation) -> Bool {
  relation is :side(_) and (@ground.has_loose_clue or @ground.zones.size > 1)
}

// Returns none if the landmarks share no ground.
pub fn Draft.settled(self, edit budget: Budget) -> Draft? {
  claim if result is some(settled) {
    identical(settled.picks, @picks) and settled.ground.is_settled()
  }

  claim if not @ground.has_loose_clue { budget.steps_left == old budget.steps_left }
  claim every truth: Truth {
    if are_all_clearly_true(@picks, truth) and @ground.area is not none { result is not none }
  }

  steps_before = budget.steps_left
  ground = try @ground.settled(edit budget)
  steps_to_settle = @steps_to_settle + steps_before - budget.steps_left
  Draft { picks: copy @picks, ground, steps_to_settle }
}

// Returns none if the clues disagree.
pub fn Draft.finished(self, map: Atlas, edit budget: Budget) -> Reading? {
  claim if result is some(reading) { reading.is_of(@picks, map) }
  claim every truth: Truth {
    if are_all_clearly_true(@picks, truth) and clues.may_end(@picks.last()?.relation) {
      result is some(reading) and reading.area.contains(truth.point)
    }
  }

  checks_before = budget.checks_left
  draft = try @settled(edit budget)
  area = try draft.ground.area

  // A reading that's kept pays again for all of its steps to settle, and for its last checks. No
  // work is done for that, but it's part of where a search gives up.
  budget.steps_left -= draft.steps_to_settle
  budget.checks_left -= checks_before - budget.checks_left

  guides = draft.picks.map(pick => Guide(map, pick.feature, pick.relation))
  prove is_narrowed(area, draft.picks)
  prove if has_loose_clue(draft.picks) {
    hugs_clues(area, draft.picks)
  } else {
    do_agree(draft.picks)
  }

  prove is_searchable(area, draft.picks)
  prove leaves_nobody_out(area, draft.picks)
  proof same_picks_say_the_same(area, draft.picks, picks_of(guides))
  Reading { guides, area }
}
