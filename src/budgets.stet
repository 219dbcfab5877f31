// How much work one `locate` may do. Three common names have billions of combinations, and other
// requests are waiting. Changing what anything costs changes which searches give up.

// A try at a river that's near the area has to follow it piece by piece. Any other try is one step.
pub const steps_for_a_river = 1_000

// Steps are for trying a place, and for tightening an area. Checks are for asking whether clues
// share any ground. They're counted apart, so that no check keeps the oldest places from being
// tried.
pub data Budget { steps_left: Int = 1_000_000, checks_left: Int = 1_000_000 }

// Whether to give up before trying the place at this position among a clue's choices.
pub fn Budget.is_spent(self, rank: Int) -> Bool {
  @steps_left <= 0 or (@checks_left <= 0 and rank > 0)
}

// Whether it's enough to try one place for each of this many exact clues and sides.
pub spec fn Budget.covers(self, clue_count: Int) -> Bool {
  @steps_left > steps_for_a_river * clue_count
}
