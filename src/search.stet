// Turns a description back into a search area. A name without its qualifier may fit several
// features, so a description may have several readings, and this looks for them all.
part proofs/round_trips, proofs/search

import ./areas { Area }
import ./atlas { Atlas, Feature, Shape }
import ./budgets { Budget }
import ./clues { Clue, Truth }
import ./guides { Guide }
import ./names { Mention }
import ./points { Point }
import ./readings { Draft, Pick, Reading }
import ./refusal { Refusal }
import ./splits

// About this many fit in a reply, if their names are short.
const max_readings = 10

// `is_complete` is false if there may be other readings, since the search stopped early, or a side
// dropped one that it couldn't judge.
pub data Readings { found: List<Reading> = [], is_complete: Bool = true }

// Whether one of the areas has the point, or the caller is told that there may be others.
spec fn Readings.allow_for(self, point: Point) -> Bool {
  not @is_complete or any reading in @found { reading.area.contains(point) }
}

// Whether a description is true of the point, for some choice of what its names mean.
spec fn may_be_true(map: Atlas, description: [Clue], truth: Truth) -> Bool {
  clues.is_in_order(description) and every at, clue in description {
    match clue.relation {
      :between(:first) => is_truly_between(map, description, at, truth)
      :between(:second) => true
      else => any feature: Feature {
        map.may_mean(clue.mention, feature)
          and clue.relation.is_clearly_true_alone(feature.shape, truth.point)
      }
    }
  }
}

// Whether the only `between` starts at this clue, and is true for some way to split its names.
spec fn is_truly_between(map: Atlas, description: [Clue], at: Int, truth: Truth) -> Bool {
  description.get(at) is some(between)
    and (every i, clue in description { (clue.relation is :between(:first)) == (i == at) })
    and truth.ends is some((first, second))
    and between.relation.is_clearly_true(first, truth)
    and splits.may_mean(map, between.mention.name, first, second)
}

// Whether a description is true of the point, taking each name to mean the oldest that has it.
spec fn is_true_of_oldest(map: Atlas, description: [Clue], point: Point) -> Bool {
  description.size > 0 and description[0].relation is :bearing(_) and every clue in description {
    not clue.relation.is_loose() and any feature: Feature {
      map.first_means(clue.mention, feature)
        and clue.relation.is_clearly_true_alone(feature.shape, point)
    }
  }
}

spec fn is_of_oldest(reading: Reading, map: Atlas, description: [Clue]) -> Bool {
  reading.guides.size == description.size
    and every i, clue in description { map.first_means(clue.mention, reading.guides[i].feature) }
}

// The oldest feature that has each very name is tried first. The server only leaves out the
// qualifier of a name that's unique, so whatever was added since, the first reading is the one that
// it meant.
pub fn locate(map: Atlas, description: [Clue], budget: Budget = Budget {}) -> Readings
    fails Refusal {
  claim if succeeds {
    result.found.size > 0 and every reading in result.found {
      reading.repeats(map, description) and reading.is_searchable()
    }
  }

  claim every point: Point {
    if is_true_of_oldest(map, description, point) and budget.covers(description.size) {
      succeeds and result.found.first() is some(reading) and is_of_oldest(reading, map, description)
    }
  }

  claim every point: Point {
    if is_true_of_oldest(map, description, point) and budget.covers(description.size) {
      succeeds and result.found[0].area.contains(point)
    }
  }

  claim every truth: Truth {
    if may_be_true(map, description, truth) {
      if fails { fails :ambiguous } else { result.allow_for(truth.point) }
    }
  }

  choices = description.map(clue => choices_for(map, clue))
  var search = Search { map, description, budget }
  prove every truth: Truth {
    if may_be_true(map, description, truth) { has_true_choices(description, choices, truth) }
  }

  if description.find_where(clue => clue.relation is :between(:first)) is some(at) {
    prove every truth: Truth {
      if may_be_true(map, description, truth) { is_truly_between(map, description, at, truth) }
    }

    search.try_each_split(choices, at)
  } else {
    search.continue_from(Draft(), choices)
  }

  if search.readings.found.is_empty() {
    if not search.readings.is_complete { fail :ambiguous }
    fail if search.do_landmarks_agree { :unfit_side } else { :contradiction }
  }

  if search.is_in_doubt { search.readings.is_complete = false }
  search.readings
}

// The ends of a `between` get theirs later, from each split in turn.
fn choices_for(map: Atlas, clue: Clue) -> List<Feature> fails Refusal {
  claim every feature: Feature {
    if map.first_means(clue.mention, feature)
        and clue.relation is not :between(_)
        and (feature.shape is :river(_)) == (clue.relation is :side(_)) {
      succeeds and result.size > 0 and identical(result[0], feature)
    }
  }

  claim every feature: Feature {
    if map.may_mean(clue.mention, feature)
        and clue.relation is not :between(_)
        and (feature.shape is :river(_)) == (clue.relation is :side(_)) {
      succeeds and any choice in result { identical(choice, feature) }
    }
  }

  claim if clue.relation is :between(_) { succeeds }

  if clue.relation is :between(_) { return [] }
  var choices = map.named(clue.mention)
  choices.retain(feature => (feature.shape is :river(_)) == (clue.relation is :side(_)))
  if choices.is_empty() { fail :wrong_kind }
  choices
}

type Search {
  map: read Atlas,
  description: [Clue],
  budget: Budget,
  do_landmarks_agree: Bool = false,  // whether any try has got as far as the sides, which come last
  is_in_doubt: Bool = false,  // whether a side has dropped a reading that may be the driver's
  readings: Readings = Readings {},
}
  claim every reading in @readings.found { reading.repeats(@map, @description) }

// Searches once for each way to split the names of the `between` that starts at this clue.
fn Search.try_each_split(edit self, take choices: List<List<Feature>>, at: Size) fails Refusal {
  claim identical(@map, old @map) and identical(@description, old @description)
  claim every truth: Truth {
    if has_true_choices(@description, old choices, truth)
        and is_truly_between(@map, @description, at, truth) {
      succeeds and @readings.allow_for(truth.point)
    }
  }

  ways = splits.of_landmarks(@map, @description[at].mention.name)
  for done, split in ways {
    invariant every truth: Truth {
      if has_true_choices(@description, old choices, truth)
          and is_truly_between(@map, @description, at, truth) {
        has_true_choices(@description, choices, truth) and every i in 0..done {
          if truth.ends is some((first, second)) and ways[i].has(first, second) {
            @readings.allow_for(truth.point)
          }
        }
      }
    }

    choices[at] = split.firsts
    choices[at + 1] = split.seconds
    prove every truth: Truth {
      if has_true_choices(@description, old choices, truth)
          and is_truly_between(@map, @description, at, truth) {
        has_true_choices(@description, choices, truth)
          and if truth.ends is some((first, second)) and split.has(first, second) {
            may_reach(@description, choices, [], truth)
          }
      }
    } by {
      prove @description[at + 1].relation is :between(:second)
      prove every i, clue in @description {
        if clue.relation is :between(_) { i == at or i == at + 1 }
      }

      prove has_true_choices(@description, choices, truth)
    }

    spec before = self
    @continue_from(Draft(), choices)
    prove every point: Point {
      if before.readings.allow_for(point) { @readings.allow_for(point) }
    }
  }
}

// Tries each way to finish the draft. `choices` has what each clue could be about.
// allow(may-not-terminate): it goes one level deeper for each clue.
fn Search.continue_from(edit self, draft: Draft, choices: [List<Feature>]) {
  proved require is_start_of(draft.picks, @description)
  spec picks = draft.picks
  claim @continues(old self)
  claim every point: Point {
    if (old self).is_bound_for(choices, picks, point) { @has_found(choices, point) }
  }

  claim every truth: Truth {
    if may_reach(@description, choices, picks, truth) { @readings.allow_for(truth.point) }
  }

  prove every point: Point {
    if @is_bound_for(choices, picks, point) {
      clues.is_in_order(@description) and readings.are_all_clearly_true(picks, Truth { point })
    }
  }

  at = draft.picks.size
  if at == @description.size { return @record(draft) }
  relation = @description[at].relation
  ready = if draft.must_settle_for(relation) {
    draft.settled(edit @budget) else return
  } else {
    draft
  }

  for rank, feature in choices[at] {
    invariant every point: Point {
      if (old self).is_bound_for(choices, picks, point) {
        if rank == 0 { @is_bound_for(choices, picks, point) } else { @has_found(choices, point) }
      }
    }

    invariant every truth: Truth, tried: Int {
      if 0 <= tried < rank
          and may_reach(@description, choices, picks, truth)
          and relation.is_clearly_true(choices[at][tried], truth) {
        @readings.allow_for(truth.point)
      }
    }

    if @budget.is_spent(rank) or @readings.found.size == max_readings {
      @readings.is_complete = false
      return
    }

    pick = Pick { relation, feature }
    prove every truth: Truth {
      if may_reach(@description, choices, picks, truth) and pick.is_clearly_true(truth) {
        ready.can_take(pick, truth)
      }
    }

    longer = @try_pick(ready, pick) else continue
    prove every truth: Truth {
      if may_reach(@description, choices, picks, truth) and pick.is_clearly_true(truth) {
        may_reach(@description, choices, longer.picks, truth)
      }
    }

    @continue_from(longer, choices)
  }
}

// Pays for one try, and notes what a side shows about the reply.
fn Search.try_pick(edit self, draft: Draft, pick: Pick) -> Draft? {
  from draft, pick
  claim identical(@map, old @map) and identical(@description, old @description)
  claim identical(@readings, old @readings)
  claim @budget.steps_left >= old @budget.steps_left - budgets.steps_for_a_river
  claim if result is some(longer) { identical(longer.picks, draft.picks + [pick]) }
  claim every truth: Truth {
    if draft.can_take(pick, truth) { result is not none }
  }

  @budget.steps_left -= steps_to_try(pick.feature.shape, draft.ground.area)
  longer = draft.followed_by(pick, edit @budget)
  if pick.relation is :side(side) and pick.feature.shape is :river(river) {
    @do_landmarks_agree = true
    if longer is none and not @is_in_doubt {
      @is_in_doubt = draft.ground.leaves_doubt(river, side, edit @budget)
    }
  }

  longer
}

fn steps_to_try(shape: Shape, area: Area?) -> Int {
  is_by_river = shape is :river(river) and area?.overlap(river.vicinity) is not none
  if is_by_river { budgets.steps_for_a_river } else { 1 }
}

fn Search.record(edit self, draft: Draft) {
  proved require is_start_of(draft.picks, @description) and draft.picks.size == @description.size
  spec picks = draft.picks
  claim @continues(old self)
  claim every truth: Truth {
    if clues.is_in_order(@description) and readings.are_all_clearly_true(picks, truth) {
      @readings.found.size == old @readings.found.size + 1
        and @readings.found.last() is some(reading)
        and reading.is_of(picks, @map)
        and reading.area.contains(truth.point)
    }
  }

  if draft.finished(@map, edit @budget) is some(reading) { @readings.found.push(reading) }
}
