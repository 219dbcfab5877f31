// Turns a description back into a search area. A name without its qualifier may fit several
// features, so a description may have several readings, and this looks for them all.
part proofs/round_trips

import ./areas { Area }
import ./atlas { Atlas, Feature, Shape }
import ./budgets { Budget }
import ./clues { Clue, Truth }
import ./grounds { Ground }
import ./guides { Guide }
import ./names { Mention }
import ./points { Point }
import ./readings { Reading }
import ./refusal { Refusal }
import ./splits

// About this many fit in a reply, if their names are short.
const max_readings = 10

// `is_complete` is false if there may be other readings, since the search stopped early, or a side
// dropped one that it couldn't judge.
pub data Readings { found: List<Reading> = [], is_complete: Bool = true }

// Whether one of the areas has the point, or the caller is told that there may be others.
spec fn Readings.allow_for(self, point: Point) -> Bool {
  not @is_complete or any reading in @found { reading.area.contains(point) }
}

// Whether a description is true of the point, for some choice of what its names mean.
spec fn may_be_true(map: Atlas, description: [Clue], truth: Truth) -> Bool {
  clues.is_in_order(description) and every at, clue in description {
    match clue.relation {
      :between(:first) => is_truly_between(map, description, at, truth)
      :between(:second) => true
      else => any feature: Feature {
        map.may_mean(clue.mention, feature)
          and clue.relation.is_clearly_true_alone(feature.shape, truth.point)
      }
    }
  }
}

// Whether the only `between` starts at this clue, and is true for some way to split its names.
spec fn is_truly_between(map: Atlas, description: [Clue], at: Int, truth: Truth) -> Bool {
  description.get(at) is some(between)
    and (every i, clue in description { (clue.relation is :between(:first)) == (i == at) })
    and truth.ends is some((first, second))
    and between.relation.is_clearly_true(first, truth)
    and splits.may_mean(map, between.mention.name, first, second)
}

// Whether a description is true of the point, taking each name to mean the oldest that has it.
spec fn is_true_of_oldest(map: Atlas, description: [Clue], point: Point) -> Bool {
  description.size > 0 and description[0].relation is :bearing(_) and every clue in description {
    not clue.relation.is_loose() and any feature: Feature {
      map.first_means(clue.mention, feature)
        and clue.relation.is_clearly_true_alone(feature.shape, point)
    }
  }
}

spec fn is_of_oldest(reading: Reading, map: Atlas, description: [Clue]) -> Bool {
  reading.guides.size == description.size
    and every i, clue in description { map.first_means(clue.mention, reading.guides[i].feature) }
}

// The oldest feature that has each very name is tried first. The server only leaves out the
// qualifier of a name that's unique, so whatever was added since, the first reading is the one that
// it meant.
pub fn locate(map: Atlas, description: [Clue], budget: Budget = Budget {}) -> Readings
    fails Refusal {
  claim if succeeds {
    result.found.size > 0 and every reading in result.found {
      reading.repeats(map, description) and reading.is_searchable()
    }
  }

  claim every point: Point {
    if is_true_of_oldest(map, description, point) and budget.covers(description.size) {
      succeeds and result.found.first() is some(reading) and is_of_oldest(reading, map, description)
    }
  }

  claim every point: Point {
    if is_true_of_oldest(map, description, point) and budget.covers(description.size) {
      succeeds and result.found[0].area.contains(point)
    }
  }

  claim every truth: Truth {
    if may_be_true(map, description, truth) {
      if fails { fails :ambiguous } else { result.allow_for(truth.point) }
    }
  }

  choices = description.map(clue => choices_for(map, clue))
  var search = Search { map, description, choices, budget }
  prove every truth: Truth {
    if may_be_true(map, description, truth) { search.has_true_choices(truth) }
  }

  if description.find_where(clue => clue.relation is :between(:first)) is some(at) {
    prove every truth: Truth {
      if may_be_true(map, description, truth) { is_truly_between(map, description, at, truth) }
    }

    search.try_each_split(at)
  } else {
    search.continue_from([], Ground())
  }

  if search.readings.found.is_empty() {
    if not search.readings.is_complete { fail :ambiguous }
    fail if search.do_landmarks_agree { :unfit_side } else { :contradiction }
  }

  if search.is_in_doubt { search.readings.is_complete = false }
  search.readings
}

// The ends of a `between` get theirs later, from each split in turn.
fn choices_for(map: Atlas, clue: Clue) -> List<Feature> fails Refusal {
  claim every feature: Feature {
    if map.first_means(clue.mention, feature)
        and clue.relation is not :between(_)
        and (feature.shape is :river(_)) == (clue.relation is :side(_)) {
      succeeds and result.size > 0 and identical(result[0], feature)
    }
  }

  claim every feature: Feature {
    if map.may_mean(clue.mention, feature)
        and clue.relation is not :between(_)
        and (feature.shape is :river(_)) == (clue.relation is :side(_)) {
      succeeds and any choice in result { identical(choice, feature) }
    }
  }

  claim if clue.relation is :between(_) { succeeds }

  if clue.relation is :between(_) { return [] }
  var choices = map.named(clue.mention)
  choices.retain(feature => (feature.shape is :river(_)) == (clue.relation is :side(_)))
  if choices.is_empty() { fail :wrong_kind }
  choices
}

type Search {
  map: read Atlas,
  description: [Clue],
  choices: List<List<Feature>>,  // what each clue could be about
  budget: Budget,
  do_landmarks_agree: Bool = false,  // whether any try has got as far as the sides, which come last
  is_in_doubt: Bool = false,  // whether a side has dropped a reading that may be the driver's
  readings: Readings = Readings {},
}
  claim every reading in @readings.found { reading.repeats(@map, @description) }

// Whether the search is still on its first try, and that will lead to the point.
spec fn Search.is_bound_for(self, point: Point, picks: [Int]) -> Bool {
  @readings.found.is_empty()
    and (every pick in picks { pick == 0 })
    and @budget.covers(@description.size - picks.size)
    and @description.size > 0
    and @description[0].relation is :bearing(_)
    and every i, clue in @description {
      @choices.get(i) is some(features)
        and features.size > 0
        and not clue.relation.is_loose()
        and clue.relation.is_clearly_true_alone(features[0].shape, point)
    }
}

// Whether the picks so far are true of the point, and each later clue has a choice that is.
spec fn Search.may_reach(self, truth: Truth, picks: [Int]) -> Bool {
  clues.is_in_order(@description) and every i, clue in @description {
    @choices.get(i) is some(features)
      and if i < picks.size {
        features.get(picks[i]) is some(feature) and clue.relation.is_clearly_true(feature, truth)
      } else {
        any feature in features { clue.relation.is_clearly_true(feature, truth) }
      }
  }
}

// Whether the ground that the picks so far leave has the driver, and can take the next clue.
spec fn Search.leaves(self, ground: Ground, picks: [Int], truth: Truth) -> Bool {
  ground.allows(truth)
    and if @description.get(picks.size - 1) is some(last) {
      if last.relation is :between(:first) {
        ground.first_end is not none
      } else {
        ground.area is not none
      }
    }
}

spec fn Search.has_found(self, point: Point) -> Bool {
  @readings.found.first() is some(reading)
    and reading.area.contains(point)
    and reading.guides.size == @description.size
    and every i, guide in reading.guides {
      @choices.get(i) is some(features)
        and features.size > 0
        and identical(guide.feature, features[0])
    }
}

spec fn Search.continues(self, earlier: Search) -> Bool {
  identical(@map, earlier.map)
    and identical(@description, earlier.description)
    and identical(@choices, earlier.choices)
    and (every point: Point {
      if earlier.readings.allow_for(point) { @readings.allow_for(point) }
    })
    and if earlier.readings.found.first() is some(first) {
      @readings.found.size > 0 and identical(@readings.found[0], first)
    }
}

// Whether each clue, apart from the ends of a `between`, has a choice that's true.
spec fn Search.has_true_choices(self, truth: Truth) -> Bool {
  clues.is_in_order(@description)
    and @choices.size == @description.size
    and every i, clue in @description {
      if clue.relation is not :between(_) {
        any feature in @choices[i] {
          clue.relation.is_clearly_true_alone(feature.shape, truth.point)
        }
      }
    }
}

// Searches once for each way to split the names of the `between` that starts at this clue.
fn Search.try_each_split(edit self, at: Size) fails Refusal {
  claim identical(@map, old @map) and identical(@description, old @description)
  claim every truth: Truth {
    if (old self).has_true_choices(truth) and is_truly_between(@map, @description, at, truth) {
      succeeds and @readings.allow_for(truth.point)
    }
  }

  ways = splits.of_landmarks(@map, @description[at].mention.name)
  for done, split in ways {
    invariant every truth: Truth {
      if (old self).has_true_choices(truth) and is_truly_between(@map, @description, at, truth) {
        @has_true_choices(truth) and every i in 0..done {
          if truth.ends is some((first, second)) and ways[i].has(first, second) {
            @readings.allow_for(truth.point)
          }
        }
      }
    }

    @choices[at] = split.firsts
    @choices[at + 1] = split.seconds
    prove every truth: Truth {
      if (old self).has_true_choices(truth) and is_truly_between(@map, @description, at, truth) {
        @has_true_choices(truth)
          and if truth.ends is some((first, second)) and split.has(first, second) {
            @may_reach(truth, [])
          }
      }
    } by {
      prove @description[at + 1].relation is :between(:second)
      prove every i, clue in @description {
        if clue.relation is :between(_) { i == at or i == at + 1 }
      }

      prove @has_true_choices(truth)
    }

    spec before = self
    @continue_from([], Ground())
    prove every point: Point {
      if before.readings.allow_for(point) { @readings.allow_for(point) }
    }
  }
}

// `picks` has a position in `choices` for each clue so far, and `ground` is what those leave.
// allow(may-not-terminate): it goes one level deeper for each clue.
fn Search.continue_from(edit self, picks: [Int], ground: Ground) {
  require picks.size <= @description.size
  claim @continues(old self)
  claim every point: Point {
    if (old self).is_bound_for(point, picks)
        and not ground.has_loose_clue
        and (old self).leaves(ground, picks, Truth { point }) {
      @has_found(point)
    }
  }

  claim every truth: Truth {
    if (old self).may_reach(truth, picks) and (old self).leaves(ground, picks, truth) {
      @readings.allow_for(truth.point)
    }
  }

  at = picks.size
  are_landmarks_done = at == @description.size or @description[at].relation is :side(_)
  left = if are_landmarks_done { ground.tightened(edit @budget) else return } else { ground }

  // Tightening has done this for loose clues, and one clue can't disagree with itself.
  needs_check = are_landmarks_done and not left.has_loose_clue and left.zones.size > 1
  if needs_check and not left.is_possible(edit @budget) { return }
  if at == @description.size { return @record(picks) }

  for pick in 0..@choices[at].size {
    invariant if pick == 0 and not ground.has_loose_clue {
      identical(self, Search { ..old self, budget: @budget })
        and @budget.steps_left == (old @budget).steps_left
    }

    invariant every point: Point {
      if pick > 0
          and (old self).is_bound_for(point, picks)
          and not ground.has_loose_clue
          and (old self).leaves(ground, picks, Truth { point }) {
        @has_found(point)
      }
    }

    invariant every truth: Truth, tried: Int {
      if 0 <= tried < pick
          and (old self).may_reach(truth, picks)
          and (old self).leaves(ground, picks, truth)
          and @description[at].relation.is_clearly_true(@choices[at][tried], truth) {
        @readings.allow_for(truth.point)
      }
    }

    if @budget.is_spent(pick) or @readings.found.size == max_readings {
      @readings.is_complete = false
      return
    }

    @budget.steps_left -= steps_to_try(@choices[at][pick].shape, left.area)
    if @description[at].relation is :side(side) and @choices[at][pick].shape is :river(river) {
      @do_landmarks_agree = true
      if not left.fits_side(river, side, edit @budget) {
        @is_in_doubt = @is_in_doubt or left.leaves_doubt(river, side, edit @budget)
        continue
      }
    }

    if left.narrow(@description[at].relation, @choices[at][pick]) is some(smaller) {
      @continue_from(picks + [pick], smaller)
    }
  }
}

fn steps_to_try(shape: Shape, area: Area?) -> Int {
  if shape is :river(river) and area?.overlap(river.vicinity) is not none {
    budgets.steps_for_a_river
  } else {
    1
  }
}

fn Search.record(edit self, picks: [Int]) {
  require picks.size == @description.size
  claim @continues(old self)
  claim every point: Point {
    if (old self).is_bound_for(point, picks) { @has_found(point) }
  }

  claim every truth: Truth {
    if (old self).may_reach(truth, picks) { @readings.allow_for(truth.point) }
  }

  var guides = List<Guide>()
  for at, pick in picks {
    invariant guides.size == at
    invariant every guide in guides { guide.is_unmistakable(@map) }
    invariant every i in 0..at {
      identical(guides[i].feature, @choices[i][picks[i]])
        and guides[i].clue.relation == @description[i].relation
    }

    guides.push(Guide(@map, @choices[at][pick], @description[at].relation))
  }

  prove every truth: Truth {
    if @may_reach(truth, picks) {
      readings.are_all_clearly_true(guides, truth)
        and clues.is_in_order(guides.map(guide => guide.clue))
    }
  }

  prove every point: Point {
    if @is_bound_for(point, picks) { @may_reach(Truth { point }, picks) }
  }

  reading = Reading.of(guides, edit @budget) else panic("the search found that these agree")
  @readings.found.push(reading)
}
