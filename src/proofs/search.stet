// What the proofs in search.stet need to say about a search that's under way.
part of search

// Whether the picks are for the first clues of the description.
spec fn is_start_of(picks: [Pick], description: [Clue]) -> Bool {
  picks.size <= description.size
    and every i, pick in picks { pick.relation == description[i].relation }
}

// Whether each clue, apart from the ends of a `between`, has a choice that's true.
spec fn has_true_choices(description: [Clue], choices: [List<Feature>], truth: Truth) -> Bool {
  clues.is_in_order(description)
    and choices.size == description.size
    and every i, clue in description {
      if clue.relation is not :between(_) {
        any feature in choices[i] {
          clue.relation.is_clearly_true_alone(feature.shape, truth.point)
        }
      }
    }
}

// Whether the picks so far are true of the driver, and each later clue has a choice that is.
spec fn may_reach(
  description: [Clue],
  choices: [List<Feature>],
  picks: [Pick],
  truth: Truth,
) -> Bool {
  clues.is_in_order(description)
    and readings.are_all_clearly_true(picks, truth)
    and every i, clue in description {
      choices.get(i) is some(features)
        and if i >= picks.size {
          any feature in features { clue.relation.is_clearly_true(feature, truth) }
        }
    }
}

// Whether the search is still on its first try, and that will lead to the point.
spec fn Search.is_bound_for(self, choices: [List<Feature>], picks: [Pick], point: Point) -> Bool {
  @readings.found.is_empty()
    and @budget.covers(@description.size - picks.size)
    and @description.size > 0
    and @description[0].relation is :bearing(_)
    and every i, clue in @description {
      choices.get(i) is some(features)
        and features.size > 0
        and not clue.relation.is_loose()
        and clue.relation.is_clearly_true_alone(features[0].shape, point)
        and if i < picks.size { identical(picks[i].feature, features[0]) }
    }
}

// Whether the first reading is of each clue's first choice, and has the point.
spec fn Search.has_found(self, choices: [List<Feature>], point: Point) -> Bool {
  @readings.found.first() is some(reading)
    and reading.area.contains(point)
    and reading.guides.size == @description.size
    and every i, guide in reading.guides {
      choices.get(i) is some(features)
        and features.size > 0
        and identical(guide.feature, features[0])
    }
}

// Whether it's the same search, and has lost nothing that it had found.
spec fn Search.continues(self, earlier: Search) -> Bool {
  identical(@map, earlier.map)
    and identical(@description, earlier.description)
    and (every point: Point {
      if earlier.readings.allow_for(point) { @readings.allow_for(point) }
    })
    and if earlier.readings.found.first() is some(first) {
      @readings.found.size > 0 and identical(@readings.found[0], first)
    }
}
