// Proves that what `describe` says leads back through `locate`. The rules are numbered as in
// NOTES.md, and the server never calls these functions.
part of search

// Rule 1, about the two functions that answer `describe` and `locate`. However the map has changed
// since a point was described, the first reading is of the same places, and its area has the point.
pub fn leads_back(earlier: Atlas, later: Atlas, point: Point, from: Mention?) -> Bool {
  proved require earlier.is_valid() and later.follows(earlier)
  claim succeeds and result

  given = guides.describe(earlier, point, from) catch _ { return true }
  prove every guide in given { stays_true(later, guide, point) } by {
    atlas.mention_keeps_its_meaning(earlier, later, guide.clue.mention, guide.feature)
  }

  description = given.map(guide => guide.clue)
  prove every i, guide in given { description[i] == guide.clue }
  prove is_true_of_oldest(later, description, point)
  located = locate(later, description)
  reading = located.found.first() else return false

  reading.area.contains(point)
    and reading.guides.size == given.size
    and every i, guide in given { reading.guides[i].feature.label == guide.feature.label }
}

// Rule 9, for a description that's typed with each qualifier straight after its name.
pub fn leads_back_as_heard(earlier: Atlas, later: Atlas, point: Point, from: Mention?) -> Bool {
  proved require earlier.is_valid() and later.follows(earlier)
  claim result

  given = guides.describe(earlier, point, from) catch _ { return true }
  description = given.map(as_heard)
  prove every i, guide in given {
    now = later.latest(guide.feature)
    later.may_mean(description[i].mention, now)
      and description[i].relation.is_clearly_true_alone(now.shape, point)
  } by {
    atlas.mention_is_heard(
      earlier,
      later,
      guide.clue.mention,
      guide.feature,
      description[i].mention,
    )
  }

  prove may_be_true(later, description, Truth { point })
  located = locate(later, description) catch refusal { return refusal is :ambiguous }
  not located.is_complete or located.found.any(reading => reading.area.contains(point))
}

fn as_heard(guide: Guide) -> Clue {
  label = guide.feature.label
  name: Text = if guide.clue.mention.qualifier is none { label.name } else { label.spoken() }
  Clue { ..guide.clue, mention: Mention { name, qualifier: none } }
}

spec fn stays_true(later: Atlas, guide: Guide, point: Point) -> Bool {
  now = later.latest(guide.feature)
  now.is_still(guide.feature)
    and later.first_means(guide.clue.mention, now)
    and guide.clue.relation.is_clearly_true_alone(now.shape, point)
}
