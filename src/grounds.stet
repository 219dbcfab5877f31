// Narrows the map down to a search area, one clue at a time.
import ./areas { Area, Spot }
import ./atlas { Feature }
import ./budgets { Budget }
import ./clues { Relation, Truth }
import ./estimates
import ./points { Point }
import ./rivers { River, Side }
import ./zones { Zone }

// What the clues so far leave. A description begins with a landmark, and before that there's no
// area.
pub type Ground {
  pub readonly area: Area? = none,
  pub readonly zones: List<Zone> = [],
  pub readonly has_loose_clue: Bool = false,
  pub readonly area_hugs_zones: Bool = false,  // so it needn't be tightened until it next changes
  pub readonly first_end: Feature? = none,     // of a `between` whose second comes next
}
  claim if @area_hugs_zones { @area is some(area) and zones.hugs(area, @zones) }

pub fn Ground.new() -> Ground { Ground {} }

// Whether it has the driver's point, and the first end of their `between` if it's waiting for the
// second.
pub spec fn Ground.allows(self, truth: Truth) -> Bool {
  zones.all_have(@zones, truth.point)
    and (if @area is some(area) { area.contains(truth.point) })
    and (if @first_end is some(first) { truth.ends is some(ends) and identical(first, ends.0) })
}

pub spec fn Ground.is_ready_for(self, relation: Relation) -> Bool {
  (if relation is :side(_) { @area is not none })
    and (if relation is :between(:second) { @first_end is not none })
}

// Returns the part that agrees with one more clue, going only by the boxes around the clues.
// Returns none for a side that doesn't fit.
pub fn Ground.narrow(self, relation: Relation, feature: Feature, edit budget: Budget) -> Ground? {
  spec shape = feature.shape
  claim budget.steps_left == old budget.steps_left
  claim every truth: Truth {
    if @allows(truth) and @is_ready_for(relation) and relation.is_clearly_true(feature, truth) {
      result is some(part) and part.allows(truth)
    }
  }

  claim every truth: Truth {
    if result is some(part)
        and @allows(truth)
        and relation.is_true_at_any_distance(feature, truth) {
      part.allows(truth)
    }
  }

  claim if result is some(part) {
    @is_ready_for(relation)
      and part.has_loose_clue == (@has_loose_clue or relation.is_loose())
      and if relation is :between(:first) {
        part.area == @area and identical(part.first_end, some(feature))
      } else {
        part.first_end is none
          and part.area is some(area)
          and if @area is some(earlier) { area.is_inside(earlier) }
      }
  }

  claim every spot: Spot {
    if result is some(part) and zones.are_all_close(part.zones, spot) {
      zones.are_all_close(@zones, spot) and relation.is_close(feature, @first_end, spot)
    }
  }

  claim every point: Point {
    if result?.area is some(area) and area.contains(point) { relation.is_near(shape, point) }
  }

  claim every whole: Area {
    if result?.area is some(area) and @area is some(earlier) and earlier.is_inside(whole) {
      relation.cuts_off(shape, area, whole)
    }
  }

  match (relation, feature.shape) {
    (:bearing(bearing), :landmark(landmark)) => {
      area = try @overlap(bearing.area(landmark.point))
      Ground {
        area,
        zones: copy @zones + [bearing.zone(landmark.point)],
        has_loose_clue: @has_loose_clue,
      }
    }
    (:estimate(estimate), :landmark(landmark)) => @within(estimate.zone(landmark.point))
    (:between(:first), :landmark(_)) => Ground {
      ..copy self,
      has_loose_clue: true,
      first_end: feature,
    }
    (:between(:second), :landmark(second)) => {
      other = try @first_end
      :landmark(first) = other.shape else return none
      if other.label == feature.label { return none }
      zone = try estimates.zone_between(first.point, second.point)
      prove every spot: Spot {
        if zone.is_close(spot) { relation.is_close(feature, @first_end, spot) }
      }

      @within(zone)
    }
    (:side(side), :river(river)) => {
      if not @fits_side(river, side, edit budget) { return none }
      area = try river.part_at_any_distance(try @area, side)
      Ground {
        area,
        zones: copy @zones,
        has_loose_clue: @has_loose_clue,
        area_hugs_zones: @area_hugs_zones and @area == area,
      }
    }
    else => none
  }
}

// Whether some of the area is on that side of the river, and near enough to tell. With any loose
// clue, that part has to have ground that all the landmarks allow.
fn Ground.fits_side(self, river: River, side: Side, edit budget: Budget) -> Bool {
  claim budget.steps_left == old budget.steps_left
  claim every truth: Truth {
    if @allows(truth) and @area is not none and river.has_clearly_on_side(side, truth.point) {
      result
    }
  }

  area = @area else return false
  part = river.part_in_reach(area, side) else return false
  not @has_loose_clue or part == area or zones.meet_in(part, @zones, edit budget.checks_left)
}

// Whether a side that doesn't fit may still be true. The river is near, but the opposite side
// doesn't fit either, as by a steep stretch or past the end of the drawing.
pub fn Ground.leaves_doubt(self, river: River, side: Side, edit budget: Budget) -> Bool {
  claim budget.steps_left == old budget.steps_left

  @area is some(area)
    and not @fits_side(river, side.opposite(), edit budget)
    and river.passes_by(area)
}

fn Ground.overlap(self, box: Area) -> Area? {
  if @area is some(earlier) { earlier.overlap(box) } else { box }
}

fn Ground.within(self, zone: Zone) -> Ground? {
  Ground { area: try @overlap(zone.area()), zones: copy @zones + [zone], has_loose_clue: true }
}

// ## Settling
// The boxes around the clues may overlap where their zones don't. Looking at the zones takes far
// longer than narrowing does, so it's only done before a side, and at the end.

pub spec fn Ground.is_settled(self) -> Bool {
  if @has_loose_clue { @area_hugs_zones } else { zones.agree(@zones) }
}

// Returns none if no ground fits all the landmarks. With any loose clue, it also draws the area in
// to that ground.
pub fn Ground.settled(take self, edit budget: Budget) -> Ground? {
  claim if not @has_loose_clue { budget.steps_left == old budget.steps_left }
  claim every truth: Truth {
    if @allows(truth) and @area is not none { result is not none }
  }

  claim every truth: Truth {
    if @allows(truth) and result is some(part) { part.allows(truth) }
  }

  claim if result is some(part) {
    part.is_settled()
      and identical(part.zones, @zones)
      and part.has_loose_clue == @has_loose_clue
      and identical(part.first_end, @first_end)
      and if @area is some(earlier) {
        part.area is some(area) and area.is_inside(earlier) and (@has_loose_clue or area == earlier)
      } else {
        part.area is none
      }
  }

  if not @has_loose_clue {
    return if @is_possible(edit budget) { self } else { none }
  }

  if @area_hugs_zones { return self }
  area = try zones.tighten(try @area, @zones, edit budget.steps_left)
  Ground { ..self, area, area_hugs_zones: true }
}

// Whether any ground fits all the landmarks, whatever sides have cut the area.
fn Ground.is_possible(self, edit budget: Budget) -> Bool {
  claim budget.steps_left == old budget.steps_left
  claim every truth: Truth {
    if @allows(truth) { result }
  }

  claim if result { zones.agree(@zones) }

  first = @zones.first() else return true
  zones.meet_in(first.area(), @zones, edit budget.checks_left)
}
