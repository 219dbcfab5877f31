// Narrows the map down to a search area, one clue at a time.
import ./areas { Area }
import ./atlas { Feature }
import ./clues { Relation }
import ./estimates
import ./points { Point }
import ./zones { Zone }

// What the clues so far leave. A description begins with a landmark, and before that there's no
// area.
pub data Ground {
  area: Area? = none,
  zones: List<Zone> = [],
  is_loose: Bool = false,      // whether any of the clues is
  is_tight: Bool = false,      // whether the area has been tightened since it last changed
  first_end: Feature? = none,  // of a `between` whose second comes next
}

pub spec fn Ground.has(self, point: Point) -> Bool {
  zones.all_have(@zones, point) and if @area is some(area) { area.contains(point) }
}

// Returns the part that agrees with one more clue, going only by the boxes around the clues.
pub fn Ground.narrow(self, relation: Relation, feature: Feature) -> Ground? {
  spec shape = feature.shape
  claim every point: Point {
    if @has(point)
        and relation.holds(shape, point)
        and (@area is not none or relation is not :side(_)) {
      result is some(part) and part.has(point)
    }
  }

  claim if result is some(part) {
    part.area is some(area)
      and if @area is some(earlier) { area.is_inside(earlier) } else { relation is not :side(_) }
  }

  claim every point: Point {
    if result?.area is some(area) and area.contains(point) { relation.is_near(shape, point) }
  }

  claim every whole: Area {
    if result?.area is some(area) and @area is some(earlier) and earlier.is_inside(whole) {
      relation.cuts_off(shape, area, whole)
    }
  }

  match (relation, feature.shape) {
    (:bearing(bearing), :landmark(landmark)) => {
      area = try @overlap(bearing.area(landmark.point))
      Ground { area, zones: copy @zones + [bearing.zone(landmark.point)], is_loose: @is_loose }
    }
    (:estimate(estimate), :landmark(landmark)) => @within(estimate.zone(landmark.point))
    (:between(:first), :landmark(_)) => Ground { ..copy self, first_end: feature }
    (:between(:second), :landmark(second)) => {
      other = try @first_end
      :landmark(first) = other.shape else return none
      if other.label == feature.label { return none }
      @within(try estimates.zone_between(first.point, second.point))
    }
    (:side(side), :river(river)) => {
      area = try river.narrow(try @area, side)
      Ground { ..copy self, area, is_tight: @is_tight and @area == area }
    }
    else => none
  }
}

fn Ground.overlap(self, box: Area) -> Area? {
  if @area is some(earlier) { earlier.overlap(box) } else { box }
}

fn Ground.within(self, zone: Zone) -> Ground? {
  Ground { area: try @overlap(zone.area()), zones: copy @zones + [zone], is_loose: true }
}

// If any clue is loose, this draws the area in to the ground that all the landmarks allow. That
// takes far longer than narrowing does, so it's only done before a side, and at the end.
pub fn Ground.tightened(take self, edit steps_left: Int) -> Ground? {
  if @is_tight or not @is_loose { return self }
  Ground { ..self, area: try zones.tighten(try @area, @zones, edit steps_left), is_tight: true }
}
