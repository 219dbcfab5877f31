// What a lost driver can say of one landmark or two, which is looser than a bearing.
import ./areas { Offset, Span }
import ./bearings { Direction, Distance, is_in_ring, max_guide_distance }
import ./points { Point }
import ./zones { Zone }

// These are in meters.
const near_distance = 300
const min_rough_margin = 50
const between_margin = 25
const max_meters_apart = 10_000

pub type Estimate = near | toward(Direction) | away(Distance) | about(Distance, Direction?)

// What an estimate means. The margins are a bearing's, except that "about" allows a third or 50 m.
pub spec fn Estimate.fits(self, offset: Offset) -> Bool {
  match self {
    :near => is_in_ring(offset, 0, 300)
    :toward(direction) => is_in_ring(offset, 0, 5_000) and direction.fits(offset)
    :away(distance) => is_out_by_at_most(offset, distance, max(distance / 10, 25))
    :about(distance, heading) => is_out_by_at_most(offset, distance, max(distance / 3, 50))
      and if heading is some(direction) { direction.fits(offset) }
  }
}

spec fn is_out_by_at_most(offset: Offset, distance: Int, margin: Int) -> Bool {
  is_in_ring(offset, max(distance - margin, 0), distance + margin)
}

pub fn Estimate.zone(self, landmark: Point) -> Zone {
  claim result.center == landmark
  claim every offset: Offset { result.fits(offset) == @fits(offset) }

  match self {
    :near => Zone { center: landmark, ring: Span { low: 0, high: near_distance } }
    :toward(direction) => Zone {
      center: landmark,
      ring: Span { low: 0, high: max_guide_distance },
      direction,
    }
    :away(distance) => Zone { center: landmark, ring: bearings.ring_at(distance) }
    :about(distance, direction) => {
      margin = max(distance / 3, min_rough_margin)
      ring = Span { low: max(distance - margin, 0), high: distance + margin }
      Zone { center: landmark, ring, direction }
    }
  }
}

// ## Between two landmarks

// What "between" means, for an offset from the point that's halfway between them.
pub spec fn fits_between(a: Point, b: Point, offset: Offset) -> Bool {
  meters_apart(a, b) <= 10_000 and is_in_ring(offset, 0, meters_apart(a, b) / 2 + 25)
}

// Returns none if they're too far apart.
pub fn zone_between(a: Point, b: Point) -> Zone? {
  claim if result is some(zone) { zone.center == halfway(a, b) }
  claim every offset: Offset {
    (result is some(zone) and zone.fits(offset)) == fits_between(a, b, offset)
  }

  meters = meters_apart(a, b)
  if meters > max_meters_apart { return none }
  Zone { center: halfway(a, b), ring: Span { low: 0, high: meters / 2 + between_margin } }
}

pub fn halfway(a: Point, b: Point) -> Point { a.toward(b, step: 1, count: 2) }

// It's measured from halfway, so that it doesn't matter which of them is named first.
fn meters_apart(a: Point, b: Point) -> Int {
  middle = halfway(a, b)
  (from, to) = (areas.offset_between(middle, a), areas.offset_between(middle, b))
  Offset { east: to.east - from.east, north: to.north - from.north }.length()
}
