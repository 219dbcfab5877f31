// Turns a description back into a search area. A name without its qualifier may fit several
// features, so a description may have several readings.
import ./areas { Area }
import ./atlas { Atlas, Feature, Shape }
import ./clues { Clue }
import ./guides { Guide }
import ./points { Point }
import ./refusal { Refusal }

// About this many fit in a reply, if their names are short.
const max_readings = 10

// Three common names have billions of combinations, and other requests are waiting.
const max_steps = 1_000_000

// One feature for each clue, and the area that they have in common.
pub data Reading { guides: List<Guide>, area: Area }

// Returns none if the guides disagree.
fn Reading.of(guides: [Guide]) -> Reading? {
  claim if result is some(reading) { identical(reading.guides[..], guides) }
  claim every point: Point {
    if guides.size > 0
        and guides[0].clue.relation is :bearing(_)
        and guides.all(guide => guide.is_true_of(point)) {
      result is some(reading) and reading.area.contains(point)
    }
  }

  var area: Area? = none
  for at, guide in guides {
    invariant at == 0 or area is not none
    invariant every point: Point {
      if area is some(so_far)
          and guides[0].clue.relation is :bearing(_)
          and guides[..at].all(earlier => earlier.is_true_of(point)) {
        so_far.contains(point)
      }
    }

    area = try guide.clue.relation.narrow(area, guide.feature.shape)
  }

  Reading { guides, area: try area }
}

// Whatever the map holds, the guides that describe a point make a reading whose area has that
// point.
pub fn leads_back(map: Atlas, point: Point) -> Bool {
  claim if succeeds { result }

  Reading.of(guides.describe(map, point)) is some(reading) and reading.area.contains(point)
}

// `is_complete` is false if the search stopped early, so that there may be other readings.
pub data Readings { found: List<Reading> = [], is_complete: Bool = true }

// The oldest features are tried first. The server only leaves out the qualifier of a name that's
// unique, so however many namesakes were added since, the first reading is the one that it meant.
pub fn locate(map: Atlas, description: [Clue], steps: Int = max_steps) -> Readings fails Refusal {
  choices = description.map(clue => choices_for(map, clue))
  var search = Search { map, description, choices, steps_left: steps }
  search.continue_from([], none)
  if search.readings.found.is_empty() {
    fail if search.readings.is_complete { :contradiction } else { :ambiguous }
  }

  search.readings
}

fn choices_for(map: Atlas, clue: Clue) -> List<Feature> fails Refusal {
  var choices = map.named(clue.mention)
  choices.retain(feature => (feature.shape is :river(_)) == (clue.relation is :side(_)))
  if choices.is_empty() { fail :wrong_kind }
  choices
}

type Search {
  map: read Atlas,
  description: [Clue],
  choices: [List<Feature>],  // what each clue could be about
  steps_left: Int,
  readings: Readings = Readings {},
}

// `picks` has a position in `choices` for each clue so far, and `area` is what those leave.
// allow(may-not-terminate): it goes one level deeper for each clue.
fn Search.continue_from(edit self, picks: [Int], area: Area?) {
  at = picks.size
  if at == @description.size { return @record(picks) }

  for pick in 0..@choices[at].size {
    if @steps_left <= 0 or @readings.found.size == max_readings {
      @readings.is_complete = false
      return
    }

    shape = @choices[at][pick].shape
    @steps_left -= steps_to_try(shape, area)
    if @description[at].relation.narrow(area, shape) is some(smaller) {
      @continue_from(picks + [pick], smaller)
    }
  }
}

// A river that's near the area has to be followed piece by piece.
fn steps_to_try(shape: Shape, area: Area?) -> Int {
  if shape is :river(river) and area?.overlap(river.vicinity) is not none { 1_000 } else { 1 }
}

fn Search.record(edit self, picks: [Int]) {
  var guides = List<Guide>()
  for at, pick in picks {
    guides.push(Guide(@map, @choices[at][pick], @description[at].relation))
  }

  @readings.found.push(Reading.of(guides) else panic("the search found that these agree"))
}

// Repeats the description as it was understood, and gives its area on a second line.
pub fn Reading.text(self) -> Text { "{guides.text(@guides)}\n{@area.text()}" }
