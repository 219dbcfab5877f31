// Turns a description back into a search area. A name without its qualifier may fit several
// features, so a description may have several readings.
import ./areas { Area }
import ./atlas { Atlas, Feature }
import ./clues { Clue }
import ./guides { Guide }
import ./refusal { Refusal }

// More than this wouldn't fit in a reply.
const max_readings = 10

// Three common names have billions of combinations, and other requests are waiting.
const max_steps = 1_000_000

// One feature for each clue, and the area that they have in common.
pub data Reading { guides: List<Guide>, area: Area }

// `is_complete` is false if the search stopped early, so that there may be other readings.
pub data Readings { found: List<Reading> = [], is_complete: Bool = true }

// The oldest features are tried first. The server only leaves out the qualifier of a name that's
// unique, so however many namesakes were added since, the first reading is the one that it meant.
pub fn locate(map: Atlas, description: [Clue], steps: Int = max_steps) -> Readings fails Refusal {
  choices = description.map(clue => map.named(clue.mention))
  var search = Search { map, description, choices, steps_left: steps }
  search.continue_from([], none)
  if search.readings.found.is_empty() {
    fail if search.readings.is_complete { :contradiction } else { :ambiguous }
  }

  search.readings
}

type Search {
  map: read Atlas,
  description: [Clue],
  choices: [List<Feature>],  // what each clue could be about
  steps_left: Int,
  readings: Readings = Readings {},
}

// `picks` has a position in `choices` for each clue so far, and `area` is what those leave.
fn Search.continue_from(edit self, picks: [Int], area: Area?) {
  at = picks.size
  if at == @description.size {
    return @record(picks, area else panic("a description has a clue"))
  }

  for pick in 0..@choices[at].size {
    if @steps_left <= 0 or @readings.found.size == max_readings {
      @readings.is_complete = false
      return
    }

    @steps_left -= 1
    if narrow(area, @description[at], @choices[at][pick]) is some(smaller) {
      @continue_from(picks + [pick], smaller)
    }
  }
}

// Returns the part of `area` that agrees with one more clue. Before the first there's no area yet.
fn narrow(area: Area?, clue: Clue, feature: Feature) -> Area? {
  own = clue.bearing.area(feature.landmark.point)
  if area is some(earlier) { earlier.overlap(own) } else { own }
}

fn Search.record(edit self, picks: [Int], area: Area) {
  var guides = List<Guide>()
  for at, pick in picks {
    feature = @choices[at][pick]
    clue = Clue { ..@description[at], mention: @map.mention_of(feature.label) }
    guides.push(Guide { feature, clue })
  }

  @readings.found.push(Reading { guides, area })
}

// Repeats the description as it was understood, and gives its area on a second line.
pub fn Reading.text(self) -> Text { "{guides.text(@guides)}\n{@area.text()}" }
