// Plays out random disasters, and checks the rules in NOTES.md against the text of the replies.
import random
import ./globe { towns }
import ./sketches { Sketch }

// What the test knows of a feature. A landmark has one corner, in meters east and north of the
// town.
data Known { name: Text, qualifier: Text, corners: List<(Int, Int)>, is_destroyed: Bool = false }

// A description, and the coordinate that it was made for.
data Note { description: Text, latitude: F64, longitude: F64 }

type Disaster { sketch: Sketch, dice: random.Rng, known: List<Known> = [], notes: List<Note> = [] }

fn Disaster.ask(edit self, command: Str) -> Text fails Refusal {
  datagram = "tag token {command}"
  request = protocol.parse_request(datagram) else panic("it's a request")
  match request.command() {
    :query(query) => answer_query(@sketch.map, query)
    :change(change) => apply(edit @sketch.map, change)
  }
}

fn Disaster.spot(edit self) -> (Int, Int) { (@dice.between(-900, 900), @dice.between(-900, 900)) }

// There are few names, so that many become shared after they've been used.
fn Disaster.add(edit self, corner_count: Int) {
  name = "Place {@dice.below(12)}"
  qualifier = "Ward {@known.size}"
  var corners = List<(Int, Int)>()
  for _ in 0..corner_count { corners.push(@spot()) }
  course = corners.map(((east, north)) => @sketch.point(east, north).text()).join(" ")
  command = if corner_count == 1 {
    "landmark {name} ({qualifier}); {course}; {@dice.between(1, 5)}"
  } else {
    "river {name} ({qualifier}); {course}"
  }

  expect @ask(command) == "ok"
  @known.push(Known { name, qualifier, corners })
}

fn Disaster.destroy(edit self) {
  at = @dice.below(@known.size)
  _ = @ask("destroyed {@known[at].name} ({@known[at].qualifier})")
  @known[at].is_destroyed = true
}

// The coordinate has more decimals than the server keeps.
fn Disaster.describe(edit self) {
  spot = @spot()
  point = @sketch.point(spot.0, spot.1)
  latitude = (F64(point.latitude) + @dice.float() - 0.5) / 1e6
  longitude = (F64(point.longitude) + @dice.float() - 0.5) / 1e6
  reply = @ask("describe {latitude.to_fixed(9)},{longitude.to_fixed(9)}") catch refusal {
    expect refusal == :nothing_nearby
    expect @known.all(feature => feature.is_destroyed or feature.corners.size > 1)
    return
  }

  description = reply.lines()[1]
  for clue in description.split(';') { @check_clue(clue.trim(), spot) }
  @notes.push(Note { description, latitude, longitude })
}

fn Disaster.check_clue(self, clue: Str, spot: (Int, Int)) {
  meant = @known.filter(feature => {
    clue.ends_with(" {feature.name}") or clue.ends_with(" {feature.name} ({feature.qualifier})")
  })

  [feature] = meant[..] else panic("\"{clue}\" names {meant.size} features")
  expect not feature.is_destroyed
  if clue.words().list()[..] is [side, "side", ..] {
    expect any i in 1..feature.corners.size {
      is_met(feature.corners[i - 1], feature.corners[i], spot, side)
    }
  }
}

// Whether someone who walks back from that side crosses the line from a to b within about 1 km. It
// allows 3 m for the curve of the earth.
fn is_met(a: (Int, Int), b: (Int, Int), spot: (Int, Int), side: Str) -> Bool {
  (a_across, a_back) = seen_from(spot, a, side)
  (b_across, b_back) = seen_from(spot, b, side)
  if a_across == b_across or min(a_across, b_across) > 3 or max(a_across, b_across) < -3 {
    return false
  }

  0 < a_back + (b_back - a_back) * a_across / (a_across - b_across) < 1_030
}

fn seen_from(spot: (Int, Int), corner: (Int, Int), side: Str) -> (Int, Int) {
  (east, north) = (spot.0 - corner.0, spot.1 - corner.1)
  match side {
    "north" => (east, north)
    "south" => (east, -north)
    "east" => (north, east)
    "west" => (north, -east)
    else => panic("{side} isn't a side")
  }
}

fn Disaster.read_back(edit self, note: Note) {
  reply = @ask("locate {note.description}")
  ["area", low, "to", high, ..] = reply.lines()[2].words().list()[..] else panic("{reply}")
  (south, west) = degrees(low)
  (north, east) = degrees(high.trim_suffix(";"))
  expect south <= note.latitude <= north
  if west < east {
    expect west <= note.longitude <= east
  } else {
    expect west <= note.longitude or note.longitude <= east
  }

  // No landmark is over 2.6 km away, so an area is never this large.
  expect north - south < 0.025
}

fn degrees(text: Str) -> (F64, F64) {
  [north, east] = text.split(',').filter_map(part => part.to_float())[..] else panic("{text}")
  (north, east)
}

test "descriptions name standing places, unmistakably, and still lead back after the map changes" (
  seed: u64,
  town: u8,
) {
  var disaster = Disaster { sketch: Sketch { town: towns[town % 4] }, dice: random.new(seed) }
  disaster.add(1)
  for _ in 0..80 {
    match disaster.dice.below(20) {
      0 => disaster.add(disaster.dice.between(2, 6))
      1..=4 => disaster.add(1)
      5 | 6 => disaster.destroy()
      else => disaster.describe()
    }
  }

  for note in copy disaster.notes { disaster.read_back(note) }
}

// A panic would end only that request, but the caller would get no answer.
test "any arguments are answered or refused, within one reply" (
  verb: protocol.Verb,
  parts: List<Text>,
) {
  var disaster = Disaster { sketch: Sketch {}, dice: random.new(1) }
  disaster.add(1)
  answer = disaster.ask("{verb.name} {parts.join(";")}") catch refusal { replies.refused(refusal) }
  expect replies.tagged("t".repeat(16), answer).size <= 1200
}
