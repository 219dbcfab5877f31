// Plays out random disasters, and checks the rules in NOTES.md against the text of the replies.
import random
import ./globe { towns }
import ./printed { Printed }
import ./sketches { Sketch }

// What the test knows of a feature. A landmark has one corner, in meters east and north of the
// town.
data Known { name: Text, qualifier: Text, corners: List<(Int, Int)>, is_destroyed: Bool = false }

// A description, and the coordinate that it was made for.
data Note { description: Text, latitude: F64, longitude: F64 }

type Disaster { sketch: Sketch, dice: random.Rng, known: List<Known> = [], notes: List<Note> = [] }

fn Disaster.ask(edit self, command: Str) -> Text fails Refusal {
  datagram = "tag token {command}"
  request = protocol.parse_request(datagram) else panic("it's a request")
  match request.command() {
    :query(query) => answer_query(@sketch.map, query)
    :change(change) => apply(edit @sketch.map, change)
  }
}

fn Disaster.spot(edit self) -> (Int, Int) { (@dice.between(-900, 900), @dice.between(-900, 900)) }

// There are few names, so that many become shared after they've been used.
fn Disaster.add(edit self, corner_count: Int) {
  name = "Place {@dice.below(12)}"
  qualifier = "Ward {@known.size}"
  var corners = List<(Int, Int)>()
  for _ in 0..corner_count { corners.push(@spot()) }
  course = corners.map(((east, north)) => @sketch.point(east, north).text()).join(" ")
  command = if corner_count == 1 {
    "landmark {name} ({qualifier}); {course}; {@dice.between(1, 5)}"
  } else {
    "river {name} ({qualifier}); {course}"
  }

  expect @ask(command) == "ok"
  @known.push(Known { name, qualifier, corners })
}

fn Disaster.destroy(edit self) {
  at = @dice.below(@known.size)
  _ = @ask("destroyed {@known[at].name} ({@known[at].qualifier})")
  @known[at].is_destroyed = true
}

// The coordinate has more decimals than the server keeps. `from` is a name without brackets.
fn Disaster.describe(edit self, from: Str? = none) {
  spot = @spot()
  point = @sketch.point(spot.0, spot.1)
  latitude = (F64(point.latitude) + @dice.float() - 0.5) / 1e6
  longitude = (F64(point.longitude) + @dice.float() - 0.5) / 1e6
  (ending, allowed) = if from is some(name) {
    ("; from {name}", @fitting(name))
  } else {
    ("", @known)
  }

  reply = @ask("describe {latitude.to_fixed(9)},{longitude.to_fixed(9)}{ending}") catch refusal {
    expect refusal == if from is none { :nothing_nearby } else { refusal_of(allowed) }
    expect allowed.all(feature => feature.is_destroyed or feature.corners.size > 1)
    return
  }

  description = reply.lines()[1]
  expect allowed.has(@subject_of(description.cut(';').0))
  for clue in description.split(';') { @check_clue(clue.trim(), spot) }
  @notes.push(Note { description, latitude, longitude })
}

// Why a name that fits these can't start a description.
fn refusal_of(fitting: [Known]) -> Refusal {
  if fitting.is_empty() { return :unknown_name }
  if fitting.all(feature => feature.corners.size > 1) { :wrong_kind } else { :unfit_landmark }
}

fn Disaster.subject_of(self, clue: Str) -> Known {
  said = clue.strip_prefix("at ") else clue.cut_text(" of ").1 else panic("{clue} isn't a clue")
  meant = @fitting(said) + @known.filter(feature => feature.label() == said)
  [feature] = meant[..] else panic("\"{clue}\" names {meant.size} features")
  feature
}

fn Disaster.check_clue(self, clue: Str, spot: (Int, Int)) {
  feature = @subject_of(clue)
  expect not feature.is_destroyed
  if clue.words().list()[..] is [side, "side", ..] {
    expect any i in 1..feature.corners.size {
      is_met(feature.corners[i - 1], feature.corners[i], spot, side)
    }
  }
}

// Whether someone who walks back from that side crosses the line from a to b within about 1 km. It
// allows 3 m for the curve of the earth.
fn is_met(a: (Int, Int), b: (Int, Int), spot: (Int, Int), side: Str) -> Bool {
  (a_across, a_back) = seen_from(spot, a, side)
  (b_across, b_back) = seen_from(spot, b, side)
  if a_across == b_across or min(a_across, b_across) > 3 or max(a_across, b_across) < -3 {
    return false
  }

  0 < a_back + (b_back - a_back) * a_across / (a_across - b_across) < 1_030
}

fn seen_from(spot: (Int, Int), corner: (Int, Int), side: Str) -> (Int, Int) {
  (east, north) = (spot.0 - corner.0, spot.1 - corner.1)
  match side {
    "north" => (east, north)
    "south" => (east, -north)
    "east" => (north, east)
    "west" => (north, -east)
    else => panic("{side} isn't a side")
  }
}

fn Disaster.read_back(edit self, note: Note) {
  reply = @ask("locate {note.description}")
  expect note.is_in(reply.lines()[2])

  heard = @ask("locate {note.description.replace("(", "").replace(")", "")}")
  expect heard.ends_with("\nmore")
    or heard.lines().any(line => line.starts_with("area ") and note.is_in(line))
}

fn Note.is_in(self, line: Str) -> Bool {
  area = Printed(line)

  // No landmark is over 2.6 km away, so an area is never this large.
  expect area.north - area.south < 0.025
  area.has(@latitude, @longitude)
}

test "descriptions name standing places, unmistakably, and still lead back after the map changes" (
  seed: u64,
  town: u8,
) {
  var disaster = Disaster { sketch: Sketch { town: towns[town % 4] }, dice: random.new(seed) }
  disaster.add(1)
  for _ in 0..80 {
    match disaster.dice.below(20) {
      0 => disaster.add(disaster.dice.between(2, 6))
      1..=4 => disaster.add(1)
      5 | 6 => disaster.destroy()
      else => disaster.describe()
    }

    if disaster.dice.below(3) == 0 { disaster.describe(from: "Place {disaster.dice.below(12)}") }
  }

  for note in copy disaster.notes { disaster.read_back(note) }
}

// ## A plain version of what a name without brackets fits

// There are few words, so that one place's name is often another's name and qualifier.
fn Disaster.words(edit self, most: Int) -> Text {
  var words = List<Str>()
  for _ in 0..@dice.between(1, most) { words.push(["Gate", "1", "200"][@dice.below(3)]) }
  words.join(" ")
}

fn Known.label(self) -> Text { "{@name} ({@qualifier})" }

fn Disaster.fitting(self, typed: Str) -> List<Known> {
  @known.filter(place => place.name == typed)
    + @known.filter(place => "{place.name} {place.qualifier}" == typed)
}

fn Disaster.add_gate(edit self) {
  spot = @spot()
  place = Known { name: @words(3), qualifier: @words(2), corners: [spot] }
  if @known.any(other => other.label() == place.label()) { return }
  expect @ask("landmark {place.label()}; {@sketch.point(spot.0, spot.1).text()}; 3") == "ok"
  @known.push(place)
}

fn Disaster.try_name(edit self, typed: Str) {
  fitting = @fitting(typed)
  if fitting.is_empty() {
    for verb in ["show", "destroyed", "locate at"] {
      expect @ask("{verb} {typed}") fails :unknown_name
    }

    return
  }

  expect @ask("show {typed}").lines()[1..].map(line => copy line.cut(';').0)
    == fitting.map(place => place.label())
  expect @ask("locate at {typed}")
      .lines()
      .filter(line => line.starts_with("at "))
      .map(line => copy line)
    == fitting.map(
      place => "at {if @fitting(place.name).size > 1 { place.label() } else { place.name }}"
    )

  if fitting.size > 1 {
    expect @ask("destroyed {typed}") fails :ambiguous
    expect @ask("standing {typed}; 0") fails :ambiguous
    return
  }

  report = @ask("destroyed {typed}").trim_prefix("ok report ")
  expect @ask("show {fitting[0].label()}").ends_with("; destroyed by report {report}")
  expect @ask("standing {typed}; {report}") == "ok"
}

test "a name fits the places that a plain version finds, and what's heard leads back" (seed: u64) {
  var disaster = Disaster { sketch: Sketch {}, dice: random.new(seed) }
  for _ in 0..20 {
    disaster.add_gate()
    disaster.describe()
    disaster.describe(from: disaster.words(4))
    for _ in 0..3 { disaster.try_name(disaster.words(4)) }
  }

  for note in copy disaster.notes { disaster.read_back(note) }
}

// A panic would end only that request, but the caller would get no answer.
test "any arguments are answered or refused, within one reply" (
  verb: protocol.Verb,
  parts: List<Text>,
) {
  var disaster = Disaster { sketch: Sketch {}, dice: random.new(1) }
  disaster.add(1)
  answer = disaster.ask("{verb.name} {parts.join(";")}") catch refusal { replies.refused(refusal) }
  expect replies.tagged("t".repeat(16), answer).size <= 1200
}
