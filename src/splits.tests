import random
import ./sketches { Sketch }

fn labels(split: Split) -> (List<Text>, List<Text>) {
  (
    split.firsts.map(place => place.label.spoken()),
    split.seconds.map(place => place.label.spoken()),
  )
}

fn mills() -> Sketch {
  var sketch = Sketch {}
  for label in ["Salt and Pepper (A)", "Mill (Up and Down)", "Salt (B)", "Pepper and Mill (C)"] {
    sketch.landmark(label, 0, 0)
  }

  sketch.river("Creek (D)", [(0, 0), (100, 0)])
  sketch
}

test "each split that names two landmarks is found, earliest first" {
  expect of_landmarks(mills().map, "salt AND pepper And mill").map(labels)
    == [(["Salt B"], ["Pepper and Mill C"]), (["Salt and Pepper A"], ["Mill Up and Down"])]
}

test "an and in a qualifier doesn't split it" {
  text = each("Mill (Up and Down) and Salt", "Mill Up and Down and Salt (B)")
  expect of_landmarks(mills().map, text).map(labels) == [(["Mill Up and Down"], ["Salt B"])]
}

test "a river is the wrong kind of place, but only if the other name is known" {
  map = mills().map
  expect of_landmarks(map, each("Creek and Mill", "Mill and Creek")) fails :wrong_kind
  expect of_landmarks(
    map,
    each("Creek and Nowhere", "Salt and Pepper", "Salt and Mill]"),
  ) fails :unknown_name
}

// ## A plain version, which looks up both halves at every "and"

// These have what could make a name sound different in pieces than it does whole.
const words: List<Text> = ["and", "and", "AND", "Sand", "1", ",000", "-", "\u{301}Σ", "\u{fdfa}"]

fn any_words(edit dice: random.Rng) -> Text {
  var said = List<Str>()
  for _ in 0..dice.between(1, 3) { said.push(words[dice.below(words.size)]) }
  said.join(" ")
}

fn plainly_split(map: Atlas, text: Str) -> List<Split> {
  parts = text.split(' ').list()
  var splits = List<Split>()
  for at, part in parts {
    if part.lower_ascii() != "and" { continue }
    firsts = map.named(names.parse_mention(parts[..at].join(" "))) catch _ { continue }
    seconds = map.named(names.parse_mention(parts[at + 1..].join(" "))) catch _ { continue }
    splits.push(Split { firsts, seconds })
  }

  splits
}

test "the splits are those that a plain version finds" (seed: u64) {
  var sketch = Sketch {}, dice = random.new(seed), said = List<Text>()
  for _ in 0..30 {
    (name, qualifier) = (any_words(edit dice), any_words(edit dice))
    said.extend([name, "{name} {qualifier}", "{name} ({qualifier})", "{name}({qualifier})"])

    // It may have no sound, and then it's only something to look for in vain.
    sketch.landmark("{name} ({qualifier})", 0, 0) catch :bad_name {}
  }

  for _ in 0..30 {
    text = "{said[dice.below(said.size)]} and {said[dice.below(said.size)]}"
    expected = plainly_split(sketch.map, text)
    if expected.is_empty() {
      expect of_landmarks(sketch.map, text) fails :unknown_name
    } else {
      expect of_landmarks(sketch.map, text) == expected
    }
  }
}
