// Finds the two names in "between A and B". A name may hold an "and" too, so there may be several
// ways to split them.
import ./atlas { Atlas, Feature }
import ./names { Mention }
import ./refusal { Refusal }

const joint = " and "

// The landmarks that each name could mean, for one way to split the two.
pub data Split { firsts: List<Feature>, seconds: List<Feature> }

// Returns where each "and" starts and ends, without its spaces. Two in a row share a space.
pub fn ands_in(text: Str) -> List<(Int, Int)> {
  lower = text.lower_ascii()
  var ands = List<(Int, Int)>()
  for at in 0..lower.size {
    if lower.bytes[at..].starts_with(joint) { ands.push((at + 1, at + joint.size - 1)) }
  }

  ands
}

// Whether some split of the text could mean these two landmarks.
pub spec fn may_mean(map: Atlas, text: Str, first: Feature, second: Feature) -> Bool {
  any pair in mentions_in(map, text) { pair_may_mean(map, pair, first, second) }
}

spec fn pair_may_mean(
  map: Atlas,
  pair: (Mention, Mention),
  first: Feature,
  second: Feature,
) -> Bool {
  (first.shape, second.shape) is (:landmark(_), :landmark(_))
    and map.may_mean(pair.0, first)
    and map.may_mean(pair.1, second)
}

pub spec fn Split.has(self, first: Feature, second: Feature) -> Bool {
  (any one in @firsts { identical(one, first) })
    and (any other in @seconds { identical(other, second) })
}

// Returns each split that names two landmarks, earliest first.
pub fn of_landmarks(map: Atlas, text: Str) -> List<Split> fails Refusal {
  claim every first: Feature, second: Feature {
    if may_mean(map, text, first, second) {
      succeeds and any split in result { split.has(first, second) }
    }
  }

  var splits = List<Split>(), names_two_places = false
  pairs = mentions_in(map, text)
  for at, (first, second) in pairs {
    invariant every i: Int, one: Feature, other: Feature {
      if 0 <= i < at and pair_may_mean(map, pairs[i], one, other) {
        any split in splits { split.has(one, other) }
      }
    }

    var split = Split { firsts: map.named(first), seconds: map.named(second) } catch _ { continue }
    names_two_places = true
    split.firsts.retain(feature => feature.shape is :landmark(_))
    split.seconds.retain(feature => feature.shape is :landmark(_))
    if not split.firsts.is_empty() and not split.seconds.is_empty() { splits.push(split) }
  }

  if splits.is_empty() {
    fail if names_two_places { :wrong_kind } else { :unknown_name }
  }

  splits
}

// Returns the two halves at each "and", but only where both sound like something on the map. A
// request has room for 16,000 of those, so it would take far too long to sound out every half.
pub fn mentions_in(map: Atlas, text: Str) -> List<(Mention, Mention)> {
  ands = ands_in(text)
  var sound = "", heard_ands = List<Int>(), done = 0
  for (start, end) in ands {
    sound.add(names.sound_of(text[done..start]))
    heard_ands.push(sound.size)
    sound.add("and")
    done = end
  }

  sound.add(names.sound_of(text[done..]))
  var mentions = List<(Mention, Mention)>()
  for i, (start, end) in ands {
    (before, after) = (sound[..heard_ands[i]], sound[heard_ands[i] + "and".size..])
    if max(before.size, after.size) > names.max_sound_size { continue }
    if not (map.has_sound(before) and map.has_sound(after)) { continue }
    pair = (names.parse_mention(text[..start]), names.parse_mention(text[end..])) catch _ {
      continue
    }

    mentions.push(pair)
  }

  mentions
}
