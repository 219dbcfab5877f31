// What places are called, and which names would sound the same over the radio.
import text_search
import unicode
import ./refusal { Refusal }

// With these limits, the longest description fits in one reply with all of its names whole.
pub const max_name_size = 160
pub type Name = Text where 1 <= it.size <= max_name_size
pub type Qualifier = Text where 1 <= it.size <= 120

// What a place is called on the map. No two places have labels that sound the same.
pub data Label { name: Name, qualifier: Qualifier }

// What a place is called in a request or a reply. Nobody hears brackets, so a request's name may be
// a name and a qualifier in one, of any length.
pub data Mention { name: Text, qualifier: Qualifier? }

// The sounds of a name and of its qualifier.
pub type LabelKey = (Text, Text)

pub fn Label.key(self) -> LabelKey { (sound_of(@name), sound_of(@qualifier)) }

pub fn Label.in_full(self) -> Mention { Mention { name: @name, qualifier: @qualifier } }

// How the whole label is heard, with no brackets.
pub fn Label.spoken(self) -> Text { "{@name} {@qualifier}" }

pub const max_mention_size = max_name_size + " ()".size + 120

// No label's sound is longer. The most that a character can grow is tenfold, and a break before it.
pub const max_sound_size = 11 * max_mention_size

pub fn Mention.text(self) -> Text {
  claim result.starts_with(@name)
  claim if @qualifier is some(qualifier) { result.ends_with("(" + qualifier + ")") }

  if @qualifier is some(qualifier) { "{@name} ({qualifier})" } else { @name }
}

// Leaves out what a listener wouldn't catch: case, accents, spaces and punctuation. So
// "St. Mary's" and "st marys" are the same name. A break between two digits can be heard, and is
// kept as a dot.
//
// Places are saved under these sounds, so read upgrades.stet before you change any.
pub fn sound_of(name: Str) -> Text {
  chars = text_search.fold(unicode.nfkd(unicode.fold_full(unicode.nfkd(fractions_apart(name)))))
    .char_list()
    .filter(c => is_heard(c) or takes_room(c))
  var sound = "", last_digit: Int? = none
  for at, c in chars {
    if unicode.digit_value(c) is some(digit) {
      if last_digit is some(last) and is_break(chars[last + 1..at], chars[at..]) { sound.push('.') }
      sound.add_int(digit)
      last_digit = at
    } else if is_heard(c) {
      sound.push_char(c)
      last_digit = none
    }
  }

  sound
}

// A sign such as ½ is about to be spelled out, and its digits mustn't run into those beside it.
fn fractions_apart(name: Str) -> Text {
  var spaced = ""
  for c in name.chars {
    if c is '¼'..='¾' | '⅐'..='⅟' | '↉' { spaced.add(" {c} ") } else { spaced.push_char(c) }
  }

  spaced
}

// `gap` is what stands between two digits. A comma that only marks the thousands is no break.
fn is_break(gap: [Char], rest: [Char]) -> Bool {
  if gap is not [','] { return not gap.is_empty() }
  digits = rest.find_where(c => not unicode.is_digit(c)) else rest.size
  digits != 3
}

// An accent or an invisible character doesn't come between its neighbors.
fn takes_room(c: Char) -> Bool {
  not unicode.is_default_ignorable(c)
    and unicode.category(c) is not :nonspacing_mark | :spacing_mark | :enclosing_mark
}

fn is_heard(c: Char) -> Bool {
  not unicode.is_default_ignorable(c) and match unicode.category(c) {
    :modifier_letter | :nonspacing_mark | :spacing_mark => not is_accent(c)
    :letter_number | :other_number => true
    else => unicode.is_letter(c)
  }
}

// Scripts such as Devanagari write their vowels as marks, which aren't mere accents, and nor are
// the marks of Japanese. Those that scripts share, such as apostrophes, are often left out in
// writing, as are those of Latin, Cyrillic, Hebrew, Arabic and Syriac.
fn is_accent(mark: Char) -> Bool {
  unicode.script(mark) is :common | :inherited | :latin | :cyrillic | :hebrew | :arabic | :syriac
    and mark is not '\u{3000}'..='\u{30ff}'
}

// Reads "Clock Tower" or "Clock Tower (Old Town)".
pub fn parse_mention(text: Str) -> Mention fails Refusal {
  (before, after) = text.cut('(')
  name = speakable(before)
  rest = after else return Mention { name, qualifier: none }
  if name.size > max_name_size { fail :name_too_long }
  inside = unicode.trim(rest).strip_suffix(")") else fail :bad_name
  qualifier = Qualifier.of(speakable(inside)) else fail :name_too_long
  Mention { name, qualifier }
}

pub fn parse_label(text: Str) -> Label fails Refusal {
  mention = parse_mention(text)
  name = Name.of(mention.name) else fail :name_too_long
  Label { name, qualifier: mention.qualifier else fail :needs_qualifier }
}

// The punctuation that's refused here separates the parts of requests and replies.
fn speakable(text: Str) -> Text fails Refusal {
  name = unicode.trim(text)
  is_reserved = name.chars.any(c => c is ';' | '(' | ')' | '[' | ']' or c.is_unsafe_to_print())
  if is_reserved or sound_of(name).is_empty() { fail :bad_name }
  name
}
