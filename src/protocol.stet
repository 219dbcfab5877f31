// The text of requests. Each is one datagram, and begins with a tag that the client
// chose, so that it can tell which request a reply answers.
import ./atlas { Landmark, Prominence, Shape }
import ./clues { Description }
import ./names { Label, Mention }
import ./points { Point }
import ./refusal { Refusal }
import ./replies { max_tag_size }
import ./rivers { River }

pub type Verb = describe | locate | show | landmark | river | destroyed | standing

// `verb` is none if it isn't one of ours.
pub data Request { tag: Str, token: Str, verb: Verb?, arguments: Str }

pub type Query = describe(Point, from: Mention?) | locate(Description) | show(Mention)
pub type Change = add(Label, Shape) | destroyed(Mention) | standing(Mention, report: Int)
pub type Command = query(Query) | change(Change)

// Returns none for a datagram that isn't text, or has no tag to reply to.
pub fn parse_request(datagram: [u8]) -> Request? {
  claim if result is some(request) { request.tag.size <= max_tag_size }

  (tag, after_tag) = first_word(try datagram.utf8())
  (token, after_token) = first_word(after_tag)
  (verb, arguments) = first_word(after_token)
  is_tag = 1 <= tag.size <= max_tag_size and tag.bytes.all(b => b.is_letter() or b.is_digit())
  if not is_tag { return none }
  Request { tag, token, verb: Verb.from_name(verb.lower_ascii()), arguments }
}

fn first_word(text: Str) -> (Str, Str) {
  (word, rest) = text.trim().cut(' ')
  (word, rest else "")
}

pub fn Request.command(self) -> Command fails Refusal {
  verb = @verb else fail :bad_command
  match (verb, @arguments.split(';').list()[..]) {
    (:describe, [point]) => :query(:describe(points.parse_point(point), none))
    (:describe, [point, from]) => {
      (word, name) = first_word(from)
      if word.lower_ascii() != "from" or name.is_empty() { fail :bad_request }
      :query(:describe(points.parse_point(point), names.parse_mention(name)))
    }
    (:locate, _) => :query(:locate(clues.parse_description(@arguments)))
    (:show, [name]) => :query(:show(names.parse_mention(name)))
    (:landmark, [label, point, prominence]) => {
      landmark = Landmark {
        point: points.parse_point(point),
        prominence: parse_prominence(prominence),
      }

      :change(:add(names.parse_label(label), :landmark(landmark)))
    }
    (:river, [label, course]) => {
      river = River(course.words().list().map(points.parse_point))
      :change(:add(names.parse_label(label), :river(river)))
    }
    (:destroyed, [name]) => :change(:destroyed(names.parse_mention(name)))
    (:standing, [name, number]) => {
      report = number.trim().parse_digits(10) else fail :bad_request
      :change(:standing(names.parse_mention(name), report))
    }
    else => fail :bad_request
  }
}

fn parse_prominence(text: Str) -> Prominence fails Refusal {
  number = text.trim().parse_digits(10) else fail :bad_prominence
  Prominence.of(number) else fail :bad_prominence
}
