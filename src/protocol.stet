// The text of requests and replies. Each is one datagram, and begins with a tag that the client
// chose, so that it can tell which request a reply answers.
import ./atlas { Landmark, Prominence }
import ./names { Label }
import ./points
import ./refusal { Refusal }

const max_tag_size = 16

pub type Verb = landmark

pub data Request { tag: Str, token: Str, verb: Verb, arguments: Str }

pub type Command = add(Label, Landmark)

// Returns none for a datagram that isn't a request. That includes every reply, or two servers could
// be set to answer each other forever.
pub fn parse_request(datagram: [u8]) -> Request? {
  (tag, after_tag) = first_word(try datagram.utf8())
  (token, after_token) = first_word(after_tag)
  (verb, arguments) = first_word(after_token)
  is_tag = 1 <= tag.size <= max_tag_size and tag.bytes.all(b => b.is_letter() or b.is_digit())
  if not is_tag { return none }
  Request { tag, token, verb: try Verb.from_name(verb.lower_ascii()), arguments }
}

fn first_word(text: Str) -> (Str, Str) {
  (word, rest) = text.trim().cut(' ')
  (word, rest else "")
}

pub fn Request.command(self) -> Command fails Refusal {
  match (@verb, @arguments.split(';').list()[..]) {
    (:landmark, [label, point, prominence]) => :add(names.parse_label(label), Landmark {
      point: points.parse_point(point),
      prominence: parse_prominence(prominence),
    })
    else => fail :bad_request
  }
}

fn parse_prominence(text: Str) -> Prominence fails Refusal {
  number = text.trim().parse_digits(10) else fail :bad_prominence
  Prominence.of(number) else fail :bad_prominence
}

pub fn refusal_text(refusal: Refusal) -> Text { "error {refusal.name}: {refusal.advice}" }
