// Answers one datagram. A change is confirmed only once it's on disk, and a query sees only what's
// on disk.
import error
import server/rules
import server/saved_state
import ./access { Role, Staff }
import ./atlas { Atlas, database, Feature }
import ./guides
import ./protocol { Change, Command, Query }
import ./refusal { Refusal }
import ./replies
import ./search

// Returns none if the datagram should get no reply.
pub fn reply_to(staff: Staff, datagram: [u8]) -> Text? {
  claim if result is some(reply) { reply.size <= 1_200 }
  claim before save(_) { Staff.role_of returned some(:mapper) }
  claim never uses saved_state.Database.change except [save]

  // An answer is sent whole.
  claim every run(_, _) returned whole {
    result is some(reply) and reply.ends_with(" " + whole + "\n")
  }

  // The token that's checked is the request's own, and it's checked just once.
  claim Staff.role_of.calls.size <= 1
  claim before Staff.role_of(_, token) { protocol.parse_request(datagram)?.token == token }

  // A stranger is told nothing but that they were denied, in no more bytes than they sent.
  claim before run(_, _) { Staff.role_of returned some(_) }
  claim if result is some(reply) and not Staff.role_of returned some(_) {
    reply.size <= datagram.size
      and protocol.parse_request(datagram) is some(request)
      and reply == request.tag + " error denied: unknown token\n"
  }

  request = try protocol.parse_request(datagram)
  role = staff.role_of(request.token) else {
    // This may be another server's reply, and the two mustn't answer each other forever.
    if request.verb is none { return none }

    // A stranger's address may be forged, so it never gets more bytes than it sent.
    denial = replies.tagged(request.tag, replies.refused(:denied))
    return if denial.size <= datagram.size { denial } else { none }
  }

  answer = run(role, request.command()) catch refusal { replies.refused(refusal) }
  replies.tagged(request.tag, answer)
}

fn run(role: Role, command: Command) -> Text fails Refusal {
  match command {
    :query(query) => answer_query(database.state(), query)
    :change(change) => if role is :mapper { save(change) } else { fail :read_only }
  }
}

fn answer_query(map: Atlas, query: Query) -> Text fails Refusal {
  claim if succeeds { replies.fits(result) }

  // So the claims of `describe` and `locate` are about what's sent.
  claim if query is :describe(point, from) {
    if guides.describe(map, point, from) returns given {
      succeeds and result == "ok\n" + guides.text(given)
    }
  }

  claim if query is :describe(point, from) and succeeds {
    guides.describe(map, point, from) succeeds
  }

  claim if query is :locate(description) {
    if search.locate(map, description) returns located {
      succeeds and replies.leads_with(result, located.found[0].text())
    }
  }

  match query {
    :describe(point, from) => "ok\n{guides.text(guides.describe(map, point, from))}"
    :locate(description) => {
      located = search.locate(map, description)
      replies.listing(located.found.map(reading => reading.text()), located.is_complete)
    }
    :show(mention) => replies.listing(map.named(mention).map(feature_text))
  }
}

fn feature_text(feature: Feature) -> Text {
  claim result.size < replies.room_for_entries

  shape = match feature.shape {
    :landmark(landmark) => "{landmark.point.text()}; prominence {landmark.prominence}"
    :river(river) => "{river.course[0].text()}; river of {river.course.size} points"
  }

  status = if feature.is_destroyed { "destroyed by report {feature.reports}" } else { "standing" }
  "{feature.label.in_full().text()}; {shape}; {status}"
}

fn save(change: Change) -> Text fails Refusal {
  claim if succeeds { replies.fits(result) }

  database.change(
    rules.no_caller(),
    (map, _) => apply(edit map, change),
  ) catch error.Error(failure) {
    Log.line("can't save a change: {failure}")
    fail :not_saved
  }
}

fn apply(edit map: Atlas, change: Change) -> Text fails Refusal {
  match change {
    :add(label, shape) => map.add(label, shape)
    :destroyed(mention) => return "ok report {map.mark_destroyed(mention)}"
    :standing(mention, report) => map.mark_standing(mention, report)
  }

  "ok"
}
