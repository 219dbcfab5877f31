// Answers one datagram. A change is confirmed only once it's on disk.
import error
import server/rules
import ./atlas { database }
import ./protocol { Command }
import ./refusal { Refusal }

// Returns none if the datagram should get no reply.
pub fn reply_to(datagram: [u8]) -> Text? {
  request = try protocol.parse_request(datagram)
  answer = run(request.command()) catch refusal { protocol.refusal_text(refusal) }
  "{request.tag} {answer}\n"
}

fn run(command: Command) -> Text fails Refusal {
  database.change(rules.no_caller(), (map, _) => {
    match command {
      :add(label, landmark) => map.add(label, landmark)
    }
  }) catch error.Error(failure) {
    Log.line("can't save a change: {failure}")
    fail :not_saved
  }

  "ok"
}
