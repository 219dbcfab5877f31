// Answers one datagram. A change is confirmed only once it's on disk.
import error
import server/rules
import ./access { Role, Staff }
import ./atlas { database }
import ./protocol { Command }
import ./refusal { Refusal }

// Returns none if the datagram should get no reply.
pub fn reply_to(staff: Staff, datagram: [u8]) -> Text? {
  request = try protocol.parse_request(datagram)
  role = staff.role_of(request.token) else {
    // A stranger's address may be forged, so it never gets more bytes than it sent.
    denial = "{request.tag} {protocol.refusal_text(:denied)}\n"
    return if denial.size <= datagram.size { denial } else { none }
  }

  answer = run(role, request.command()) catch refusal { protocol.refusal_text(refusal) }
  "{request.tag} {answer}\n"
}

fn run(role: Role, command: Command) -> Text fails Refusal {
  if role is not :mapper { fail :read_only }
  database.change(rules.no_caller(), (map, _) => {
    match command {
      :add(label, landmark) => map.add(label, landmark)
    }
  }) catch error.Error(failure) {
    Log.line("can't save a change: {failure}")
    fail :not_saved
  }

  "ok"
}
