// MAPPERS=NAME:TOKEN,… [DISPATCHERS=NAME:TOKEN,…] say-where --listen HOST:PORT [--data DIR]
//
// A UDP server that describes a coordinate by landmarks, and turns such a description back into a
// search area. README.md has the protocol.
import cli
import net
import serving
import system
import tasks
import server/rules
import server/saved_state
import ./access { Staff }
import ./atlas { Atlas, database }
import ./commands

// So the claims of `reply_to` and `refile_saved_map` cover every change to the map, and those of
// `answer` cover every datagram that's sent. `attend` is the store's own upkeep.
claim never uses saved_state.Database.change except [commands.reply_to, refile_saved_map]

claim never uses saved_state.Store except [
  commands.reply_to,
  refile_saved_map,
  saved_state.Database.attend,
]

claim never uses files except [
  saved_state.Database.open_in,
  saved_state.Database.attend,
  saved_state.Store,
]

claim never uses Udp except [net.listen_udp, next_datagram, answer]

// The server never makes up a request of its own.
claim before commands.reply_to(_, request) {
  any next_datagram(_) returned :ok(datagram) { datagram.bytes == request }
}

const max_datagram_size = 65_535

// Further datagrams wait in the socket, or are dropped and sent again.
const max_requests_at_once = 256

data Options is cli.Cli {
  listen: net.Address,  // where requests arrive
  data: cli.File?,      // the folder that holds the map (data by default)
}

data Datagram { sender: net.Peer, bytes: List<u8> }

fn next_datagram(socket: net.Socket) -> tasks.Next<Datagram> {
  var bytes = List<u8>()
  match Udp.receive(socket, edit bytes, max_datagram_size) {
    :ok(_, sender) => :ok(Datagram { sender, bytes })
    :refused | :timed_out => :not_yet
    :closed | :canceled | :malformed => :done
  }
}

fn answer(socket: net.Socket, staff: Staff, datagram: Datagram) {
  // It answers this datagram, at most once, and to its sender.
  claim Udp.reply.calls.size <= 1
  claim before Udp.reply(_, receiver, sent) {
    identical(receiver, datagram.sender)
      and any commands.reply_to(_, request) returned some(reply) {
        request == datagram.bytes and sent == reply.bytes
      }
  }

  claim never uses Udp except [Udp.reply]

  reply = commands.reply_to(staff, datagram.bytes) else return

  // A reply that can't be sent is like one that's lost on the way, and the client asks again.
  _ = Udp.reply(socket, datagram.sender, reply)
}

// Returns true if it was told to stop, and false if the socket failed.
fn serve(socket: net.Socket, staff: Staff) -> Bool {
  tasks.cancel_when(
    () => {
      tasks.workers<Datagram>(
        max_tasks: max_requests_at_once,
        limits: tasks.request_limits,
        () => next_datagram(socket),
        datagram => answer(socket, staff, datagram),
      )
      tasks.is_canceled()
    },
    () => { _ = Signal.wait_for_term() },
  )
}

// The last step of an upgrade (upgrades.stet). It writes nothing unless it has to, so that the
// server can start and answer on a full disk.
fn refile_saved_map() {
  // The store shows each change to `Atlas.rules`, so this covers any that's made here.
  claim before Atlas.rules(saved, changed, _) { changed.is_refiling_of(saved) }

  if database.state().misfiled().is_empty() { return }
  database.change(rules.no_caller(), (map, _) => map.refile())
}

// The exit code is 2 for a bad setting, 3 if the data is in use, 4 if it's damaged, and 1 for any
// other failure.
fn main() {
  system.private_file_modes()
  options = cli.read<Options>("say-where")
  staff = access.staff_from_settings()
  folder: Path = options.data?.path() else "data"
  _serving = serving.begin()

  // Refiling may move the whole map in one change.
  store_options = saved_state.Options { max_change_bytes: system.no_limit }
  with saved_state.Store = database.open_in(folder, store_options) {
    refile_saved_map()
    socket = net.listen_udp(options.listen.host, options.listen.port)
    Console.line("listening on {options.listen}")
    if not database.upkeep().run(() => serve(socket, staff)) {
      Log.line("the socket failed")
      tasks.quit(1)
    }
  }
}
