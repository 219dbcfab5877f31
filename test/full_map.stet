// Fills the built server's map over real sockets, as densely as its limits allow. Then it kills the
// server, and checks that the slowest requests are still answered after a restart.
import exec
import net
import settings
import tasks
import ./built_server { token }

const landmarks = 98_000
const rivers = 2_000
const clients = 50

type Client { socket: net.Socket, requests: Int = 0 }

fn Client.new(port: net.Port) -> Client {
  :ok(socket) = Udp.connect("127.0.0.1", port) else panic("no socket")
  Client { socket }
}

// Returns the reply without its tag. A burst can overflow the server's socket, so this asks again
// as a real client would.
fn Client.ask(edit self, command: Str) -> Text {
  @requests += 1
  for _ in 0..20 {
    _ = Udp.write(@socket, "{@requests} {token} {command}")
    if tasks.limit_waits(3s, () => @receive()) is some(reply) { return reply }
  }

  panic("no reply")
}

fn Client.receive(self) -> Text? {
  loop {
    var bytes = List<u8>()
    :ok(_, _) = Udp.receive(@socket, edit bytes, 1_200) else return none
    if bytes.utf8_lossy().strip_prefix("{@requests} ") is some(reply) { return reply.trim() }
  }
}

// Also prints how long it took.
fn Client.check(edit self, command: Str, start: Str) -> Text {
  began = Clock.monotonic()
  reply = @ask(command)
  Console.print("{(Clock.monotonic() - began).ms()} ms: {command.first_bytes(80)}")
  if not reply.starts_with(start) { panic("{command} gave {reply}") }
  reply
}

// The server has a second for any description. It gets three tries, since the machine may be busy.
fn Client.locate(edit self, description: Str, start: Str) {
  for _ in 0..3 {
    began = Clock.monotonic()
    _ = @check("locate {description}", start)
    if Clock.monotonic() - began <= 1s { return }
  }

  panic("that took over a second")
}

fn point(north: Int, east: Int) -> Text { "27.{north.zero_pad(6)},85.{east.zero_pad(6)}" }

// They're all within 4 km of each other, and have only two names.
fn landmark(i: Int) -> Text {
  name = if i % 2 == 0 { "School" } else { "Temple" }
  "landmark {name} (Ward {i}); {point(i / 313 * 100, i % 313 * 100)}; {1 + i % 5}"
}

// Each zigzags through the landmarks for nearly 100 km.
fn river(i: Int) -> Text {
  course = List.filled_by(1_000, k => point(10_000 + i * 5 + k % 2 * 880, k * 30))
  "river Creek (Reach {i}); {course.join(" ")}"
}

fn add_all(port: net.Port, count: Int, at_once: Int, command: fn(Int) -> Text) {
  commands = List.filled_by(count, command)
  _ = tasks.map_index(at_once, first => {
    var client = Client(port)
    for i in first..count by at_once {
      reply = client.ask(commands[i])
      if reply != "ok" { panic("addition {i} gave {reply}") }
    }
  })
}

fn main() {
  port = settings.port("PORT") else panic("PORT isn't set")
  first_server = built_server.start(port) else panic("the server didn't start")
  var client = Client(port)
  add_all(port, rivers, 4, river)
  _ = client.check("river Creek (Extra); 1,1 1,1.1", "error full")
  add_all(port, landmarks, clients, landmark)
  _ = client.check("destroyed School (Ward 0)", "ok report 1")
  _ = exec.stop(first_server, :kill, 10s)

  server = built_server.start(port) else panic("the server didn't start")
  _ = client.check("landmark Well (Extra); 1,1; 1", "error full")
  _ = client.check(
    "show School (Ward 0)",
    "ok\nSchool (Ward 0); {point(0, 0)}; prominence 1; destroyed",
  )
  _ = client.check("show Temple", "several")
  for place in [point(15_050, 15_050), point(9_000, 15_050), point(60_000, 15_050)] {
    for ending in ["", "; from School", "; from Temple Ward 97999"] {
      description = client.check("describe {place}{ending}", "ok").lines()[1]
      _ = client.check("locate {description}", "ok\n{description}\narea")
    }
  }

  _ = client.check("describe {point(0, 0)}; from School (Ward 0)", "error unfit_landmark")
  _ = client.check("describe {point(0, 0)}; from Creek", "error wrong_kind")
  _ = client.check(
    "describe {point(0, 0)}; from {"\u{fdfa}".repeat(21_000)}",
    "error name_too_long",
  )
  _ = client.check("locate at School; at Temple", "several")
  _ = client.check("locate at School; 10000 m N of Temple; at School", "error ambiguous")
  _ = client.check("locate at School; north side of Creek; west side of Creek", "error ambiguous")
  _ = client.check("locate at {"x".repeat(65_000)}", "error name_too_long")
  client.locate("near School; north of Temple; about 1 km from School", "several")
  client.locate("between School and Temple; south side of Creek", "several")
  client.locate("10 km from School (Ward 2); 8.1 km from Temple (Ward 1)", "error contradiction")
  client.locate("10 km NE of School; 8.1 km NE of Temple", "several")
  client.locate("10 km NE of School (Ward 2); 8.1 km NE of Temple (Ward 1)", "error contradiction")
  client.locate("10 km NE of School; 3 km NE of Temple", "error ambiguous")
  client.locate("north of School; south of Temple; 10 km from School", "error ambiguous")
  client.locate("between School and Temple; 10 km from School", "error ambiguous")
  client.locate("near School; north side of Creek; west side of Creek", "error ambiguous")
  client.locate("near School; south side of Creek; north side of Creek", "error ambiguous")
  client.locate("6 km east of School; north side of Creek", "error ambiguous")
  client.locate("between {"and ".repeat(16_000)}School", "error unknown_name")
  client.locate("between {"\u{fdfa}".repeat(10_000)}{" and".repeat(8_000)} x", "error unknown_name")
  built_server.stop(server)
}
