// Requests, who may send them, and stopping. These run the real main, as do the scenes in scenes/,
// which has a file for each other subject.
import server/scenarios { checkpoint, send_sigterm, start }
import ./scenes/client { ask, dispatcher, mapper, outcome, send, with_server }

with scenarios

test "a reply carries its request's tag" {
  with_server(() => {
    expect send("A7 {mapper} LANDMARK Clock Tower (Old Town); 27.7,85.3; 5\n") == "A7 ok\n"
    expect send("A8 {mapper} landmark Clock Tower (Old Town); 27.7,85.3; 6")
      == "A8 error bad_prominence: prominence goes from 1 to 5\n"
    expect outcome("landmark Clock Tower (Old Town); 27.7,85.3") == "error bad_request"
    expect outcome("descibe 27.7,85.3") == "error bad_command"
  })
}

test "a datagram that isn't a request gets no reply" {
  with_server(() => {
    expect send([0, 1, 255]) == ""
    expect send("t1 ok") == ""
    expect send("t1 error taken: something else has that name and qualifier") == ""
    expect send("{"t".repeat(17)} {mapper} landmark Well (East); 1,1; 1") == ""
  })
}

test "the server stops at once when it's told to" {
  with_server(() => {
    since = checkpoint()
    send_sigterm()
    expect since.exit_codes() == [0] and checkpoint().at - since.at < 1000
  })
}

// ## Who may do what

test "only a mapper can change the map" {
  with_server(() => {
    expect send("t1 guess landmark Well (East); 1,1; 1") == "t1 error denied: unknown token\n"
    expect send("t1 {dispatcher} landmark Well (East); 1,2; 1").starts_with("t1 error read_only")
    expect ask("landmark Well (East); 1,3; 1") == "ok"
  })
}

const changes: List<Text> = [
  "landmark Well (East); 1,2; 5",
  "landmark Pump (East); 1,2; 5",
  "river Creek (East); 1,2 1,2.1",
  "destroyed Well",
  "standing Well; 1",
]

test "a dispatcher can make no kind of change" {
  with_server(() => {
    expect ask("landmark Well (East); 1,2; 3") == "ok"
    expect ask("destroyed Well") == "ok report 1"
    for change in changes {
      expect send("t1 {dispatcher} {change}").starts_with("t1 error read_only")
    }

    expect ask("show Well").ends_with("; prominence 3; destroyed by report 1")
    expect outcome("show Pump") == "error unknown_name"
      and outcome("show Creek") == "error unknown_name"
  })
}

test "a stranger learns nothing of the map, or of how near their guess was" {
  guesses: List<Text> = [
    "ann",
    "ann:{mapper}",
    mapper[..mapper.size - 1],
    "{mapper}0",
    mapper.upper_ascii(),
  ]
  queries: List<Text> = [
    "describe 1,2",
    "describe 1,2; from Well",
    "locate at Well",
    "show Well",
    "describe nowhere",
  ]
  with_server(() => {
    if each(false, true) { expect ask("landmark Well (East); 1,2; 3") == "ok" }
    for guess in guesses {
      for command in queries + changes {
        expect send("t1 {guess} {command.pad_end(40)}") == "t1 error denied: unknown token\n"
      }
    }
  })
}

test "a stranger never gets more bytes than they sent" {
  with_server(() => { expect send("t1 x landmark") == "" })
}

test "the server won't start if a dispatcher has a mapper's token" {
  with_server(() => {
    send_sigterm()
    since = checkpoint()
    start(["DISPATCHERS=bo:{mapper}"])
    expect since.exit_codes() == [2]
  })
}
