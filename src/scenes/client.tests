// What the scenes share. Each runs the real main on a simulated network, disk and clock.
import server/scenarios { udp_connect_to, write_bytes }
import ../main
import ../printed { Printed }

pub const mapper = "mapper-0123456789"
pub const dispatcher = "dispatcher-0123456789"

// ## Starting a server

pub fn with_server(scenario: fn()) { with_server_on([], scenario) }

pub fn with_server_on(data_folder: [(Str, [u8])], scenario: fn()) {
  paths = data_folder.map(((name, _)) => "data/{name}")
  scenarios.run(
    main.main,
    settings: ["--listen", "127.0.0.1:8090", "MAPPERS=ann:{mapper}", "DISPATCHERS=bo:{dispatcher}"],
    files: List.filled_by(paths.size, i => (paths[i][..], data_folder[i].1)),
    scenario,
  )
}

// The town has a clock tower, whatever else is given, and a river that runs east just north of it.
pub fn with_town(others: [Str], scenario: fn()) {
  with_server(() => {
    expect ask("landmark Clock Tower (Old Town); 27.7000,85.3000; 5") == "ok"
    for command in others { expect ask(command) == "ok" }
    expect ask("river Bagmati (City); 27.7020,85.2500 27.7020,85.3500") == "ok"
    scenario()
  })
}

pub const stadium = "landmark Stadium (East); 27.7000,85.3120; 5"

pub fn add_blue_schools() {
  expect ask("landmark Blue School (Riverside); 27.7030,85.3070; 3") == "ok"
  expect ask("landmark Blue School (Airport Road); 27.6900,85.4500; 2") == "ok"
}

// ## Asking it

// Returns the reply, which is empty if there wasn't one.
pub fn send(datagram: [u8], client: Str = "client") -> Text {
  udp_connect_to(client, 8090)
  write_bytes(client, datagram, 5s).bytes().utf8_lossy()
}

// Returns the reply without its tag.
pub fn ask(command: Str, client: Str = "client", token: Str = mapper) -> Text {
  send("t1 {token} {command}", client).trim_prefix("t1 ").trim_end()
}

// The same, but a refusal is cut down to "error" and its code.
pub fn outcome(command: Str, client: Str = "client", token: Str = mapper) -> Text {
  ask(command, client, token).cut(':').0
}

// Returns the area of a description that has just one reading, which is repeated as given.
pub fn only_area(description: Str, repeated: Str) -> Printed {
  reply = ask("locate {description}")
  expect reply.lines().size == 3 and reply.starts_with("ok\n{repeated}\n")
  Printed(reply.lines()[2])
}
