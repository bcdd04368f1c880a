// Helpers for the tests in this folder, which run the real main on a simulated network, disk and
// clock.
import server/scenarios { close, kill, power_loss, send_sigterm, start, write_bytes }
import ../main

pub fn with_server(scenario: fn()) {
  scenarios.run(main.main, settings: ["--listen", "127.0.0.1:8090", "--data", "data"], scenario)
}

// Starts the server, loads one of the charts in sample.tests, and files these flights.
pub fn with_exercise(chart: [Text], flights: [Str] = [], scenario: fn()) {
  with_server(() => {
    expect send("author", chart.join("\n")) == "OK\n".repeat(chart.size).trim_end()
    for flight in flights { expect file(flight).starts_with("OK ") }
    scenario()
  })
}

// Sends a request on the named connection, which stays open. Returns the reply, which is empty if
// none came within five seconds.
pub fn send(connection: Str, request: Str) -> Text {
  write_bytes(connection, "{request}\n", 5s).bytes().utf8_lossy().trim_end()
}

// Returns what arrives on the named connection within a second.
pub fn receive(connection: Str) -> Text {
  write_bytes(connection, "", 1s).bytes().utf8_lossy().trim_end()
}

pub fn file(words: Str) -> Text { send("author", "FILE {words}") }

pub fn report(words: Str) -> Text { send("simulator", "REPORT {words}") }

// Returns the lines of an instructor's listing.
pub fn strips(status: Str = "") -> List<Text> {
  reply = send("instructor", "STRIPS {status}")
  lines = reply.lines()
  expect lines.first() == "OK {lines.size - 1}"
  lines[1..].map(line => Text(line))
}

// Sends each line that begins with "> ", and expects the lines below it as its reply.
pub fn play(transcript: Str) {
  for step in transcript.trim_prefix("> ").split_text("\n> ") {
    (request, reply) = step.cut('\n')
    expect "{request}\n{send("instructor", request)}" == "{request}\n{reply else ""}"
  }
}

pub type Restart = after_kill | after_power_loss | after_shutdown

// Afterwards, the next request on each of the three connections below opens a new one.
pub fn restart(how: Restart) {
  match how {
    :after_kill => kill()
    :after_power_loss => power_loss()
    :after_shutdown => send_sigterm()
  }

  start([])
  for connection in ["simulator", "console", "instructor"] {
    expect receive(connection) == ""  // This also opens one that's unused, so it can be closed.
    close(connection)
  }
}
