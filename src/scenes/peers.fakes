// Helpers for the tests that run main beside scripted clients, which say `with peers`. Unlike the
// connections of server.tests, such a client can close just its sending side.
import fake_net
import system { FakeDisk, FakeEnv }
import test_peers { Client, RunResult, Step, with_peers }
import ../main

with fake_net, Fs, Disk, FileInfo, FileControl = FakeDisk.new()

with Env = FakeEnv {
  arguments: ["--listen", "127.0.0.1:{port}", "--data", "data"],
  trusts_arguments: true,
}

const port = 8090

// A client that sends each line at its time, in seconds from the start.
pub fn scripted(name: Str, lines: [(Int, Str)]) -> Client {
  var steps: List<Step> = [Step { after_ms: 1000, action: :dial(port) }], now = 1
  for (at, line) in lines {
    steps.push(test_peers.send((at - now) * 1000, "{line}\n"))
    now = at
  }

  Client { name, steps }
}

// A client that sends these bytes at this time, and closes its sending side at once.
pub fn piped(name: Str, at: Int, contents: [u8]) -> Client {
  steps: List<Step> = [
    Step { after_ms: at * 1000, action: :dial(port) },
    Step { action: :send(copy contents) },
    Step { action: :shutdown },
  ]
  Client { name, steps }
}

// Returns all that the clients heard in this time. `answer` gives a client's next steps for each.
pub fn run_with_answers(
  time: Duration,
  clients: [Client],
  answer: fn(Heard) -> List<Step>,
) -> (List<Heard>, RunResult<u8>) {
  var all = List<Heard>()
  outcome = with_peers(
    time,
    [],
    clients,
    (event, unread) => {
      var texts = List<Text>()
      while unread.find('\n') is some(end) {
        texts.push(unread[..end + 1].utf8_lossy())
        unread.remove_range(0, end + 1)
      }

      if event.kind is :ended { texts.push("{unread.utf8_lossy()}closed") }
      heard = texts.map(text => Heard { client: event.peer, at_ms: event.at_ms, text })
      all.extend(heard)
      heard.flat_map(answer)
    },
    () => main.main(),
  )

  (all, outcome)
}

// Returns all that the clients heard in ten seconds.
pub fn run(clients: [Client]) -> List<Heard> { run_with_answers(10s, clients, _ => []).0 }
