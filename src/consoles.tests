// Plays a whole exercise against the server, with scripted consoles and position reports.
import fake_net
import system { FakeDisk, FakeEnv, FakeLog }
import test_peers { Client, Event, Step, with_peers }
import ./main
import ./sample

with fake_net, Fs, Disk, FileInfo, FileControl = FakeDisk.new()

with Env = FakeEnv {
  arguments: ["--listen", "127.0.0.1:{port}", "--data", "data"],
  trusts_arguments: true,
}

const port = 8090

// A client that sends each line at its time, in seconds from the start.
fn scripted(name: Str, lines: [(Int, Str)]) -> Client {
  var steps: List<Step> = [Step { after_ms: 1000, action: :dial(port) }], now = 1
  for (at, line) in lines {
    steps.push(test_peers.send((at - now) * 1000, "{line}\n"))
    now = at
  }

  Client { name, steps }
}

fn strip_at(seconds: Int, text: Str) -> Event { Event { at_ms: seconds * 1000, text } }

test "each console gets its strips as the flights reach their boundary fixes" {
  clients = [
    scripted("author", [
      (1, sample.airspace.join("\n")),
      (2, "FILE EB1 A J1 H"),
      (2, "FILE WB1 H J1 A"),
    ]),
    scripted("WEST", [(3, "NEXT WEST")]),
    scripted("MID", [(3, "NEXT MID")]),
    scripted("EAST", [(3, "NEXT EAST")]),
    scripted("eastbound", [
      (10, "REPORT EB1 A"),
      (20, "REPORT EB1 C"),
      (30, "REPORT EB1 E"),
      (40, "REPORT EB1 F"),
    ]),
    // This flight skips G and later goes backwards. Each time, its strip waits for the right fix.
    scripted("westbound", [
      (15, "REPORT WB1 F"),
      (25, "REPORT WB1 G"),
      (35, "REPORT WB1 H"),
      (45, "REPORT WB1 D"),
    ]),
  ]

  var received = List<Event>()
  outcome = with_peers(
    60s,
    [],
    clients,
    (event, unread) => {
      var steps = List<Step>()
      while test_peers.read_line(edit unread) is some(line) {
        if not line.starts_with("STRIP ") { continue }
        received.push(Event { at_ms: event.at_ms, text: "{event.peer}: {line.utf8_lossy()}" })
        steps.push(test_peers.send(0, "NEXT {event.peer}\n"))
      }

      steps
    },
    () => main.main(),
  )

  expected = [
    strip_at(20, "MID: STRIP EB1 MID AFTER C ROUTE A B C D E F G H"),
    strip_at(25, "MID: STRIP WB1 MID AFTER G ROUTE H G F E D C B A"),
    strip_at(40, "EAST: STRIP EB1 EAST AFTER F ROUTE A B C D E F G H"),
    strip_at(45, "WEST: STRIP WB1 WEST AFTER D ROUTE H G F E D C B A"),
  ]
  expect test_peers.describe_differences(expected, received, 100, outcome.traffic) == ""
  expect outcome.unfinished_steps.is_empty()
}

// Sends the lines and closes its sending side at once, as a piped script does.
fn piped(name: Str, at: Int, lines: Str) -> Client {
  var client = scripted(name, [(at, lines)])
  client.steps.push(Step { action: :shutdown })
  client
}

test "a client that has closed its sending side takes a strip only if it asks not to wait" {
  clients = [
    scripted("author", [(1, sample.airspace.join("\n")), (2, "FILE EB1 C J1 D\nREPORT EB1 C")]),
    piped("waits", 3, "NEXT MID"),
    piped("polls", 4, "NEXT MID 0"),
  ]

  var received = List<Text>()
  _ = with_peers(
    10s,
    [],
    clients,
    (event, unread) => {
      while test_peers.read_line(edit unread) is some(line) {
        if event.peer != "author" { received.push("{event.peer}: {line.utf8_lossy()}") }
      }

      []
    },
    () => main.main(),
  )

  expect received == ["polls: STRIP EB1 MID AFTER C ROUTE C D"]
}

test "a console keeps its turn if more of its input arrives just as that comes" {
  clients = [
    scripted("author", [(1, sample.airspace.join("\n")), (2, "FILE EB1 C J1 D")]),
    scripted("first", [(3, "NEXT MID")]),
    scripted("second", [(4, "NEXT MID")]),
    scripted("instructor", [(5, "STRIPS held")]),
    scripted("simulator", [(6, "REPORT EB1 C")]),
  ]

  var received = List<Text>()
  _ = with_peers(
    10s,
    [],
    clients,
    (event, unread) => {
      while test_peers.read_line(edit unread) is some(line) {
        // No script can hit that moment. So the line's last look finds nothing, and the next does.
        if event.peer == "instructor" {
          Net.peek.answer_next(:quiet)
          Net.peek.answer_next(:has_input)
        }

        if line.starts_with("STRIP ") { received.push("{event.peer}: {line.utf8_lossy()}") }
      }

      []
    },
    () => main.main(),
  )

  expect received == ["first: STRIP EB1 MID AFTER C ROUTE C D"]
}

// ## Files that end in the middle of a line
// These are here because only a scripted peer can close just its sending side.

// Pipes in each file in turn, on a connection of its own. Returns all that each was sent, followed
// by "closed" if the server then closed the connection.
fn replies_to(files: [List<u8>]) -> List<Text> {
  clients = List.filled_by(files.size, i => Client {
    name: "{i}",
    steps: [
      Step { after_ms: 1000 * (i + 1), action: :dial(port) },
      Step { action: :send(files[i]) },
      Step { action: :shutdown },
    ],
  })

  var replies = List.filled(files.size, Text(""))
  _ = with_peers(
    10s,
    [],
    clients,
    (event, unread) => {
      edit reply = replies[event.peer.to_int() else panic("not one of these clients")]
      reply.add(unread.utf8_lossy())
      unread.clear()
      if event.kind is :ended { reply.add("closed") }
      []
    },
    () => main.main(),
  )

  replies
}

test "a last line with no newline gets an error, and isn't carried out" {
  files: List<Text> = ["FIX Z 1,1\nFIX Y 1,1", "FIX Y 1,1\n", "FIX V 1,1\n# end"]
  expect replies_to(files.map(file => copy file.bytes))
    == ["OK\nERR no-newline\nclosed", "OK\nclosed", "OK\nclosed"]
}

// Each request loads a fix, so sending the file again shows which of them were carried out.
const whole_file = "FIX A 1,10\n\n  # Zürich\r\n \tFIX B 2,20\r\n  \r\n#\nFIX C 3,30 \n"

test "wherever a file is cut, each request is either carried out whole or reported as cut"
    with Log = FakeLog.new() {
  sent = whole_file.bytes[..each(0..=whole_file.size)]
  lines = sent.split('\n').list()
  loaded = lines[..lines.size - 1].count(line => line.contains("FIX"))
  is_cut = lines[lines.size - 1].contains("F")

  expect replies_to([copy sent, copy whole_file.bytes]) == [
    "{"OK\n".repeat(loaded)}{if is_cut { "ERR no-newline\n" } else { "" }}closed",
    "{"ERR exists\n".repeat(loaded)}{"OK\n".repeat(3 - loaded)}closed",
  ]
  expect Log.lines.count(line => line.contains("line has no newline")) == if is_cut { 1 } else { 0 }
}

test "a cut line gets no reply on a connection that's closed for something before it" {
  files: List<Text> = [
    "POST / HTTP/1.1\r\n\r\nFIX A 0,0",
    "HELLO\nFIX A 0,0",
    "SECTOR S 0,0 9,0 9,9\nNEXT S\nFIX A 0,0",
    "NEXT S 0\nFIX A 0,0",
  ]
  expect replies_to(files.map(file => copy file.bytes))
    == ["closed", "ERR unknown-command\nclosed", "OK\nclosed", "NONE\nERR no-newline\nclosed"]
}
