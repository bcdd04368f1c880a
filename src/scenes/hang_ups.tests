// Consoles that hang up, and the limit on asking ahead that lets the server notice.
//
// The simulated network can't hold a close back behind unread data, as TCP does. So the consoles
// that ask far ahead and then hang up are in test/hang_ups.stet, which uses real sockets.
import server/scenarios { close, set_disk_fault, wait, write_bytes }
import ../sample
import ./peers { heard_by, piped, scripted }
import ./server { receive, report, send, strips, with_exercise }

test "a sector's consoles are served in line, and one that has left takes nothing" with scenarios {
  with_exercise(sample.airspace, ["EB1 C J1 D", "EB2 C J1 D", "EB3 C J1 D"], () => {
    for console in ["gone", "first", "second"] { expect send(console, "NEXT MID") == "" }
    close("gone")
    simulate(only: [], () => {
      _ = report("EB2 C\nREPORT EB1 C\nREPORT EB3 C")
      expect receive("first") == "STRIP EB2 MID AFTER C ROUTE C D"
      expect receive("second") == "STRIP EB1 MID AFTER C ROUTE C D"
    })

    expect strips() == ["EB1 MID C released sent", "EB2 MID C released sent", "EB3 MID C released"]
  })
}

test "a console that hangs up while its strip's release is being saved doesn't use it up"
    with scenarios {
  with_exercise(sample.airspace, ["EB1 C J1 D"], () => {
    set_disk_fault(:slow(1s))
    expect write_bytes("simulator", "REPORT EB1 C\n", 100ms).bytes() == ""
    expect write_bytes("gone", "NEXT MID\n", 100ms).bytes() == ""
    close("gone")
    wait(5s)
    expect strips() == ["EB1 MID C released"]
    expect send("mid", "NEXT MID") == "STRIP EB1 MID AFTER C ROUTE C D"
  })
}

test "a console that hangs up while its poll waits in line takes nothing with its next request"
    with scenarios {
  with_exercise(sample.airspace, ["EB1 C DCT G"], () => {
    set_disk_fault(:slow(1s))
    expect write_bytes("simulator", "REPORT EB1 C\n", 100ms).bytes() == ""
    expect write_bytes("mid", "NEXT MID 0\n", 100ms).bytes() == ""
    expect write_bytes("gone", "NEXT MID 0\nNEXT EAST\n", 100ms).bytes() == ""
    close("gone")
    wait(10s)
    expect strips() == ["EB1 MID C released sent", "EB1 EAST C released"]
  })
}

test "a client that has closed its sending side takes a strip only if it asks not to wait"
    with peers {
  clients = [
    scripted("author", [(1, sample.airspace.join("\n")), (2, "FILE EB1 C J1 D\nREPORT EB1 C")]),
    piped("waits", 3, "NEXT MID\n"),
    piped("polls", 4, "NEXT MID 0\n"),
  ]

  heard = peers.run(clients)
  expect heard_by("waits", heard) == "closed"
  expect heard_by("polls", heard) == "STRIP EB1 MID AFTER C ROUTE C D\nclosed"
}

// ## Any mix of consoles

table Ask     | request: Str         | wanted: Int {
  unlimited   | "NEXT MID"           | 1
  limited     | "NEXT MID 600"       | 1
  two_at_once | "NEXT MID\nNEXT MID" | 2
}

// An early console asks before the server gets busy. One that leaves does so while it's busy.
data Visit { ask: Ask, is_early: Bool, leaves: Bool }
type DueEarly = Int where 0 <= it <= 3

// Sends this on the console's connection, and returns the lines that arrive.
fn exchange(console: Int, text: Str) -> List<Text> {
  reply = write_bytes("console-{console}", text, 100ms).bytes().utf8_lossy()
  reply.lines().map(line => Text(line))
}

test "whichever consoles hang up on a busy server, its strips go to those that are there" (
  visits: [Visit; 4],
  due_early: DueEarly,
) with scenarios {
  flights = 4
  with_exercise(sample.airspace, ["P0 C J1 D", "P1 C J1 D", "P2 C J1 D", "P3 C J1 D"], () => {
    var received = List.filled(visits.size, List<Text>())
    for i in 0..due_early { expect report("P{i} C") == "OK released MID" }
    for i, visit in visits {
      if visit.is_early { received[i].append(exchange(i, "{visit.ask.request}\n")) }
    }

    // The server is busy until it has saved the first of these reports.
    set_disk_fault(:slow(5s))
    for i in due_early..flights { _ = write_bytes("simulator", "REPORT P{i} C\n", 100ms) }
    for i, visit in visits {
      if not visit.is_early { received[i].append(exchange(i, "{visit.ask.request}\n")) }
      if visit.leaves { close("console-{i}") }
    }

    set_disk_fault(:ok)
    wait(10s)
    var wanted = 0
    for i, visit in visits {
      if not visit.leaves { received[i].append(exchange(i, "")) }
      wanted += if visit.leaves { received[i].size } else { visit.ask.wanted }
    }

    // The oldest strips have each reached one console, and the rest are still there to be taken.
    taken = min(wanted, flights)
    expect received.flat_map(lines => lines).sorted()
      == List.filled_by(taken, i => "STRIP P{i} MID AFTER C ROUTE C D")
    expect strips()
      == List.filled_by(flights, i => "P{i} MID C released{if i < taken { " sent" } else { "" }}")
  })
}

// ## Asking ahead

// Exactly this many bytes, of which only the last line gets a reply.
fn lines_ahead(size: Int) -> Text {
  last = "\nSTRIPS held\n"
  "#".repeat(size - last.size) + last
}

// When the lines behind a NEXT are sent.
type Timing = at_once | as_it_waits | hours_later

fn ask_ahead(console: Str, request: Str, size: Int, timing: Timing) -> Text {
  if timing is :at_once {
    return write_bytes(console, "{request}\n{lines_ahead(size)}", 1s).bytes().utf8_lossy()
  }

  expect send(console, request) == ""
  if timing is :hours_later { wait(2h, jumps: 4) }
  write_bytes(console, lines_ahead(size), 1s).bytes().utf8_lossy()
}

test "a console may send 32 KiB behind a NEXT, and keeps its place in line" with scenarios {
  with_exercise(sample.airspace, ["EB1 C J1 D"], () => {
    expect ask_ahead("first", "NEXT MID", each(20, 32 << 10), each(Timing.all)) == ""
    expect send("second", "NEXT MID") == ""
    expect report("EB1 C") == "OK released MID"
    expect receive("first") == "STRIP EB1 MID AFTER C ROUTE C D\nOK 0" and receive("second") == ""
  })
}

test "a console that sends any more is refused, and the strip goes to the next in line"
    with scenarios {
  with_exercise(sample.airspace, ["EB1 C J1 D"], () => {
    timing = each(Timing.all)
    early = ask_ahead("first", each("NEXT MID", "NEXT MID 9000"), (32 << 10) + 1, timing)
    if timing is :at_once { expect early == "ERR too-far-ahead\n" }
    expect send("second", "NEXT MID") == ""
    expect report("EB1 C") == "OK released MID"
    expect receive("second") == "STRIP EB1 MID AFTER C ROUTE C D"

    if timing is not :at_once {
      reply = write_bytes("first", "", 1s)
      expect early == "" and reply.bytes() == "ERR too-far-ahead\n" and reply.is_closed()
    }
  })
}

test "a strip that's ready goes to a console that's too far ahead only if it asks not to wait"
    with scenarios {
  with_exercise(sample.airspace, ["EB1 C J1 D"], () => {
    expect report("EB1 C") == "OK released MID"
    reply = write_bytes("waits", "NEXT MID\n{lines_ahead((32 << 10) + 1)}", 1s)
    expect reply.bytes() == "ERR too-far-ahead\n" and reply.is_closed()
    expect send("polls", "NEXT MID 0\n{lines_ahead(32 << 10).repeat(3)}")
      == "STRIP EB1 MID AFTER C ROUTE C D\nOK 0\nOK 0\nOK 0"
  })
}

test "what a console sends while it waits is still carried out if its time runs out"
    with scenarios {
  with_exercise(sample.airspace, () => {
    expect ask_ahead("mid", "NEXT MID 10", 32 << 10, :as_it_waits) == ""
    wait(5s)
    expect receive("mid") == "NONE\nOK 0"
  })
}

test "a console keeps its turn if more of its input arrives just as that comes" with peers {
  clients = [
    scripted("author", [(1, sample.airspace.join("\n")), (2, "FILE EB1 C J1 D")]),
    scripted("first", [(3, "NEXT MID")]),
    scripted("second", [(4, "NEXT MID")]),
    scripted("instructor", [(5, "STRIPS held")]),
    scripted("simulator", [(6, "REPORT EB1 C")]),
  ]

  (all, _) = peers.run_with_answers(10s, clients, heard => {
    // No script can hit that moment. So the line's last look finds nothing, and the next does.
    if heard.client == "instructor" {
      Net.peek.answer_next(:quiet)
      Net.peek.answer_next(:has_input)
    }

    []
  })

  expect heard_by("first", all) == "STRIP EB1 MID AFTER C ROUTE C D\n"
  expect heard_by("second", all) == ""
}
