// Plays a whole exercise against the server, with scripted consoles and position reports.
import test_peers { Event }
import ../sample
import ./peers { scripted }

with peers

fn strip_at(seconds: Int, text: Str) -> Event { Event { at_ms: seconds * 1000, text } }

test "each console gets its strips as the flights reach their boundary fixes" {
  clients = [
    scripted("author", [
      (1, sample.airspace.join("\n")),
      (2, "FILE EB1 A J1 H"),
      (2, "FILE WB1 H J1 A"),
    ]),
    scripted("WEST", [(3, "NEXT WEST")]),
    scripted("MID", [(3, "NEXT MID")]),
    scripted("EAST", [(3, "NEXT EAST")]),
    scripted("eastbound", [
      (10, "REPORT EB1 A"),
      (20, "REPORT EB1 C"),
      (30, "REPORT EB1 E"),
      (40, "REPORT EB1 F"),
    ]),
    // This flight skips G and later goes backwards. Each time, its strip waits for the right fix.
    scripted("westbound", [
      (15, "REPORT WB1 F"),
      (25, "REPORT WB1 G"),
      (35, "REPORT WB1 H"),
      (45, "REPORT WB1 D"),
    ]),
  ]

  // Each console is named for its sector, and asks again as soon as it has a strip.
  (all, outcome) = peers.run_with_answers(60s, clients, heard => {
    if heard.text.starts_with("STRIP ") {
      [test_peers.send(0, "NEXT {heard.client}\n")]
    } else {
      []
    }
  })

  received = all
    .filter(heard => heard.text.starts_with("STRIP "))
    .map(heard => Event { at_ms: heard.at_ms, text: "{heard.client}: {heard.text.trim_end()}" })
  expected = [
    strip_at(20, "MID: STRIP EB1 MID AFTER C ROUTE A B C D E F G H"),
    strip_at(25, "MID: STRIP WB1 MID AFTER G ROUTE H G F E D C B A"),
    strip_at(40, "EAST: STRIP EB1 EAST AFTER F ROUTE A B C D E F G H"),
    strip_at(45, "WEST: STRIP WB1 WEST AFTER D ROUTE H G F E D C B A"),
  ]
  expect test_peers.describe_differences(expected, received, 100, outcome.traffic) == ""
  expect outcome.unfinished_steps.is_empty()
}
