// Fills the built server to every quota over real sockets, with a console waiting at each sector,
// and checks that all of it survives a kill and a shutdown.
//
// It's run in an empty folder, with the program's path in PROGRAM and a free port in PORT.
import exec
import net
import settings
import ./server { Client, start_server }

const fixes = 10_000
const airways = 2_000
const route_size = 500
const sectors = 100
const flights = 5_000
const strips_per_flight = 10

// Every name is as long as a name may be.
fn name(kind: Str, number: Int) -> Text { "{kind}{number.zero_pad(15)}" }

// The fixes are in rows of 500, one unit apart. Each of the first ten rows passes through ten
// sectors, and the other rows are only there to fill the chart.
fn fix_request(number: Int) -> Text {
  "FIX {name("F", number)} {number % route_size},{number / route_size * 1000}"
}

fn row_of_fixes(row: Int) -> Text {
  List.filled_by(route_size, i => name("F", row * route_size + i)).join(" ")
}

// Each sector is a rectangle. The first has 200 corners, most of them along its left side.
fn sector_request(number: Int) -> Text {
  x = 10 + number % 10 * 45
  y = number / 10 * 1000
  right_side = "{x + 40},{y - 200} {x + 40},{y + 100}"
  extra_corners = List.filled_by(if number == 0 { 196 } else { 0 }, i => "{x},{y + 99 - i}")
  left_side = "{x},{y + 100} {extra_corners.join(" ")} {x},{y - 200}"
  "SECTOR {name("S", number)} {right_side} {left_side}"
}

fn file_request(number: Int) -> Text {
  first = number % 10 * route_size
  route = "{name("F", first)} {name("J", number % 10)} {name("F", first + route_size - 1)}"
  "FILE {name("P", number)} {route}"
}

fn expect_listing(edit instructor: Client, status: Str, count: Int) {
  instructor.ask("STRIPS {status}", "OK {count}")
  for _ in 0..count { instructor.expect_line("P") }
}

fn load_chart(edit author: Client) {
  for i in 0..fixes { author.ask(fix_request(i), "OK") }
  author.ask(fix_request(fixes), "ERR over-quota")

  author.ask("AIRWAY LONG {row_of_fixes(0)} {name("F", route_size)}", "ERR over-quota")
  for i in 0..=airways {
    reply = if i < airways { "OK" } else { "ERR over-quota" }
    author.ask("AIRWAY {name("J", i)} {row_of_fixes(i % 20)}", reply)
  }

  author.ask("{sector_request(0)} 0,0", "ERR over-quota")
  for i in 0..sectors { author.ask(sector_request(i), "OK") }
  author.ask(sector_request(sectors), "ERR over-quota")
}

fn file_flights(edit author: Client) {
  for i in 0..flights - 1 { author.ask(file_request(i), "OK {row_of_fixes(i % 10)}") }

  // This route has the most tokens, and enters one sector too many for the last ten strips.
  hops = List.filled_by(route_size - 1, i => name("F", i)).join(" DCT ")
  author.ask("FILE EXTRA {hops} DCT {name("F", route_size + 450)}", "ERR over-quota")
  author.ask(file_request(flights - 1), "OK")
  author.ask("FILE EXTRA {name("F", 0)} DCT {name("F", 1)}", "ERR over-quota")
}

// One flight on each row reports its boundary fixes, which gives each sector a strip.
fn serve_consoles(edit simulator: Client, port: net.Port) {
  var consoles = List<Client>()
  for i in 0..sectors {
    consoles.push(Client(port))
    consoles[i].send("NEXT {name("S", i)}")
  }

  for i, edit console in consoles {
    (callsign, sector) = (name("P", i / 10), name("S", i))
    fix = name("F", i / 10 * route_size + 9 + i % 10 * 45)
    simulator.ask("REPORT {callsign} {fix}", "OK released {sector}")
    console.expect_line("STRIP {callsign} {sector} AFTER {fix} ROUTE {row_of_fixes(i / 10)}")
  }
}

// The exercise has no room for another strip, and every route is as long as it may be.
fn reroute_flights(edit instructor: Client) {
  kept = List.filled_by(route_size - 1, i => name("F", i))
  request = "REROUTE {name("P", 10)} {kept.join(" DCT ")} DCT"
  instructor.ask("{request} {name("F", route_size + 450)}", "ERR over-quota")
  instructor.ask("FLIGHT {name("P", 10)}", "OK ROUTE {row_of_fixes(0)}")
  instructor.ask("{request} {name("F", 0)}", "OK {kept.join(" ")} {name("F", 0)}")

  // Each of these flights turns back along its row, so all ten of its sectors get a notice.
  for row in 0..10 {
    first = row * route_size
    back = "DCT {name("F", first)}"
    instructor.ask(
      "REROUTE {name("P", row)} {name("F", first + 499)} {back}",
      "ERR route too-many-fixes 3",
    )
    instructor.ask(
      "REROUTE {name("P", row)} {name("F", first + 498)} {back}",
      "OK {name("F", first)}",
    )
  }
}

// The first ten flights go back past every strip that was taken, and keep their notices. Each of
// the others has one strip waiting and nine held, and is rewound while the queues are long.
fn rewind_flights(edit instructor: Client) {
  for row in 0..10 {
    instructor.ask("REWIND {name("P", row)}", "OK")
    taken = List.filled_by(strips_per_flight, n => name("S", row * 10 + n)).join(" ")
    request = "REPORT {name("P", row)} {name("F", row * route_size + 498)}"
    instructor.ask(request, "ERR skips-boundary taken {taken}")
  }

  for i in 11..flights {
    first = i % 10 * route_size
    instructor.ask("REPORT {name("P", i)} {name("F", first + 9)}", "OK released")
    instructor.ask("REPORT {name("P", i)} {name("F", first + 499)}", "ERR skips-boundary held")
  }

  for i in reverse 11..flights {
    pending = List.filled_by(strips_per_flight, n => name("S", i % 10 * 10 + n)).join(" ")
    instructor.ask("REWIND {name("P", i)} {name("F", i % 10 * route_size)}", "OK pending {pending}")
  }
}

// Each start takes the notices of one row, and finds those of the rows before it gone.
fn check_saved(port: net.Port, row: Int) {
  var instructor = Client(port)
  expect_listing(edit instructor, "", flights * strips_per_flight)
  expect_listing(edit instructor, "released", sectors)
  expect_listing(edit instructor, "held", 0)
  instructor.ask("FLIGHT {name("P", row)}", "OK ROUTE ")
  for i in 0..(row + 1) * 10 {
    if i / 10 == row {
      instructor.ask("NEXT {name("S", i)} 0", "REVISED {name("P", row)} {name("S", i)} ROUTE ")
    }

    instructor.ask("NEXT {name("S", i)} 0", "NONE")
  }
}

fn main() {
  port = settings.port("PORT") else panic("PORT isn't set")
  first = start_server(port)
  var client = Client(port)
  load_chart(edit client)
  file_flights(edit client)
  serve_consoles(edit client, port)
  reroute_flights(edit client)
  rewind_flights(edit client)
  _ = exec.stop(first, :kill, 10s)

  // The first of these starts follows a kill, and the second a shutdown.
  for row in 0..2 {
    server = start_server(port)
    check_saved(port, row)
    if exec.stop(server, :term, 30s) is not :exited(0) { panic("the server didn't stop cleanly") }
  }
}
