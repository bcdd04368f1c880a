// Consoles that ask far ahead and hang up. TCP holds a close back behind the data that the server
// hasn't read, which the simulated network doesn't do, so this needs real sockets.
import exec
import net
import settings
import tasks
import ./server { Client, start_server }

// Every sector covers the same ground, so a flight's report of B releases a strip to each.
fn load_chart(edit author: Client, sectors: [Text]) {
  for line in ["FIX B 60,50", "FIX C 140,50"] { author.ask(line, "OK") }
  for sector in sectors {
    author.ask("SECTOR {sector} 100,0 200,0 200,100 100,100", "OK")
  }
}

fn pause(time: Duration) { _ = tasks.sleep(time) }

// Sends each piece, a moment after the one before, and closes the connection.
fn send_and_hang_up(port: net.Port, pieces: [Text]) {
  socket = net.connect("127.0.0.1", port)
  for i, piece in pieces {
    if i > 0 { pause(200ms) }

    // The server may close the connection first.
    _ = net.write_counted(socket, piece, 1s)
  }
}

// Releases the flight's strips while a live console waits at each sector, which has to get its own.
fn expect_live_consoles_served(port: net.Port, callsign: Str, sectors: [Text]) {
  pause(1s)
  var consoles = List<Client>()
  for i, sector in sectors {
    consoles.push(Client(port))
    consoles[i].send("NEXT {sector} 10")
  }

  var simulator = Client(port)
  simulator.ask("FILE {callsign} B DCT C", "OK B C")
  simulator.ask("REPORT {callsign} B", "OK released")
  for i, sector in sectors {
    consoles[i].expect_line("STRIP {callsign} {sector} AFTER B ROUTE B C")
  }
}

fn hang_up_after_asking_for_every_strip(port: net.Port) {
  send_and_hang_up(port, ["NEXT EAST\n".repeat(20_000)])
  expect_live_consoles_served(port, "AT-ONCE", ["EAST"])

  send_and_hang_up(port, ["NEXT EAST\n", "NEXT EAST\n".repeat(50_000)])
  expect_live_consoles_served(port, "LATER", ["EAST"])

  // `timeout` stops both of the console's processes.
  console = "exec 3<>/dev/tcp/127.0.0.1/{port}; yes 'NEXT EAST' >&3 & cat <&3; wait"
  _ = exec.run(exec.any_program("timeout", ["1", "bash", "-c", console]), timeout: 20s)
  expect_live_consoles_served(port, "ENDLESS", ["EAST"])
}

// What a console sends, in pieces, before it hangs up. Each has a sector of its own.
data Caller { sector: Text, pieces: List<Text> }

// Each asks in a way that waits, and puts from 1 KiB to 1 MiB behind that, at once or as it waits.
fn every_kind_of_caller() -> List<Caller> {
  var callers = List<Caller>()
  for doublings in 0..=10 {
    for time_limit in ["", " 600"] {
      for is_at_once in [true, false] {
        for asks_again in [true, false] {
          sector = "S{callers.size}"
          request = "NEXT {sector}{time_limit}\n"
          filler: Text = if asks_again { request } else { "# a comment\n" }
          rest = filler.repeat((1024 << doublings) / filler.size)
          pieces: List<Text> = if is_at_once { [request + rest] } else { [request, rest] }
          callers.push(Caller { sector, pieces })
        }
      }
    }
  }

  callers
}

fn main() {
  port = settings.port("PORT") else panic("PORT isn't set")
  server = start_server(port)
  var author = Client(port)
  callers = every_kind_of_caller()
  sectors = callers.map(caller => caller.sector) + ["EAST"]
  load_chart(edit author, sectors)

  _ = tasks.map(callers, caller => send_and_hang_up(port, caller.pieces))
  expect_live_consoles_served(port, "ANY", sectors)

  hang_up_after_asking_for_every_strip(port)
  if exec.stop(server, :term, 30s) is not :exited(0) { panic("the server didn't stop cleanly") }
}
