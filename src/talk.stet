// Handles one connection: it reads each line, carries it out, and sends the reply.
import error
import logging
import net
import tasks
import server/listener
import ./consoles
import ./engine { Answer, Command }
import ./refusal { Refusal }
import ./replies
import ./requests

const max_line_size = 32 << 10
const listing_memory = 24 << 20  // This is enough to list as many strips as an exercise can have.

pub const options: listener.Options = listener.Options {
  idle_timeout: 1h,  // An exercise may be paused for a debriefing.
  request_read_timeout: 30s,
  shutdown_timeout: 4s,
  files_per_connection: 0,
  memory_per_connection: 2 * max_line_size,
  limits: tasks.Limits { cpu: :per_slice(10s), memory: 32 << 20 },
}

pub fn handle_connection(edit connection: listener.Connection) {
  // A line with no newline is never carried out.
  claim before respond(_, request) { last listener.Connection.read_line returned request }

  loop {
    connection.mark_idle()  // A shutdown doesn't wait for a connection that is between requests.
    line = connection.read_line(max_line_size) catch :closed {
      return refuse_cut_line(edit connection)
    }

    if requests.is_blank_or_comment(line) { continue }
    reply = respond(edit connection, line) catch e {
      match e {
        listener.EndReason(reason) => fail reason
        // The client may be speaking another protocol, or may have left, so its later lines mustn't
        // run as commands.
        Refusal(refusal) if refusal is :unknown_command | :too_far_ahead =>
          return connection.send("{replies.for_refusal(refusal)}\n")
        Refusal(refusal) => replies.for_refusal(refusal)
        // Later lines may depend on this one, as a report depends on the one before it.
        error.Error(failure) => {
          logging.error("can't serve a request", [("error", "{failure}")])
          return connection.send("{replies.down}\n")
        }
      }
    }

    // A strip is never sent again, so it mustn't sit in a buffer while later requests are served.
    connection.send("{reply}\n")
    connection.flush()
  }
}

// The client has stopped sending. A line that it hadn't ended may have been cut short, and a cut
// `REWIND T D` reads as `REWIND T`.
fn refuse_cut_line(edit connection: listener.Connection) {
  rest = connection.buffered()
  if requests.is_blank_or_comment(rest) { fail listener.EndReason.closed }
  logging.warn("line has no newline", [("line", "{rest.utf8_lossy()}")])
  connection.send("{replies.no_newline}\n")
}

fn respond(edit connection: listener.Connection, line: [u8]) -> Text {
  match requests.parse(line) {
    :command(command) => replies.for_answer(execute_and_log(command))
    :next_strip(sector, timeout) =>
      replies.for_handoff(consoles.next_strip(edit connection, sector, timeout))
    :list_strips(status) => {
      connection.reserve_memory(listing_memory)
      replies.for_listing(engine.list_strips(status))
    }
    :show_flight(callsign) =>
      replies.for_flight(engine.find_flight(callsign) else fail Refusal.unknown_flight)
  }
}

// The engine can't log, since it runs its commands again at a restart.
fn execute_and_log(command: Command) -> Answer {
  answer = engine.execute(command) catch Refusal(refusal) {
    if command is :file_by_crossing(callsign, _) | :reroute(callsign, _)
        and refusal is :bad_route(fault) {
      logging.warn("route rejected", [
        ("flight", "{callsign}"),
        ("problem", "{fault.problem.code}"),
        ("token", "{fault.position}"),
      ])
    }

    fail refusal
  }

  if command is :report(callsign, fix) | :report_visit(callsign, fix, _)
      and answer is :reported(:rejected(fault, held, taken)) {
    for sector in held {
      logging.warn("strip held", [
        ("flight", "{callsign}"),
        ("sector", "{sector}"),
        ("report", "{fix}"),
        ("fault", "{fault.code}"),
      ])
    }

    for sector, missing in taken {
      logging.warn("taken strip's fix skipped", [
        ("flight", "{callsign}"),
        ("sector", "{sector}"),
        ("missing", "{missing}"),
        ("report", "{fix}"),
      ])
    }
  }

  answer
}

// The listener calls this whenever a connection ends, unless handle_connection returned normally.
pub fn send_goodbye(socket: net.Conn, reason: listener.EndReason) {
  match reason {
    :full => _ = Net.write(socket, "{replies.busy}\n")
    :too_long => _ = Net.write(socket, "{replies.line_too_long}\n")
    :draining | :idle | :stopped(_) | :closed | :aborted => {}
  }
}
