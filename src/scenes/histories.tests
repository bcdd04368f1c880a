// Runs generated requests and restarts. An Exercise's rules are proved, so the server has to answer
// as one that stays in memory does.
import server/scenarios
import ../exercise { Exercise }
import ../flight { Target }
import ../names { Name }
import ../refusal { Refusal }
import ../requests
import ../sample
import ./server { Restart, report, restart, send, strips, with_exercise }

with scenarios

type FlightNumber = Int where 0 <= it < 3
type FixNumber = Int where 0 <= it < 4
type SectorNumber = Int where 0 <= it < 3

type Action =
  | report(FlightNumber, FixNumber)
  | reroute(FlightNumber, from: FixNumber, to: FixNumber)
  | rewind(FlightNumber, FixNumber?)
  | next(SectorNumber)
  | restart(Restart)

const sector_names: List<Name> = ["WEST", "MID", "EAST"]
const reported_fixes: List<Name> = ["C", "D", "F", "G"]  // Each is beside a boundary.
const routes: List<Text> = ["A J1 H", "H J1 A", "C DCT G J1 C"]

fn sample_exercise() -> Exercise {
  var exercise = Exercise.new()
  for line in sample.airspace {
    match requests.parse(line) {
      :command(:add_fix(name, position)) => exercise.add_fix(name, position)
      :command(:add_airway(name, fixes)) => exercise.add_airway(name, fixes)
      :command(:add_sector(name, corners)) => exercise.add_sector(name, corners)
      else => panic("the sample only loads an airspace")
    }
  }

  for number, route in routes {
    _ = exercise.file("P{number}", route.words().map(word => Text(word)))
  }

  exercise
}

fn expect_same_report(edit exercise: Exercise, callsign: Name, fix: Name) {
  expect report("{callsign} {fix}") == match exercise.report(callsign, fix) {
    :accepted(released) => "OK{labeled("released", released)}"
    :rejected(fault, held, taken) =>
      "ERR {fault.code}{labeled("held", held)}{labeled("taken", taken.keys())}"
  }
}

fn labeled(label: Str, sectors: [Name]) -> Text {
  if sectors.is_empty() { "" } else { " {label} {sectors.join(" ")}" }
}

fn expect_same_reroute(edit exercise: Exercise, callsign: Name, from: Name, to: Name) {
  reply = send("instructor", "REROUTE {callsign} {from} J1 {to}")
  change = exercise.reroute(callsign, [from, "J1", to]) catch Refusal(refusal) {
    expect refusal is :bad_route(fault)
      and reply == "ERR route {fault.problem.code} {fault.position}"
    return
  }

  released = if change.released.is_empty() { "" } else { " released {change.released.join(" ")}" }
  expect reply == "OK {change.route.join(" ")}{released}"
}

fn expect_same_rewind(edit exercise: Exercise, callsign: Name, fix: Name?) {
  reply = send("instructor", "REWIND {callsign}{fix.map(name => " {name}") else ""}")
  pending = exercise.rewind(callsign, fix.map(name => Target {
    fix: name,
  })) catch Refusal(refusal) {
    expect (refusal, reply) is (:off_route, "ERR off-route") | (:not_behind, "ERR not-behind")
    return
  }

  expect reply == if pending.is_empty() { "OK" } else { "OK pending {pending.join(" ")}" }
}

// Returns whether the sector had a strip or a notice.
fn expect_same_handoff(edit exercise: Exercise, sector: Name) -> Bool {
  reply = send("console", "NEXT {sector} 0")
  strip = exercise.hand_off(sector) else {
    expect reply == "NONE"
    return false
  }

  route = strip.route.join(" ")
  expect reply == match strip.notice {
    none => "STRIP {strip.callsign} {sector} AFTER {strip.boundary_fix} ROUTE {route}"
    some(:revised) => "REVISED {strip.callsign} {sector} ROUTE {route}"
    some(:dropped) => "DROPPED {strip.callsign} {sector}"
  }

  true
}

test "through any restarts, the server answers as an exercise in memory does" (
  actions: [Action; 16],
) {
  set_time_limit(120s)
  with_exercise(sample.airspace, () => {
    var exercise = sample_exercise()
    for number, route in routes {
      expect send("author", "FILE P{number} {route}").starts_with("OK ")
    }

    for action in actions {
      match action {
        :report(number, fix) => expect_same_report(edit exercise, "P{number}", reported_fixes[fix])
        :reroute(number, from, to) =>
          expect_same_reroute(edit exercise, "P{number}", reported_fixes[from], reported_fixes[to])
        :rewind(number, fix) =>
          expect_same_rewind(edit exercise, "P{number}", fix.map(index => reported_fixes[index]))
        :next(sector) => _ = expect_same_handoff(edit exercise, sector_names[sector])
        :restart(how) => restart(how)
      }

      expect strips() == exercise.list_strips(none).map(strip => {
        sent = if strip.is_sent { " sent" } else { "" }
        "{strip.callsign} {strip.sector} {strip.boundary_fix} {strip.status.name}{sent}"
      })
    }

    // The order of the strips that are left shows only as they're taken.
    for sector in sector_names {
      while expect_same_handoff(edit exercise, sector) {}
    }
  })
}
