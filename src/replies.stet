// The text of each reply, without its last newline.
import ./engine { Answer }
import ./exercise { Handoff, ListedStrip }
import ./flight { Flight }
import ./names { Name }
import ./refusal { Refusal }

// These are about the connection or the server, and each is the last that its client gets.
pub const busy = "ERR busy"
pub const down = "ERR down"
pub const line_too_long = "ERR line-too-long"
pub const no_newline = "ERR no-newline"

pub fn for_answer(answer: Answer) -> Text {
  match answer {
    :loaded => "OK"
    :filed(route) => "OK {route.join(" ")}"
    :reported(:accepted(released)) => "OK{list_sectors("released", released)}"
    :reported(:rejected(fault, held, taken)) =>
      "ERR {fault.code}{list_sectors("held", held)}{list_sectors("taken", taken.keys())}"
    :handed_off(handoff) => for_handoff(handoff)
    :rerouted(change) => "OK {change.route.join(" ")}{list_sectors("released", change.released)}"
    :rewound(pending) => "OK{list_sectors("pending", pending)}"
  }
}

pub fn for_handoff(handoff: Handoff?) -> Text {
  taken = handoff else return "NONE"
  route = taken.route.join(" ")
  match taken.notice {
    none => "STRIP {taken.callsign} {taken.sector} AFTER {taken.boundary_fix} ROUTE {route}"
    some(:revised) => "REVISED {taken.callsign} {taken.sector} ROUTE {route}"
    some(:dropped) => "DROPPED {taken.callsign} {taken.sector}"
  }
}

fn list_sectors(label: Str, sectors: [Name]) -> Text {
  if sectors.is_empty() { "" } else { " {label} {sectors.join(" ")}" }
}

pub fn for_listing(strips: [ListedStrip]) -> Text {
  var text = "OK {strips.size}"
  for strip in strips {
    text.add("\n{strip.callsign} {strip.sector} {strip.boundary_fix} {strip.status.name}")
    if strip.is_sent { text.add(" sent") }
  }

  text
}

pub fn for_flight(filed: Flight) -> Text {
  route = filed.route.join(" ")
  (fix, visit) = filed.last_report() else return "OK ROUTE {route}"
  "OK AT {fix} {visit} ROUTE {route}"
}

pub fn for_refusal(refusal: Refusal) -> Text {
  match refusal {
    :unknown_command => "ERR unknown-command"
    :bad_arguments => "ERR bad-arguments"
    :exists => "ERR exists"
    :over_quota => "ERR over-quota"
    :unknown_fix(name) => "ERR unknown-fix {name}"
    :repeated_fix(name) => "ERR repeated-fix {name}"
    :bad_boundary => "ERR bad-boundary"
    :flights_filed => "ERR flights-filed"
    :bad_route(fault) => "ERR route {fault.problem.code} {fault.position}"
    :unknown_flight => "ERR unknown-flight"
    :unknown_sector => "ERR unknown-sector"
    :off_route => "ERR off-route"
    :not_behind => "ERR not-behind"
    :too_far_ahead => "ERR too-far-ahead"
  }
}
