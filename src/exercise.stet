// All that the server saves, and the ways to change it.
import bytes { Bytes }
import ./chart { Chart }
import ./flight { Flight, Notice, Outcome, Status, Strip, Target, Visit }
import ./geometry { Point }
import ./names { Name }
import ./refusal { Refusal }
import ./route

part exercise/queues
part earlier_builds/commands

const max_flights = 5_000
const max_strips = 50_000

pub type Exercise {
  chart: Chart = Chart.new(),
  flights: Map<Name, Flight> = Map(),
  // For each sector, the flights that have a strip or a notice waiting for it, oldest first.
  queues: Map<Name, Deque<Name>> = Map(),
  queue_changes: Int = 0,
}
  claim @flights.size <= max_flights
  claim every _, filed in @flights {
    every fix in filed.route { @chart.fixes.has(fix) }
  }

  // Each sector has a queue, and nothing else has one.
  claim every sector, _ in @chart.sectors { @queues.has(sector) }
  claim every sector, _ in @queues { @chart.sectors.has(sector) }

  // A queue has only strips and notices that are due to its sector.
  claim every sector, queue in @queues {
    every callsign in queue {
      @flights.get(callsign) is some(filed) and filed.is_due_spec(sector)
    }
  }

  // Each strip has a queue to go to, and is in it exactly once while it or its notice is due.
  claim every callsign, filed in @flights {
    every sector, _ in filed.strips {
      @queues.get(sector) is some(queue)
        and (if filed.is_due_spec(sector) { queue.count(queued => queued == callsign) == 1 })
    }
  }

  // No command changes what's loaded or removes a flight, and a sent strip stays sent.
  claim every method { @chart.extends(old @chart) }
  claim every method {
    every callsign, was in old @flights {
      @flights.get(callsign) is some(now) and now.keeps_taken(was)
    }
  }

  // Only a rewind moves a flight back.
  claim every method except [rewind, rewind_silently] {
    every callsign, was in old @flights {
      @flights.get(callsign) is some(now) and now.keeps_past(was)
    }
  }

  // Only a reroute or a rewind takes back a strip. Only a reroute changes a route or moves a strip,
  // as `rewind` claims for itself.
  claim every method except [reroute, rewind, rewind_silently] {
    every callsign, was in old @flights {
      @flights.get(callsign) is some(now) and now.continues(was)
    }
  }

  // Only a report moves a flight on, and only a handoff marks a strip as sent. `reroute` and
  // `rewind` make their own claims about that.
  claim every method except [report, hand_off, reroute, rewind, rewind_silently] {
    every callsign, was in old @flights { identical(@flights.get(callsign), was) }
  }

  // Every flight has the right strips for the chart as it is now. This isn't a claim on each value,
  // because loading a snapshot would then test every leg against every sector, and an earlier
  // build's flights keep the strips that it gave them.
  claim every method except [file_by_touch] {
    if (old self).has_right_strips() { @has_right_strips() }
  }

  // Beside such flights, each new one still keeps the right strips.
  claim every method {
    every callsign, was in old @flights {
      if was.has_right_strips(old @chart) {
        @flights.get(callsign) is some(now) and now.has_right_strips(@chart)
      }
    }
  }

  // Consoles ignore a backlog that's no newer than theirs, so they'd miss an uncounted change.
  claim every method { @has_counted_changes(old self) }

pub Exercise is Bytes

pub spec fn Exercise.has_right_strips(self) -> Bool {
  every _, filed in @flights { filed.has_right_strips(@chart) }
}

pub fn Exercise.new() -> Exercise {
  claim result.has_right_strips()

  Exercise {}
}

pub fn Exercise.add_fix(edit self, name: Name, position: Point) { @chart.add_fix(name, position) }

pub fn Exercise.add_airway(edit self, name: Name, fixes: [Name]) { @chart.add_airway(name, fixes) }

pub fn Exercise.add_sector(edit self, name: Name, corners: [Point]) {
  // A flight that's already filed would enter the new sector with no strip.
  if not @flights.is_empty() { fail Refusal.flights_filed }
  @chart.add_sector(name, corners)
  @queues[name] = Deque()
}

// Returns the expanded route.
pub fn Exercise.file(edit self, callsign: Name, tokens: [Text]) -> List<Name> {
  claim if fails { identical(self, old self) }
  claim if succeeds {
    result == route.fixes_up_to(@chart, tokens, tokens.size)
      and @flights.get(callsign) is some(filed)
      and filed.route == result
      and filed.passed == 0
      and filed.has_right_strips(@chart)
  }

  // With a new callsign, a valid route is filed if there's room, and a bad one gets its own fault.
  spec may_add = not (old @flights).has(callsign) and old @flights.size < max_flights
  spec spare_strips = max_strips - (old @flights).values().sum(filed => filed.strips.size)

  claim if succeeds { route.is_valid(@chart, tokens, 0) }
  claim if may_add and route.expand(@chart, tokens) returns fixes {
    succeeds == (Flight.new(@chart, fixes).strips.size <= spare_strips)
  }

  claim if may_add and route.expand(@chart, tokens) fails fault {
    fails :bad_route(given) and given == fault
  }

  fixes = @route_for_new_flight(callsign, tokens)
  filed = Flight.new(@chart, fixes)
  @check_room_for_strips(filed.strips.size)
  @flights[callsign] = filed
  fixes
}

fn Exercise.route_for_new_flight(self, callsign: Name, tokens: [Text]) -> List<Name> {
  if @flights.has(callsign) { fail Refusal.exists }
  if @flights.size >= max_flights { fail Refusal.over_quota }
  route.expand(@chart, tokens) catch fault { fail Refusal.bad_route(fault) }
}

fn Exercise.check_room_for_strips(self, more: Int) {
  if more > max_strips - @strip_count() { fail Refusal.over_quota }
}

fn Exercise.strip_count(self) -> Int {
  claim result == @flights.values().sum(filed => filed.strips.size)

  var count = 0
  for _, filed in @flights { count += filed.strips.size }
  count
}

pub fn Exercise.report(edit self, callsign: Name, fix: Name, visit: Visit? = none) -> Outcome {
  claim fails == not (old @flights).has(callsign)
  claim if fails { identical(self, old self) }

  // The report is for this flight alone.
  claim if succeeds {
    (@flights[callsign], result) == after_report((old @flights)[callsign], fix, visit)
  }

  claim has_only_changed(old @flights, @flights, callsign)

  // A strip joins the back of its sector's queue as it's released.
  claim if succeeds {
    has_moved(
      old @queues,
      @queues,
      callsign,
      if result is :accepted(released) { released } else { [] },
      [],
    )
  }

  edit filed = @flights.get(callsign) else fail Refusal.unknown_flight
  outcome = filed.report(fix, visit)
  if outcome is :accepted(released) {
    requeue(edit @queues, edit @queue_changes, callsign, released, [])
  }

  proof queues_still_match(old @queues, @queues, old @flights, @flights, callsign)
  outcome
}

// A claim can't call a method that edits, so this reports to a copy.
fn after_report(take filed: Flight, fix: Name, visit: Visit?) -> (Flight, Outcome) {
  outcome = filed.report(fix, visit)
  (filed, outcome)
}

spec fn has_only_changed(
  before: Map<Name, Flight>,
  after: Map<Name, Flight>,
  callsign: Name,
) -> Bool {
  every other: Name {
    other == callsign or identical(after.get(other), before.get(other))
  }
}

// The whole route, and the sectors whose strips the reroute released.
pub data Rerouted { route: List<Name>, released: List<Name> }

pub fn Exercise.reroute(edit self, callsign: Name, tokens: [Text]) -> Rerouted {
  claim if fails { identical(self, old self) }
  claim has_only_changed(old @flights, @flights, callsign)

  // It never moves the flight, or marks a strip as sent.
  claim if succeeds {
    @flights[callsign].passed == (old @flights)[callsign].passed and every sector: Name {
      @flights[callsign].has_sent(sector) == (old @flights)[callsign].has_sent(sector)
    }
  }

  // A bad route gets its own fault, and a good one is flown if there's room for its strips.
  spec spare_strips = max_strips - (old @flights).values().sum(filed => filed.strips.size)

  claim if (old @flights).get(callsign) is some(was) {
    (if route.divert(@chart, was.route, was.passed, tokens) fails fault {
      fails :bad_route(given) and given == fault
    })
      and if route.divert(@chart, was.route, was.passed, tokens) returns diversion {
        if diversion.route == was.route {
          succeeds and identical(self, old self)
        } else if was.rerouted(@chart, diversion).strips.size - was.strips.size <= spare_strips {
          succeeds and identical(@flights[callsign], was.rerouted(@chart, diversion))
        } else {
          fails :over_quota
        }
      }
  } else {
    fails :unknown_flight
  }

  // The answer has the whole route, and names each strip that has begun to wait, once.
  claim if succeeds {
    result.route == @flights[callsign].route and every sector: Name {
      result.released.count_of(sector)
        == if @flights[callsign].is_due_spec(sector)
            and not (old @flights)[callsign].is_due_spec(sector)
            and not (old @flights)[callsign].has_sent(sector) {
              1
            } else {
              0
            }
    }
  }

  claim if succeeds {
    is_requeued(old @queues, @queues, callsign, (old @flights)[callsign], @flights[callsign])
  }

  was = @flights.get(callsign) else fail Refusal.unknown_flight
  diversion = route.divert(@chart, was.route, was.passed, tokens) catch fault {
    fail Refusal.bad_route(fault)
  }

  if diversion.route == was.route { return Rerouted { route: was.route, released: [] } }
  now = was.rerouted(@chart, diversion)
  @check_room_for_strips(now.strips.size - was.strips.size)

  released = now.released_since(was)
  prove now.keeps_past(was)
  replace_flight(edit self, callsign, now)
  prove every other, earlier in old @flights {
    @flights.get(other) is some(later) and later.keeps_past(earlier)
  }

  Rerouted { route: diversion.route, released }
}

// Returns the sectors whose strips it made pending.
pub fn Exercise.rewind(edit self, callsign: Name, target: Target?) -> List<Name> {
  claim if fails { identical(self, old self) }
  claim has_only_changed(old @flights, @flights, callsign)

  // It never moves the flight forward, changes its route, moves a strip or marks one as sent.
  claim if succeeds {
    @flights[callsign].passed <= (old @flights)[callsign].passed
      and @flights[callsign].route == (old @flights)[callsign].route
      and @flights[callsign].has_same_strips((old @flights)[callsign])
  }

  // No console is sent anything because of it, except a REVISED about a strip that it has taken.
  claim if succeeds {
    every sector: Name {
      if @flights[callsign].is_due_spec(sector) {
        (old @flights)[callsign].is_due_spec(sector)
          or @flights[callsign].strips[sector].notice == :revised
      }
    }
  }

  // If the flight has moved, no sector that it's still to fly in is left with an old route.
  claim if succeeds and @flights[callsign].passed < (old @flights)[callsign].passed {
    every sector, strip in @flights[callsign].strips {
      if @flights[callsign].needs_route(@chart, sector, @flights[callsign].passed) {
        strip.notice == :revised
      }
    }
  }

  // The flight goes back to the place that's named, and nothing changes if it's there already.
  claim if (old @flights).get(callsign) is some(was) {
    (if was.passed_at(target) fails refusal { fails given and given == refusal })
      and if was.passed_at(target) returns passed {
        succeeds
          and if passed == was.passed {
            identical(self, old self)
          } else {
            identical(@flights[callsign], was.rewound(@chart, passed))
          }
      }
  } else {
    fails :unknown_flight
  }

  // The answer names each strip that has become pending, once.
  claim if succeeds {
    every sector: Name {
      result.count_of(sector)
        == if @flights[callsign].is_pending(sector)
            and not (old @flights)[callsign].is_pending(sector) {
              1
            } else {
              0
            }
    }
  }

  claim if succeeds {
    is_requeued(old @queues, @queues, callsign, (old @flights)[callsign], @flights[callsign])
  }

  was = @flights.get(callsign) else fail Refusal.unknown_flight
  passed = was.passed_at(target)
  if passed == was.passed { return [] }

  now = was.rewound(@chart, passed)
  pending = now.pending_since(was)
  replace_flight(edit self, callsign, now)
  pending
}

// This isn't a method, since it doesn't keep the rules that each command has to.
fn replace_flight(edit exercise: Exercise, callsign: Name, take now: Flight) {
  proved require exercise.flights.has(callsign)
  proved require every fix in now.route { exercise.chart.fixes.has(fix) }
  proved require every sector, _ in now.strips { exercise.chart.sectors.has(sector) }
  claim identical(exercise.chart, old exercise.chart)
  claim exercise.has_counted_changes(old exercise)
  claim identical(exercise.flights.get(callsign), old now)
  claim has_only_changed(old exercise.flights, exercise.flights, callsign)
  claim is_requeued(
    old exercise.queues,
    exercise.queues,
    callsign,
    (old exercise.flights)[callsign],
    old now,
  )

  was = exercise.flights[callsign]
  (joining, leaving) = (now.due_since(was), was.due_since(now))
  exercise.flights[callsign] = now
  requeue(edit exercise.queues, edit exercise.queue_changes, callsign, joining, leaving)
  proof queues_still_match(
    old exercise.queues,
    exercise.queues,
    old exercise.flights,
    exercise.flights,
    callsign,
  )
}

// What a console receives: a strip, or else a notice about one that its sector took earlier.
pub data Handoff {
  callsign: Name,
  sector: Name,
  boundary_fix: Name,
  route: List<Name>,
  notice: Notice?,
}

// Takes the first strip or notice in the sector's queue, if it has one.
pub fn Exercise.hand_off(edit self, sector: Name) -> Handoff? {
  claim fails == not @chart.sectors.has(sector)
  claim if fails or result is none { identical(self, old self) }

  // A console is never turned away while a strip or a notice is due to its sector.
  claim if succeeds {
    (result is none) == every _, filed in old @flights { not filed.is_due_spec(sector) }
  }

  // It gets a strip for its own sector, which wasn't sent before and is now marked as sent, from a
  // flight that has reached the boundary fix. Or it gets the notice that's waiting, about a strip
  // that was sent before.
  claim if succeeds and result is some(handoff) {
    handoff.sector == sector
      and (old @flights).get(handoff.callsign) is some(was)
      and was.strips.get(sector) is some(strip)
      and (strip.is_sent or strip.boundary_index < was.passed)
      and handoff.notice == strip.notice
      and strip.is_sent == (handoff.notice is not none)
      and @flights[handoff.callsign].strips[sector] == Strip {
        ..strip,
        is_sent: true,
        notice: none,
        has_current_route: handoff.notice != :dropped,
      }
      and handoff.boundary_fix == was.boundary_fix_spec(strip)
      and handoff.route == was.route
  }

  // That was the first in its queue, and no other strip changes.
  claim if succeeds and result is some(handoff) {
    every other, was in old @queues {
      was.items()
        == (if other == sector { [handoff.callsign] } else { [] }) + @queues[other].items()
    }
  }

  claim if succeeds and result is some(handoff) {
    has_only_changed(old @flights, @flights, handoff.callsign)
      and @flights[handoff.callsign].passed == (old @flights)[handoff.callsign].passed
      and every other, was in (old @flights)[handoff.callsign].strips {
        other == sector or @flights[handoff.callsign].strips.get(other) == was
      }
  }

  callsign = try dequeue(edit @queues, edit @queue_changes, sector)

  // The flight was in the queue only once, so taking the first is the same as taking it out.
  prove (old @queues)[sector].count(queued => queued == callsign) == 1
  prove has_moved(old @queues, @queues, callsign, [], [sector])

  edit filed = @flights[callsign]
  strip = filed.send(sector) else panic("a queue has only what's due")
  prove has_only_changed(old @flights, @flights, callsign)
  prove is_requeued(old @queues, @queues, callsign, (old @flights)[callsign], filed)
  proof queues_still_match(old @queues, @queues, old @flights, @flights, callsign)
  Handoff {
    callsign,
    sector,
    boundary_fix: filed.boundary_fix(strip),
    route: filed.route,
    notice: strip.notice,
  }
}

pub fn Exercise.find_flight(self, callsign: Name) -> Flight? { @flights.get(callsign) }

pub data ListedStrip {
  callsign: Name,
  sector: Name,
  boundary_fix: Name,
  status: Status,
  is_sent: Bool,
}

// Lists the strips that have this status, or all of them, in the order their flights were filed.
pub fn Exercise.list_strips(self, status: Status?) -> List<ListedStrip> {
  var listed = List<ListedStrip>()
  for callsign, filed in @flights {
    for sector, strip in filed.strips {
      if status is some(wanted) and strip.status != wanted { continue }
      boundary_fix = filed.boundary_fix(strip)
      listed.push(ListedStrip {
        callsign,
        sector,
        boundary_fix,
        status: strip.status,
        is_sent: strip.is_sent,
      })
    }
  }

  listed
}
