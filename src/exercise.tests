// Compares an Exercise with a plain model, which is written from the rules and shares no code with
// it. In the model a fix is a number, the only airway lists them in order, and the sectors are
// bands across it, so a flight enters a sector when it gets between that band's two lines.

type FixNumber = Int where 0 <= it < 7
type Band = Int where 0 <= it < 3
type VisitNumber = Int where 1 <= it <= 3
type FlightNumber = Int where 0 <= it < 2
type Distance = Int where 0 <= it <= 2

data Leg { is_direct: Bool, exit: FixNumber }
data Plan { departure: FixNumber, legs: [Leg; 3] }

type Step =
  | report(FlightNumber, FixNumber, VisitNumber?)
  | report_next(FlightNumber)  // Random fixes alone would seldom get a flight far.
  | hand_off(Band)
  | hand_off_everywhere
  | reroute(FlightNumber, Plan)
  | reroute_soon(FlightNumber, Distance, Leg)  // Most random fixes aren't ahead.
  | rewind(FlightNumber, (FixNumber, VisitNumber?)?)
  | rewind_a_little(FlightNumber, Distance)  // Most aren't behind either.

// Band n runs from fix 2n to fix 2n + 2, so every other fix is on a boundary.
fn banded_exercise() -> Exercise {
  var exercise = Exercise.new()
  for fix in 0..7 { exercise.add_fix("F{fix}", Point { x: fix, y: 0 }) }
  exercise.add_airway("J1", List.filled_by(7, fix => Name("F{fix}")))
  for band in 0..3 {
    corners = [(0, -1), (2, -1), (2, 1), (0, 1)].map(((x, y)) => Point { x: 2 * band + x, y })
    exercise.add_sector("S{band}", corners)
  }

  exercise
}

data ModelStrip {
  band: Int,
  boundary: Int,
  fix: Int,
  state: Text = "pending",
  is_taken: Bool = false,
  reroutes_missed: Int = 0,  // since its sector last took the strip or a REVISED
}

data ModelFlight { route: List<Int>, strips: List<ModelStrip> = [], last_reported: Int = -1 }

// Returns the route's tokens, and the flight that they should make.
fn model_flight(departure: Int, legs: [Leg]) -> (List<Text>, ModelFlight) {
  var tokens: List<Text> = ["F{departure}"], route: List<Int> = [departure]
  var here = departure
  for leg in legs {
    exit: Int = if leg.exit == here { (here + 1) % 7 } else { leg.exit }
    tokens.append([if leg.is_direct { "DCT" } else { "J1" }, "F{exit}"])
    while here != exit {
      here = if leg.is_direct { exit } else { here + (exit - here).sign() }
      route.push(here)
    }
  }

  (tokens, ModelFlight { route, strips: model_strips(route) })
}

fn model_strips(route: [Int]) -> List<ModelStrip> {
  var strips = List<ModelStrip>()
  for band in 0..3 {
    boundary = model_boundary(route, band) else continue
    strips.push(ModelStrip { band, boundary, fix: route[boundary] })
  }

  strips.sorted_by(strip => strip.boundary)
}

// Moves one unit at a time. The only whole number inside a band is its middle.
fn model_boundary(route: [Int], band: Int) -> Int? {
  middle = 2 * band + 1
  var here = route[0], has_been_out = here != middle, last_fix_behind = 0
  for i in 1..route.size {
    while here != route[i] {
      here += (route[i] - here).sign()
      if here == middle and has_been_out { return last_fix_behind }
      if (here - middle).abs() > 1 { has_been_out = true }
      last_fix_behind = i - 1
    }
  }

  none
}

// Returns "accepted", or the name of the fault and then each taken strip that's the cause of it.
fn ModelFlight.report(edit self, fix: Int, visit: Int?) -> Text {
  var visits = List.filled_by(@route.size, i => i).filter(i => @route[i] == fix)
  if visit is some(number) { visits = [visits.get(number - 1) else return "off_route"] }
  first_visit = visits.first() else return "off_route"
  if visits.has(@last_reported) { return "repeated" }
  index: Int = if visits.has(@last_reported + 1) { @last_reported + 1 } else { first_visit }
  ahead = @strips.filter(strip => strip.boundary > @last_reported)
  if index < @last_reported {
    unreleased = ahead.filter(strip => not strip.is_taken)
    @set_state(unreleased.first_items(1).map(strip => strip.boundary), "held")
    return "backwards"
  }

  // A taken strip's fix only counts while filing the route would give a strip there.
  called_for = model_strips(@route).map(strip => (strip.band, strip.boundary, strip.fix))
  skipped = ahead
    .filter(strip => called_for.has((strip.band, strip.boundary, strip.fix)))
    .filter(strip => strip.boundary < index)
  @set_state(skipped.map(strip => strip.boundary), "held")
  taken = skipped.filter(strip => strip.is_taken).map(strip => " S{strip.band} F{strip.fix}")
  if not skipped.is_empty() { return "skips_boundary{taken.join("")}" }
  @last_reported = index
  @set_state([index], "released")
  "accepted"
}

fn ModelFlight.set_state(edit self, boundaries: [Int], state: Str) {
  for edit strip in @strips {
    if boundaries.has(strip.boundary) and not strip.is_taken { strip.state = state }
  }
}

// Whether the flight is at the band's middle, or has yet to get to it.
fn ModelFlight.has_yet_to_leave(self, band: Int) -> Bool {
  rest = @route[max(@last_reported, 0)..]
  rest.any(fix => fix <= 2 * band + 1) and rest.any(fix => fix >= 2 * band + 1)
}

// `unsent` has the flight, the band and the kind of each strip or notice that's waiting.
data Model { flights: List<ModelFlight> = [], unsent: List<(Int, Int, Text)> = [] }

// Returns the bands whose strips it releases.
fn Model.reroute(edit self, number: Int, turn: Int, fixes: [Int]) -> List<Int> {
  was = copy @flights[number]
  var now = ModelFlight { ..was, route: was.route[..turn] + fixes }
  if now.route == was.route { return [] }

  now.strips = was.strips.filter(strip => strip.is_taken)
  for edit taken in now.strips { taken.reroutes_missed += 1 }
  for taken in now.strips {
    if now.has_yet_to_leave(taken.band) {
      @notify(number, taken.band, "revised")
    } else if was.has_yet_to_leave(taken.band) {
      @notify(number, taken.band, "dropped")
    }
  }

  var due = List<Int>()
  for strip in model_strips(now.route) {
    if was.strips.any(taken => taken.is_taken and taken.band == strip.band) { continue }
    held = ModelStrip { ..strip, state: "held" }
    if strip.boundary <= was.last_reported {
      now.strips.push(ModelStrip { ..strip, state: "released" })
      due.push(strip.band)
    } else {
      now.strips.push(if strip.boundary <= turn and was.strips.has(held) { held } else { strip })
    }
  }

  now.strips.sort_by(strip => (strip.boundary, strip.band))
  @flights[number] = now
  @unsent.retain(((other, band, kind)) => other != number or kind != "strip" or due.has(band))
  released = due.filter(band => not @unsent.has((number, band, "strip")))
  for band in released { @unsent.push((number, band, "strip")) }
  released
}

// Returns the bands whose strips it makes pending.
fn Model.rewind(edit self, number: Int, place: Int) -> List<Int> {
  edit modeled = @flights[number]
  if place == modeled.last_reported { return [] }
  modeled.last_reported = place

  var pending = List<Int>()
  for edit strip in modeled.strips {
    is_waiting = @unsent.has((number, strip.band, "strip"))
    if strip.state == "held" or (is_waiting and strip.boundary > place) {
      strip.state = "pending"
      pending.push(strip.band)
    }
  }

  @unsent.retain(((other, band, _)) => other != number or not pending.has(band))
  now = copy @flights[number]
  for strip in now.strips {
    if strip.reroutes_missed > 0 and now.has_yet_to_leave(strip.band) {
      @notify(number, strip.band, "revised")
    }
  }

  pending
}

fn Model.notify(edit self, number: Int, band: Int, kind: Text) {
  match @unsent.find_where(item => item.0 == number and item.1 == band and item.2 != "strip") {
    some(place) => @unsent[place].2 = kind
    none => @unsent.push((number, band, kind))
  }
}

fn Model.listing(self) -> List<Text> {
  var lines = List<Text>()
  for number, modeled in @flights {
    for strip in modeled.strips {
      lines.push("P{number} S{strip.band} F{strip.fix} {strip.state} {strip.is_taken}")
    }
  }

  lines
}

fn report_to_both(
  edit exercise: Exercise,
  edit model: Model,
  number: Int,
  fix: Int,
  visit: Visit?,
) {
  expected = model.flights[number].report(fix, visit)
  actual: Text = match exercise.report("P{number}", "F{fix}", visit) {
    :accepted(_) => "accepted"
    :rejected(fault, _, taken) =>
      "{fault.name}{taken.map((sector, missing) => " {sector} {missing}").join("")}"
  }

  expect actual == expected

  if expected != "accepted" { return }
  for strip in model.flights[number].strips {
    if strip.boundary == model.flights[number].last_reported and not strip.is_taken {
      model.unsent.push((number, strip.band, "strip"))
    }
  }
}

fn names_of(fixes: [Int]) -> List<Name> { fixes.map(fix => Name("F{fix}")) }

fn reroute_in_both(
  edit exercise: Exercise,
  edit model: Model,
  number: Int,
  start: Int,
  legs: [Leg],
) {
  (tokens, fresh) = model_flight(start, legs)
  was = copy model.flights[number]
  places = List.filled_by(was.route.size, i => i)
  turn = places.find_where(i => i >= was.last_reported and was.route[i] == start) else {
    expect exercise.reroute("P{number}", tokens) fails :bad_route(route.BadRoute {
      problem: :not_ahead,
      position: 1,
    })

    return
  }

  released = model.reroute(number, turn, fresh.route).map(band => Name("S{band}"))
  expect exercise.reroute("P{number}", tokens)
    == Rerouted { route: names_of(model.flights[number].route), released }
}

fn rewind_in_both(
  edit exercise: Exercise,
  edit model: Model,
  number: Int,
  named: (FixNumber, VisitNumber?)?,
) {
  var target: Target? = none, place = -1
  if named is some((fix, visit)) {
    target = Target { fix: "F{fix}", visit }
    was = model.flights[number]
    var visits = List.filled_by(was.route.size, i => i).filter(i => was.route[i] == fix)
    if visit is some(nth) { visits = visits.filter(i => visits.find(i) == nth - 1) }
    place = visits.filter(i => i <= was.last_reported).last() else {
      refusal: Refusal = if visits.is_empty() { :off_route } else { :not_behind }
      expect exercise.rewind("P{number}", target) fails given and given == refusal
      return
    }
  }

  expect exercise.rewind("P{number}", target)
    == model.rewind(number, place).map(band => Name("S{band}"))
}

fn hand_off_in_both(edit exercise: Exercise, edit model: Model, band: Int) {
  handoff = exercise.hand_off("S{band}")
  if model.unsent.find_where(strip => strip.1 == band) is some(oldest) {
    (number, _, kind) = model.unsent.remove(oldest)
    expect handoff is some(taken)
      and taken.callsign == "P{number}"
      and taken.sector == "S{band}"
      and taken.notice == Notice.from_name(kind)
      and taken.route == names_of(model.flights[number].route)

    for edit strip in model.flights[number].strips {
      if strip.band != band { continue }
      strip.is_taken = true
      if kind != "dropped" { strip.reroutes_missed = 0 }
    }
  } else {
    expect handoff is none
  }
}

fn expect_model_agrees(plans: [Plan], steps: [Step]) {
  var exercise = banded_exercise(), model = Model {}
  for number, plan in plans {
    (tokens, modeled) = model_flight(plan.departure, plan.legs)
    expect exercise.file("P{number}", tokens) == names_of(modeled.route)
    model.flights.push(modeled)
  }

  for step in steps {
    before = exercise.backlog()
    match step {
      :report(number, fix, visit) => report_to_both(edit exercise, edit model, number, fix, visit)
      :report_next(number) => {
        next: Int =
          model.flights[number].route.get(model.flights[number].last_reported + 1) else continue
        report_to_both(edit exercise, edit model, number, next, none)
      }
      :hand_off(band) => hand_off_in_both(edit exercise, edit model, band)
      :hand_off_everywhere => for band in 0..3 { hand_off_in_both(edit exercise, edit model, band) }
      :reroute(number, plan) =>
        reroute_in_both(edit exercise, edit model, number, plan.departure, plan.legs)
      :reroute_soon(number, distance, leg) => {
        modeled = model.flights[number]
        start: Int = modeled.route.get(modeled.last_reported + distance) else continue
        reroute_in_both(edit exercise, edit model, number, start, [leg])
      }
      :rewind(number, named) => rewind_in_both(edit exercise, edit model, number, named)
      :rewind_a_little(number, distance) => {
        modeled = model.flights[number]
        fix = modeled.route.get(modeled.last_reported - distance) else continue
        rewind_in_both(edit exercise, edit model, number, (FixNumber(fix), none))
      }
    }

    for number, modeled in model.flights {
      expect exercise.flights["P{number}"].passed == modeled.last_reported + 1
    }

    expect model.listing() == exercise.list_strips(none).map(
      strip => "{strip.callsign} {strip.sector} {strip.boundary_fix} {strip.status.name} {strip.is_sent}"
    )

    after = exercise.backlog()
    expect after.version > before.version or after == before
    for band in 0..3 {
      expect after.sizes["S{band}"] == model.unsent.count(strip => strip.1 == band)
    }
  }

  // The order of what's left shows only as it's taken.
  while model.unsent.first() is some((_, band, _)) {
    hand_off_in_both(edit exercise, edit model, band)
  }
}

test "an exercise agrees with the model" (plans: [Plan; 2], steps: List<Step>) {
  expect_model_agrees(plans, steps)
}

// Random steps seldom take a strip, rewind to before it, and then reroute or report. So this stops
// at each fix in turn, reroutes before or after it rewinds, and then tries a report of every fix.
test "a replay agrees with the model, once strips have been taken" (
  plan: Plan,
  distance: Distance,
  leg: Leg,
  turns_first: Bool,
) {
  (_, modeled) = model_flight(plan.departure, plan.legs)
  (turn, go_back) = (Step.reroute_soon(0, distance, leg), Step.rewind(0, none))
  for flown in 1..=modeled.route.size {
    var steps = List.filled(flown, Step.report_next(0)) + [:hand_off_everywhere]
    steps.append(if turns_first { [turn, go_back] } else { [go_back, turn] })
    for fix in 0..7 { steps.append([:report(0, fix, none), go_back]) }
    expect_model_agrees([plan], steps)
  }
}

// ## What the sectors believe
// This doesn't use the rules for notices. It only reads what the consoles are handed.

fn number_of(fix: Name) -> Int { fix[1..].to_int() else panic("not a fix of this chart") }

// Takes all that's waiting. Each sector then goes by the last route that it was given, if any.
fn update_beliefs(edit exercise: Exercise, edit beliefs: Map<Int, List<Name>>) {
  for band in 0..3 {
    while exercise.hand_off("S{band}") is some(handoff) {
      beliefs[band] = if handoff.notice == :dropped { [] } else { handoff.route }
    }
  }
}

// The flight goes on by some fixes, may turn, and goes back. The consoles may keep up or lag.
data Replay { onward: FixNumber, turn: (Distance, Leg)?, back: FixNumber, is_heard_first: Bool }

test "after a rewind, each sector that's still to be flown in goes by the current route" (
  plan: Plan,
  replays: [Replay; 6],
) {
  var exercise = banded_exercise(), beliefs = Map<Int, List<Name>>()
  _ = exercise.file("P", model_flight(plan.departure, plan.legs).0)
  for replay in replays {
    for _ in 0..replay.onward {
      filed = exercise.flights["P"]
      _ = exercise.report("P", filed.route.get(filed.passed) else break)
    }

    update_beliefs(edit exercise, edit beliefs)
    was = copy exercise.flights["P"]
    if replay.turn is some((ahead, leg)) and was.route.get(was.passed + ahead - 1) is some(fix) {
      _ = exercise.reroute("P", model_flight(number_of(fix), [leg]).0)
    }

    if replay.is_heard_first { update_beliefs(edit exercise, edit beliefs) }
    target = was.route.get(was.passed - 2 - replay.back).map(fix => Target { fix })
    _ = exercise.rewind("P", target)
    now = copy exercise.flights["P"]
    if now.passed == was.passed { continue }

    update_beliefs(edit exercise, edit beliefs)
    modeled = ModelFlight { route: now.route.map(number_of), last_reported: now.passed - 1 }
    for band, believed in beliefs {
      if modeled.has_yet_to_leave(band) { expect believed == now.route }
    }
  }
}
