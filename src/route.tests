import ./geometry { Point }

fn names(text: Str) -> List<Name> { text.words().map(word => Name(word)) }

// J1 and J2 cross at C, and Z is on no airway.
fn sample_chart() -> Chart {
  var chart = Chart.new()
  for name in names("A B C D E N S Z") { chart.add_fix(name, Point { x: 0, y: 0 }) }
  chart.add_airway("J1", names("A B C D E"))
  chart.add_airway("J2", names("N C S"))
  chart
}

fn expanded_on(chart: Chart, tokens: [Text]) -> Text {
  fixes = expand(chart, tokens) catch e { return "{e.problem.code} {e.position}" }
  fixes.join(" ")
}

fn expanded(route: Str) -> Text {
  expanded_on(sample_chart(), route.words().map(word => Text(word)))
}

test "a leg has the airway's fixes from its entry to its exit, in either direction" {
  expect expanded("A J1 E") == "A B C D E"
  expect expanded("B J1 C") == "B C"
  expect expanded("D J1 A") == "D C B A"
}

test "legs join at a shared fix, which appears once" {
  expect expanded("A J1 C J2 S") == "A B C S"
  expect expanded("Z DCT N J2 C J1 E DCT Z") == "Z N C D E Z"
  expect expanded("A J1 C J1 A") == "A B C B A"
}

test "a fix that isn't on its airway is rejected with its position" {
  expect expanded("N J1 E") == "not-on-airway 1"
  expect expanded("A J1 S") == "not-on-airway 3"
  expect expanded("A J1 D J2 S") == "not-on-airway 3"
  expect expanded("A J1 C J2 E") == "not-on-airway 5"
}

test "any other fault is rejected with the position of the first bad token" {
  expect expanded("X J9 Y") == "unknown-fix 1"
  expect expanded("A J9 Y") == "unknown-airway 2"
  expect expanded("A B") == "unknown-airway 2"
  expect expanded("N J1 Y") == "not-on-airway 1"
  expect expanded(each("A J1 Y", "A DCT e", "A J1 J2")) == "unknown-fix 3"
  expect expanded(each("A J1 A", "A DCT A")) == "same-fix 3"
  expect expanded("") == "missing-token 1"
  expect expanded("A") == "missing-token 2"
  expect expanded("A J1 C J2") == "missing-token 5"
}

test "a route may have 500 fixes and no more" {
  longest = "A" + " J1 E J1 A".repeat(62) + " J1 D"
  expect expanded(longest).words().count() == 500
  expect expanded("{longest} J1 E") == "too-many-fixes 253"
}

// ## Diversions

fn diverted(present: Str, passed: Size, route: Str) -> Text {
  (chart, tokens) = (sample_chart(), route.words().map(word => Text(word)))
  diversion = divert(chart, names(present), passed, tokens) catch e {
    return "{e.problem.code} {e.position}"
  }

  diversion.route.join(" ")
}

test "a diversion starts at the first visit to its fix at or after the last one reported" {
  expect diverted("A B C B A", each(0, 1, 2), "B DCT Z") == "A B Z"
  expect diverted("A B C B A", each(3, 4), "B DCT Z") == "A B C B Z"
  expect diverted("A B C B A", each(0, 1), "A J1 C") == "A B C"
  expect diverted("A B C B A", each(2, 5), "A J1 C") == "A B C B A B C"
}

test "a loaded first fix that isn't ahead is rejected before any other fault" {
  expect diverted("A B C", 2, each("A J1 E", "Z DCT A", "A", "Z J1 E", "A J9 Y")) == "not-ahead 1"
  expect diverted("A B C", 2, each("Y DCT A", "b DCT A")) == "unknown-fix 1"
  expect diverted("A B C", 2, "") == "missing-token 1"
  expect diverted("A B C", 2, "C") == "missing-token 2"
  expect diverted("A B C", 2, "B J2 S") == "not-on-airway 1"
}

test "the fixes that a diversion keeps count toward the limit" {
  present = "{"A B ".repeat(249)}C Z"
  expect diverted(present, 0, "C J1 D").words().count() == 500
  expect diverted(present, 0, each("C J1 E", "C J1 E J9 Y")) == "too-many-fixes 3"
  expect diverted(present, 0, "C J1 D DCT E") == "too-many-fixes 5"
  expect diverted(present, 500, "Z DCT A") == "too-many-fixes 3"
  expect diverted(present, 500, "Z DCT Y") == "unknown-fix 3"
}

// ## A plain model
// It's written from README.md, and shares no code with `expand` or with its claims.

// Walks the airway, and keeps what follows the entry. Returns none if it meets the exit first.
fn model_walk(airway: [Name], entry: Str, exit: Str) -> List<Text>? {
  var flown = List<Text>(), has_joined = false
  for fix in airway {
    if has_joined { flown.push(fix) }
    if fix == exit { break }
    if fix == entry { has_joined = true }
  }

  if has_joined { flown } else { none }
}

fn model_expanded(chart: Chart, tokens: [Text]) -> Text {
  var flown = List<Text>(), airway: List<Name>? = none
  for i, token in tokens {
    here = flown.last() else ""
    if i % 2 == 1 {
      airway = chart.airways.get(token)
      if airway is none and token != "DCT" { return "unknown-airway {i + 1}" }
      if airway is some(fixes) and not fixes.any(fix => fix == here) { return "not-on-airway {i}" }
      continue
    }

    if not chart.fixes.has(token) { return "unknown-fix {i + 1}" }
    if token == here { return "same-fix {i + 1}" }
    if airway is some(fixes) {
      if not fixes.any(fix => fix == token) { return "not-on-airway {i + 1}" }
      flown.append(
        model_walk(fixes, here, token)
          else model_walk(fixes.reversed(), here, token)
          else panic("one way reaches the entry first")
      )
    } else {
      flown.push(token)
    }
  }

  if tokens.size < 3 or tokens.size % 2 == 0 { return "missing-token {tokens.size + 1}" }
  flown.join(" ")
}

// Compares this route, and every longer one of up to five tokens.
fn expect_model_agrees_from(chart: Chart, tokens: List<Text>) {
  expect expanded_on(chart, tokens) == model_expanded(chart, tokens)

  if tokens.size == 5 { return }
  choices = if tokens.size % 2 == 0 { "A C E N S Z Y J1" } else { "J1 J2 DCT J9 C" }
  for token in choices.words() { expect_model_agrees_from(chart, tokens + [Text(token)]) }
}

test "every short route, good or bad, agrees with the model" {
  expect_model_agrees_from(sample_chart(), [])
}

// There are five fixes and three airways, so the last number of each is unknown.
type FixNumber = Int where 0 <= it <= 5
type WayNumber = Int where 0 <= it <= 3
data Leg { airway: WayNumber?, exit: FixNumber }

test "a long route over any airways agrees with the model" (
  orders: [[u8; 5]; 3],
  departure: FixNumber,
  legs: List<Leg>,
) {
  var chart = Chart.new()
  for fix in 0..5 { chart.add_fix("F{fix}", Point { x: 0, y: 0 }) }
  for number, order in orders {
    fixes = [0, 1, 2, 3, 4].sorted_by(fix => order[fix]).map(fix => Name("F{fix}"))
    chart.add_airway("J{number}", fixes[..5 - number])
  }

  // A bad leg is compared and then left out, so that the route goes on growing.
  var tokens: List<Text> = ["F{departure}"]
  for leg in legs.first_items(100) {
    way: Text = if leg.airway is some(number) { "J{number}" } else { "DCT" }
    longer = tokens + [way, "F{leg.exit}"]
    expected = model_expanded(chart, longer)
    expect expanded_on(chart, longer) == expected
    if expected.starts_with("F") { tokens = longer }
  }
}
