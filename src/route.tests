import ./geometry { Point }

fn names(text: Str) -> List<Name> { text.words().map(word => Name(word)) }

// J1 and J2 cross at C, and Z is on no airway.
fn sample_chart() -> Chart {
  var chart = Chart.new()
  for name in names("A B C D E N S Z") { chart.add_fix(name, Point { x: 0, y: 0 }) }
  chart.add_airway("J1", names("A B C D E"))
  chart.add_airway("J2", names("N C S"))
  chart
}

fn expanded(route: Str) -> Text {
  chart = sample_chart()
  fixes = expand(chart, route.words().map(word => Text(word))) catch e {
    return "{e.problem.code} {e.position}"
  }

  fixes.join(" ")
}

test "a leg has the airway's fixes from its entry to its exit, in either direction" {
  expect expanded("A J1 E") == "A B C D E"
  expect expanded("B J1 C") == "B C"
  expect expanded("D J1 A") == "D C B A"
}

test "legs join at a shared fix, which appears once" {
  expect expanded("A J1 C J2 S") == "A B C S"
  expect expanded("Z DCT N J2 C J1 E DCT Z") == "Z N C D E Z"
  expect expanded("A J1 C J1 A") == "A B C B A"
}

test "a fix that isn't on its airway is rejected with its position" {
  expect expanded("N J1 E") == "not-on-airway 1"
  expect expanded("A J1 S") == "not-on-airway 3"
  expect expanded("A J1 D J2 S") == "not-on-airway 3"
  expect expanded("A J1 C J2 E") == "not-on-airway 5"
}

test "any other fault is rejected with the position of the first bad token" {
  expect expanded("X J9 Y") == "unknown-fix 1"
  expect expanded("A J9 Y") == "unknown-airway 2"
  expect expanded("A B") == "unknown-airway 2"
  expect expanded("N J1 Y") == "not-on-airway 1"
  expect expanded(each("A J1 Y", "A DCT e", "A J1 J2")) == "unknown-fix 3"
  expect expanded(each("A J1 A", "A DCT A")) == "same-fix 3"
  expect expanded("") == "missing-token 1"
  expect expanded("A") == "missing-token 2"
  expect expanded("A J1 C J2") == "missing-token 5"
}

test "a route may have 500 fixes and no more" {
  longest = "A" + " J1 E J1 A".repeat(62) + " J1 D"
  expect expanded(longest).words().count() == 500
  expect expanded("{longest} J1 E") == "too-many-fixes 253"
}
