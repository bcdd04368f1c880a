test "a rewind's target is the visit that it names, or else the latest that's been reached" {
  filed = Flight { route: ["A", "B", "W", "B", "A", "C"], strips: Map(), passed: 4 }
  expect filed.passed_at(none) == 0
  expect filed.passed_at(Target { fix: "A" }) == 1
  expect filed.passed_at(Target { fix: "B" }) == 4
  expect filed.passed_at(Target { fix: "B", visit: 1 }) == 2
  expect filed.passed_at(Target { fix: "B", visit: 2 }) == 4
  expect filed.passed_at(Target { fix: "A", visit: 2 }) fails :not_behind
  expect filed.passed_at(Target { fix: "C" }) fails :not_behind
  expect filed.passed_at(Target { fix: "C", visit: 2 }) fails :off_route
  expect filed.passed_at(Target { fix: "Z" }) fails :off_route
}
