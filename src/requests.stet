// Parses a line into a request. README.md describes the commands.
import ./engine { Command }
import ./flight { Status, Target, Visit }
import ./geometry { Coordinate, Point }
import ./names { Name }
import ./refusal { Refusal }

pub type Request =
  | command(Command)
  | next_strip(sector: Name, timeout: Duration)
  | list_strips(status: Status?)
  | show_flight(callsign: Name)

// This looks at bytes, since a comment needn't be UTF-8.
pub fn is_blank_or_comment(line: [u8]) -> Bool {
  first_word = line.words().first() else return true
  first_word.starts_with("#")
}

pub fn parse(line: [u8]) -> Request {
  text = line.utf8() else fail Refusal.unknown_command
  words = text.words().list()
  match words[..] {
    ["FIX", name, position] => :command(:add_fix(parse_name(name), parse_point(position)))
    ["AIRWAY", name, ..] => :command(:add_airway(parse_name(name), words[2..].map(parse_name)))
    ["SECTOR", name, ..] => :command(:add_sector(parse_name(name), parse_corners(words[2..])))
    // The route's tokens are checked as it's expanded, so that a bad one is given its position.
    ["FILE", callsign, ..] =>
      :command(:file_by_crossing(parse_name(callsign), words[2..].map(word => Text(word))))
    ["REROUTE", callsign, ..] =>
      :command(:reroute(parse_name(callsign), words[2..].map(word => Text(word))))
    ["REPORT", callsign, fix] => :command(:report(parse_name(callsign), parse_name(fix)))
    ["REPORT", callsign, fix, visit] =>
      :command(:report_visit(parse_name(callsign), parse_name(fix), parse_visit(visit)))
    ["REWIND", callsign] => :command(:rewind_and_revise(parse_name(callsign), none))
    ["REWIND", callsign, fix] =>
      :command(:rewind_and_revise(parse_name(callsign), Target { fix: parse_name(fix) }))
    ["REWIND", callsign, fix, visit] => {
      target = Target { fix: parse_name(fix), visit: parse_visit(visit) }
      :command(:rewind_and_revise(parse_name(callsign), target))
    }
    ["NEXT", sector] => :next_strip(parse_name(sector), forever)
    ["NEXT", sector, seconds] => :next_strip(parse_name(sector), parse_seconds(seconds))
    ["STRIPS"] => :list_strips(none)
    ["STRIPS", status] => :list_strips(parse_status(status))
    ["FLIGHT", callsign] => :show_flight(parse_name(callsign))
    ["FIX" | "AIRWAY" | "SECTOR" | "FILE" | "REROUTE" | "REPORT" | "REWIND", ..]
      | ["NEXT" | "STRIPS" | "FLIGHT", ..] => fail Refusal.bad_arguments
    else => fail Refusal.unknown_command
  }
}

fn parse_status(word: Str) -> Status { Status.from_name(word) else fail Refusal.bad_arguments }

fn parse_seconds(word: Str) -> Duration {
  Duration.from_seconds(word.parse_digits(10) else fail Refusal.bad_arguments)
}

fn parse_visit(word: Str) -> Visit {
  number = word.parse_digits(10) else fail Refusal.bad_arguments
  Visit.of(number) else fail Refusal.bad_arguments
}

fn parse_name(word: Str) -> Name { Name.of(word) else fail Refusal.bad_arguments }

// Many map formats give the first corner again at the end. That's dropped here and not by the
// engine, where it would load a sector that an earlier build had logged and refused.
fn parse_corners(words: [Str]) -> List<Point> {
  var corners = words.map(parse_point)
  if corners.size > 1 and corners.last() == corners.first() { _ = corners.pop() }
  corners
}

fn parse_point(word: Str) -> Point {
  (x, rest) = word.cut(',')
  y = rest else fail Refusal.bad_arguments
  Point { x: parse_coordinate(x), y: parse_coordinate(y) }
}

fn parse_coordinate(word: Str) -> Coordinate {
  number = word.to_int() else fail Refusal.bad_arguments
  Coordinate.of(number) else fail Refusal.bad_arguments
}

expect parse("FIX A -1000000,1000000")
  == :command(:add_fix("A", Point { x: -1_000_000, y: 1_000_000 }))

expect parse(
  each("FIX", "FIX A", "FIX a 0,0", "FIX A 0", "FIX A 0,1000001", "FIX A 0,0,0")
) fails :bad_arguments

expect parse(each("FIX#", "fix A 0,0", "GET / HTTP/1.1")) fails :unknown_command
expect parse(each("NEXT", "NEXT MID -1", "NEXT MID 1.5", "NEXT MID 1 2")) fails :bad_arguments
expect parse(each("FLIGHT", "FLIGHT p", "FLIGHT P A")) fails :bad_arguments
expect parse(each("REROUTE", "REROUTE p A DCT B")) fails :bad_arguments
expect parse(each("REWIND", "REWIND p", "REWIND P a", "REWIND P a 1")) fails :bad_arguments

expect parse("REPORT P A 500") == :command(:report_visit("P", "A", 500))

expect parse(
  "{each("REPORT", "REWIND")} P A {each("0", "501", "-1", "1.5", "B", "1 2", "9".repeat(20))}"
) fails :bad_arguments
