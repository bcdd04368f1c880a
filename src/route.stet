// Expands a route string into every fix that the flight passes. The string's tokens alternate
// between a fix and the way to the next one, which is an airway or DCT.
import ./chart { Chart, direct }
import ./names { Name }

const max_fixes = 500

pub table Problem | code: Str {
  unknown_fix     | "unknown-fix"
  unknown_airway  | "unknown-airway"
  not_on_airway   | "not-on-airway"
  same_fix        | "same-fix"
  missing_token   | "missing-token"
  too_many_fixes  | "too-many-fixes"
  not_ahead       | "not-ahead"
}

// `position` counts tokens from 1.
pub data BadRoute { problem: Problem, position: Int }

// `earlier` is the number of fixes that the whole route has before these, which count toward its
// limit.
pub fn expand(chart: Chart, tokens: [Text], earlier: Size = 0) -> List<Name> fails BadRoute {
  // Every valid route is accepted, and no other.
  claim succeeds == is_valid(chart, tokens, earlier)

  // A rejection names the first token that has a problem, and a problem that it has.
  claim if fails BadRoute { problem, position } {
    has_problem(chart, tokens, earlier, position, problem)
      and is_sound_before(chart, tokens, earlier, position)
  }

  claim if succeeds { result == fixes_up_to(chart, tokens, tokens.size) }

  claim if succeeds {
    every fix in result { chart.fixes.has(fix) }
  }

  // The flight goes somewhere, and it starts and ends where its author said.
  claim if succeeds {
    2 <= result.size <= max_fixes - earlier
      and result[0] == tokens[0]
      and result[result.size - 1] == tokens[tokens.size - 1]
  }

  var fixes: List<Name> = [fix_at(chart, tokens, 1)], entry_position = 1
  loop {
    invariant entry_position % 2 == 1 and 1 <= entry_position <= tokens.size
    invariant fixes == fixes_up_to(chart, tokens, entry_position)
    invariant every fix in fixes { chart.fixes.has(fix) }
    invariant is_sound_before(chart, tokens, earlier, entry_position)
    invariant entry_position == 1 or earlier + fixes.size <= max_fixes
    invariant chart.fixes.has(tokens[entry_position - 1])
    invariant entry_position == 1
      or (entry_position < tokens.size and tokens[entry_position - 1] != tokens[entry_position - 3])
    invariant not is_off_airway(chart, tokens[entry_position - 1], tokens.get(entry_position - 2))

    exit_position = entry_position + 2
    fixes.append(expand_leg(chart, tokens, entry_position))
    if earlier + fixes.size > max_fixes {
      fail BadRoute { problem: :too_many_fixes, position: exit_position }
    }

    if exit_position == tokens.size { return fixes }
    entry_position = exit_position
  }
}

// A whole route after a reroute, and the index of the fix at which it leaves the old one.
pub data Diversion { route: List<Name>, turn_index: Size }

// Replaces the end of `present`, whose first `passed` fixes end with the last one reported.
pub fn divert(chart: Chart, present: [Name], passed: Size, tokens: [Text]) -> Diversion
    fails BadRoute {
  proved require passed <= present.size

  // The flight keeps its route up to the turn, and then flies these tokens.
  claim if succeeds {
    is_turn(present, passed, tokens[0], result.turn_index)
      and result.route == present[..result.turn_index] + fixes_up_to(chart, tokens, tokens.size)
      and result.route[..result.turn_index + 1] == present[..result.turn_index + 1]
      and result.route.size <= max_fixes
  }

  // What the flight has flown never changes.
  claim if succeeds {
    passed <= result.route.size and result.route[..passed] == present[..passed]
  }

  claim if succeeds and (every fix in present { chart.fixes.has(fix) }) {
    every fix in result.route { chart.fixes.has(fix) }
  }

  // A loaded first fix has to be ahead, and then the tokens are judged as those of any route are.
  claim if not (tokens.first() is some(first) and chart.fixes.has(first)) {
    fails BadRoute { problem, position: 1 } and has_problem(chart, tokens, 0, 1, problem)
  } else if every index in max(passed - 1, 0)..present.size { present[index] != tokens[0] } {
    fails BadRoute { problem: :not_ahead, position: 1 }
  } else {
    every index in 0..present.size {
      if is_turn(present, passed, tokens[0], index) {
        succeeds == is_valid(chart, tokens, index)
          and (if fails BadRoute { problem, position } {
            has_problem(chart, tokens, index, position, problem)
              and is_sound_before(chart, tokens, index, position)
          })
      }
    }
  }

  turn_fix = fix_at(chart, tokens, 1)
  start = max(passed - 1, 0)
  distance = present[start..].find(turn_fix) else fail BadRoute { problem: :not_ahead, position: 1 }
  turn_index = start + distance
  Diversion { route: present[..turn_index] + expand(chart, tokens, turn_index), turn_index }
}

// Returns the fixes after a leg's entry, up to and including its exit.
fn expand_leg(chart: Chart, tokens: [Text], entry_position: Int) -> List<Name> fails BadRoute {
  proved require 1 <= entry_position <= tokens.size
  claim if succeeds {
    every fix in result { chart.fixes.has(fix) }
  }

  claim if succeeds {
    entry_position <= tokens.size - 2
      and result == leg_fixes(
        chart,
        tokens[entry_position - 1],
        tokens[entry_position],
        tokens[entry_position + 1],
      )
  }

  way_position = entry_position + 1
  exit_position = entry_position + 2
  entry = fix_at(chart, tokens, entry_position)
  way = token_at(tokens, way_position)
  if way == direct { return [exit_at(chart, tokens, exit_position, entry)] }

  airway = chart.airways.get(way)
    else fail BadRoute { problem: :unknown_airway, position: way_position }
  from = airway.find(entry) else fail BadRoute { problem: :not_on_airway, position: entry_position }
  to = airway.find(exit_at(chart, tokens, exit_position, entry))
    else fail BadRoute { problem: :not_on_airway, position: exit_position }
  stretch(airway, from, to)
}

// Returns the fixes after index `from` on the way to index `to`, in either direction.
fn stretch(airway: [Name], from: Size, to: Size) -> List<Name> {
  require from < airway.size and to < airway.size
  claim result.size == (to - from).abs()
  claim every i, fix in result {
    fix == airway[if from < to { from + 1 + i } else { from - 1 - i }]
  }

  if from < to { copy airway[from + 1..to + 1] } else { airway[to..from].reversed() }
}

fn exit_at(chart: Chart, tokens: [Text], position: Int, entry: Name) -> Name fails BadRoute {
  proved require position >= 1

  exit = fix_at(chart, tokens, position)
  if exit == entry { fail BadRoute { problem: :same_fix, position } }
  exit
}

fn fix_at(chart: Chart, tokens: [Text], position: Int) -> Name fails BadRoute {
  proved require position >= 1

  if Name.of(token_at(tokens, position)) is some(name) and chart.fixes.has(name) { return name }
  fail BadRoute { problem: :unknown_fix, position }
}

fn token_at(tokens: [Text], position: Int) -> Str fails BadRoute {
  proved require position >= 1

  tokens.get(position - 1) else fail BadRoute { problem: :missing_token, position }
}

// ## What a route means
// The claims above are in these terms, which share no code with the expansion.

// The fixes after a leg's entry, up to and including its exit: a step at a time along its airway.
spec fn leg_fixes(chart: Chart, entry: Text, way: Text, exit: Text) -> [Text] {
  if way == direct { return [exit] }
  airway = chart.airways.get(way) else return []
  from = airway.find_where(fix => fix == entry) else return []
  to = airway.find_where(fix => fix == exit) else return []
  range_list(0, (to - from).abs())
    .map(i => airway[if from < to { from + 1 + i } else { from - 1 - i }])
}

// Every fix that the flight passes, from its departure to the fix at `position`.
pub spec fn fixes_up_to(chart: Chart, tokens: [Text], position: Int) -> [Text] {
  if not (1 <= position <= tokens.size) { return [] }
  if position < 3 { return [tokens[0]] }
  fixes_up_to(chart, tokens, position - 2)
    + leg_fixes(chart, tokens[position - 3], tokens[position - 2], tokens[position - 1])
}

// Whether the token at `position` has this problem, whatever is wrong with the others.
spec fn has_problem(
  chart: Chart,
  tokens: [Text],
  earlier: Int,
  position: Int,
  problem: Problem,
) -> Bool {
  if not (1 <= position <= tokens.size) {
    return problem is :missing_token
      and position == tokens.size + 1
      and (tokens.size < 3 or tokens.size % 2 == 0)
  }

  token = tokens[position - 1]
  if position % 2 == 0 {
    return problem is :unknown_airway and token != direct and not chart.airways.has(token)
  }

  match problem {
    :unknown_fix => not chart.fixes.has(token)
    :not_on_airway => is_off_airway(chart, token, tokens.get(position - 2))
      or is_off_airway(chart, token, tokens.get(position))
    :same_fix => position >= 3 and token == tokens[position - 3]
    :too_many_fixes =>
      position >= 3 and earlier + fixes_up_to(chart, tokens, position).size > max_fixes
    :unknown_airway | :missing_token | :not_ahead => false
  }
}

spec fn is_off_airway(chart: Chart, fix: Text, way: Text?) -> Bool {
  way is some(name)
    and name != direct
    and chart.airways.get(name) is some(airway)
    and not airway.any(on => on == fix)
}

// Whether no token before `end` has a problem.
spec fn is_sound_before(chart: Chart, tokens: [Text], earlier: Int, end: Int) -> Bool {
  every position in 1..end {
    every problem: Problem { not has_problem(chart, tokens, earlier, position, problem) }
  }
}

// The position after the last token counts too, since that's where one may be missing.
pub spec fn is_valid(chart: Chart, tokens: [Text], earlier: Int) -> Bool {
  is_sound_before(chart, tokens, earlier, tokens.size + 2)
}

// Whether `index` is the first visit to the fix at or after the last fix reported.
spec fn is_turn(route: [Name], passed: Int, fix: Text, index: Int) -> Bool {
  max(passed - 1, 0) <= index < route.size
    and route[index] == fix
    and every before in max(passed - 1, 0)..index { route[before] != fix }
}
