// Position reports: which are accepted, and the strips that they release or hold.
part of flight

pub table Fault  | code: Str {
  backwards      | "backwards"
  skips_boundary | "skips-boundary"
  repeated       | "repeated"
  off_route      | "off-route"
}

// Each list has the sectors whose strips the report released or held. A taken strip can't be held,
// so `taken` has the sector and the boundary fix of each one that the report is rejected for
// skipping.
pub type Outcome =
  | accepted(released: List<Name>)
  | rejected(fault: Fault, held: List<Name>, taken: Map<Name, Name>)

// Which of the times that the route has a fix, counting from 1.
pub type Visit = Int where 1 <= it <= 500

pub fn Flight.report(edit self, fix: Name, visit: Visit? = none) -> Outcome {
  spec behind = old @route[..@passed]
  spec is_next = old @route.get(@passed) == fix

  claim @route == old @route and @strips.size == old @strips.size

  // A strip's status changes only if the answer names it, and nothing else about it changes.
  claim every sector, was in old @strips {
    @strips.get(sector) == Strip { ..was, status: status_after(result, sector, was.status) }
  }

  // The answer names only this flight's sectors, once each, and none that was already released.
  claim every sector in named_sectors(result) {
    named_sectors(result).count_of(sector) == 1
      and (old @strips).get(sector) is some(was)
      and was.status is not :released
  }

  // A strip is released only by a report of its own boundary fix, and the answer names it.
  claim every sector, was in old @strips {
    @strips.get(sector) is some(now)
      and now.boundary_index == was.boundary_index
      and (if now.status is :released and was.status is not :released {
        @route[now.boundary_index] == fix and result is :accepted(released) and released.has(sector)
      })
  }

  // An accepted report moves the flight forward to that fix, and a rejected one doesn't move it.
  claim if result is :accepted(_) {
    @passed > old @passed and @route[@passed - 1] == fix
  } else {
    @passed == old @passed
  }

  // A flight is never stuck with nothing to show why.
  claim if result is :rejected(:skips_boundary, held, taken) { held.size + taken.size > 0 }

  // A report that names its visit never moves the flight to another one.
  claim if visit is some(number) and result is :accepted(_) {
    @route[..@passed].count_of(fix) == number
  }

  // It's judged at exactly that place in the route, if there is one.
  claim if visit is some(number) {
    every index in 0..@route.size {
      if is_visit(@route, index, fix, number) {
        if index >= old @passed {
          (old self).is_answer_ahead(index, result, @passed)
        } else if index == old @passed - 1 {
          result == :rejected(:repeated, [], Map())
        } else {
          (old self).is_answer_behind(result)
        }
      }
    }
  }

  claim if @route.count_of(fix) < (visit else 1) { result == :rejected(:off_route, [], Map()) }

  // With no visit, the next fix is always accepted. Failing that, a fix that the flight has passed
  // is taken for that earlier visit, and any other for its first.
  claim if visit is none and is_next { result is :accepted(_) and @passed == old @passed + 1 }
  claim if visit is none and not behind.has(fix) and @route.find(fix) is some(index) {
    (old self).is_answer_ahead(index, result, @passed)
  }

  claim if visit is none and behind.has(fix) and not is_next {
    if behind.last() == fix {
      result == :rejected(:repeated, [], Map())
    } else {
      (old self).is_answer_behind(result)
    }
  }

  place = if visit is some(number) { @locate_visit(fix, number) } else { @locate(fix) }
  match place {
    :ahead(index) => {
      if @skips_boundary(index) {
        taken = @taken_fixes_before(index)
        return :rejected(:skips_boundary, @hold_through(index - 1), taken)
      }

      :accepted(@advance_to(index))
    }
    :behind => {
      boundary = @next_boundary() else return :rejected(:backwards, [], Map())
      :rejected(:backwards, @hold_through(boundary), Map())
    }
    // A client that lost its reply sends the same report again, so this holds nothing.
    :here => :rejected(:repeated, [], Map())
    :nowhere => :rejected(:off_route, [], Map())
  }
}

spec fn is_visit(route: [Name], index: Int, fix: Name, visit: Int) -> Bool {
  route[index] == fix and route[..index].count_of(fix) == visit - 1
}

// A fix that's further on is accepted unless it skips a boundary fix, and then exactly the strips
// that it skips are held, apart from any that's taken. Those are named with their fixes.
spec fn Flight.is_answer_ahead(self, index: Int, outcome: Outcome, now_passed: Int) -> Bool {
  if every _, strip in @strips { not @is_skipped_spec(strip, index) } {
    outcome is :accepted(_) and now_passed == index + 1
  } else {
    outcome is :rejected(:skips_boundary, held, taken)
      and @are_taken_fixes(taken, index)
      and every sector, strip in @strips {
        held.has(sector) == (@is_skipped_spec(strip, index) and not strip.is_sent)
      }
  }
}

spec fn Flight.are_taken_fixes(self, taken: Map<Name, Name>, index: Int) -> Bool {
  every sector: Name {
    taken.get(sector)
      == if @strips.get(sector) is some(strip)
          and strip.is_sent
          and @is_skipped_spec(strip, index) {
            @boundary_fix_spec(strip)
          } else {
            none
          }
  }
}

// A report that goes backwards is rejected, and holds exactly the strips that were next to be
// released.
spec fn Flight.is_answer_behind(self, outcome: Outcome) -> Bool {
  outcome is :rejected(:backwards, held, taken)
    and taken.is_empty()
    and every sector, strip in @strips {
      held.has(sector) == (strip.status is not :released and @is_due_first(strip))
    }
}

pub spec fn named_sectors(outcome: Outcome) -> [Name] {
  match outcome {
    :accepted(released) => released
    :rejected(_, held, _) => held
  }
}

spec fn status_after(outcome: Outcome, sector: Name, before: Status) -> Status {
  if not named_sectors(outcome).has(sector) { return before }
  if outcome is :accepted(_) { :released } else { :held }
}

// Whether the flight has no other strip to release before this one.
spec fn Flight.is_due_first(self, strip: Strip) -> Bool {
  every _, other in @strips {
    other.is_sent or not (@passed <= other.boundary_index < strip.boundary_index)
  }
}

type Place = ahead(index: Size) | here | behind | nowhere

fn Flight.locate_visit(self, fix: Name, visit: Visit) -> Place {
  index = find_visit(@route, fix, visit) else return :nowhere
  if index >= @passed { return :ahead(index) }
  if index == @passed - 1 { :here } else { :behind }
}

fn find_visit(route: [Name], fix: Name, visit: Visit) -> Size? {
  claim (result is none) == (route.count_of(fix) < visit)
  claim if result is some(index) {
    index < route.size and route[..index + 1].count_of(fix) == visit
  }

  claim every index in 0..route.size { is_visit(route, index, fix, visit) == (result == index) }

  var seen = 0
  for index, name in route {
    invariant seen == route[..index].count_of(fix) and seen < visit

    if name == fix { seen += 1 }
    if seen == visit { return index }
  }

  none
}

// Guesses the visit for a report that names none. If the route comes back to a fix that the flight
// has passed, it's the later visit only when that's the very next fix. Otherwise a stale report
// could release a strip early.
fn Flight.locate(self, fix: Name) -> Place {
  if @route.get(@passed) == fix { return :ahead(@passed) }
  if @route.get(@passed - 1) == fix { return :here }
  index = @route.find(fix) else return :nowhere
  if index < @passed { :behind } else { :ahead(index) }
}

// After a rewind, even a taken strip's boundary fix may have to be reported again.
fn Flight.skips_boundary(self, index: Size) -> Bool {
  @strips.any((_, strip) => @is_skipped(strip, index))
}

// Whether a report of the fix at `index` would skip the strip's boundary fix.
fn Flight.is_skipped(self, strip: Strip, index: Size) -> Bool {
  claim result == @is_skipped_spec(strip, index)

  @passed <= strip.boundary_index < index and strip.stops_reports()
}

spec fn Flight.is_skipped_spec(self, strip: Strip, index: Int) -> Bool {
  strip.former_fix is none and @passed <= strip.boundary_index < index
}

// The boundary fixes that have to be reported before `index`, of the strips that are taken.
fn Flight.taken_fixes_before(self, index: Size) -> Map<Name, Name> {
  claim @are_taken_fixes(result, index)

  var fixes = Map<Name, Name>()
  for sector, strip in @strips {
    if strip.is_sent and @is_skipped(strip, index) { fixes[sector] = @boundary_fix(strip) }
  }

  fixes
}

// Returns the index of the boundary fix that's next to release a strip.
fn Flight.next_boundary(self) -> Size? {
  claim if result is some(index) {
    any _, strip in @strips {
      strip.status is not :released and strip.boundary_index == index
    }
  }

  claim every _, strip in @strips {
    strip.status is :released or (result is some(index) and index <= strip.boundary_index)
  }

  var next: Size? = none
  for _, strip in @strips {
    if strip.status is :released { continue }
    next = min(next else strip.boundary_index, strip.boundary_index)
  }

  next
}

// Counts the sector's unsent strips whose boundary fix is from index `first` to `last`: 0 or 1.
spec fn count_between(strips: Map<Name, Strip>, sector: Name, first: Int, last: Int) -> Int {
  if strips.get(sector) is some(strip)
      and not strip.is_sent
      and first <= strip.boundary_index <= last {
    1
  } else {
    0
  }
}

fn Flight.advance_to(edit self, index: Size) -> List<Name> {
  proved require @passed <= index < @route.size
  proved require every _, strip in @strips { not @is_skipped_spec(strip, index) }
  claim @route == old @route and @passed == index + 1 and @strips.size == old @strips.size
  claim every sector, was in old @strips {
    @strips.get(sector)
      == Strip { ..was, status: if was.boundary_index == index { :released } else { was.status } }
  }

  claim every name: Name {
    result.count_of(name) == count_between(old @strips, name, index, index)
  }

  @passed = index + 1
  var released = List<Name>()
  for sector, edit strip in @strips {
    invariant every name: Name {
      released.count_of(name)
        == if _rest.has(name) { 0 } else { count_between(old @strips, name, index, index) }
    }

    if strip.boundary_index == index and not strip.is_sent {
      strip.status = :released
      released.push(sector)
    }
  }

  released
}

// Holds each unreleased strip whose boundary fix is at or before `index`.
fn Flight.hold_through(edit self, index: Int) -> List<Name> {
  claim @route == old @route and @passed == old @passed and @strips.size == old @strips.size
  claim every sector, strip in @strips {
    (old @strips).get(sector) is some(was)
      and strip.boundary_index == was.boundary_index
      and strip.is_sent == was.is_sent
      and strip.status
        == if not was.is_sent and @passed <= was.boundary_index <= index {
          :held
        } else {
          was.status
        }
  }

  claim every name: Name {
    result.count_of(name) == count_between(old @strips, name, @passed, index)
  }

  var held = List<Name>()
  for sector, edit strip in @strips {
    invariant every name: Name {
      held.count_of(name)
        == if _rest.has(name) { 0 } else { count_between(old @strips, name, @passed, index) }
    }

    if strip.status is not :released and strip.boundary_index <= index {
      strip.status = :held
      held.push(sector)
    }
  }

  held
}
