// One flight: its route, how far along it has reported, and the strips for the sectors that it
// enters.
import bytes { Bytes }
import ./chart { Chart }
import ./names { Name }

pub type Status = pending | held | released

// A strip's boundary fix is the last fix before the flight crosses into its sector. This keeps its
// index in the route, since a route may pass a fix twice.
pub data Strip { boundary_index: Size, status: Status = :pending, is_sent: Bool = false }

pub type Flight {
  pub readonly route: List<Name>,
  pub readonly strips: Map<Name, Strip>,  // by sector, in the order of their boundary fixes
  pub readonly passed: Size = 0,  // the number of fixes up to and including the last one reported
}
  claim @passed <= @route.size
  claim every _, strip in @strips { strip.boundary_index < @route.size }

  // A strip is released exactly when the flight has got to its boundary fix.
  claim every _, strip in @strips {
    (strip.status is :released) == (strip.boundary_index < @passed)
  }

  // Only a released strip is ever sent.
  claim every _, strip in @strips {
    if strip.is_sent { strip.status is :released }
  }

  // Nothing makes a sent strip unsent, so it can't be sent again.
  claim every method {
    every sector, was in old @strips {
      @strips.get(sector) is some(now) and (now.is_sent or not was.is_sent)
    }
  }

pub Flight is Bytes

// Whether the leg from the route's fix at `index` to the next one enters the sector.
spec fn enters_after(chart: Chart, route: [Name], sector: Name, index: Int) -> Bool {
  if not (0 <= index < route.size - 1) { return false }
  boundary = chart.sectors.get(sector) else return false
  start = chart.fixes.get(route[index]) else return false
  end = chart.fixes.get(route[index + 1]) else return false
  boundary.is_entered(start, end)
}

// Whether each strip is at a crossing into its sector, and each crossing on the first `legs` legs
// has a strip there or earlier.
spec fn are_at_first_crossings(
  strips: Map<Name, Strip>,
  chart: Chart,
  route: [Name],
  legs: Int,
) -> Bool {
  (every sector, strip in strips { enters_after(chart, route, sector, strip.boundary_index) })
    and every sector, _ in chart.sectors {
      every index in 0..legs {
        if enters_after(chart, route, sector, index) {
          strips.get(sector) is some(strip) and strip.boundary_index <= index
        }
      }
    }
}

// Whether each sector that the flight enters has a strip, at the fix before its first crossing, and
// no other sector has one.
pub spec fn Flight.has_right_strips(self, chart: Chart) -> Bool {
  are_at_first_crossings(@strips, chart, @route, @route.size - 1)
}

// Makes a strip for each sector that the route enters, at the first leg that does.
pub fn Flight.new(chart: Chart, take route: List<Name>) -> Flight {
  claim result.route == old route and result.passed == 0
  claim result.has_right_strips(chart)
  claim every _, strip in result.strips { strip.status is :pending }

  points = route.map(fix => chart.fixes.get(fix) else panic("a route has only the chart's fixes"))
  var strips = Map<Name, Strip>()
  for i in 1..points.size {
    invariant are_at_first_crossings(strips, chart, route, i - 1)
    invariant every _, strip in strips { strip.boundary_index < i - 1 }

    for sector, boundary in chart.sectors {
      invariant are_at_first_crossings(strips, chart, route, i - 1)
      invariant every _, strip in strips { strip.boundary_index < i }
      invariant every done, _ in chart.sectors {
        if not _rest.has(done) and enters_after(chart, route, done, i - 1) { strips.has(done) }
      }

      if not strips.has(sector) and boundary.is_entered(points[i - 1], points[i]) {
        strips[sector] = Strip { boundary_index: i - 1 }
      }
    }
  }

  Flight { route, strips }
}

pub fn Flight.boundary_fix(self, strip: Strip) -> Name { @route[strip.boundary_index] }

// Marks a sector's strip as sent and returns it. Returns none if it may not be sent.
pub fn Flight.send(edit self, sector: Name) -> Strip? {
  claim (result is not none)
    == ((old @strips).get(sector) is some(was) and was.status is :released and not was.is_sent)
  claim if result is some(strip) { strip.is_sent and @strips.get(sector) == strip }
  claim @passed == old @passed and @route == old @route

  edit strip = @strips.get(sector) else return none
  if strip.status is not :released or strip.is_sent { return none }
  strip.is_sent = true
  strip
}

// ## Position reports

pub table Fault  | code: Str {
  backwards      | "backwards"
  skips_boundary | "skips-boundary"
  repeated       | "repeated"
  off_route      | "off-route"
}

// Each list has the sectors whose strips the report released or held.
pub type Outcome = accepted(released: List<Name>) | rejected(fault: Fault, held: List<Name>)

pub fn Flight.report(edit self, fix: Name) -> Outcome {
  spec behind = old @route[..@passed]
  spec is_next = old @route.get(@passed) == fix

  claim @route == old @route and @strips.size == old @strips.size

  // A strip is released only by a report of its own boundary fix, and the answer names it.
  claim every sector, was in old @strips {
    @strips.get(sector) is some(now)
      and now.boundary_index == was.boundary_index
      and (if now.status is :released and was.status is not :released {
        @route[now.boundary_index] == fix and result is :accepted(released) and released.has(sector)
      })
  }

  // An accepted report moves the flight forward to that fix, and a rejected one doesn't move it.
  claim if result is :accepted(_) {
    @passed > old @passed and @route[@passed - 1] == fix
  } else {
    @passed == old @passed
  }

  // The next fix is always accepted.
  claim if is_next { result is :accepted(_) and @passed == old @passed + 1 }

  // A fix that's further on is accepted unless it skips a boundary fix, and then each strip that it
  // skips is held.
  claim if not behind.has(fix) and @route.find(fix) is some(index) {
    (result is :accepted(_))
      == (every _, strip in old @strips { not (old @passed <= strip.boundary_index < index) })
  }

  claim if not behind.has(fix) and @route.find(fix) is some(index) {
    every _, strip in @strips {
      if old @passed <= strip.boundary_index < index { strip.status is :held }
    }
  }

  // A report that goes backwards is rejected, and holds the strips that were next to be released.
  spec is_backwards = behind.has(fix) and behind.last() != fix and not is_next

  claim if is_backwards { result is :rejected(:backwards, _) }
  claim if is_backwards {
    every _, strip in @strips {
      if strip.status is not :released and (old self).is_due_first(strip) { strip.status is :held }
    }
  }

  match @locate(fix) {
    :ahead(index) => {
      if @next_boundary() is some(boundary) and boundary < index {
        return :rejected(:skips_boundary, @hold_through(index - 1))
      }

      :accepted(@advance_to(index))
    }
    :behind => {
      boundary = @next_boundary() else return :rejected(:backwards, [])
      :rejected(:backwards, @hold_through(boundary))
    }
    // A client that lost its reply sends the same report again, so this holds nothing.
    :here => :rejected(:repeated, [])
    :nowhere => :rejected(:off_route, [])
  }
}

// Whether the flight has no other boundary fix to report before this strip's.
spec fn Flight.is_due_first(self, strip: Strip) -> Bool {
  every _, other in @strips { not (@passed <= other.boundary_index < strip.boundary_index) }
}

type Place = ahead(index: Size) | here | behind | nowhere

// If the route comes back to a fix that the flight has passed, a report counts as the later visit
// only when that's the very next fix. Otherwise a stale report could release a strip early.
fn Flight.locate(self, fix: Name) -> Place {
  if @route.get(@passed) == fix { return :ahead(@passed) }
  if @route.get(@passed - 1) == fix { return :here }
  index = @route.find(fix) else return :nowhere
  if index < @passed { :behind } else { :ahead(index) }
}

// Returns the index of the first boundary fix that the flight hasn't reported.
fn Flight.next_boundary(self) -> Size? {
  claim if result is some(index) {
    any _, strip in @strips {
      strip.status is not :released and strip.boundary_index == index
    }
  }

  claim every _, strip in @strips {
    strip.status is :released or (result is some(index) and index <= strip.boundary_index)
  }

  var next: Size? = none
  for _, strip in @strips {
    if strip.status is :released { continue }
    next = min(next else strip.boundary_index, strip.boundary_index)
  }

  next
}

fn Flight.advance_to(edit self, index: Size) -> List<Name> {
  proved require @passed <= index < @route.size
  proved require every _, strip in @strips { not (@passed <= strip.boundary_index < index) }

  @passed = index + 1
  var released = List<Name>()
  for sector, edit strip in @strips {
    if strip.boundary_index == index {
      strip.status = :released
      released.push(sector)
    }
  }

  released
}

// Holds each unreleased strip whose boundary fix is at or before `index`.
fn Flight.hold_through(edit self, index: Int) -> List<Name> {
  claim @route == old @route and @passed == old @passed and @strips.size == old @strips.size
  claim every sector, strip in @strips {
    (old @strips).get(sector) is some(was)
      and strip.boundary_index == was.boundary_index
      and strip.is_sent == was.is_sent
      and strip.status == if @passed <= was.boundary_index <= index { :held } else { was.status }
  }

  var held = List<Name>()
  for sector, edit strip in @strips {
    if strip.status is not :released and strip.boundary_index <= index {
      strip.status = :held
      held.push(sector)
    }
  }

  held
}
