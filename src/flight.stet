// One flight: its route, how far along it has reported, and the strips for the sectors that it
// enters.
//
// A spec function named `x_spec` says what the code's `x` has to return, and shares no code with
// it.
import bytes { Bytes }
import ./chart { Chart }
import ./geometry { Boundary, Point }
import ./names { Name }
import ./refusal { Refusal }
import ./route { Diversion }

part flight/former_fixes, flight/reports, flight/reroutes, flight/rewinds
part earlier_builds/flights

pub type Status = pending | held | released

// What a sector is told about a changed route, once it has taken the flight's strip.
pub type Notice = revised | dropped

// A strip's boundary fix is the last fix before the flight crosses into its sector. This keeps its
// index in the route, since a route may pass a fix twice.
pub data Strip {
  boundary_index: Size,
  status: Status = :pending,
  is_sent: Bool = false,
  notice: Notice? = none,  // the one that's waiting for a console
  // A taken strip's boundary fix, if the route no longer crosses there (flight/former_fixes.stet).
  // Its index then only orders the strips, and may be past the end of the route.
  former_fix: Name? = none,
  // Whether the sector has taken the strip or a REVISED since the route last changed. Earlier
  // builds didn't save this, so their strips are taken to be out of date.
  has_current_route: Bool = false,
}

pub type Flight {
  pub readonly route: List<Name>,
  pub readonly strips: Map<Name, Strip>,  // by sector, in the order of their boundary fixes
  pub readonly passed: Size = 0,  // the number of fixes up to and including the last one reported
}
  claim @passed <= @route.size
  claim every _, strip in @strips {
    if strip.former_fix is none { strip.boundary_index < @route.size } else { strip.is_sent }
  }

  // Until it's taken, a strip is released exactly when the flight has got to its boundary fix.
  claim every _, strip in @strips {
    strip.is_sent or (strip.status is :released) == (strip.boundary_index < @passed)
  }

  // Only a released strip is ever sent.
  claim every _, strip in @strips {
    if strip.is_sent { strip.status is :released }
  }

  // A sector only has a notice once it has taken its strip.
  claim every _, strip in @strips {
    if strip.notice is not none { strip.is_sent }
  }

  // One that has the current route has taken its strip, and has nothing more to be told.
  claim every _, strip in @strips {
    if strip.has_current_route { strip.is_sent and strip.notice is none }
  }

  // Nothing makes a sent strip unsent, so it can't be sent again.
  claim every method { @continues(old self) }

  // These follow from that. Stating them here saves each command from working them out.
  claim every method { @keeps_past(old self) and @keeps_taken(old self) }
  claim every method {
    every chart: Chart {
      if (old self).has_right_strips(chart) { @has_right_strips(chart) }
    }
  }

pub Flight is Bytes

fn positions(chart: Chart, route: [Name]) -> List<Point> {
  proved require every fix in route { chart.fixes.has(fix) }
  claim result.size == route.size
  claim every i, fix in route { chart.fixes.get(fix) == result[i] }

  route.map(fix => chart.fixes.get(fix) else panic("a route has only the chart's fixes"))
}

// Whether each sector that the flight enters has a strip, at the fix before its first crossing, and
// no other sector has one. That leaves out sectors that have taken theirs, perhaps on another
// route.
pub spec fn Flight.has_right_strips(self, chart: Chart) -> Bool {
  (every fix in @route { chart.fixes.has(fix) })
    and (every sector, _ in @strips { chart.sectors.has(sector) })
    and every sector, boundary in chart.sectors {
      @has_sent(sector)
        or @strips.get(sector)?.boundary_index
          == boundary.fix_before_crossing(positions(chart, @route))
    }
}

pub spec fn Flight.has_sent(self, sector: Name) -> Bool {
  @strips.get(sector) is some(strip) and strip.is_sent
}

// Whether the flight has flown all that the earlier one had. Unlike `continues`, this holds across
// a reroute.
pub spec fn Flight.keeps_past(self, earlier: Flight) -> Bool {
  @passed >= earlier.passed and every i in 0..earlier.passed { @route[i] == earlier.route[i] }
}

// Whether each strip that was taken is still listed as it was. This holds across a rewind too.
pub spec fn Flight.keeps_taken(self, earlier: Flight) -> Bool {
  every sector, was in earlier.strips {
    if was.is_sent {
      @strips.get(sector) is some(now)
        and now.is_sent
        and now.boundary_index == was.boundary_index
        and @boundary_fix_spec(now) == earlier.boundary_fix_spec(was)
    }
  }
}

// Whether this is the earlier flight, with the same route and strips, and nothing undone.
pub spec fn Flight.continues(self, earlier: Flight) -> Bool {
  @route == earlier.route
    and @passed >= earlier.passed
    and (every sector, _ in @strips { earlier.strips.has(sector) })
    and every sector, was in earlier.strips {
      @strips.get(sector) is some(now)
        and now.boundary_index == was.boundary_index
        and now.former_fix == was.former_fix
        and (now.is_sent or not was.is_sent)
    }
}

// Makes a strip for each sector that the route enters.
pub fn Flight.new(chart: Chart, take route: List<Name>) -> Flight {
  proved require every fix in route { chart.fixes.has(fix) }
  claim never panics
  claim result.route == old route and result.passed == 0
  claim result.has_right_strips(chart)
  claim every sector, strip in result.strips {
    chart.sectors.has(sector) and strip.status is :pending
  }

  points = positions(chart, route)
  var strips = Map<Name, Strip>()
  for sector, boundary in chart.sectors {
    invariant every done, strip in strips {
      chart.sectors.has(done) and strip.boundary_index < route.size and strip.status is :pending
    }

    invariant every done, outline in chart.sectors {
      strips.get(done)?.boundary_index
        == if _rest.has(done) { none } else { outline.fix_before_crossing(points) }
    }

    boundary_index = boundary.fix_before_crossing(points) else continue
    strips[sector] = Strip { boundary_index }
  }

  Flight { route, strips: in_route_order(strips) }
}

// Strips that share a boundary fix keep their order.
fn in_route_order(strips: Map<Name, Strip>) -> Map<Name, Strip> {
  claim never panics
  claim every sector: Name { result.get(sector) == strips.get(sector) }

  sectors = strips.keys().sorted_by(sector => strips[sector].boundary_index)
  Map.of(sectors, sector => (sector, strips[sector]))
}

// Returns the last fix reported, and which visit to it that was.
pub fn Flight.last_report(self) -> (Name, Int)? {
  claim (result is none) == (@passed == 0)
  claim if result is some((fix, visit)) { is_visit(@route, @passed - 1, fix, visit) }

  fix = try @route.get(@passed - 1)
  (fix, @route[..@passed].count(name => name == fix))
}

// Whether the sector has yet to take the flight's released strip, or a notice about it.
pub fn Flight.is_due(self, sector: Name) -> Bool {
  claim result == @is_due_spec(sector)

  @strips.get(sector) is some(strip) and strip.is_due()
}

fn Strip.is_due(self) -> Bool {
  if @is_sent { @notice is not none } else { @status is :released }
}

pub spec fn Flight.is_due_spec(self, sector: Name) -> Bool {
  @strips.get(sector) is some(strip)
    and strip.status is :released
    and (not strip.is_sent or strip.notice is not none)
}

// The sectors to which the flight is due now, and wasn't before.
pub fn Flight.due_since(self, earlier: Flight) -> List<Name> {
  claim every sector: Name {
    result.count_of(sector)
      == if @is_due_spec(sector) and not earlier.is_due_spec(sector) { 1 } else { 0 }
  }

  var sectors = List<Name>()
  for sector, strip in @strips {
    invariant every done: Name {
      sectors.count_of(done)
        == if not _rest.has(done) and @is_due_spec(done) and not earlier.is_due_spec(done) {
          1
        } else {
          0
        }
    }

    if strip.is_due() and not earlier.is_due(sector) { sectors.push(sector) }
  }

  sectors
}

// Marks a sector's strip or its notice as sent, and returns the strip as it was. Returns none if
// neither is due.
pub fn Flight.send(edit self, sector: Name) -> Strip? {
  claim result == if (old self).is_due_spec(sector) { (old @strips).get(sector) } else { none }
  claim not @is_due_spec(sector)

  // Nothing else changes.
  claim @passed == old @passed and @route == old @route and @strips.size == old @strips.size
  claim every other, was in old @strips {
    @strips.get(other)
      == if other == sector and result is not none {
        Strip { ..was, is_sent: true, notice: none, has_current_route: was.notice != :dropped }
      } else {
        was
      }
  }

  if not @is_due(sector) { return none }
  was = @strips[sector]
  has_current_route = was.notice is none | some(:revised)
  @strips[sector] = Strip { ..was, is_sent: true, notice: none, has_current_route }
  was
}
