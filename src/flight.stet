// One flight: its route, how far along it has reported, and the strips for the sectors that it
// enters.
import bytes { Bytes }
import ./chart { Chart }
import ./geometry { Boundary, Point }
import ./names { Name }
import ./refusal { Refusal }
import ./route { Diversion }

part flight/reports

pub type Status = pending | held | released

// What a sector is told about a changed route, once it has taken the flight's strip.
pub type Notice = revised | dropped

// A strip's boundary fix is the last fix before the flight crosses into its sector. This keeps its
// index in the route, since a route may pass a fix twice.
pub data Strip {
  boundary_index: Size,
  status: Status = :pending,
  is_sent: Bool = false,
  notice: Notice? = none,  // the one that's waiting for a console
  // A taken strip's boundary fix, if a rewind has put that ahead and the route no longer crosses
  // there. Its index then only orders the strips, and may be past the end of the route.
  former_fix: Name? = none,
  // Whether the sector has taken the strip or a REVISED since the route last changed. Earlier
  // builds didn't save this, so their strips are taken to be out of date.
  has_current_route: Bool = false,
}

pub type Flight {
  pub readonly route: List<Name>,
  pub readonly strips: Map<Name, Strip>,  // by sector, in the order of their boundary fixes
  pub readonly passed: Size = 0,  // the number of fixes up to and including the last one reported
}
  claim @passed <= @route.size
  claim every _, strip in @strips {
    if strip.former_fix is none { strip.boundary_index < @route.size } else { strip.is_sent }
  }

  // Until it's taken, a strip is released exactly when the flight has got to its boundary fix.
  claim every _, strip in @strips {
    strip.is_sent or (strip.status is :released) == (strip.boundary_index < @passed)
  }

  // Only a released strip is ever sent.
  claim every _, strip in @strips {
    if strip.is_sent { strip.status is :released }
  }

  // A sector only has a notice once it has taken its strip.
  claim every _, strip in @strips {
    if strip.notice is not none { strip.is_sent }
  }

  // One that has the current route has taken its strip, and has nothing more to be told.
  claim every _, strip in @strips {
    if strip.has_current_route { strip.is_sent and strip.notice is none }
  }

  // Nothing makes a sent strip unsent, so it can't be sent again.
  claim every method { @continues(old self) }

pub Flight is Bytes

// What gives a sector a strip. Only a filing that an earlier build logged goes by `touching`.
pub type EntryRule = crossing | touching

fn positions(chart: Chart, route: [Name]) -> List<Point> {
  proved require every fix in route { chart.fixes.has(fix) }
  claim result.size == route.size
  claim every i, fix in route { chart.fixes.get(fix) == result[i] }

  route.map(fix => chart.fixes.get(fix) else panic("a route has only the chart's fixes"))
}

// Whether each sector that the flight enters has a strip, at the fix before its first crossing, and
// no other sector has one. That leaves out sectors that have taken theirs, perhaps on another
// route.
pub spec fn Flight.has_right_strips(self, chart: Chart) -> Bool {
  (every fix in @route { chart.fixes.has(fix) })
    and (every sector, _ in @strips { chart.sectors.has(sector) })
    and every sector, boundary in chart.sectors {
      @has_sent(sector)
        or @strips.get(sector)?.boundary_index
          == boundary.fix_before_crossing(positions(chart, @route))
    }
}

pub spec fn Flight.has_sent(self, sector: Name) -> Bool {
  @strips.get(sector) is some(strip) and strip.is_sent
}

// Whether the flight has flown all that the earlier one had. Unlike `continues`, this holds across
// a reroute.
pub spec fn Flight.keeps_past(self, earlier: Flight) -> Bool {
  @passed >= earlier.passed and every i in 0..earlier.passed { @route[i] == earlier.route[i] }
}

// Whether each strip that was taken is still listed as it was. This holds across a rewind too.
pub spec fn Flight.keeps_taken(self, earlier: Flight) -> Bool {
  every sector, was in earlier.strips {
    if was.is_sent {
      @strips.get(sector) is some(now)
        and now.is_sent
        and now.boundary_index == was.boundary_index
        and @listed_fix(now) == earlier.listed_fix(was)
    }
  }
}

pub spec fn Flight.listed_fix(self, strip: Strip) -> Name? {
  strip.former_fix else @route.get(strip.boundary_index)
}

// Whether this is the earlier flight, with the same route and strips, and nothing undone.
pub spec fn Flight.continues(self, earlier: Flight) -> Bool {
  @route == earlier.route
    and @passed >= earlier.passed
    and (every sector, _ in @strips { earlier.strips.has(sector) })
    and every sector, was in earlier.strips {
      @strips.get(sector) is some(now)
        and now.boundary_index == was.boundary_index
        and now.former_fix == was.former_fix
        and (now.is_sent or not was.is_sent)
    }
}

// Makes a strip for each sector that the route enters.
pub fn Flight.new(chart: Chart, take route: List<Name>, rule: EntryRule = :crossing) -> Flight {
  proved require every fix in route { chart.fixes.has(fix) }
  claim never panics
  claim result.route == old route and result.passed == 0
  claim if rule is :crossing { result.has_right_strips(chart) }
  claim every sector, strip in result.strips {
    chart.sectors.has(sector) and strip.status is :pending
  }

  points = positions(chart, route)
  var strips = Map<Name, Strip>()
  for sector, boundary in chart.sectors {
    invariant every done, strip in strips {
      chart.sectors.has(done) and strip.boundary_index < route.size and strip.status is :pending
    }

    invariant every done, outline in chart.sectors {
      if rule is :crossing {
        strips.get(done)?.boundary_index
          == if _rest.has(done) { none } else { outline.fix_before_crossing(points) }
      }
    }

    index = match rule {
      :crossing => boundary.fix_before_crossing(points)
      :touching => boundary.fix_before_touch(points)
    }

    if index is some(boundary_index) { strips[sector] = Strip { boundary_index } }
  }

  Flight { route, strips: in_route_order(strips) }
}

// Strips that share a boundary fix keep their order.
fn in_route_order(strips: Map<Name, Strip>) -> Map<Name, Strip> {
  claim never panics
  claim every sector: Name { result.get(sector) == strips.get(sector) }

  sectors = strips.keys().sorted_by(sector => strips[sector].boundary_index)
  Map.of(sectors, sector => (sector, strips[sector]))
}

pub fn Flight.boundary_fix(self, strip: Strip) -> Name {
  strip.former_fix else @route[strip.boundary_index]
}

// Returns the last fix reported, and which visit to it that was.
pub fn Flight.last_report(self) -> (Name, Int)? {
  claim (result is none) == (@passed == 0)
  claim if result is some((fix, visit)) { is_visit(@route, @passed - 1, fix, visit) }

  fix = try @route.get(@passed - 1)
  (fix, @route[..@passed].count(name => name == fix))
}

// Whether the sector has yet to take the flight's released strip, or a notice about it.
pub spec fn Flight.is_due(self, sector: Name) -> Bool {
  @strips.get(sector) is some(strip)
    and strip.status is :released
    and (not strip.is_sent or strip.notice is not none)
}

pub fn Flight.has_waiting(self, sector: Name) -> Bool {
  claim result == @is_due(sector)

  strip = @strips.get(sector) else return false
  if strip.is_sent { strip.notice is not none } else { strip.status is :released }
}

// Marks a sector's strip or its notice as sent, and returns the strip as it was. Returns none if
// neither is due.
pub fn Flight.send(edit self, sector: Name) -> Strip? {
  claim result == if (old self).is_due(sector) { (old @strips).get(sector) } else { none }
  claim not @is_due(sector)

  // Nothing else changes.
  claim @passed == old @passed and @route == old @route and @strips.size == old @strips.size
  claim every other, was in old @strips {
    @strips.get(other)
      == if other == sector and result is not none {
        Strip { ..was, is_sent: true, notice: none, has_current_route: was.notice != :dropped }
      } else {
        was
      }
  }

  if not @has_waiting(sector) { return none }
  was = @strips[sector]
  has_current_route = was.notice is none | some(:revised)
  @strips[sector] = Strip { ..was, is_sent: true, notice: none, has_current_route }
  was
}

// ## Reroutes

// Returns this flight on its new route, with the strips that go with that.
pub fn Flight.rerouted(self, chart: Chart, diversion: Diversion) -> Flight {
  proved require @passed <= diversion.route.size and diversion.route[..@passed] == @route[..@passed]
  proved require every fix in @route { chart.fixes.has(fix) }
  proved require every fix in diversion.route { chart.fixes.has(fix) }
  proved require every sector, _ in @strips { chart.sectors.has(sector) }
  claim never panics
  claim result.route == diversion.route and result.passed == @passed
  claim result.has_right_strips(chart) and result.keeps_past(self) and result.keeps_taken(self)
  claim every sector: Name { result.has_sent(sector) == @has_sent(sector) }
  claim result.awaits_right_fixes(chart)

  // A strip that's taken stays as it was, and its sector is told if it has to be.
  claim every sector, was in @strips {
    if was.is_sent {
      result.strips.get(sector) is some(now)
        and now == Strip {
          ..was,
          notice: now.notice,
          former_fix: now.former_fix,
          has_current_route: false,
        }
        and @is_right_notice(chart, sector, diversion.route, now.notice)
    }
  }

  claim every sector, now in result.strips {
    (now.status is :held) == @keeps_hold(sector, now, diversion.turn_index)
  }

  (old_points, points) = (positions(chart, @route), positions(chart, diversion.route))
  start = max(@passed - 1, 0)  // A rewind may have left a taken strip and no report.
  var strips = Map<Name, Strip>()
  for sector, boundary in chart.sectors {
    invariant every done, strip in strips {
      chart.sectors.has(done)
        and not _rest.has(done)
        and (strip.former_fix is not none or strip.boundary_index < diversion.route.size)
        and (strip.status is :held) == @keeps_hold(done, strip, diversion.turn_index)
        and strip.is_sent == @has_sent(done)
        and not strip.has_current_route
        and if strip.is_sent {
          strip == Strip {
            ..@strips[done],
            notice: strip.notice,
            former_fix: strip.former_fix,
            has_current_route: false,
          }
            and (strip.former_fix else diversion.route.get(strip.boundary_index))
              == @listed_fix(@strips[done])
            and @is_right_notice(chart, done, diversion.route, strip.notice)
            and (strip.boundary_index < @passed
              or is_rightly_awaited(chart, done, diversion.route, strip))
        } else {
          strip.notice is none
            and strip.former_fix is none
            and (strip.status is :released) == (strip.boundary_index < @passed)
        }
    }

    invariant every done, outline in chart.sectors {
      if not _rest.has(done) {
        if @has_sent(done) {
          strips.has(done)
        } else {
          strips.get(done)?.boundary_index == outline.fix_before_crossing(points)
        }
      }
    }

    if @strips.get(sector) is some(taken) and taken.is_sent {
      notice = notice_for(boundary, old_points[start..], points[start..])
      former_fix = if taken.boundary_index < @passed {
        taken.former_fix
      } else {
        @former_fix_on(taken, diversion.route, boundary.fix_before_crossing(points))
      }

      strips[sector] = Strip {
        ..taken,
        notice: notice else taken.notice,
        former_fix,
        has_current_route: false,
      }
    } else if boundary.fix_before_crossing(points) is some(boundary_index) {
      status = @status_after_reroute(sector, boundary_index, diversion.turn_index)
      strips[sector] = Strip { boundary_index, status }
    }
  }

  Flight { route: diversion.route, strips: in_route_order(strips), passed: @passed }
}

// Whether this is the notice that should be waiting for a sector that has taken its strip.
spec fn Flight.is_right_notice(
  self,
  chart: Chart,
  sector: Name,
  new_route: [Name],
  notice: Notice?,
) -> Bool {
  boundary = chart.sectors[sector]
  start = if @passed == 0 { 0 } else { @passed - 1 }
  if boundary.has_part_of(positions(chart, new_route)[start..]) {
    notice == :revised
  } else if boundary.has_part_of(positions(chart, @route)[start..]) {
    notice == :dropped
  } else {
    notice == @strips[sector].notice
  }
}

// Whether the sector's strip was held at the same place as `now`, in the part of the route that's
// kept.
spec fn Flight.keeps_hold(self, sector: Name, now: Strip, turn_index: Int) -> Bool {
  @strips.get(sector) is some(was)
    and was.status is :held
    and was.boundary_index == now.boundary_index
    and was.boundary_index <= turn_index
}

// `before` and `after` are the two routes, from the last reported fix onward.
fn notice_for(boundary: Boundary, before: [Point], after: [Point]) -> Notice? {
  if boundary.has_part_of(after) { return :revised }
  if boundary.has_part_of(before) { :dropped } else { none }
}

fn Flight.status_after_reroute(
  self,
  sector: Name,
  boundary_index: Size,
  turn_index: Size,
) -> Status {
  if boundary_index < @passed { return :released }
  was_held_there = @strips.get(sector) == Strip { boundary_index, status: :held }
  if was_held_there and boundary_index <= turn_index { :held } else { :pending }
}

// The sectors whose strips are waiting for a console now, and weren't before.
pub fn Flight.released_since(self, earlier: Flight) -> List<Name> {
  claim every sector: Name {
    result.count_of(sector)
      == if @is_due(sector) and not @has_sent(sector) and not earlier.is_due(sector) {
        1
      } else {
        0
      }
  }

  @strips.keys().filter(
    sector => @has_waiting(sector)
      and not @strips[sector].is_sent
      and not earlier.has_waiting(sector)
  )
}

// ## Rewinds

// The place that a rewind names. With no visit, it's the latest one that the flight has reached.
pub data Target { fix: Name, visit: Visit? = none }

// Returns what `passed` would be after a rewind. No target means before the first report.
pub fn Flight.passed_at(self, target: Target?) -> Size fails Refusal {
  claim never panics
  claim if succeeds { result <= @passed }
  claim if target is none { succeeds and result == 0 }

  claim if target is some(place) {
    if @route.count_of(place.fix) < (place.visit else 1) {
      fails :off_route
    } else if @route[..@passed].count_of(place.fix) < (place.visit else 1) {
      fails :not_behind
    } else {
      succeeds and result >= 1 and @route[result - 1] == place.fix and match place.visit {
        some(number) => is_visit(@route, result - 1, place.fix, number)
        none => every later in result..@passed { @route[later] != place.fix }
      }
    }
  }

  Target { fix, visit } = target else return 0
  if visit is some(number) {
    index = find_visit(@route, fix, number) else fail Refusal.off_route
    if index >= @passed { fail Refusal.not_behind }
    return index + 1
  }

  if not @route.has(fix) { fail Refusal.off_route }
  latest = @route[..@passed].find_last_where(name => name == fix) else fail Refusal.not_behind
  latest + 1
}

// Whether a rewind gives notices. Only one that an earlier build logged is `silent`.
pub type RewindRule = revising | silent

// Returns this flight as if it had got no further than `passed`. Only what consoles have taken, and
// the notices about that, aren't undone.
pub fn Flight.rewound(self, chart: Chart, passed: Size, rule: RewindRule) -> Flight {
  proved require passed <= @passed
  proved require every fix in @route { chart.fixes.has(fix) }
  proved require every sector, _ in @strips { chart.sectors.has(sector) }
  claim never panics
  claim result.route == @route and result.passed == passed and result.keeps_taken(self)
  claim result.has_same_strips(self) and result.awaits_right_fixes(chart)
  claim if @has_right_strips(chart) { result.has_right_strips(chart) }

  // Held strips become pending, and so do waiting ones whose boundary fix is now ahead.
  claim every sector, was in @strips {
    result.strips[sector].status
      == if was.status is :held or (not was.is_sent and was.boundary_index >= passed) {
        :pending
      } else {
        was.status
      }
  }

  // A sector is told the route if it's still to be flown in, and has missed a change to it.
  claim every sector, was in @strips {
    result.strips[sector].notice
      == if rule is :revising and @needs_route(chart, sector, passed) {
        :revised
      } else {
        was.notice
      }
  }

  points = positions(chart, @route)
  ahead = points[max(passed - 1, 0)..]
  var strips = copy @strips
  for sector, edit strip in strips {
    invariant every done, was in @strips {
      strips.get(done) is some(now)
        and now.notice
          == (if not _rest.has(done) and rule is :revising and @needs_route(chart, done, passed) {
            :revised
          } else {
            was.notice
          })
        and if _rest.has(done) or was.boundary_index < passed {
          now == Strip { ..was, notice: now.notice }
        } else if was.is_sent {
          now == Strip { ..was, notice: now.notice, former_fix: now.former_fix }
            and @listed_fix(now) == @listed_fix(was)
            and is_rightly_awaited(chart, done, @route, now)
        } else {
          now == Strip { ..was, status: :pending }
        }
    }

    is_out_of_date = strip.is_sent and not strip.has_current_route
    if rule is :revising and is_out_of_date and chart.sectors[sector].has_part_of(ahead) {
      strip.notice = :revised
    }

    if strip.boundary_index < passed { continue }
    if strip.is_sent {
      crossing = chart.sectors[sector].fix_before_crossing(points)
      strip.former_fix = @former_fix_on(strip, @route, crossing)
    } else {
      strip.status = :pending
    }
  }

  Flight { route: @route, strips, passed }
}

// Whether the sector has taken its strip but not the current route, some of which is inside it from
// the last report onward, once the flight is back at `passed`.
pub spec fn Flight.needs_route(self, chart: Chart, sector: Name, passed: Int) -> Bool {
  @has_sent(sector)
    and not @strips[sector].has_current_route
    and chart.sectors[sector].has_part_of(
      positions(chart, @route)[if passed == 0 { 0 } else { passed - 1 }..]
    )
}

// Whether the same sectors have strips, at the same places, with the same marks.
pub spec fn Flight.has_same_strips(self, earlier: Flight) -> Bool {
  (every sector, _ in @strips { earlier.strips.has(sector) })
    and every sector, was in earlier.strips {
      @strips.get(sector) is some(now)
        and now.boundary_index == was.boundary_index
        and now.is_sent == was.is_sent
        and now.has_current_route == was.has_current_route
    }
}

// Whether each taken strip whose boundary fix is ahead needs a report of it exactly when the route
// still first crosses into its sector after that fix.
spec fn Flight.awaits_right_fixes(self, chart: Chart) -> Bool {
  every sector, strip in @strips {
    if strip.is_sent and strip.boundary_index >= @passed {
      is_rightly_awaited(chart, sector, @route, strip)
    }
  }
}

spec fn is_rightly_awaited(chart: Chart, sector: Name, route: [Name], taken: Strip) -> Bool {
  crosses_there =
    chart.sectors[sector].fix_before_crossing(positions(chart, route)) == taken.boundary_index
  match taken.former_fix {
    none => crosses_there
    some(fix) => not crosses_there or route.get(taken.boundary_index) != fix
  }
}

// Returns a taken strip's boundary fix, unless it's still the fix before this route's crossing.
fn Flight.former_fix_on(self, taken: Strip, route: [Name], before_crossing: Size?) -> Name? {
  fix = @boundary_fix(taken)
  is_current = before_crossing == taken.boundary_index and route.get(taken.boundary_index) == fix
  if is_current { none } else { fix }
}

// The sectors whose strips are pending now, and weren't before.
pub fn Flight.pending_since(self, earlier: Flight) -> List<Name> {
  claim every sector: Name {
    result.count_of(sector)
      == if @is_pending(sector) and not earlier.is_pending(sector) { 1 } else { 0 }
  }

  @strips.keys().filter(
    sector => @strips[sector].status is :pending and earlier.strips.get(sector)?.status != :pending
  )
}

pub spec fn Flight.is_pending(self, sector: Name) -> Bool {
  @strips.get(sector) is some(strip) and strip.status is :pending
}
