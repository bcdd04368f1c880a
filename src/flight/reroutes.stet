// What a reroute does to a flight's strips, and the notices that it gives.
part of flight

// Returns this flight on its new route, with the strips that go with that.
pub fn Flight.rerouted(self, chart: Chart, diversion: Diversion) -> Flight {
  proved require @passed <= diversion.route.size and diversion.route[..@passed] == @route[..@passed]
  proved require every fix in @route { chart.fixes.has(fix) }
  proved require every fix in diversion.route { chart.fixes.has(fix) }
  proved require every sector, _ in @strips { chart.sectors.has(sector) }
  claim never panics
  claim result.route == diversion.route and result.passed == @passed
  claim result.has_right_strips(chart) and result.keeps_past(self) and result.keeps_taken(self)
  claim every sector: Name { result.has_sent(sector) == @has_sent(sector) }
  claim result.has_right_former_fixes(chart)

  // A strip that's taken stays as it was, and its sector is told if it has to be.
  claim every sector, was in @strips {
    if was.is_sent {
      result.strips.get(sector) is some(now)
        and now == Strip {
          ..was,
          notice: now.notice,
          former_fix: now.former_fix,
          has_current_route: false,
        }
        and @is_right_notice(chart, sector, diversion.route, now.notice)
    }
  }

  claim every sector, now in result.strips {
    (now.status is :held) == @keeps_hold(sector, now, diversion.turn_index)
  }

  (old_points, points) = (positions(chart, @route), positions(chart, diversion.route))
  start = max(@passed - 1, 0)  // A rewind may have left a taken strip and no report.
  var strips = Map<Name, Strip>()
  for sector, boundary in chart.sectors {
    invariant every done, strip in strips {
      chart.sectors.has(done)
        and not _rest.has(done)
        and (strip.former_fix is not none or strip.boundary_index < diversion.route.size)
        and (strip.status is :held) == @keeps_hold(done, strip, diversion.turn_index)
        and strip.is_sent == @has_sent(done)
        and not strip.has_current_route
        and if strip.is_sent {
          strip == Strip {
            ..@strips[done],
            notice: strip.notice,
            former_fix: strip.former_fix,
            has_current_route: false,
          }
            and (strip.former_fix else diversion.route.get(strip.boundary_index))
              == @boundary_fix_spec(@strips[done])
            and @is_right_notice(chart, done, diversion.route, strip.notice)
            and (strip.boundary_index < @passed
              or has_right_former_fix(chart, done, diversion.route, strip))
        } else {
          strip.notice is none
            and strip.former_fix is none
            and (strip.status is :released) == (strip.boundary_index < @passed)
        }
    }

    invariant every done, outline in chart.sectors {
      if not _rest.has(done) {
        if @has_sent(done) {
          strips.has(done)
        } else {
          strips.get(done)?.boundary_index == outline.fix_before_crossing(points)
        }
      }
    }

    if @strips.get(sector) is some(taken) and taken.is_sent {
      notice = notice_for(boundary, old_points[start..], points[start..])
      former_fix = @former_fix_on(taken, boundary, diversion.route, points, @passed)
      strips[sector] = Strip {
        ..taken,
        notice: notice else taken.notice,
        former_fix,
        has_current_route: false,
      }
    } else if boundary.fix_before_crossing(points) is some(boundary_index) {
      status = @status_after_reroute(sector, boundary_index, diversion.turn_index)
      strips[sector] = Strip { boundary_index, status }
    }
  }

  Flight { route: diversion.route, strips: in_route_order(strips), passed: @passed }
}

// Whether this is the notice that should be waiting for a sector that has taken its strip.
spec fn Flight.is_right_notice(
  self,
  chart: Chart,
  sector: Name,
  new_route: [Name],
  notice: Notice?,
) -> Bool {
  boundary = chart.sectors[sector]
  start = if @passed == 0 { 0 } else { @passed - 1 }
  if boundary.has_part_of(positions(chart, new_route)[start..]) {
    notice == :revised
  } else if boundary.has_part_of(positions(chart, @route)[start..]) {
    notice == :dropped
  } else {
    notice == @strips[sector].notice
  }
}

// Whether the sector's strip was held at the same place as `now`, in the part of the route that's
// kept.
spec fn Flight.keeps_hold(self, sector: Name, now: Strip, turn_index: Int) -> Bool {
  @strips.get(sector) is some(was)
    and was.status is :held
    and was.boundary_index == now.boundary_index
    and was.boundary_index <= turn_index
}

// `before` and `after` are the two routes, from the last reported fix onward.
fn notice_for(boundary: Boundary, before: [Point], after: [Point]) -> Notice? {
  if boundary.has_part_of(after) { return :revised }
  if boundary.has_part_of(before) { :dropped } else { none }
}

fn Flight.status_after_reroute(
  self,
  sector: Name,
  boundary_index: Size,
  turn_index: Size,
) -> Status {
  if boundary_index < @passed { return :released }
  was_held_there = @strips.get(sector) == Strip { boundary_index, status: :held }
  if was_held_there and boundary_index <= turn_index { :held } else { :pending }
}

// The sectors whose strips are waiting for a console now, and weren't before.
pub fn Flight.released_since(self, earlier: Flight) -> List<Name> {
  claim every sector: Name {
    result.count_of(sector)
      == if @is_due_spec(sector) and not @has_sent(sector) and not earlier.is_due_spec(sector) {
        1
      } else {
        0
      }
  }

  @strips.keys().filter(
    sector => @is_due(sector) and not @strips[sector].is_sent and not earlier.is_due(sector)
  )
}
