// What a reroute does to a flight's strips, and the notices that it gives.
part of flight

// Returns this flight on its new route, with the strips that go with that.
pub fn Flight.rerouted(self, chart: Chart, diversion: Diversion) -> Flight {
  proved require @passed <= diversion.route.size and diversion.route[..@passed] == @route[..@passed]
  proved require every fix in @route { chart.fixes.has(fix) }
  proved require every fix in diversion.route { chart.fixes.has(fix) }
  proved require every sector, _ in @strips { chart.sectors.has(sector) }
  claim never panics
  claim result.route == diversion.route and result.passed == @passed
  claim result.has_right_strips(chart) and result.keeps_past(self) and result.keeps_taken(self)
  claim every sector: Name { result.has_sent(sector) == @has_sent(sector) }
  claim result.has_right_former_fixes(chart)

  // A strip that's taken stays as it was, and its sector is told if it has to be.
  claim every sector, was in @strips {
    if was.is_sent {
      result.strips.get(sector) is some(now)
        and now == Strip {
          ..was,
          notice: now.notice,
          former_fix: now.former_fix,
          has_current_route: false,
        }
        and @is_right_notice(chart, sector, diversion.route, now.notice)
    }
  }

  claim every sector, now in result.strips {
    (now.status is :held) == @keeps_hold(sector, now, diversion.turn_index)
  }

  (old_points, points) = (positions(chart, @route), positions(chart, diversion.route))
  var strips = Map<Name, Strip>()
  for sector, boundary in chart.sectors {
    invariant every done, _ in strips { chart.sectors.has(done) and not _rest.has(done) }
    invariant every done, outline in chart.sectors {
      _rest.has(done)
        or strips.get(done) == @strip_after_reroute(done, outline, diversion, old_points, points)
    }

    if @strip_after_reroute(sector, boundary, diversion, old_points, points) is some(strip) {
      strips[sector] = strip
    }
  }

  Flight { route: diversion.route, strips: in_route_order(strips), passed: @passed }
}

// Returns the sector's strip, if it's to have one. The points are those of the two whole routes.
fn Flight.strip_after_reroute(
  self,
  sector: Name,
  boundary: Boundary,
  diversion: Diversion,
  old_points: [Point],
  points: [Point],
) -> Strip? {
  proved require @passed <= old_points.size and @passed <= points.size

  if @strips.get(sector) is some(taken) and taken.is_sent {
    start = max(@passed - 1, 0)  // A rewind may have left a taken strip and no report.
    return Strip {
      ..taken,
      notice: notice_for(boundary, old_points[start..], points[start..]) else taken.notice,
      former_fix: @former_fix_on(taken, boundary, diversion.route, points, @passed),
      has_current_route: false,
    }
  }

  boundary_index = try boundary.fix_before_crossing(points)
  Strip {
    boundary_index,
    status: @status_after_reroute(sector, boundary_index, diversion.turn_index),
  }
}

// `before` and `after` are the two routes, from the last reported fix onward.
fn notice_for(boundary: Boundary, before: [Point], after: [Point]) -> Notice? {
  if boundary.has_part_of(after) { return :revised }
  if boundary.has_part_of(before) { :dropped } else { none }
}

fn Flight.status_after_reroute(
  self,
  sector: Name,
  boundary_index: Size,
  turn_index: Size,
) -> Status {
  if boundary_index < @passed { return :released }
  was_held_there = @strips.get(sector) == Strip { boundary_index, status: :held }
  if was_held_there and boundary_index <= turn_index { :held } else { :pending }
}

// The sectors whose strips are waiting for a console now, and weren't before.
pub fn Flight.released_since(self, earlier: Flight) -> List<Name> {
  claim every sector: Name {
    result.count_of(sector)
      == if @is_due_spec(sector) and not @has_sent(sector) and not earlier.is_due_spec(sector) {
        1
      } else {
        0
      }
  }

  @due_since(earlier).filter(sector => not @strips[sector].is_sent)
}

// ## What the claims above mean

// Whether this is the notice that should be waiting for a sector that has taken its strip.
spec fn Flight.is_right_notice(
  self,
  chart: Chart,
  sector: Name,
  new_route: [Name],
  notice: Notice?,
) -> Bool {
  boundary = chart.sectors[sector]
  start = if @passed == 0 { 0 } else { @passed - 1 }
  if boundary.has_part_of(positions(chart, new_route)[start..]) {
    notice == :revised
  } else if boundary.has_part_of(positions(chart, @route)[start..]) {
    notice == :dropped
  } else {
    notice == @strips[sector].notice
  }
}

// Whether the sector's strip was held at the same place as `now`, in the part of the route that's
// kept.
spec fn Flight.keeps_hold(self, sector: Name, now: Strip, turn_index: Int) -> Bool {
  @strips.get(sector) is some(was)
    and was.status is :held
    and was.boundary_index == now.boundary_index
    and was.boundary_index <= turn_index
}
