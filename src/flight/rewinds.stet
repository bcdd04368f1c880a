// Where a rewind takes a flight, and what it does to the flight's strips and notices.
part of flight

// The place that a rewind names. With no visit, it's the latest one that the flight has reached.
pub data Target { fix: Name, visit: Visit? = none }

// Returns what `passed` would be after a rewind. No target means before the first report.
pub fn Flight.passed_at(self, target: Target?) -> Size fails Refusal {
  claim never panics
  claim if succeeds { result <= @passed }
  claim if target is none { succeeds and result == 0 }

  claim if target is some(place) {
    if @route.count_of(place.fix) < (place.visit else 1) {
      fails :off_route
    } else if @route[..@passed].count_of(place.fix) < (place.visit else 1) {
      fails :not_behind
    } else {
      succeeds and result >= 1 and @route[result - 1] == place.fix and match place.visit {
        some(number) => is_visit(@route, result - 1, place.fix, number)
        none => every later in result..@passed { @route[later] != place.fix }
      }
    }
  }

  Target { fix, visit } = target else return 0
  if visit is some(number) {
    index = find_visit(@route, fix, number) else fail Refusal.off_route
    if index >= @passed { fail Refusal.not_behind }
    return index + 1
  }

  if not @route.has(fix) { fail Refusal.off_route }
  latest = @route[..@passed].find_last_where(name => name == fix) else fail Refusal.not_behind
  latest + 1
}

// Returns this flight as if it had got no further than `passed`. Only what consoles have taken, and
// the notices about that, aren't undone.
pub fn Flight.rewound(self, chart: Chart, passed: Size) -> Flight {
  proved require passed <= @passed
  proved require every fix in @route { chart.fixes.has(fix) }
  proved require every sector, _ in @strips { chart.sectors.has(sector) }
  claim never panics
  claim result.route == @route and result.passed == passed and result.keeps_taken(self)
  claim result.has_same_strips(self) and result.has_right_former_fixes(chart)
  claim if @has_right_strips(chart) { result.has_right_strips(chart) }

  // Held strips become pending, and so do waiting ones whose boundary fix is now ahead.
  claim every sector, was in @strips {
    result.strips[sector].status
      == if was.status is :held or (not was.is_sent and was.boundary_index >= passed) {
        :pending
      } else {
        was.status
      }
  }

  // A sector is told the route if it's still to be flown in, and has missed a change to it.
  claim every sector, was in @strips {
    result.strips[sector].notice
      == if @needs_route(chart, sector, passed) { :revised } else { was.notice }
  }

  points = positions(chart, @route)
  var now = @moved_back(chart, points, passed)
  now.revise_notices(chart, points)
  now
}

// The first half of a rewind, which changes no notice. `points` has the position of each fix.
fn Flight.moved_back(self, chart: Chart, points: [Point], passed: Size) -> Flight {
  proved require passed <= @passed
  proved require every fix in @route { chart.fixes.has(fix) }
  proved require every sector, _ in @strips { chart.sectors.has(sector) }
  proved require points == positions(chart, @route)
  claim never panics
  claim result.route == @route and result.passed == passed and result.keeps_taken(self)
  claim result.has_same_strips(self) and result.has_right_former_fixes(chart)
  claim if @has_right_strips(chart) { result.has_right_strips(chart) }

  claim every sector, was in @strips {
    result.strips[sector].status
      == if was.status is :held or (not was.is_sent and was.boundary_index >= passed) {
        :pending
      } else {
        was.status
      }
  }

  claim every sector, was in @strips { result.strips[sector].notice == was.notice }

  var strips = copy @strips
  for sector, edit strip in strips {
    invariant every done, was in @strips {
      strips.get(done)
        == if _rest.has(done) { was } else { @strip_moved_back(chart, done, was, points, passed) }
    }

    strip = @strip_moved_back(chart, sector, strip, points, passed)
  }

  Flight { route: @route, strips, passed }
}

fn Flight.strip_moved_back(
  self,
  chart: Chart,
  sector: Name,
  strip: Strip,
  points: [Point],
  passed: Size,
) -> Strip {
  if strip.boundary_index < passed { return strip }
  if not strip.is_sent { return Strip { ..strip, status: :pending } }
  Strip {
    ..strip,
    former_fix: @former_fix_on(strip, chart.sectors[sector], @route, points, passed),
  }
}

// The second half, which gives REVISED to each sector that needs the route.
fn Flight.revise_notices(edit self, chart: Chart, points: [Point]) {
  proved require points.size == @route.size
  proved require every sector, _ in @strips { chart.sectors.has(sector) }

  ahead = points[max(@passed - 1, 0)..]
  for sector, edit strip in @strips {
    is_out_of_date = strip.is_sent and not strip.has_current_route
    if is_out_of_date and chart.sectors[sector].has_part_of(ahead) { strip.notice = :revised }
  }
}

// Whether the sector has taken its strip but not the current route, some of which is inside it from
// the last report onward, once the flight is back at `passed`.
pub spec fn Flight.needs_route(self, chart: Chart, sector: Name, passed: Int) -> Bool {
  @has_sent(sector)
    and not @strips[sector].has_current_route
    and chart.sectors[sector].has_part_of(
      positions(chart, @route)[if passed == 0 { 0 } else { passed - 1 }..]
    )
}

// Whether the same sectors have strips, at the same places, with the same marks.
pub spec fn Flight.has_same_strips(self, earlier: Flight) -> Bool {
  (every sector, _ in @strips { earlier.strips.has(sector) })
    and every sector, was in earlier.strips {
      @strips.get(sector) is some(now)
        and now.boundary_index == was.boundary_index
        and now.is_sent == was.is_sent
        and now.has_current_route == was.has_current_route
    }
}

// The sectors whose strips are pending now, and weren't before.
pub fn Flight.pending_since(self, earlier: Flight) -> List<Name> {
  claim every sector: Name {
    result.count_of(sector)
      == if @is_pending(sector) and not earlier.is_pending(sector) { 1 } else { 0 }
  }

  @strips.keys().filter(
    sector => @strips[sector].status is :pending and earlier.strips.get(sector)?.status != :pending
  )
}

pub spec fn Flight.is_pending(self, sector: Name) -> Bool {
  @strips.get(sector) is some(strip) and strip.status is :pending
}
