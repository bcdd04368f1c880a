// A taken strip keeps the boundary fix that it was sent with. A rewind can put that fix ahead of
// the flight again, on a route that a reroute has changed, before or since. If the route no longer
// crosses into the sector there, it's a *former* fix, and two things follow:
// - The route may not have it, so the strip keeps its name, and `boundary_fix` gives that.
// - There's no crossing to wait for, so `stops_reports` is false, and a report may skip it.
//
// A later reroute may cross there again. So reroutes and rewinds both ask `former_fix_on`.
part of flight

// The fix that the strip is listed and sent with.
pub fn Flight.boundary_fix(self, strip: Strip) -> Name {
  claim result == @boundary_fix_spec(strip)

  strip.former_fix else @route[strip.boundary_index]
}

pub spec fn Flight.boundary_fix_spec(self, strip: Strip) -> Name? {
  strip.former_fix else @route.get(strip.boundary_index)
}

// Whether the strip's boundary fix has to be reported before the flight can go beyond it.
fn Strip.stops_reports(self) -> Bool { @former_fix is none }

// Returns the `former_fix` that one of this flight's taken strips is to have, once the flight is at
// `passed` on this route. `points` has the position of each of the route's fixes.
fn Flight.former_fix_on(
  self,
  taken: Strip,
  boundary: Boundary,
  route: [Name],
  points: [Point],
  passed: Size,
) -> Name? {
  // No report can skip a fix that's behind, and no reroute can replace it.
  if taken.boundary_index < passed { return taken.former_fix }

  fix = @boundary_fix(taken)
  is_current = boundary.fix_before_crossing(points) == taken.boundary_index
    and route.get(taken.boundary_index) == fix
  if is_current { none } else { fix }
}

// Whether each taken strip whose boundary fix is ahead has that as a former fix, unless the route
// still first crosses into its sector after that fix.
spec fn Flight.has_right_former_fixes(self, chart: Chart) -> Bool {
  every sector, strip in @strips {
    if strip.is_sent and strip.boundary_index >= @passed {
      has_right_former_fix(chart, sector, @route, strip)
    }
  }
}

spec fn has_right_former_fix(chart: Chart, sector: Name, route: [Name], taken: Strip) -> Bool {
  crosses_there =
    chart.sectors[sector].fix_before_crossing(positions(chart, route)) == taken.boundary_index
  match taken.former_fix {
    none => crosses_there
    some(fix) => not crosses_there or route.get(taken.boundary_index) != fix
  }
}
