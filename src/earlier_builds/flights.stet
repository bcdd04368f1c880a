// What the commands of earlier builds do to a flight.
part of flight

// Makes a strip for each sector that the route touches from outside.
pub fn Flight.new_by_touch(chart: Chart, take route: List<Name>) -> Flight {
  proved require every fix in route { chart.fixes.has(fix) }
  claim never panics
  claim result.route == old route and result.passed == 0
  claim every sector, strip in result.strips {
    chart.sectors.has(sector) and strip.status is :pending
  }

  points = positions(chart, route)
  var strips = Map<Name, Strip>()
  for sector, boundary in chart.sectors {
    invariant every done, strip in strips {
      chart.sectors.has(done) and strip.boundary_index < route.size and strip.status is :pending
    }

    boundary_index = boundary.fix_before_touch(points) else continue
    strips[sector] = Strip { boundary_index }
  }

  Flight { route, strips: in_route_order(strips) }
}

// As `rewound`, except that it gives no notices. `moved_back` has the claims.
pub fn Flight.rewound_silently(self, chart: Chart, passed: Size) -> Flight {
  proved require passed <= @passed
  proved require every fix in @route { chart.fixes.has(fix) }
  proved require every sector, _ in @strips { chart.sectors.has(sector) }

  @moved_back(chart, positions(chart, @route), passed)
}
