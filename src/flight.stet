// One flight: its route, and the strips for the sectors that it enters.
import bytes { Bytes }
import ./chart { Chart }
import ./names { Name }

pub type Status = pending | held | released

// A strip's boundary fix is the last fix before the flight crosses into its sector. This keeps its
// index in the route, since a route may pass a fix twice.
pub data Strip { boundary_index: Size, status: Status = :pending }

pub type Flight {
  pub readonly route: List<Name>,
  pub readonly strips: Map<Name, Strip>,  // by sector, in the order of their boundary fixes
}
  claim every _, strip in @strips { strip.boundary_index < @route.size }

pub Flight is Bytes

// Makes a strip for each sector that the route enters, at the first leg that does.
pub fn Flight.new(chart: Chart, take route: List<Name>) -> Flight {
  points = route.map(fix => chart.fixes.get(fix) else panic("a route has only the chart's fixes"))
  var strips = Map<Name, Strip>()
  for i in 1..points.size {
    for sector, boundary in chart.sectors {
      if not strips.has(sector) and boundary.is_entered(points[i - 1], points[i]) {
        strips[sector] = Strip { boundary_index: i - 1 }
      }
    }
  }

  Flight { route, strips }
}

pub fn Flight.boundary_fix(self, strip: Strip) -> Name { @route[strip.boundary_index] }
