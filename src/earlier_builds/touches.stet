// The geometry of the builds before crossings, for which the line was part of the sector.
part of geometry

// Returns the index of the fix at the start of the first leg that reaches the sector from outside.
pub fn Boundary.fix_before_touch(self, route: [Point]) -> Size? {
  claim never panics
  claim if result is some(index) {
    index < route.size - 1 and @is_touched(route[index], route[index + 1])
  }

  claim every leg in 0..route.size - 1 {
    if @is_touched(route[leg], route[leg + 1]) { result is some(index) and index <= leg }
  }

  for leg in 0..route.size - 1 {
    if @is_touched(route[leg], route[leg + 1]) { return leg }
  }

  none
}

// Whether the straight leg from `start` to `end` ever arrives at the outline from outside it.
fn Boundary.is_touched(self, start: Point, end: Point) -> Bool {
  claim never panics
  claim terminates

  // Most legs are nowhere near most sectors.
  if not @extent.overlaps(Extent.around([start, end])) { return false }

  var previous = @corners[@corners.size - 1]
  for i, corner in @corners {
    next = corner_after(@corners, i)
    crosses_edge = side(corner, next, start) < 0
      and side(corner, next, end) >= 0
      and are_on_opposite_sides(start, end, corner, next)
    meets_corner =
      is_on_segment(start, end, corner) and is_outside_corner(previous, corner, next, start)
    if crosses_edge or meets_corner { return true }
    previous = corner
  }

  false
}
