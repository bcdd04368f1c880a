// Positions on the exercise's flat map. They're whole numbers, so every test on them is exact.
import bytes { Bytes }

part earlier_builds/touches

pub type Coordinate = Int where -1_000_000 <= it <= 1_000_000

pub data Point { x: Coordinate, y: Coordinate }
pub Point is Bytes

// The smallest upright rectangle that holds some points.
data Extent { low: Point, high: Point }

fn Extent.around(points: [Point]) -> Extent {
  require not points.is_empty()

  var low = points[0], high = points[0]
  for point in points {
    low = Point { x: min(low.x, point.x), y: min(low.y, point.y) }
    high = Point { x: max(high.x, point.x), y: max(high.y, point.y) }
  }

  Extent { low, high }
}

fn Extent.overlaps(self, other: Extent) -> Bool {
  @low.x <= other.high.x
    and other.low.x <= @high.x
    and @low.y <= other.high.y
    and other.low.y <= @high.y
}

// With many more, an outline's area could overflow as it's added up.
const max_corners = 1_000_000

// A sector's outline, which never touches or crosses itself.
// Its corners are kept counterclockwise, so the sector lies to the left of each edge.
pub type Boundary { corners: List<Point>, extent: Extent }
  claim @corners.size >= 3

pub Boundary is Bytes

// The corners may go round either way. Returns none if they don't make such an outline.
pub fn Boundary.through(corners: [Point]) -> Boundary? {
  proved require corners.size <= max_corners

  if corners.size < 3 or touches_itself(corners) { return none }
  area = twice_signed_area(corners)
  if area == 0 { return none }
  Boundary {
    corners: if area > 0 { copy corners } else { corners.reversed() },
    extent: Extent.around(corners),
  }
}

// Returns the index of the last fix before a flight first crosses into the sector, or 0 if it does
// so as it departs. `route` has the position of each fix.
pub fn Boundary.fix_before_crossing(self, route: [Point]) -> Size? {
  claim never panics
  claim terminates
  claim if result is some(index) {
    any leg in index..route.size - 1 {
      @is_crossed_on(route, leg)
        and (every earlier in 0..leg { not @is_crossed_on(route, earlier) })
        and (index == 0 or @is_before_crossing(route, index, leg))
        and not @is_before_crossing(route, index + 1, leg)
    }
  } else {
    every leg in 0..route.size - 1 { not @is_crossed_on(route, leg) }
  }

  var has_been_out = not @surrounds(try route.first())
  for leg in 0..route.size - 1 {
    invariant has_been_out == @has_been_out(route, leg)
    invariant every earlier in 0..leg { not @is_crossed_on(route, earlier) }

    passage = @passage(route[leg], route[leg + 1])
    if has_been_out and passage.goes_in is :at_start {
      // The fixes just before this one may be at the same point, and so at the crossing too.
      return route[..leg].find_last_where(point => point != route[leg]) else 0
    }

    if passage.comes_back or (has_been_out and passage.goes_in is :later) { return leg }
    has_been_out = has_been_out or passage.goes_out
  }

  none
}

// Whether the flight departed on the line or outside, or has gone outside before this leg.
spec fn Boundary.has_been_out(self, route: [Point], leg: Int) -> Bool {
  not @surrounds(route[0])
    or any earlier in 0..leg { @passage(route[earlier], route[earlier + 1]).goes_out }
}

spec fn Boundary.is_crossed_on(self, route: [Point], leg: Int) -> Bool {
  passage = @passage(route[leg], route[leg + 1])
  passage.comes_back or (@has_been_out(route, leg) and passage.goes_in is not :not_at_all)
}

// Whether the flight still has some way to fly from the fix at `index` to this leg's crossing.
spec fn Boundary.is_before_crossing(self, route: [Point], index: Int, leg: Int) -> Bool {
  if @has_been_out(route, leg) and @passage(route[leg], route[leg + 1]).goes_in is :at_start {
    any between in index..leg { route[between] != route[leg] }
  } else {
    index <= leg
  }
}

// Whether any of the route is inside the sector, and off the line.
pub fn Boundary.has_part_of(self, route: [Point]) -> Bool {
  claim never panics
  claim terminates

  start = route.first() else return false
  @surrounds(start) or @fix_before_crossing(route) is not none
}

// Whether the point is inside the sector, and off the line.
fn Boundary.surrounds(self, point: Point) -> Bool {
  claim never panics
  claim terminates

  // A ray to the east from inside crosses an odd number of edges.
  var is_inside = false
  for i, corner in @corners {
    next = corner_after(@corners, i)
    if is_on_segment(corner, next, point) { return false }
    spans_ray = (corner.y > point.y) != (next.y > point.y)
    if spans_ray and (side(corner, next, point) > 0) == (next.y > corner.y) {
      is_inside = not is_inside
    }
  }

  is_inside
}

// How one straight leg comes off a sector's line.
data Passage {
  goes_in: When = :not_at_all,  // when it first leaves the line for the inside
  goes_out: Bool = false,       // It leaves the line for the outside.
  comes_back: Bool = false,     // It goes in after it has gone out.
}

type When = at_start | later | not_at_all

fn Boundary.passage(self, start: Point, end: Point) -> Passage {
  claim never panics
  claim terminates

  // Most legs are nowhere near most sectors.
  if not @extent.overlaps(Extent.around([start, end])) { return Passage {} }

  var goes_in = When.not_at_all, first_out: Fraction? = none, last_in: Fraction? = none
  var previous = @corners[@corners.size - 1]
  for i, corner in @corners {
    match turnoff(previous, corner, corner_after(@corners, i), start, end) {
      :inward(at) => {
        if goes_in is not :at_start {
          goes_in = if at.part == 0 { :at_start } else { :later }
        }

        if (last_in else at).is_at_most(at) { last_in = at }
      }
      :outward(at) => if at.is_at_most(first_out else at) { first_out = at }
      :neither => {}
    }

    previous = corner
  }

  comes_back = first_out is some(out) and last_in is some(back) and out.is_at_most(back)
  Passage { goes_in, goes_out: first_out is not none, comes_back }
}

// How far along a leg something is.
data Fraction { part: Int, whole: Int }

fn Fraction.is_at_most(self, other: Fraction) -> Bool {
  i128(@part) * other.whole <= i128(other.part) * @whole
}

type Turnoff = inward(at: Fraction) | outward(at: Fraction) | neither

// How the leg from `start` to `end` comes off the line at `corner`, or between there and `next`.
fn turnoff(previous: Point, corner: Point, next: Point, start: Point, end: Point) -> Turnoff {
  if are_on_opposite_sides(start, end, corner, next) {
    (before, after) = (side(corner, next, start), side(corner, next, end))
    at = Fraction { part: before.abs(), whole: before.abs() + after.abs() }
    if before <= 0 and after > 0 { return :inward(at) }
    if before >= 0 and after < 0 { return :outward(at) }
  } else if is_on_segment(start, end, corner) {
    at = Fraction { part: grid_distance(start, corner), whole: grid_distance(start, end) }

    // Going round the other way swaps the inside and the outside.
    if is_outside_corner(next, corner, previous, end) { return :inward(at) }
    if is_outside_corner(previous, corner, next, end) { return :outward(at) }
  }

  :neither
}

fn grid_distance(a: Point, b: Point) -> Int { (b.x - a.x).abs() + (b.y - a.y).abs() }

// Whether the straight line between `corner` and `point` is outside the sector next to the corner.
fn is_outside_corner(previous: Point, corner: Point, next: Point, point: Point) -> Bool {
  is_right_of_first = side(previous, corner, point) < 0
  is_right_of_second = side(corner, next, point) < 0
  is_convex = side(previous, corner, next) > 0
  if is_convex {
    is_right_of_first or is_right_of_second
  } else {
    is_right_of_first and is_right_of_second
  }
}

// Whether two edges meet that aren't neighbors.
fn touches_itself(corners: [Point]) -> Bool {
  for i in 0..corners.size {
    for j in i + 2..corners.size {
      if i == 0 and j == corners.size - 1 { continue }
      if segments_meet(corners[i], corners[i + 1], corners[j], corner_after(corners, j)) {
        return true
      }
    }
  }

  false
}

// This is positive if the corners go counterclockwise.
fn twice_signed_area(corners: [Point]) -> Int {
  proved require corners.size <= max_corners

  var total = 0
  for i, corner in corners {
    invariant total.abs() <= i * 8_000_000_000_000

    total += side(corners[0], corner, corner_after(corners, i))
  }

  total
}

fn corner_after(corners: [Point], i: Int) -> Point {
  corners[if i + 1 == corners.size { 0 } else { i + 1 }]
}

fn segments_meet(a: Point, b: Point, c: Point, d: Point) -> Bool {
  (are_on_opposite_sides(a, b, c, d) and are_on_opposite_sides(c, d, a, b))
    or is_on_segment(a, b, c)
    or is_on_segment(a, b, d)
    or is_on_segment(c, d, a)
    or is_on_segment(c, d, b)
}

// Whether the line through `a` and `b` passes strictly between `c` and `d`.
fn are_on_opposite_sides(a: Point, b: Point, c: Point, d: Point) -> Bool {
  side(a, b, c).sign() * side(a, b, d).sign() < 0
}

fn is_on_segment(a: Point, b: Point, point: Point) -> Bool {
  side(a, b, point) == 0
    and min(a.x, b.x) <= point.x <= max(a.x, b.x)
    and min(a.y, b.y) <= point.y <= max(a.y, b.y)
}

// This is positive if `point` is left of the line from `a` to `b`, and zero if it's on that line.
fn side(a: Point, b: Point, point: Point) -> Int {
  (b.x - a.x) * (point.y - a.y) - (b.y - a.y) * (point.x - a.x)
}
