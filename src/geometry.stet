// Positions on the exercise's flat map. They're whole numbers, so every test on them is exact.
import bytes { Bytes }

pub type Coordinate = Int where -1_000_000 <= it <= 1_000_000

pub data Point { x: Coordinate, y: Coordinate }
pub Point is Bytes

// The smallest upright rectangle that holds some points.
data Extent { low: Point, high: Point }

fn Extent.around(points: [Point]) -> Extent {
  require not points.is_empty()

  var low = points[0], high = points[0]
  for point in points {
    low = Point { x: min(low.x, point.x), y: min(low.y, point.y) }
    high = Point { x: max(high.x, point.x), y: max(high.y, point.y) }
  }

  Extent { low, high }
}

fn Extent.overlaps(self, other: Extent) -> Bool {
  @low.x <= other.high.x
    and other.low.x <= @high.x
    and @low.y <= other.high.y
    and other.low.y <= @high.y
}

// With many more, an outline's area could overflow as it's added up.
const max_corners = 1_000_000

// A sector's outline, which never touches or crosses itself. The outline is part of the sector.
// Its corners are kept counterclockwise, so the sector lies to the left of each edge.
pub type Boundary { corners: List<Point>, extent: Extent }
  claim @corners.size >= 3

pub Boundary is Bytes

// The corners may go round either way. Returns none if they don't make such an outline.
pub fn Boundary.through(corners: [Point]) -> Boundary? {
  proved require corners.size <= max_corners

  if corners.size < 3 or touches_itself(corners) { return none }
  area = twice_signed_area(corners)
  if area == 0 { return none }
  Boundary {
    corners: if area > 0 { copy corners } else { corners.reversed() },
    extent: Extent.around(corners),
  }
}

// Whether the straight leg from `start` to `end` ever arrives in the sector from outside it. It
// needn't end there, and just touching the outline counts.
pub fn Boundary.is_entered(self, start: Point, end: Point) -> Bool {
  claim never panics
  claim terminates

  // Most legs are nowhere near most sectors.
  if not @extent.overlaps(Extent.around([start, end])) { return false }

  var previous = @corners[@corners.size - 1]
  for i, corner in @corners {
    next = corner_after(@corners, i)
    crosses_edge = side(corner, next, start) < 0
      and side(corner, next, end) >= 0
      and are_on_opposite_sides(start, end, corner, next)
    meets_corner =
      is_on_segment(start, end, corner) and is_outside_corner(previous, corner, next, start)
    if crosses_edge or meets_corner { return true }
    previous = corner
  }

  false
}

// Whether a straight line from `point` is outside the sector just before it reaches `corner`.
fn is_outside_corner(previous: Point, corner: Point, next: Point, point: Point) -> Bool {
  is_right_of_first = side(previous, corner, point) < 0
  is_right_of_second = side(corner, next, point) < 0
  is_convex = side(previous, corner, next) > 0
  if is_convex {
    is_right_of_first or is_right_of_second
  } else {
    is_right_of_first and is_right_of_second
  }
}

// Whether two edges meet that aren't neighbors.
fn touches_itself(corners: [Point]) -> Bool {
  for i in 0..corners.size {
    for j in i + 2..corners.size {
      if i == 0 and j == corners.size - 1 { continue }
      if segments_meet(corners[i], corners[i + 1], corners[j], corner_after(corners, j)) {
        return true
      }
    }
  }

  false
}

// This is positive if the corners go counterclockwise.
fn twice_signed_area(corners: [Point]) -> Int {
  proved require corners.size <= max_corners

  var total = 0
  for i, corner in corners {
    invariant total.abs() <= i * 8_000_000_000_000

    total += side(corners[0], corner, corner_after(corners, i))
  }

  total
}

fn corner_after(corners: [Point], i: Int) -> Point {
  corners[if i + 1 == corners.size { 0 } else { i + 1 }]
}

fn segments_meet(a: Point, b: Point, c: Point, d: Point) -> Bool {
  (are_on_opposite_sides(a, b, c, d) and are_on_opposite_sides(c, d, a, b))
    or is_on_segment(a, b, c)
    or is_on_segment(a, b, d)
    or is_on_segment(c, d, a)
    or is_on_segment(c, d, b)
}

// Whether the line through `a` and `b` passes strictly between `c` and `d`.
fn are_on_opposite_sides(a: Point, b: Point, c: Point, d: Point) -> Bool {
  side(a, b, c).sign() * side(a, b, d).sign() < 0
}

fn is_on_segment(a: Point, b: Point, point: Point) -> Bool {
  side(a, b, point) == 0
    and min(a.x, b.x) <= point.x <= max(a.x, b.x)
    and min(a.y, b.y) <= point.y <= max(a.y, b.y)
}

// This is positive if `point` is left of the line from `a` to `b`, and zero if it's on that line.
fn side(a: Point, b: Point, point: Point) -> Int {
  (b.x - a.x) * (point.y - a.y) - (b.y - a.y) * (point.x - a.x)
}
