// A grid that's so small that legs often pass through corners, run along edges and end on them.
import ./geometry { Boundary, Point }

pub type GridLine = Int where 0 <= it <= 4
pub data Spot { x: GridLine, y: GridLine }

// A leg on the grid meets an edge at a fraction of its length whose denominator is at most 32, so
// two such meetings are over 1/1024 apart. It meets a corner at a multiple of 1/12.
pub const steps = 1200

pub type Place = inside | on_line | outside

// Casts a ray to the east, and counts the edges that it crosses. x and y are multiplied by `steps`.
pub fn place_of(corners: [Point], x: Int, y: Int) -> Place {
  var is_inside = false
  for i, a in corners {
    b = corners[(i + 1) % corners.size]
    (ax, ay, bx, by) = (a.x * steps - x, a.y * steps - y, b.x * steps - x, b.y * steps - y)
    cross = ax * by - ay * bx
    if cross == 0 and ax * bx + ay * by <= 0 { return :on_line }
    if (ay > 0) != (by > 0) and (cross > 0) == (by > ay) { is_inside = not is_inside }
  }

  if is_inside { :inside } else { :outside }
}

// Few lists of points make an outline, so this keeps each point that the outline can take. It may
// end up with fewer than three.
pub fn outline_from(spots: [Spot]) -> List<Point> {
  var corners = List<Point>()
  for spot in spots {
    corner = Point { x: spot.x, y: spot.y }
    if corners.has(corner) { continue }
    longer = corners + [corner]
    if longer.size < 3 or Boundary.through(longer) is not none { corners = longer }
  }

  corners
}

// Returns the index of the last fix before the flight first leaves the line for the inside. It
// walks slowly along the whole route, and shares no code with geometry.stet.
pub fn model_boundary(corners: [Point], route: [Point]) -> Int? {
  var has_been_out = place_of(corners, route[0].x * steps, route[0].y * steps) is not :inside
  var last_fix_behind = 0
  for i in 1..route.size {
    (start, end) = (route[i - 1], route[i])
    if start == end { continue }
    for step in 1..=steps {
      x = start.x * (steps - step) + end.x * step
      y = start.y * (steps - step) + end.y * step
      place = place_of(corners, x, y)
      if place is :inside and has_been_out { return last_fix_behind }
      if place is :outside { has_been_out = true }
      last_fix_behind = i - 1
    }
  }

  none
}
