import ./grid { Spot, steps }

fn at(x: Int, y: Int) -> Point { Point { x, y } }

fn square() -> List<Point> { [at(0, 0), at(4, 0), at(4, 4), at(0, 4)] }

// ## Outlines

test "an outline has to enclose one area" {
  expect Boundary.through([]) is none
  expect Boundary.through([at(0, 0), at(1, 1)]) is none
  expect Boundary.through([at(0, 0), at(1, 1), at(2, 2)]) is none
  expect Boundary.through([at(0, 0), at(5, 4), at(4, 0), at(0, 2)]) is none
  expect Boundary.through([at(0, 0), at(4, 0), at(2, 0), at(2, 2)]) is none
  expect Boundary.through([at(0, 0), at(4, 0), at(4, 4), at(2, 0), at(0, 4)]) is none
  expect Boundary.through(square() + [at(0, 0)]) is none
  expect Boundary.through([at(0, 0), at(2, 0), at(4, 0), at(2, 2)]) is not none
}

// Solves for where the two edges' lines cross, as a fraction of each. If they're parallel and
// meet, an end of one is on the other.
fn model_edges_meet(a: Point, b: Point, c: Point, d: Point) -> Bool {
  whole = (b.x - a.x) * (d.y - c.y) - (b.y - a.y) * (d.x - c.x)
  if whole == 0 {
    return [a, b, c, d].any(end => model_is_on(a, b, end) and model_is_on(c, d, end))
  }

  along_first = ((c.x - a.x) * (d.y - c.y) - (c.y - a.y) * (d.x - c.x)) * whole.sign()
  along_second = ((c.x - a.x) * (b.y - a.y) - (c.y - a.y) * (b.x - a.x)) * whole.sign()
  0 <= along_first <= whole.abs() and 0 <= along_second <= whole.abs()
}

fn model_is_on(a: Point, b: Point, point: Point) -> Bool {
  grid.place_of([a, b], point.x * steps, point.y * steps) is not :outside
}

// No edge may double back along the next one, or meet any but its two neighbors.
fn model_is_outline(corners: [Point]) -> Bool {
  size = corners.size
  if size < 3 { return false }
  ring = corners + corners
  for i in 0..size {
    (a, b, c) = (ring[i], ring[i + 1], ring[i + 2])
    if model_is_on(a, b, c) or model_is_on(b, c, a) { return false }
    for j in i + 2..i + size - 1 {
      if model_edges_meet(a, b, ring[j], ring[j + 1]) { return false }
    }
  }

  true
}

test "corners make an outline exactly when the model says so" (spots: [Spot; 16]) {
  var corners = List<Point>()
  for spot in spots {
    longer = corners + [at(spot.x, spot.y)]
    is_outline = model_is_outline(longer)
    expect (Boundary.through(longer) is not none) == is_outline

    if is_outline or (longer.size < 3 and not corners.has(at(spot.x, spot.y))) { corners = longer }
  }
}

// ## Crossings

fn crossing(corners: [Point], route: [Point]) -> Int? {
  (Boundary.through(corners) else panic("not an outline")).fix_before_crossing(route)
}

// A leg along y = 2 can leave this, come back, run along an edge and come off it into the inside.
fn stepped() -> List<Point> {
  corners = [(0, 0), (4, 0), (4, 4), (3, 4), (3, 2), (2, 2), (1, 1), (1, 3), (0, 3)]
  corners.map(((x, y)) => at(x, y))
}

test "every leg on the grid crosses into a stepped sector as a slow walk does, around a turn" {
  start = at(each(0..=4), each(0..=4))
  for x in 0..=4 {
    for y in 0..=4 {
      route = [start, at(x, y), at(2, 1)]
      expect crossing(stepped(), route) == grid.model_boundary(stepped(), route)
    }
  }
}

test "a leg that leaves a sector and comes back is judged exactly at the map's far corners" {
  far = 1_000_000
  notched = [at(-far, -far), at(far, -far), at(far, far), at(0, 0), at(-far, far)]

  // The first passes half a unit above the notch's tip, and the second just meets it.
  expect crossing(notched, [at(1 - far, 1), at(far - 1, 0)]) == 0
  expect crossing(notched, [at(1 - far, 1), at(far - 1, -1)]) is none
}

// ## Routes that are partly inside

fn model_has_part_of(corners: [Point], route: [Point]) -> Bool {
  for i, end in route {
    start = route[max(i - 1, 0)]
    for step in 0..=steps {
      x = start.x * (steps - step) + end.x * step
      y = start.y * (steps - step) + end.y * step
      if grid.place_of(corners, x, y) is :inside { return true }
    }
  }

  false
}

test "a sector has part of a route exactly when a slow walk along it gets inside" (
  drawn: [Spot; 8],
  spots: [Spot; 4],
) {
  corners = grid.outline_from(drawn)
  boundary = Boundary.through(corners) else return
  route = spots.map(spot => Point { x: spot.x, y: spot.y })
  for reported in 0..route.size {
    expect boundary.has_part_of(route[reported..]) == model_has_part_of(corners, route[reported..])
  }
}
