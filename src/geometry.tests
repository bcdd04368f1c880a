import ./grid { Spot, steps }

fn at(x: Int, y: Int) -> Point { Point { x, y } }

fn square() -> List<Point> { [at(0, 0), at(4, 0), at(4, 4), at(0, 4)] }

// The square, with a notch from its top edge down to its center.
fn notched() -> List<Point> { [at(0, 0), at(4, 0), at(4, 4), at(2, 2), at(0, 4)] }

fn touches(corners: [Point], start: Point, end: Point) -> Bool {
  (Boundary.through(corners) else panic("not an outline")).is_touched(start, end)
}

test "an outline has to enclose one area" {
  expect Boundary.through([]) is none
  expect Boundary.through([at(0, 0), at(1, 1)]) is none
  expect Boundary.through([at(0, 0), at(1, 1), at(2, 2)]) is none
  expect Boundary.through([at(0, 0), at(5, 4), at(4, 0), at(0, 2)]) is none
  expect Boundary.through([at(0, 0), at(4, 0), at(2, 0), at(2, 2)]) is none
  expect Boundary.through([at(0, 0), at(4, 0), at(4, 4), at(2, 0), at(0, 4)]) is none
  expect Boundary.through(square() + [at(0, 0)]) is none
  expect Boundary.through([at(0, 0), at(2, 0), at(4, 0), at(2, 2)]) is not none
}

// ## The rule of earlier builds
// flight.tests has the tests of crossings.

test "a leg touches a sector that it ends in, passes through or just meets" {
  corners = each(square(), square().reversed())
  expect touches(corners, at(-1, 2), each(at(2, 2), at(9, 2), at(0, 2), at(1, 6)))
  expect touches(corners, at(-2, 0), at(2, 0))
  expect not touches(corners, at(-1, 2), at(0, 5))
}

test "a leg that starts in a sector touches it only by leaving and coming back" {
  expect not touches(
    square(),
    each(at(2, 2), at(0, 2), at(0, 0)),
    each(at(3, 3), at(4, 4), at(9, 2)),
  )
  expect not touches(notched(), at(1, 2), at(3, 2))
  expect touches(notched(), at(0, 3), at(4, 3))
}

test "the map's far corners are within range" {
  far = 1_000_000
  half = [at(-far, -far), at(far, -far), at(far, far)]
  expect touches(half, at(-far, far), at(far, -far))
  expect not touches(half, at(-far, 1 - far), at(far - 1, far))
}

fn model_contains(corners: [Point], x: Int, y: Int) -> Bool {
  grid.place_of(corners, x, y) is not :outside
}

fn model_touches(corners: [Point], start: Point, end: Point) -> Bool {
  var has_been_outside = false
  for step in 0..=steps {
    x = start.x * (steps - step) + end.x * step
    y = start.y * (steps - step) + end.y * step
    is_inside = model_contains(corners, x, y)
    if is_inside and has_been_outside { return true }
    if not is_inside { has_been_outside = true }
  }

  false
}

fn expect_model_agrees(corners: [Point], start: Point) {
  for x in 0..=4 {
    for y in 0..=4 {
      expect touches(corners, start, at(x, y)) == model_touches(corners, start, at(x, y))
    }
  }
}

test "every leg on the grid touches a notched sector when a slow walk along it does" {
  expect_model_agrees(notched(), at(each(0..=4), each(0..=4)))
}

test "a leg touches any sector when a slow walk along it does" (spots: [Spot; 8], start: Spot) {
  corners = grid.outline_from(spots)
  if corners.size >= 3 { expect_model_agrees(corners, at(start.x, start.y)) }
}

// ## Outlines

// Solves for where the two edges' lines cross, as a fraction of each. If they're parallel and
// meet, an end of one is on the other.
fn model_edges_meet(a: Point, b: Point, c: Point, d: Point) -> Bool {
  whole = (b.x - a.x) * (d.y - c.y) - (b.y - a.y) * (d.x - c.x)
  if whole == 0 {
    return [a, b, c, d].any(end => model_is_on(a, b, end) and model_is_on(c, d, end))
  }

  along_first = ((c.x - a.x) * (d.y - c.y) - (c.y - a.y) * (d.x - c.x)) * whole.sign()
  along_second = ((c.x - a.x) * (b.y - a.y) - (c.y - a.y) * (b.x - a.x)) * whole.sign()
  0 <= along_first <= whole.abs() and 0 <= along_second <= whole.abs()
}

fn model_is_on(a: Point, b: Point, point: Point) -> Bool {
  model_contains([a, b], point.x * steps, point.y * steps)
}

// No edge may double back along the next one, or meet any but its two neighbors.
fn model_is_outline(corners: [Point]) -> Bool {
  size = corners.size
  if size < 3 { return false }
  ring = corners + corners
  for i in 0..size {
    (a, b, c) = (ring[i], ring[i + 1], ring[i + 2])
    if model_is_on(a, b, c) or model_is_on(b, c, a) { return false }
    for j in i + 2..i + size - 1 {
      if model_edges_meet(a, b, ring[j], ring[j + 1]) { return false }
    }
  }

  true
}

test "corners make an outline exactly when the model says so" (spots: [Spot; 16]) {
  var corners = List<Point>()
  for spot in spots {
    longer = corners + [at(spot.x, spot.y)]
    is_outline = model_is_outline(longer)
    expect (Boundary.through(longer) is not none) == is_outline

    if is_outline or (longer.size < 3 and not corners.has(at(spot.x, spot.y))) { corners = longer }
  }
}
