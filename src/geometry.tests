import ./grid { Spot, steps }

fn at(x: Int, y: Int) -> Point { Point { x, y } }

fn square() -> List<Point> { [at(0, 0), at(4, 0), at(4, 4), at(0, 4)] }

// ## Outlines

test "an outline has to enclose one area" {
  expect Boundary.through([]) is none
  expect Boundary.through([at(0, 0), at(1, 1)]) is none
  expect Boundary.through([at(0, 0), at(1, 1), at(2, 2)]) is none
  expect Boundary.through([at(0, 0), at(5, 4), at(4, 0), at(0, 2)]) is none
  expect Boundary.through([at(0, 0), at(4, 0), at(2, 0), at(2, 2)]) is none
  expect Boundary.through([at(0, 0), at(4, 0), at(4, 4), at(2, 0), at(0, 4)]) is none
  expect Boundary.through(square() + [at(0, 0)]) is none
  expect Boundary.through([at(0, 0), at(2, 0), at(4, 0), at(2, 2)]) is not none
}

// Solves for where the two edges' lines cross, as a fraction of each. If they're parallel and
// meet, an end of one is on the other.
fn model_edges_meet(a: Point, b: Point, c: Point, d: Point) -> Bool {
  whole = (b.x - a.x) * (d.y - c.y) - (b.y - a.y) * (d.x - c.x)
  if whole == 0 {
    return [a, b, c, d].any(end => model_is_on(a, b, end) and model_is_on(c, d, end))
  }

  along_first = ((c.x - a.x) * (d.y - c.y) - (c.y - a.y) * (d.x - c.x)) * whole.sign()
  along_second = ((c.x - a.x) * (b.y - a.y) - (c.y - a.y) * (b.x - a.x)) * whole.sign()
  0 <= along_first <= whole.abs() and 0 <= along_second <= whole.abs()
}

fn model_is_on(a: Point, b: Point, point: Point) -> Bool {
  grid.place_of([a, b], point.x * steps, point.y * steps) is not :outside
}

// No edge may double back along the next one, or meet any but its two neighbors.
fn model_is_outline(corners: [Point]) -> Bool {
  size = corners.size
  if size < 3 { return false }
  ring = corners + corners
  for i in 0..size {
    (a, b, c) = (ring[i], ring[i + 1], ring[i + 2])
    if model_is_on(a, b, c) or model_is_on(b, c, a) { return false }
    for j in i + 2..i + size - 1 {
      if model_edges_meet(a, b, ring[j], ring[j + 1]) { return false }
    }
  }

  true
}

test "corners make an outline exactly when the model says so" (spots: [Spot; 16]) {
  var corners = List<Point>()
  for spot in spots {
    longer = corners + [at(spot.x, spot.y)]
    is_outline = model_is_outline(longer)
    expect (Boundary.through(longer) is not none) == is_outline

    if is_outline or (longer.size < 3 and not corners.has(at(spot.x, spot.y))) { corners = longer }
  }
}
