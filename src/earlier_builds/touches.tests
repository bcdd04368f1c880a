import ../grid { Spot, steps }

// The square, with a notch from its top edge down to its center.
fn notched() -> List<Point> { [at(0, 0), at(4, 0), at(4, 4), at(2, 2), at(0, 4)] }

fn touches(corners: [Point], start: Point, end: Point) -> Bool {
  (Boundary.through(corners) else panic("not an outline")).is_touched(start, end)
}

test "a leg touches a sector that it ends in, passes through or just meets" {
  corners = each(square(), square().reversed())
  expect touches(corners, at(-1, 2), each(at(2, 2), at(9, 2), at(0, 2), at(1, 6)))
  expect touches(corners, at(-2, 0), at(2, 0))
  expect not touches(corners, at(-1, 2), at(0, 5))
}

test "a leg that starts in a sector touches it only by leaving and coming back" {
  expect not touches(
    square(),
    each(at(2, 2), at(0, 2), at(0, 0)),
    each(at(3, 3), at(4, 4), at(9, 2)),
  )
  expect not touches(notched(), at(1, 2), at(3, 2))
  expect touches(notched(), at(0, 3), at(4, 3))
}

test "the map's far corners are within range" {
  far = 1_000_000
  half = [at(-far, -far), at(far, -far), at(far, far)]
  expect touches(half, at(-far, far), at(far, -far))
  expect not touches(half, at(-far, 1 - far), at(far - 1, far))
}

fn model_touches(corners: [Point], start: Point, end: Point) -> Bool {
  var has_been_outside = false
  for step in 0..=steps {
    x = start.x * (steps - step) + end.x * step
    y = start.y * (steps - step) + end.y * step
    is_inside = grid.place_of(corners, x, y) is not :outside
    if is_inside and has_been_outside { return true }
    if not is_inside { has_been_outside = true }
  }

  false
}

fn expect_model_agrees(corners: [Point], start: Point) {
  for x in 0..=4 {
    for y in 0..=4 {
      expect touches(corners, start, at(x, y)) == model_touches(corners, start, at(x, y))
    }
  }
}

test "every leg on the grid touches a notched sector when a slow walk along it does" {
  expect_model_agrees(notched(), at(each(0..=4), each(0..=4)))
}

test "a leg touches any sector when a slow walk along it does" (spots: [Spot; 8], start: Spot) {
  corners = grid.outline_from(spots)
  if corners.size >= 3 { expect_model_agrees(corners, at(start.x, start.y)) }
}
