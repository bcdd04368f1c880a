// Compares a flight's strips with a slow walk along its whole route, which shares no code with it.
import ./geometry { Point }
import ./grid { Spot, steps }

// Returns the index of the last fix before the flight first leaves the line for the inside.
fn model_boundary(corners: [Point], route: [Point]) -> Int? {
  var has_been_out = grid.place_of(corners, route[0].x * steps, route[0].y * steps) is not :inside
  var last_fix_behind = 0
  for i in 1..route.size {
    (start, end) = (route[i - 1], route[i])
    if start == end { continue }
    for step in 1..=steps {
      x = start.x * (steps - step) + end.x * step
      y = start.y * (steps - step) + end.y * step
      place = grid.place_of(corners, x, y)
      if place is :inside and has_been_out { return last_fix_behind }
      if place is :outside { has_been_out = true }
      last_fix_behind = i - 1
    }
  }

  none
}

fn expect_model_agrees(outlines: [List<Point>], route: [Point]) {
  var chart = Chart.new(), expected = List<(Text, Int)>()
  for i, point in route { chart.add_fix("F{i}", point) }

  // The names count down, so that their order isn't the order of loading.
  for i, corners in outlines {
    sector: Name = "S{outlines.size - i}"
    chart.add_sector(sector, corners)
    if model_boundary(corners, route) is some(index) { expected.push((sector, index)) }
  }

  filed = Flight.new(chart, List.filled_by(route.size, i => Name("F{i}")))
  expect filed.strips.map((sector, strip) => (Text(sector), Int(strip.boundary_index)))
    == expected.sorted_by(((_, index)) => index)
}

test "any route has a strip before its first crossing into each sector, in order, and no other" (
  sectors: [[Spot; 8]; 3],
  spots: [Spot; 6],
) {
  outlines = sectors.map(drawn => grid.outline_from(drawn)).filter(corners => corners.size >= 3)
  route = spots.map(spot => Point { x: spot.x, y: spot.y })
  for departure in 0..route.size - 1 { expect_model_agrees(outlines, route[departure..]) }
}

fn model_has_part_of(corners: [Point], route: [Point]) -> Bool {
  for i, end in route {
    start = route[max(i - 1, 0)]
    for step in 0..=steps {
      x = start.x * (steps - step) + end.x * step
      y = start.y * (steps - step) + end.y * step
      if grid.place_of(corners, x, y) is :inside { return true }
    }
  }

  false
}

test "a sector has part of a route exactly when a slow walk along it gets inside" (
  drawn: [Spot; 8],
  spots: [Spot; 4],
) {
  corners = grid.outline_from(drawn)
  boundary = Boundary.through(corners) else return
  route = spots.map(spot => Point { x: spot.x, y: spot.y })
  for reported in 0..route.size {
    expect boundary.has_part_of(route[reported..]) == model_has_part_of(corners, route[reported..])
  }
}

// A leg along y = 2 can leave this, come back, run along an edge and come off it into the inside.
fn stepped() -> List<Point> {
  corners = [(0, 0), (4, 0), (4, 4), (3, 4), (3, 2), (2, 2), (1, 1), (1, 3), (0, 3)]
  corners.map(((x, y)) => Point { x, y })
}

test "every leg on the grid has the right strip for a stepped sector, before and after a turn" {
  start = Point { x: each(0..=4), y: each(0..=4) }
  for x in 0..=4 {
    for y in 0..=4 {
      expect_model_agrees([stepped()], [start, Point { x, y }, Point { x: 2, y: 1 }])
    }
  }
}

test "a leg that leaves a sector and comes back is judged exactly at the map's far corners" {
  far = 1_000_000
  notched = [(-far, -far), (far, -far), (far, far), (0, 0), (-far, far)]
  var chart = Chart.new()
  chart.add_sector("S", notched.map(((x, y)) => Point { x, y }))
  chart.add_fix("WEST", Point { x: 1 - far, y: 1 })
  chart.add_fix("OVER", Point { x: far - 1, y: 0 })
  chart.add_fix("THROUGH", Point { x: far - 1, y: -1 })

  // The first passes half a unit above the notch's tip, and the second just meets it.
  expect Flight.new(chart, ["WEST", "OVER"]).strips.keys() == ["S"]
  expect Flight.new(chart, ["WEST", "THROUGH"]).strips.is_empty()
}
