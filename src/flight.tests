// Compares a flight's strips with a slow walk along its whole route, which shares no code with it.
// That covers their order too, which isn't proved.
import ./geometry { Point }
import ./grid { Spot }

fn expect_model_agrees(outlines: [List<Point>], route: [Point]) {
  var chart = Chart.new(), expected = List<(Text, Int)>()
  for i, point in route { chart.add_fix("F{i}", point) }

  // The names count down, so that their order isn't the order of loading.
  for i, corners in outlines {
    sector: Name = "S{outlines.size - i}"
    chart.add_sector(sector, corners)
    if grid.model_boundary(corners, route) is some(index) { expected.push((sector, index)) }
  }

  filed = Flight.new(chart, List.filled_by(route.size, i => Name("F{i}")))
  expect filed.strips.map((sector, strip) => (Text(sector), Int(strip.boundary_index)))
    == expected.sorted_by(((_, index)) => index)
}

test "any route has a strip before its first crossing into each sector, in order, and no other" (
  sectors: [[Spot; 8]; 3],
  spots: [Spot; 6],
) {
  outlines = sectors.map(drawn => grid.outline_from(drawn)).filter(corners => corners.size >= 3)
  route = spots.map(spot => Point { x: spot.x, y: spot.y })
  for departure in 0..route.size - 1 { expect_model_agrees(outlines, route[departure..]) }
}
