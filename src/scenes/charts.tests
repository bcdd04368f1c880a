// Loading fixes, airways and sectors.
import server/scenarios { power_loss, start }
import ../geometry { Point }
import ../grid { Spot }
import ../sample
import ./server { file, play, send, strips, with_exercise, with_server }

with scenarios

test "a fix is kept through a power failure, and can't be moved" {
  with_server(() => {
    expect send("before", "FIX ALPHA 10,50") == "OK"
    power_loss()
    start([])
    expect send("after", "FIX ALPHA 20,50") == "ERR exists"
  })
}

test "an airway needs two or more different fixes that are already loaded" {
  with_server(() => {
    for fix in ["A 0,0", "B 1,0"] { expect send("author", "FIX {fix}") == "OK" }
    expect send("author", "AIRWAY J1 A") == "ERR bad-arguments"
    expect send("author", "AIRWAY DCT A B") == "ERR bad-arguments"
    expect send("author", "AIRWAY J1 A B C") == "ERR unknown-fix C"
    expect send("author", "AIRWAY J1 A B A") == "ERR repeated-fix A"
    expect send("author", "AIRWAY J1 A B") == "OK"
    expect send("author", "AIRWAY J1 B A") == "ERR exists"
  })
}

test "a sector needs a boundary that encloses an area" {
  with_server(() => {
    expect send("author", "SECTOR WEST 0,0 9,9") == "ERR bad-boundary"
    expect send("author", "SECTOR WEST 0,0 9,0 9") == "ERR bad-arguments"
    expect send("author", "SECTOR WEST 0,0 9,0 9,9") == "OK"
    expect send("author", "SECTOR WEST 0,0 5,0 5,5") == "ERR exists"
  })
}

test "a sector can't be added once a flight is filed" {
  with_exercise(sample.airspace, ["EB1 A J1 H"], () => {
    expect send("author", "SECTOR LATE 20,0 40,0 30,100") == "ERR flights-filed"
  })
}

// ## Closed rings

test "a sector's first corner may be given again at the end, but only once" {
  with_server(() => play("""
    > SECTOR EAST 100,0 200,0 200,100 100,100 100,0
    OK
    > SECTOR X 0,0 9,0 0,0
    ERR bad-boundary
    > SECTOR X 0,0 9,0 9,9 0,0 0,0
    ERR bad-boundary
    > FIX B 60,50
    OK
    > FIX C 140,50
    OK
    > FILE T B DCT C
    OK B C
    > STRIPS
    OK 1
    T EAST B pending
    """))
}

// Sends one sector as it is, and one with its first corner again at the end. Returns their reply.
fn load_open_and_closed(name: Str, corners: [Point]) -> Text {
  points = corners.map(corner => "{corner.x},{corner.y}")
  reply = send("author", "SECTOR {name}-OPEN {points.join(" ")}")
  expect send("author", "SECTOR {name}-CLOSED {points.join(" ")} {points[0]}") == reply
  reply
}

test "a boundary that's written as a closed ring is the same as one that isn't" (
  drawn: [Spot; 8],
  stops: [Spot; 4],
) {
  with_server(() => {
    // Most of these are refused, and most outlines aren't.
    for size in 1..=4 {
      corners = drawn[..size].map(spot => Point { x: spot.x, y: spot.y })
      if size == 1 or corners[0] != corners[size - 1] {
        _ = load_open_and_closed("S{size}", corners)
      }
    }

    _ = load_open_and_closed("OUTLINE", grid.outline_from(drawn))
    for i, stop in stops { expect send("author", "FIX F{i} {stop.x},{stop.y}") == "OK" }
    expect file("P F0 DCT F1 DCT F2 DCT F3") == "OK F0 F1 F2 F3"
    listed = strips()
    expect listed
        .filter(line => line.contains("-OPEN"))
        .map(line => line.replace("-OPEN", "-CLOSED"))
      == listed.filter(line => line.contains("-CLOSED"))
  })
}

test "a closing corner doesn't count toward the limit on corners" {
  with_server(() => {
    curve = List.filled_by(201, i => Point { x: i, y: i * i })
    expect load_open_and_closed("FULL", curve[..200]) == "OK"
    expect load_open_and_closed("OVER", curve) == "ERR over-quota"
  })
}
