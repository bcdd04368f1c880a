// Position reports, and the strips that they release or hold.
import server/scenarios { checkpoint }
import ../sample
import ./server { file, play, report, restart, send, strips, with_exercise }

with scenarios

test "a strip is released by its boundary fix, and other fixes may go unreported" {
  with_exercise(sample.airspace, ["EB1 A J1 H"], () => {
    expect report("EB1 B") == "OK"
    expect strips("released").is_empty()
    expect report("EB1 C") == "OK released MID"
    expect strips() == ["EB1 MID C released", "EB1 EAST F pending"]
    expect report("EB1 F") == "OK released EAST"
    expect report("EB1 H") == "OK"
  })
}

test "skipping a boundary fix holds its strip until that fix is reported" {
  with_exercise(sample.airspace, ["EB1 A J1 H"], () => {
    since = checkpoint()
    expect report("EB1 D") == "ERR skips-boundary held MID"
    expect since.was_logged(
      `strip held flight="EB1" sector="MID" report="D" fault="skips-boundary"`
    )
    expect report("EB1 F") == "ERR skips-boundary held MID"
    expect strips() == ["EB1 MID C held", "EB1 EAST F pending"]

    expect report("EB1 G") == "ERR skips-boundary held MID EAST"
    expect since.was_logged(`strip held flight="EB1" sector="EAST" report="G"`)
    expect report("EB1 B") == "OK"
    expect strips("held") == ["EB1 MID C held", "EB1 EAST F held"]
    expect report("EB1 C") == "OK released MID"
    expect strips("held") == ["EB1 EAST F held"]
  })
}

test "going backwards holds the next strip, and doesn't take back a released one" {
  with_exercise(sample.airspace, ["EB1 A J1 H"], () => {
    expect report("EB1 B") == "OK"
    expect report("EB1 A") == "ERR backwards held MID"
    expect report("EB1 C") == "OK released MID"
    expect report("EB1 B") == "ERR backwards held EAST"
    expect report("EB1 F") == "OK released EAST"
    expect report("EB1 C") == "ERR backwards"
    expect strips() == ["EB1 MID C released", "EB1 EAST F released"]
  })
}

test "a repeated report, or one that's off the route, holds nothing" {
  with_exercise(sample.airspace, ["EB1 B J1 D"], () => {
    expect report("EB1 B") == "OK"
    expect report("EB1 B") == "ERR repeated"
    expect report(each("EB1 H", "EB1 NOWHERE")) == "ERR off-route"
    expect report("EB2 C") == "ERR unknown-flight"
    expect strips() == ["EB1 MID C pending"]
  })
}

test "strips that share a boundary fix change together, in the order their sectors were loaded" {
  with_exercise(sample.three_sectors, () => play("""
    > FILE T1 G DCT E DCT A
    OK G E A
    > REPORT T1 A
    ERR skips-boundary held WEST EAST
    > REPORT T1 E
    OK released WEST EAST
    > REWIND T1 G
    OK pending WEST EAST
    """))
}

// ## Return visits

test "a stale report isn't taken for a later visit to the same fix" {
  with_exercise(sample.airspace, ["LOOP A J1 C DCT A DCT E"], () => {
    expect report("LOOP A") == "OK"
    expect report("LOOP B") == "OK"
    expect report("LOOP A") == "ERR backwards held MID"
    expect report("LOOP C") == "OK"
    expect report("LOOP A") == "OK released MID"
  })
}

test "a report that names its visit is judged at that place on the way home" {
  with_exercise(sample.fixes_on_a_line, () => {
    expect file("T3 A J1 D") == "OK A B L C D"
    expect file("T7 A J1 D J1 A") == "OK A B L C D C L B A"
    expect report("T7 B") == "OK released EAST"
    expect report("T7 D 1") == "OK"
    since = checkpoint()
    expect report("T7 L 2") == "ERR skips-boundary held WEST"
    expect since.was_logged(`strip held flight="T7" sector="WEST" report="L"`)
    expect report("T7 C 2") == "OK released WEST"
    expect report("T7 C 2") == "ERR repeated"
    expect report("T7 B") == "ERR backwards"
    expect report("T7 B 3") == "ERR off-route"
    expect report("T7 B 0") == "ERR bad-arguments"
    expect report("T7 B 2") == "OK"

    restart(each(:after_kill, :after_power_loss, :after_shutdown))
    expect report("T7 B 2") == "ERR repeated"
    expect strips("pending") == ["T3 EAST B pending"]
  })
}

test "an old report that names its visit releases nothing when it's sent again" {
  with_exercise(sample.fixes_on_a_line, () => {
    expect file("T8 B DCT A DCT B DCT C") == "OK B A B C"
    expect report("T8 B 1") == "OK"
    expect report("T8 A") == "OK"
    expect report("T8 B 1") == "ERR backwards held EAST"
    expect report("T8 B 2") == "OK released EAST"
  })
}

test "an instructor is shown a flight's route, and the visit that it last reported" {
  with_exercise(sample.fixes_on_a_line, () => {
    expect send("instructor", "FLIGHT T8") == "ERR unknown-flight"
    expect file("T8 B DCT A DCT B DCT C") == "OK B A B C"
    expect send("instructor", "FLIGHT T8") == "OK ROUTE B A B C"
    expect report("T8 B") == "OK"
    expect report("T8 C") == "ERR skips-boundary held EAST"
    expect send("instructor", "FLIGHT T8") == "OK AT B 1 ROUTE B A B C"
    expect report("T8 B 2") == "OK released EAST"
    expect send("instructor", "FLIGHT T8") == "OK AT B 2 ROUTE B A B C"
  })
}

table Stop | fix: Str | position: Str {
  west     | "B"      | "60,50"
  on_line  | "L"      | "100,50"
  east     | "C"      | "140,50"
}

type VisitNumber = Int where 1 <= it <= 3

// The twin flies the same track, but has a fix of its own for each visit, such as B-2 for the
// second visit to B. So its reports can't be taken for another visit.
test "a report that names its visit is judged as if no other visit had that fix" (
  stops: [Stop; 6],
  reports: [(Stop, VisitNumber); 10],
) {
  var route: List<Stop> = [:west] + stops
  route.dedup()
  if route.size < 2 { route.push(:east) }

  with_exercise(sample.fixes_on_a_line, () => {
    var twin_route = List<Text>()
    for i, stop in route {
      twin_route.push("{stop.fix}-{route[..i + 1].count(passed => passed == stop)}")
      expect send("author", "FIX {twin_route[i]} {stop.position}") == "OK"
    }

    expect file("REAL {route.map(stop => stop.fix).join(" DCT ")}").starts_with("OK ")
    expect file("TWIN {twin_route.join(" DCT ")}").starts_with("OK ")
    for (stop, visit) in reports {
      expect report("REAL {stop.fix} {visit}") == report("TWIN {stop.fix}-{visit}")
    }
  })
}
