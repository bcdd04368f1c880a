// Filing a flight, and the strips that it gets.
import server/scenarios { checkpoint }
import ../sample
import ./server { file, report, send, strips, with_exercise }

with scenarios

test "a filed flight has a pending strip for each sector that it enters" {
  with_exercise(sample.airspace, () => {
    expect send("author", "FILE EB1 A J1 H") == "OK A B C D E F G H"
    expect send("author", "FILE WB1 G J1 E") == "OK G F E"
    expect send("author", "FILE LOCAL A J1 C") == "OK A B C"
    expect send("author", "FILE EB1 A J1 D") == "ERR exists"
    expect strips() == ["EB1 MID C pending", "EB1 EAST F pending", "WB1 MID G pending"]
    expect strips("pending") == strips()
    expect strips(each("held", "released")).is_empty()
    expect send("instructor", "STRIPS lost") == "ERR bad-arguments"
  })
}

test "a sector gets one strip, whether the flight passes no fix in it or enters it twice" {
  with_exercise(sample.airspace, ["OVER A DCT H", "BACK B J1 D J1 C DCT E"], () => {
    expect strips()
      == ["OVER MID A pending", "OVER EAST A pending", "BACK MID C pending", "BACK WEST D pending"]
  })
}

test "a rejected route is logged, and files nothing" {
  with_exercise(sample.airspace, () => {
    expect send("author", "FIX Z 0,500") == "OK"
    since = checkpoint()
    expect send("author", "FILE EB1 A J1 D J1 Z") == "ERR route not-on-airway 5"
    expect since.was_logged(`route rejected flight="EB1" problem="not-on-airway" token=5`)
    expect strips().is_empty()
    expect send("author", "FILE EB1 A J1 D DCT Z") == "OK A B C D Z"
  })
}

// ## Flights on a boundary line

test "a flight that departs on the line gives a strip to the sector that it flies into" {
  with_exercise(sample.fixes_on_a_line, () => {
    expect file("T1 L J1 D") == "OK L C D"
    expect send("east", "NEXT EAST 0") == "NONE"
    expect report("T1 L") == "OK released EAST"
    expect send("east", "NEXT EAST 0") == "STRIP T1 EAST AFTER L ROUTE L C D"
  })
}

test "a flight that touches the line and turns back has neither left nor entered" {
  with_exercise(sample.fixes_on_a_line, () => {
    expect file("T2 B DCT L DCT W DCT C") == "OK B L W C"
    expect strips("pending") == ["T2 EAST W pending"]
    expect report("T2 B") == "OK"
    expect report("T2 W") == "OK released EAST"
  })
}

test "a flight crosses where it leaves the line for the inside" {
  with_exercise(sample.fixes_on_a_line, () => {
    expect file("T3 A J1 D") == "OK A B L C D"
    expect file("T4 A J1 L") == "OK A B L"
    expect file("T5 B DCT L DCT M DCT C") == "OK B L M C"
    expect file("T6 P DCT C") == "OK P C"
    expect strips("pending") == ["T3 EAST B pending", "T5 EAST L pending", "T6 EAST P pending"]
  })
}

test "a crossing where two fixes share a point has its strip before both" {
  with_exercise(sample.fixes_on_a_line, () => {
    expect send("author", "FIX L2 100,50") == "OK"
    expect file("THROUGH B DCT L DCT L2 DCT C") == "OK B L L2 C"
    expect file("DEPARTS L DCT L2 DCT C") == "OK L L2 C"
    expect strips() == ["THROUGH EAST B pending", "DEPARTS EAST L pending"]
  })
}
