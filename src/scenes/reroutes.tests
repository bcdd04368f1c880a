// Reroutes, and the notices that they give.
import tasks
import server/scenarios { checkpoint, set_disk_fault, wait, write_bytes }
import ../sample
import ./server { Restart, file, play, receive, report, restart, send, strips, with_exercise }

with scenarios

// ## Routes and strips

test "a reroute from a fix that's ahead replaces the rest of the route, and its strips" {
  with_exercise(sample.room_to_turn, () => play("""
    > FILE T1 A J1 E
    OK A B C D E
    > FLIGHT T1
    OK ROUTE A B C D E
    > REPORT T1 A
    OK
    > REROUTE T1 B DCT N DCT Q DCT D
    OK A B N Q D
    > STRIPS
    OK 2
    T1 NORTH B pending
    T1 EAST Q pending
    > REPORT T1 C
    ERR off-route
    > FLIGHT T1
    OK AT A 1 ROUTE A B N Q D
    """))
}

test "a waiting strip keeps its place through a reroute, unless its fix is now ahead" {
  with_exercise(sample.room_to_turn, () => play("""
    > FILE T2 A J1 E
    OK A B C D E
    > FILE T3 A J1 E
    OK A B C D E
    > FILE T4 A J1 E
    OK A B C D E
    > REPORT T2 B
    OK released EAST
    > REPORT T3 B
    OK released EAST
    > REPORT T4 B
    OK released EAST
    > REROUTE T2 B DCT N DCT Q DCT D
    OK A B N Q D released NORTH
    > REROUTE T3 B DCT E
    OK A B E released FAR
    > NEXT EAST 0
    STRIP T3 EAST AFTER B ROUTE A B E
    > NEXT EAST 0
    STRIP T4 EAST AFTER B ROUTE A B C D E
    > NEXT EAST 0
    NONE
    > REPORT T2 Q
    OK released EAST
    > NEXT EAST 0
    STRIP T2 EAST AFTER Q ROUTE A B N Q D
    """))
}

test "a hold outlasts a reroute only if its boundary fix stays where it was" {
  with_exercise(sample.room_to_turn, () => play("""
    > FILE T1 A DCT B DCT N DCT Q DCT D
    OK A B N Q D
    > FILE T5 A J1 E
    OK A B C D E
    > REPORT T5 E
    ERR skips-boundary held EAST FAR
    > REROUTE T5 C DCT G
    OK A B C G
    > STRIPS held
    OK 1
    T5 EAST B held
    > STRIPS pending
    OK 3
    T1 NORTH B pending
    T1 EAST Q pending
    T5 FAR C pending
    """))
}

test "a hold ends if its boundary fix is replaced, even by the same fix" {
  with_exercise(sample.room_to_turn, () => play("""
    > FILE T1 A J1 E
    OK A B C D E
    > REPORT T1 C
    ERR skips-boundary held EAST
    > REROUTE T1 A DCT B J1 E
    OK A B C D E
    > REROUTE T1 B J1 D
    OK A B C D
    > STRIPS
    OK 1
    T1 EAST B held
    > REROUTE T1 A J1 C
    OK A B C
    > STRIPS
    OK 1
    T1 EAST B pending
    """))
}

test "a reroute has to start ahead, and one from the line releases the strip at once" {
  with_exercise(sample.room_to_turn, () => play("""
    > FILE T6 A DCT B DCT L DCT W DCT B
    OK A B L W B
    > REPORT T6 L
    OK
    > REROUTE T9 A DCT B
    ERR unknown-flight
    > REROUTE T6 A J1 E
    ERR route not-ahead 1
    > REROUTE T6 L DCT C J1 N
    ERR route not-on-airway 5
    > REROUTE T6 L
    ERR route missing-token 2
    > REROUTE T6 B DCT A
    OK A B L W B A
    > REROUTE T6 L DCT C
    OK A B L C released EAST
    > NEXT EAST 0
    STRIP T6 EAST AFTER B ROUTE A B L C
    """))
}

test "a fix and an airway that are loaded after a flight is filed can be used to reroute it" {
  with_exercise(sample.three_sectors, () => play("""
    > FILE T2 A J1 B
    OK A B
    > FIX V 140,20
    OK
    > AIRWAY J2 V W B
    OK
    > REROUTE T2 B J2 V
    OK A B W V
    > REPORT T2 W
    OK released EAST
    > NEXT EAST 0
    STRIP T2 EAST AFTER W ROUTE A B W V
    """))
}

test "the sector that a flight departed in has a strip only while a reroute brings it back" {
  with_exercise(sample.three_sectors, () => play("""
    > FILE T3 D J1 E
    OK D E
    > REPORT T3 D
    OK released FAR
    > REPORT T3 E
    OK
    > REROUTE T3 E DCT C
    OK D E C released EAST
    > REROUTE T3 E DCT G
    OK D E G
    > NEXT EAST 0
    NONE
    > NEXT FAR 0
    STRIP T3 FAR AFTER D ROUTE D E G
    """))
}

test "a rejected reroute is logged, and changes nothing" {
  with_exercise(sample.room_to_turn, () => {
    expect file("T1 A J1 E") == "OK A B C D E"
    expect report("T1 B") == "OK released EAST"
    since = checkpoint()
    expect send("instructor", "REROUTE T1 A DCT N") == "ERR route not-ahead 1"
    expect since.was_logged(`route rejected flight="T1" problem="not-ahead" token=1`)
    expect send("instructor", "REROUTE T1 B DCT N J1 C") == "ERR route not-on-airway 3"
    expect since.was_logged(`route rejected flight="T1" problem="not-on-airway" token=3`)
    expect send("instructor", "REROUTE T9") == "ERR unknown-flight"
    expect send("instructor", "FLIGHT T1") == "OK AT B 1 ROUTE A B C D E"
    expect strips() == ["T1 EAST B released", "T1 FAR D pending"]
  })
}

// ## Notices

test "a sector that has taken its strip is told when the flight turns away and back" {
  with_exercise(sample.room_to_turn, () => play("""
    > FILE T4 A J1 E
    OK A B C D E
    > REPORT T4 B
    OK released EAST
    > NEXT EAST 0
    STRIP T4 EAST AFTER B ROUTE A B C D E
    > REROUTE T4 B DCT N
    OK A B N released NORTH
    > NEXT EAST 0
    DROPPED T4 EAST
    > REROUTE T4 N DCT C
    OK A B N C
    > NEXT EAST 0
    REVISED T4 EAST ROUTE A B N C
    > REROUTE T4 N DCT C
    OK A B N C
    > REPORT T4 C
    OK
    > NEXT EAST 0
    NONE
    """))
}

test "a new notice takes the place of one that's waiting, and a sector that's left gets none" {
  with_exercise(sample.room_to_turn, () => play("""
    > FILE T3 A J1 E
    OK A B C D E
    > REPORT T3 B
    OK released EAST
    > NEXT EAST 0
    STRIP T3 EAST AFTER B ROUTE A B C D E
    > REROUTE T3 B DCT E
    OK A B E released FAR
    > NEXT EAST 0
    REVISED T3 EAST ROUTE A B E
    > FILE T4 A J1 E
    OK A B C D E
    > REPORT T4 B
    OK released EAST
    > NEXT EAST 0
    STRIP T4 EAST AFTER B ROUTE A B C D E
    > NEXT FAR 0
    STRIP T3 FAR AFTER B ROUTE A B E
    > REROUTE T3 B DCT W
    OK A B W
    > REROUTE T4 B DCT N DCT C DCT D
    OK A B N C D released NORTH
    > REROUTE T3 W DCT E
    OK A B W E
    > NEXT EAST 0
    REVISED T3 EAST ROUTE A B W E
    > NEXT EAST 0
    REVISED T4 EAST ROUTE A B N C D
    > REPORT T3 E
    OK
    > REROUTE T3 E DCT G
    OK A B W E G
    > NEXT EAST 0
    NONE
    > NEXT FAR 0
    REVISED T3 FAR ROUTE A B W E G
    > NEXT FAR 0
    NONE
    """))
}

test "a notice outlasts a reroute that gives none, and carries the route as it is when taken" {
  with_exercise(sample.room_to_turn, () => play("""
    > FILE T1 B DCT C
    OK B C
    > REPORT T1 B
    OK released EAST
    > NEXT EAST 0
    STRIP T1 EAST AFTER B ROUTE B C
    > REROUTE T1 C DCT E
    OK B C E
    > REPORT T1 C
    OK released FAR
    > REPORT T1 E
    OK
    > REROUTE T1 E DCT G
    OK B C E G
    > STRIPS
    OK 2
    T1 EAST B released sent
    T1 FAR C released
    > NEXT EAST 0
    REVISED T1 EAST ROUTE B C E G
    """))
}

test "a reroute's notice wakes a waiting console at once" {
  with_exercise(sample.room_to_turn, ["T6 A DCT B DCT L DCT C"], () => {
    expect report("T6 B") == "OK released EAST" and report("T6 L") == "OK"
    expect send("east", "NEXT EAST") == "STRIP T6 EAST AFTER B ROUTE A B L C"
    expect send("east", "NEXT EAST") == ""
    expect write_bytes("instructor", "REROUTE T6 C DCT D\n", 10ms).bytes() == "OK A B L C D\n"
    expect write_bytes("east", "", 10ms).bytes() == "REVISED T6 EAST ROUTE A B L C D\n"
  })
}

test "a notice goes to the console that has waited longest, whichever took the strip" {
  with_exercise(sample.three_sectors, ["T5 B J1 C"], () => {
    expect report("T5 B") == "OK released EAST"
    expect send("first", "NEXT EAST") == "STRIP T5 EAST AFTER B ROUTE B C"
    for console in ["second", "first"] {
      expect write_bytes(console, "NEXT EAST 3\n", 100ms).bytes() == ""
    }

    expect send("instructor", "REROUTE T5 B DCT W") == "OK B W"
    wait(3s)
    expect receive("second") == "DROPPED T5 EAST" and receive("first") == "NONE"
  })
}

// ## Restarts and races

test "a reroute is kept through a restart, and its notice goes out once" {
  how = each(Restart.all)
  with_exercise(sample.room_to_turn, ["T6 A DCT B DCT L DCT C"], () => {
    expect report("T6 B") == "OK released EAST" and report("T6 L") == "OK"
    expect send("console", "NEXT EAST 0") == "STRIP T6 EAST AFTER B ROUTE A B L C"
    expect send("instructor", "REROUTE T6 C DCT D") == "OK A B L C D"
    expect send("console", "NEXT EAST 0") == "REVISED T6 EAST ROUTE A B L C D"

    expect send("instructor", "REROUTE T6 L DCT W") == "OK A B L W"
    restart(how)
    expect send("instructor", "FLIGHT T6") == "OK AT L 1 ROUTE A B L W"
    expect send("console", "NEXT EAST 0") == "DROPPED T6 EAST"
    restart(how)
    expect send("console", "NEXT EAST 0") == "NONE"
  })
}

test "when a reroute races with consoles, a strip is either taken back or followed by a notice" {
  with_exercise(sample.airspace, ["EB1 C J1 D"], () => {
    expect report("EB1 C") == "OK released MID"
    requests = ["NEXT MID 3", "REROUTE EB1 C J1 A", "NEXT MID 3"]
    replies = simulate(only: [], () => tasks.map_index(3, i => send("client-{i}", requests[i])))
    if strips().is_empty() {
      expect replies == ["NONE", "OK C B A", "NONE"]
    } else {
      expect strips() == ["EB1 MID C released sent"]
      expect replies.sorted() == ["DROPPED EB1 MID", "OK C B A", "STRIP EB1 MID AFTER C ROUTE C D"]
    }
  })
}

test "a console whose strip is taken back before its turn goes on waiting, and is still first" {
  with_exercise(sample.airspace, ["EB1 C J1 D"], () => {
    for console in ["first", "second"] { expect send(console, "NEXT MID") == "" }
    set_disk_fault(:slow(1s))
    expect write_bytes("simulator", "REPORT EB1 C\n", 100ms).bytes() == ""
    expect write_bytes("instructor", "REROUTE EB1 C J1 A\n", 100ms).bytes() == ""
    wait(5s)
    set_disk_fault(:ok)
    expect receive("simulator") == "OK released MID" and receive("instructor") == "OK C B A"
    expect receive("first") == ""

    expect send("instructor", "REROUTE EB1 C J1 E") == "OK C D E released MID"
    expect receive("first") == "STRIP EB1 MID AFTER C ROUTE C D E" and receive("second") == ""
  })
}
