// Rewinds, and what they do to strips and notices.
import tasks
import server/scenarios { checkpoint, set_disk_fault, wait, write_bytes }
import ../sample
import ./server { Restart, file, play, receive, report, restart, send, strips, with_exercise }

with scenarios

// ## Strips that aren't taken

test "a rewind takes back a strip that was released too soon, until its fix is reported again" {
  with_exercise(sample.three_sectors, () => play("""
    > FILE T1 A J1 E
    OK A B C D E
    > REPORT T1 A
    OK
    > REPORT T1 B
    OK released EAST
    > REWIND T1 A
    OK pending EAST
    > FLIGHT T1
    OK AT A 1 ROUTE A B C D E
    > NEXT EAST 0
    NONE
    > REPORT T1 B
    OK released EAST
    > NEXT EAST 0
    STRIP T1 EAST AFTER B ROUTE A B C D E
    """))
}

test "a rewind may name a fix that wasn't reported, and one that doesn't move keeps a hold" {
  with_exercise(sample.three_sectors, () => play("""
    > FILE T1 A J1 E
    OK A B C D E
    > REPORT T1 B
    OK released EAST
    > NEXT EAST 0
    STRIP T1 EAST AFTER B ROUTE A B C D E
    > REPORT T1 D
    OK released FAR
    > REWIND T1 C
    OK pending FAR
    > REPORT T1 E
    ERR skips-boundary held FAR
    > REWIND T1 C
    OK
    > STRIPS held
    OK 1
    T1 FAR D held
    """))
}

test "a waiting strip keeps its place through a rewind, unless its fix is now ahead" {
  with_exercise(sample.three_sectors, () => play("""
    > FILE T2 A J1 E
    OK A B C D E
    > FILE T3 A J1 E
    OK A B C D E
    > FILE T4 A J1 E
    OK A B C D E
    > REPORT T2 B
    OK released EAST
    > REPORT T3 B
    OK released EAST
    > REPORT T4 B
    OK released EAST
    > REPORT T2 C
    OK
    > REWIND T2 B
    OK
    > REWIND T3
    OK pending EAST
    > FLIGHT T3
    OK ROUTE A B C D E
    > REPORT T3 B
    OK released EAST
    > NEXT EAST 0
    STRIP T2 EAST AFTER B ROUTE A B C D E
    > NEXT EAST 0
    STRIP T4 EAST AFTER B ROUTE A B C D E
    > NEXT EAST 0
    STRIP T3 EAST AFTER B ROUTE A B C D E
    """))
}

test "a rewind ends a hold, and lets a reroute start further back" {
  with_exercise(sample.three_sectors, () => play("""
    > FILE T5 A J1 E
    OK A B C D E
    > REPORT T5 B
    OK released EAST
    > REPORT T5 A
    ERR backwards held FAR
    > REROUTE T5 A DCT W
    ERR route not-ahead 1
    > REWIND T5 A
    OK pending EAST FAR
    > REROUTE T5 A DCT W
    OK A W
    """))
}

test "a rewind goes to the visit that it names, or else the latest that's been reached" {
  with_exercise(sample.three_sectors, () => play("""
    > FILE T6 A DCT B DCT W DCT B DCT A
    OK A B W B A
    > REWIND T6
    OK
    > REWIND T6 A
    ERR not-behind
    > REPORT T6 A 2
    OK
    > REWIND T6 B
    OK
    > FLIGHT T6
    OK AT B 2 ROUTE A B W B A
    > REWIND T6 A 2
    ERR not-behind
    > REWIND T6 B 3
    ERR off-route
    > REWIND T6 C
    ERR off-route
    > REWIND T6 B 0
    ERR bad-arguments
    > REWIND T9
    ERR unknown-flight
    > REWIND T6 B 1
    OK
    > FLIGHT T6
    OK AT B 1 ROUTE A B W B A
    """))
}

// ## Strips that are taken

test "after a rewind, a taken strip's fix can't be skipped, and doesn't release it again" {
  with_exercise(sample.three_sectors, () => play("""
    > FILE T1 A J1 E
    OK A B C D E
    > REPORT T1 B
    OK released EAST
    > NEXT EAST 0
    STRIP T1 EAST AFTER B ROUTE A B C D E
    > REWIND T1 A
    OK
    > REPORT T1 C
    ERR skips-boundary taken EAST
    > REPORT T1 D
    ERR skips-boundary taken EAST
    > REPORT T1 E
    ERR skips-boundary held FAR taken EAST
    > STRIPS
    OK 2
    T1 EAST B released sent
    T1 FAR D held
    > REPORT T1 B
    OK
    > NEXT EAST 0
    NONE
    """))
}

test "a taken strip stays listed as it was when a rewind lets a reroute remove its fix" {
  with_exercise(sample.three_sectors, () => {
    play("""
      > FILE T1 A J1 E
      OK A B C D E
      > REPORT T1 B
      OK released EAST
      > REPORT T1 D
      OK released FAR
      > NEXT EAST 0
      STRIP T1 EAST AFTER B ROUTE A B C D E
      > NEXT FAR 0
      STRIP T1 FAR AFTER D ROUTE A B C D E
      > REWIND T1
      OK
      > REROUTE T1 A DCT W DCT C
      OK A W C
      """)
    restart(each(Restart.all))
    play("""
      > STRIPS
      OK 2
      T1 EAST B released sent
      T1 FAR D released sent
      > REPORT T1 C
      OK
      > REWIND T1 A
      OK
      > NEXT EAST 0
      REVISED T1 EAST ROUTE A W C
      > NEXT FAR 0
      DROPPED T1 FAR
      """)
  })
}

test "after a rewind, a taken strip's fix may be skipped while the route doesn't cross there" {
  with_exercise(sample.three_sectors, () => play("""
    > FILE T1 A J1 C
    OK A B C
    > REPORT T1 B
    OK released EAST
    > NEXT EAST 0
    STRIP T1 EAST AFTER B ROUTE A B C
    > REROUTE T1 B DCT W
    OK A B W
    > REWIND T1 A
    OK
    > REPORT T1 W
    OK
    > REWIND T1 A
    OK
    > REROUTE T1 B DCT D
    OK A B D
    > REPORT T1 D
    ERR skips-boundary taken EAST
    > REROUTE T1 B DCT W DCT D
    OK A B W D
    > REPORT T1 D
    OK
    """))
}

// This route's first crossings are into MID after C, EAST after F, and WEST after D on the way
// back.
const round_trip: List<Text> = ["A", "C", "F", "G", "D", "B"]
const round_trip_strips: List<(Text, Int)> = [("MID", 1), ("EAST", 2), ("WEST", 4)]

type TripPlace = Int where 0 <= it < 6

test "whichever strips were taken, a report that skips fixes names and logs the sector of each" (
  is_taken: [Bool; 3],
  rewound_to: TripPlace?,
) {
  with_exercise(sample.airspace, ["P {round_trip.join(" DCT ")}"], () => {
    for fix in round_trip { expect report("P {fix}").starts_with("OK") }
    for i, (sector, _) in round_trip_strips {
      if is_taken[i] {
        expect send("console", "NEXT {sector} 0").starts_with("STRIP ")
      }
    }

    place = rewound_to.map(index => round_trip[index]) else ""
    expect send("instructor", "REWIND P {place}").starts_with("OK")

    // Going from the far end, the flight stays where it is until a report skips nothing.
    last: Int = rewound_to else -1
    for reported in reverse last + 1..round_trip.size {
      since = checkpoint()
      reply = report("P {round_trip[reported]}")
      var held = "", taken = ""
      for i, (sector, index) in round_trip_strips {
        is_skipped = last < index < reported
        if is_skipped and is_taken[i] { taken.add(" {sector}") }
        if is_skipped and not is_taken[i] { held.add(" {sector}") }
        fields = "flight=\"P\" sector=\"{sector}\" missing=\"{round_trip[index]}\""
        expect since.was_logged("taken strip's fix skipped {fields}")
          == (is_skipped and is_taken[i])
      }

      if held == "" and taken == "" {
        expect reply.starts_with("OK")
        break
      }

      expect reply
        == "ERR skips-boundary{if held == "" { "" } else { " held{held}" }}"
          + if taken == "" { "" } else { " taken{taken}" }
    }
  })
}

// ## Notices

test "a rewind replaces a DROPPED if the flight is to fly through that sector again" {
  with_exercise(sample.three_sectors, () => play("""
    > FILE T2 A J1 E DCT D
    OK A B C D E D
    > REPORT T2 B
    OK released EAST
    > NEXT EAST 0
    STRIP T2 EAST AFTER B ROUTE A B C D E D
    > REPORT T2 D
    OK released FAR
    > REPORT T2 E
    OK
    > REROUTE T2 E DCT G
    OK A B C D E G
    > REWIND T2 A
    OK pending FAR
    > NEXT EAST 0
    REVISED T2 EAST ROUTE A B C D E G
    > NEXT EAST 0
    NONE
    """))
}

test "a sector that missed a reroute is told once, when a rewind puts the flight back in it" {
  with_exercise(sample.three_sectors, () => {
    play("""
      > FILE T3 A J1 E
      OK A B C D E
      > REPORT T3 B
      OK released EAST
      > NEXT EAST 0
      STRIP T3 EAST AFTER B ROUTE A B C D E
      > REPORT T3 D
      OK released FAR
      > REPORT T3 E
      OK
      > REROUTE T3 E DCT G
      OK A B C D E G
      > REPORT T3 G
      OK
      > REWIND T3 E
      OK
      > NEXT EAST 0
      NONE
      > REWIND T3 D
      OK
      """)
    how = each(Restart.all)
    restart(how)
    expect send("console", "NEXT EAST 0") == "REVISED T3 EAST ROUTE A B C D E G"
    restart(how)
    expect send("instructor", "REWIND T3") == "OK pending FAR"
    expect send("console", "NEXT EAST 0") == "NONE"
  })
}

test "a sector has missed a reroute even if a later one put the route back as it was" {
  with_exercise(sample.three_sectors, () => play("""
    > FILE T4 B J1 E DCT G
    OK B C D E G
    > REPORT T4 B
    OK released EAST
    > NEXT EAST 0
    STRIP T4 EAST AFTER B ROUTE B C D E G
    > REPORT T4 D
    OK released FAR
    > REPORT T4 E
    OK
    > REROUTE T4 G DCT E
    OK B C D E G E
    > REROUTE T4 E DCT G
    OK B C D E G
    > NEXT EAST 0
    NONE
    > REWIND T4 C
    OK pending FAR
    > NEXT EAST 0
    REVISED T4 EAST ROUTE B C D E G
    """))
}

test "a rewind leaves a DROPPED that's still true" {
  with_exercise(sample.three_sectors, () => play("""
    > FILE T4 A J1 E
    OK A B C D E
    > REPORT T4 B
    OK released EAST
    > NEXT EAST 0
    STRIP T4 EAST AFTER B ROUTE A B C D E
    > REROUTE T4 B DCT W
    OK A B W
    > REWIND T4 A
    OK
    > NEXT EAST 0
    DROPPED T4 EAST
    """))
}

test "a rewind's notice wakes a waiting console, or takes the place of one that's waiting" {
  with_exercise(sample.three_sectors, () => {
    for callsign in ["T1", "T2"] {
      expect file("{callsign} A J1 E DCT D") == "OK A B C D E D"
      expect report("{callsign} B") == "OK released EAST"
      expect send("east", "NEXT EAST").starts_with("STRIP {callsign} ")
      expect report("{callsign} D\nREPORT {callsign} E") == "OK released FAR\nOK"
    }

    for callsign in ["T1", "T2"] {
      expect send("instructor", "REROUTE {callsign} E DCT G") == "OK A B C D E G"
    }

    expect send("instructor", "REWIND T1 D") == "OK"
    expect send("east", "NEXT EAST\nNEXT EAST\nNEXT EAST")
      == "REVISED T1 EAST ROUTE A B C D E G\nDROPPED T2 EAST"
    expect send("instructor", "REWIND T2 D") == "OK"
    expect receive("east") == "REVISED T2 EAST ROUTE A B C D E G"
  })
}

// ## Restarts and races

test "a rewind is kept through a restart" {
  with_exercise(sample.three_sectors, ["T1 A J1 E", "T2 A J1 E"], () => {
    expect report("T1 E") == "ERR skips-boundary held EAST FAR"
    expect report("T2 B") == "OK released EAST"
    expect send("console", "NEXT EAST 0") == "STRIP T2 EAST AFTER B ROUTE A B C D E"
    expect report("T2 D") == "OK released FAR"
    expect send("instructor", "REWIND T2 C") == "OK pending FAR"
    restart(each(Restart.all))
    expect send("instructor", "FLIGHT T2") == "OK AT C 1 ROUTE A B C D E"
    expect send("console", "NEXT FAR 0") == "NONE"
  })
}

test "when a rewind and a replay race with consoles, the strip goes out exactly once" {
  with_exercise(sample.airspace, ["EB1 C J1 D"], () => {
    expect report("EB1 C") == "OK released MID"
    requests = ["NEXT MID 3", "REWIND EB1\nREPORT EB1 C", "NEXT MID 3"]
    replies = simulate(only: [], () => tasks.map_index(3, i => send("client-{i}", requests[i])))
    expect replies[1] is "OK\nOK" | "OK pending MID\nOK released MID"
    expect [replies[0], replies[2]].sorted() == ["NONE", "STRIP EB1 MID AFTER C ROUTE C D"]
    expect strips() == ["EB1 MID C released sent"]
  })
}

test "a console whose strip is rewound before its turn waits for it to be released again" {
  with_exercise(sample.airspace, ["EB1 C J1 D"], () => {
    for console in ["first", "second"] { expect send(console, "NEXT MID") == "" }
    set_disk_fault(:slow(1s))
    expect write_bytes("simulator", "REPORT EB1 C\n", 100ms).bytes() == ""
    expect write_bytes("instructor", "REWIND EB1\n", 100ms).bytes() == ""
    wait(5s)
    set_disk_fault(:ok)
    expect receive("simulator") == "OK released MID" and receive("instructor") == "OK pending MID"
    expect receive("first") == ""

    expect report("EB1 C") == "OK released MID"
    expect receive("first") == "STRIP EB1 MID AFTER C ROUTE C D" and receive("second") == ""
  })
}
