// Starts this build on the folders that earlier ones wrote. A `log` was left by a kill, and is kept
// without the zeros that pad it. A `snapshot` was left by a shutdown.
import server/scenarios { kill, start, write_file }
import ../scenes/server { file, play, report, restart, send, strips, with_server }

with scenarios

fn with_saved(folder: [(Str, [u8])], scenario: fn()) {
  with_server(() => {
    kill()
    for (name, contents) in folder { write_file("data/{name}", contents) }
    start([])
    scenario()
  })
}

// ## Before crossings
// The last build for which the line was part of a sector wrote these, after sample.fixes_on_a_line
// and these lines:
//
//     FILE T1 L J1 D                 REPORT T2 B
//     FILE T2 B DCT L DCT W DCT C    REPORT T3 B
//     FILE T3 A J1 D J1 A            NEXT EAST 0
//     FILE T4 A J1 L                 REPORT T4 L
const log_before_crossings = embed "before_crossings/log/"
const snapshot_before_crossings = embed "before_crossings/snapshot/"

test "an earlier build's exercise carries on, and its flights keep their strips" {
  with_saved(each(log_before_crossings, snapshot_before_crossings), () => {
    kept: List<Text> = [
      "T2 EAST B released sent",
      "T3 EAST B released",
      "T3 WEST C pending",
      "T4 EAST B held",
    ]
    expect strips() == kept
    expect file("NEW L J1 D") == "OK L C D"
    restart(each(:after_kill, :after_shutdown))
    expect strips() == kept + ["NEW EAST L pending"]

    expect report("T1 L") == "OK"
    expect report("T4 B") == "OK released EAST"
    expect send("console", "NEXT EAST 0") == "STRIP T3 EAST AFTER B ROUTE A B L C D C L B A"
    expect send("console", "NEXT EAST 0") == "STRIP T4 EAST AFTER B ROUTE A B L"
    expect send("console", "NEXT EAST 0") == "NONE"
  })
}

test "an earlier build's flight gets today's strips once a reroute changes its route" {
  with_saved(each(log_before_crossings, snapshot_before_crossings), () => {
    play("""
      > REROUTE T4 B J1 L
      OK A B L
      > STRIPS held
      OK 1
      T4 EAST B held
      > REROUTE T4 L DCT M
      OK A B L M
      > REPORT T1 C
      OK
      > REROUTE T1 D DCT W
      OK L C D W released EAST
      > REROUTE T2 L DCT M
      OK B L M
      """)
    restart(each(:after_kill, :after_shutdown))
    expect strips() == [
      "T1 EAST L released",
      "T1 WEST D pending",
      "T2 EAST B released sent",
      "T3 EAST B released",
      "T3 WEST C pending",
    ]

    play("""
      > NEXT EAST 0
      STRIP T3 EAST AFTER B ROUTE A B L C D C L B A
      > NEXT EAST 0
      STRIP T1 EAST AFTER L ROUTE L C D W
      > NEXT EAST 0
      DROPPED T2 EAST
      """)
  })
}

test "an earlier build's flight can be rewound, and keeps the strips that it was given" {
  has_snapshot = each(false, true)
  with_saved(if has_snapshot { snapshot_before_crossings } else { log_before_crossings }, () => {
    play("""
      > REWIND T2
      OK
      > REWIND T3 A
      OK pending EAST
      > REPORT T4 B
      OK released EAST
      > REWIND T4
      OK pending EAST
      """)
    restart(each(:after_kill, :after_shutdown))
    expect strips()
      == ["T2 EAST B released sent", "T3 EAST B pending", "T3 WEST C pending", "T4 EAST B pending"]

    // Only the log shows that T2 was never rerouted.
    if has_snapshot {
      expect send("console", "NEXT EAST 0") == "REVISED T2 EAST ROUTE B L W C"
    }

    expect report("T2 B") == "OK"
    expect send("console", "NEXT EAST 0") == "NONE"
  })
}

// ## Before rewinds
// The last build without rewinds wrote this snapshot, after sample.three_sectors and:
//
//     FILE T1 A J1 E    REPORT T1 B    REROUTE T1 B DCT W    REPORT T2 E
//     FILE T2 A J1 E    NEXT EAST 0    REPORT T2 B
const snapshot_before_rewinds = embed "before_rewinds/snapshot/"

test "a saved exercise's flights can be rewound, and its notice still goes out" {
  with_saved(snapshot_before_rewinds, () => {
    play("""
      > REWIND T1
      OK
      > REWIND T2 A
      OK pending EAST FAR
      > REPORT T1 W
      OK
      > NEXT EAST 0
      DROPPED T1 EAST
      > NEXT EAST 0
      NONE
      """)
  })
}

// ## Before a rewind gave notices
// The last build whose rewinds gave no notice wrote these, after sample.three_sectors and the lines
// below. It refused the first of them.
//
//     SECTOR LOOP 100,0 200,0 200,100 100,0
//     FILE T1 A J1 E    FILE T2 A J1 E DCT D    REPORT T2 D    REROUTE T2 E DCT G
//     REPORT T1 B       REPORT T2 B             REPORT T2 E    REWIND T2 B
//     NEXT EAST 0       NEXT EAST 0
const log_before_rewind_notices = embed "before_rewind_notices/log/"
const snapshot_before_rewind_notices = embed "before_rewind_notices/snapshot/"

test "an earlier build's rewind still gives no notice, and the next one does" {
  with_saved(each(log_before_rewind_notices, snapshot_before_rewind_notices), () => {
    expect strips() == [
      "T1 EAST B released sent",
      "T1 FAR D pending",
      "T2 EAST B released sent",
      "T2 FAR D pending",
    ]
    play("""
      > NEXT EAST 0
      DROPPED T2 EAST
      > REWIND T2 B
      OK
      > NEXT EAST 0
      NONE
      > REWIND T2 A
      OK
      > NEXT EAST 0
      REVISED T2 EAST ROUTE A B C D E G
      """)
  })
}

test "a closed ring that an earlier build refused isn't loaded by an upgrade" {
  with_saved(each(log_before_rewind_notices, snapshot_before_rewind_notices), () => {
    expect send("console", "NEXT LOOP 0") == "ERR unknown-sector"
  })
}

test "an earlier build's flight is taken to have been rerouted, unless its log shows otherwise" {
  has_snapshot = each(false, true)
  folder = if has_snapshot { snapshot_before_rewind_notices } else { log_before_rewind_notices }
  with_saved(folder, () => {
    expect send("east", "NEXT EAST 0") == "DROPPED T2 EAST"
    expect send("instructor", "REWIND T1 A") == "OK"
    expect send("east", "NEXT EAST 0")
      == if has_snapshot { "REVISED T1 EAST ROUTE A B C D E" } else { "NONE" }
    expect send("instructor", "REPORT T1 B\nREWIND T1\nNEXT EAST 0") == "OK\nOK\nNONE"
  })
}
