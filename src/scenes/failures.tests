// What the server keeps through a shutdown, a crash or a bad disk.
import tasks
import server/scenarios {
  close, count_files_containing, power_loss, send_sigterm, set_disk_fault, start, start_build, wait,
  write_bytes,
}
import ../sample
import ./server { receive, report, send, strips, with_exercise, with_server }

with scenarios

test "every kind of state comes back from the snapshot that a shutdown takes" {
  with_exercise(sample.airspace, ["EB1 A J1 H", "WB1 H J1 A"], () => {
    _ = report("EB1 C\nREPORT WB1 G\nREPORT EB1 A")
    expect send("mid", "NEXT MID").starts_with("STRIP EB1 ")

    // A refused filing is in the log, but leaves nothing for a snapshot to hold.
    expect send("author", "FILE EB3 NOWHERE") == "ERR route unknown-fix 1"
    expect count_files_containing("NOWHERE") == 1
    send_sigterm()
    expect count_files_containing("NOWHERE") == 0
    start_build(1, [])

    for connection in ["author", "simulator", "mid"] { close(connection) }
    expect strips()
      == ["EB1 MID C released sent", "EB1 EAST F held", "WB1 MID G released", "WB1 WEST D pending"]
    expect send("mid", "NEXT MID").starts_with("STRIP WB1 ")
    expect report("EB1 C") == "ERR repeated"
    expect send("author", "FILE EB2 B J1 D") == "OK B C D"
    expect report("EB2 D") == "ERR skips-boundary held MID"
  })
}

// ## A disk that fails and recovers

test "a command that can't be saved has no effect, and the lines after it aren't run" {
  with_server(() => {
    set_disk_fault(:full)
    reply = write_bytes("first", "FIX A 0,0\nFIX B 0,0\n", 5s)
    expect reply.bytes() == "ERR down\n" and reply.is_closed()
    set_disk_fault(:ok)
    wait(10s)
    expect send("second", "FIX A 0,0") == "OK"
  })
}

test "a console that can't be served while the disk is full doesn't use up the strip" {
  with_exercise(sample.airspace, ["EB1 C J1 D"], () => {
    expect report("EB1 C") == "OK released MID"
    set_disk_fault(:full)
    expect send("mid", "NEXT MID") == "ERR down"
    set_disk_fault(:ok)
    wait(10s)
    expect send("mid-again", "NEXT MID") == "STRIP EB1 MID AFTER C ROUTE C D"
  })
}

test "a console that waits through a disk failure gets its strip afterwards" {
  with_exercise(sample.airspace, ["EB1 C J1 D"], () => {
    expect send("mid", "NEXT MID") == ""
    set_disk_fault(:full)
    expect report("EB1 C") == "ERR down"
    expect receive("mid") == ""
    set_disk_fault(:ok)
    wait(10s)
    expect send("simulator-again", "REPORT EB1 C") == "OK released MID"
    expect receive("mid") == "STRIP EB1 MID AFTER C ROUTE C D"
  })
}

test "a report that's only saved once the disk recovers still wakes the console" {
  with_exercise(sample.airspace, ["EB1 C J1 D"], () => {
    expect send("mid", "NEXT MID") == ""
    set_disk_fault(:error)
    expect report("EB1 C") == "ERR down"
    wait(each(0s, 1m))
    expect receive("mid") == ""
    set_disk_fault(:ok)
    expect write_bytes("mid", "", 3s).bytes() == "STRIP EB1 MID AFTER C ROUTE C D\n"
  })
}

// ## Any failure at any step
// Each of these runs many times, with a crash, a power loss or a bad disk at each step in turn.

test "whatever fails, a strip isn't sent twice or early, and one that's lost is listed as sent" {
  with_exercise(sample.airspace, ["EB1 C J1 G"], () => {
    (reported, first_try) =
      simulate(() => tasks.all(() => report("EB1 C"), () => send("mid", "NEXT MID 2")))
    _ = send("probe", "FIX Z 0,0")  // A write after a failed sync mustn't build on unsaved bytes.
    power_loss()
    start([])

    [mid, "EB1 EAST F pending"] = strips()[..] else panic("the strip for EAST has changed")
    expect mid is "EB1 MID C pending" | "EB1 MID C released" | "EB1 MID C released sent"
    if reported == "OK released MID" { expect mid != "EB1 MID C pending" }
    if first_try.starts_with("STRIP") { expect mid == "EB1 MID C released sent" }

    second_try = send("mid-again", "NEXT MID 0")
    is_due = mid == "EB1 MID C released"
    expect second_try == if is_due { "STRIP EB1 MID AFTER C ROUTE C D E F G" } else { "NONE" }
  })
}

test "whatever fails, a reroute is kept whole or not at all, and its notice isn't sent twice" {
  with_exercise(sample.airspace, ["EB1 C J1 G"], () => {
    expect report("EB1 C") == "OK released MID"
    expect send("mid", "NEXT MID").starts_with("STRIP EB1 ")
    (rerouted, first_try) = simulate(
      () => tasks.all(() => send("author", "REROUTE EB1 C J1 B"), () => send("mid", "NEXT MID 0"))
    )
    power_loss()
    start([])

    second_try = send("mid-again", "NEXT MID 0")
    if send("instructor", "FLIGHT EB1") == "OK AT C 1 ROUTE C B" {
      expect strips() == ["EB1 MID C released sent"]
      expect second_try is "DROPPED EB1 MID" | "NONE"
      if first_try == "DROPPED EB1 MID" { expect second_try == "NONE" }
      if first_try == "NONE" { expect second_try == "DROPPED EB1 MID" }
    } else {
      expect send("instructor", "FLIGHT EB1") == "OK AT C 1 ROUTE C D E F G"
      expect strips() == ["EB1 MID C released sent", "EB1 EAST F pending"]
      expect rerouted != "OK C B" and first_try != "DROPPED EB1 MID" and second_try == "NONE"
    }
  })
}

test "whatever fails, a rewind is kept whole or not at all, and a replay repeats no strip" {
  with_exercise(sample.airspace, ["EB1 C J1 G"], () => {
    expect report("EB1 C") == "OK released MID"
    expect report("EB1 G") == "ERR skips-boundary held EAST"
    (rewound, first_try) =
      simulate(() => tasks.all(() => send("author", "REWIND EB1"), () => send("mid", "NEXT MID 0")))
    power_loss()
    start([])

    listed = strips()
    is_sent = listed[0] == "EB1 MID C released sent"
    if first_try.starts_with("STRIP") or rewound == "OK pending EAST" { expect is_sent }
    if rewound == "OK pending MID EAST" { expect not is_sent }
    if send("instructor", "FLIGHT EB1") == "OK ROUTE C D E F G" {
      expect listed[1] == "EB1 EAST F pending" and (is_sent or listed[0] == "EB1 MID C pending")
      expect send("instructor", "REPORT EB1 C") == if is_sent { "OK" } else { "OK released MID" }
    } else {
      expect send("instructor", "FLIGHT EB1") == "OK AT C 1 ROUTE C D E F G"
      expect listed[1] == "EB1 EAST F held" and not rewound.starts_with("OK")
    }

    expect send("mid-again", "NEXT MID 0")
      == if is_sent { "NONE" } else { "STRIP EB1 MID AFTER C ROUTE C D E F G" }
  })
}

test "whatever fails, a console isn't left waiting for a strip that's released" {
  with_exercise(sample.airspace, ["EB1 C J1 D"], () => {
    expect send("mid", "NEXT MID") == ""
    _ = simulate(() => report("EB1 C"))
    reply = write_bytes("mid", "", 60s)
    if reply.bytes().is_empty() and not reply.is_closed() {
      expect strips() == ["EB1 MID C pending"]
    }
  })
}

test "whatever fails, a confirmed flight and a confirmed hold are kept" {
  with_exercise(sample.airspace, () => {
    (filed, reported) = simulate(() => (send("author", "FILE EB1 C J1 D"), report("EB1 D")))
    power_loss()
    start([])

    listed = strips()
    if filed == "OK C D" { expect listed.size == 1 }
    if reported == "ERR skips-boundary held MID" { expect listed == ["EB1 MID C held"] }
    expect listed.all(line => line is "EB1 MID C pending" | "EB1 MID C held")
  })
}
