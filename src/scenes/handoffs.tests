// Consoles that wait for their strips. hang_ups.tests has those that leave.
import tasks
import server/scenarios {
  checkpoint, close, power_loss, send_sigterm, set_disk_fault, start, wait, write_bytes,
}
import ../sample
import ./server { receive, report, send, strips, with_exercise }

with scenarios

test "a sector gets its released strips once each, in the order of their release" {
  with_exercise(sample.airspace, ["EB1 B J1 E", "WB1 G J1 F"], () => {
    expect report("EB1 D") == "ERR skips-boundary held MID"
    expect send("mid", "NEXT MID 0") == "NONE"
    expect report("WB1 G") == "OK released MID"
    expect report("EB1 C") == "OK released MID"
    expect send("east", "NEXT EAST 0") == "NONE"
    expect send("mid", "NEXT MID 0") == "STRIP WB1 MID AFTER G ROUTE G F"
    expect strips("released") == ["EB1 MID C released", "WB1 MID G released sent"]

    power_loss()
    start([])
    expect send("mid-again", "NEXT MID 0") == "STRIP EB1 MID AFTER C ROUTE B C D E"
    expect send("mid-again", "NEXT MID 0") == "NONE"
    expect send("mid-again", "NEXT NORTH") == "ERR unknown-sector"
  })
}

test "a console waits for as long as it takes, and gets its strip at the release" {
  with_exercise(sample.airspace, ["EB1 B J1 E"], () => {
    expect send("mid", "STRIPS held\nNEXT MID") == "OK 0"
    expect send("east", "NEXT EAST") == ""
    wait(2h)
    expect report("EB1 B") == "OK"
    expect report("EB1 D") == "ERR skips-boundary held MID"
    expect receive("mid") == ""

    expect report("EB1 C") == "OK released MID"
    expect write_bytes("mid", "", 10ms).bytes() == "STRIP EB1 MID AFTER C ROUTE B C D E\n"
    expect receive("east") == ""
  })
}

test "a console that doesn't wait still gets a strip whose release was just confirmed" {
  with_exercise(sample.airspace, ["EB1 C J1 D"], () => {
    reply = simulate(only: [], () => send("mid", "REPORT EB1 C\nNEXT MID 0"))
    expect reply == "OK released MID\nSTRIP EB1 MID AFTER C ROUTE C D"
  })
}

test "a wait with a time limit ends with no strip" {
  with_exercise(sample.airspace, () => {
    expect send("mid", "NEXT MID 8") == ""
    wait(2500ms)
    expect receive("mid") == "NONE"
    expect send("mid", "NEXT MID 9223372036854775807") == ""
  })
}

test "when consoles and reports race, each strip goes to exactly one console" {
  with_exercise(sample.airspace, ["EB1 C J1 D", "EB2 C J1 D"], () => {
    requests = [
      "NEXT MID 3", "REPORT EB1 C", "NEXT MID 3", "REPORT EB1 C", "REPORT EB2 C", "NEXT MID 3",
    ]
    replies = simulate(only: [], () => tasks.map_index(6, i => send("client-{i}", requests[i])))
    expect replies.sorted() == [
      "ERR repeated",
      "NONE",
      "OK released MID",
      "OK released MID",
      "STRIP EB1 MID AFTER C ROUTE C D",
      "STRIP EB2 MID AFTER C ROUTE C D",
    ]
  })
}

test "a shutdown ends a console's wait" {
  with_exercise(sample.airspace, () => {
    expect send("mid", "NEXT MID") == ""
    since = checkpoint()
    send_sigterm()
    expect since.exit_codes() == [0] and receive("mid") == "NONE"
  })
}

test "a strip isn't kept back by the requests that follow it" {
  with_exercise(sample.airspace, ["EB1 C J1 D", "EB2 C J1 D"], () => {
    expect report("EB1 C") == "OK released MID"
    set_disk_fault(:slow(1s))
    expect send("mid", "NEXT MID\nREPORT EB2 C") == "STRIP EB1 MID AFTER C ROUTE C D"
  })
}

test "a report that's saved after its client has left still wakes the console" {
  with_exercise(sample.airspace, ["EB1 C J1 D"], () => {
    expect send("mid", "NEXT MID") == ""
    set_disk_fault(:slow(1s))
    expect write_bytes("simulator", "REPORT EB1 C\n", 100ms).bytes() == ""
    close("simulator")
    wait(5s)
    expect receive("mid") == "STRIP EB1 MID AFTER C ROUTE C D"
  })
}
