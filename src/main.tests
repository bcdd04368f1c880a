// These tests run the real main on a simulated network, disk and clock.
import server/scenarios {
  checkpoint, power_loss, send_sigterm, set_disk_fault, start, wait, write_bytes,
}

with scenarios

fn with_server(scenario: fn()) {
  scenarios.run(main, settings: ["--listen", "127.0.0.1:8090", "--data", "data"], scenario)
}

// Sends a request on the named connection, which stays open. Returns the reply, which is empty if
// none came within five seconds.
fn send(connection: Str, request: Str) -> Text {
  write_bytes(connection, "{request}\n", 5s).bytes().utf8_lossy().trim_end()
}

test "a fix is kept through a power failure, and can't be moved" {
  with_server(() => {
    expect send("before", "FIX ALPHA 10,50") == "OK"
    power_loss()
    start([])
    expect send("after", "FIX ALPHA 20,50") == "ERR exists"
  })
}

test "an airway needs two or more different fixes that are already loaded" {
  with_server(() => {
    for fix in ["A 0,0", "B 1,0"] { expect send("author", "FIX {fix}") == "OK" }
    expect send("author", "AIRWAY J1 A") == "ERR bad-arguments"
    expect send("author", "AIRWAY DCT A B") == "ERR bad-arguments"
    expect send("author", "AIRWAY J1 A B C") == "ERR unknown-fix C"
    expect send("author", "AIRWAY J1 A B A") == "ERR repeated-fix A"
    expect send("author", "AIRWAY J1 A B") == "OK"
    expect send("author", "AIRWAY J1 B A") == "ERR exists"
  })
}

test "a sector needs a boundary that encloses an area" {
  with_server(() => {
    expect send("author", "SECTOR WEST 0,0 9,9") == "ERR bad-boundary"
    expect send("author", "SECTOR WEST 0,0 9,0 9") == "ERR bad-arguments"
    expect send("author", "SECTOR WEST 0,0 9,0 9,9") == "OK"
    expect send("author", "SECTOR WEST 0,0 5,0 5,5") == "ERR exists"
  })
}

test "a line that isn't a command closes the connection, and the lines after it aren't run" {
  with_server(() => {
    reply = write_bytes("stranger", "HELLO\nFIX A 0,0\n", 1s)
    expect reply.bytes() == "ERR unknown-command\n" and reply.is_closed()
    expect send("author", "FIX A 0") == "ERR bad-arguments"
    expect send("author", "FIX A 0,0") == "OK"
    expect send("author", "A".repeat(33 << 10)) == "ERR line-too-long"
  })
}

test "a command that can't be saved has no effect" {
  with_server(() => {
    set_disk_fault(:full)
    expect send("first", "FIX A 0,0") == "ERR down"
    set_disk_fault(:ok)
    wait(10s)
    expect send("second", "FIX A 0,0") == "OK"
  })
}

test "a shutdown doesn't wait for an idle client" {
  with_server(() => {
    expect send("author", "FIX A 0,0") == "OK"
    since = checkpoint()
    send_sigterm()
    expect since.exit_codes() == [0]
    elapsed_ms = checkpoint().at - since.at
    expect elapsed_ms < 1000
  })
}
