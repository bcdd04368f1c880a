// How the server reads lines, and when it closes a connection.
import server/scenarios { checkpoint, send_sigterm, wait, write_bytes }
import ./server { send, with_server }

with scenarios

test "a line that isn't a command closes the connection, and the lines after it aren't run" {
  with_server(() => {
    reply = write_bytes("stranger", "HELLO\nFIX A 0,0\n", 1s)
    expect reply.bytes() == "ERR unknown-command\n" and reply.is_closed()
    expect send("author", "FIX A 0") == "ERR bad-arguments"
    expect send("author", "FIX A 0,0") == "OK"
    expect send("author", "A".repeat(33 << 10)) == "ERR line-too-long"
  })
}

test "a line that isn't text closes the connection" {
  with_server(() => {
    reply = write_bytes("stranger", concat(["FIX ", [u8(0xff)], " 0,0\n"]), 1s)
    expect reply.bytes() == "ERR unknown-command\n" and reply.is_closed()
  })
}

test "a file that begins with a byte order mark loads nothing" {
  with_server(() => {
    lines = "FIX Y 1,1\nFIX Z 1,1\n"
    reply = write_bytes("marked", concat([[u8(0xef), 0xbb, 0xbf], lines]), 1s)
    expect reply.bytes() == "ERR unknown-command\n" and reply.is_closed()
    expect write_bytes("plain", lines, 1s).bytes() == "OK\nOK\n"
  })
}

test "a line that takes over 30 seconds to arrive closes the connection, with no reply" {
  with_server(() => {
    expect send("author", "FIX A 0,0") == "OK"
    expect not write_bytes("author", "FIX B", 20s).is_closed()
    expect not write_bytes("author", " 0,0", 8s).is_closed()
    reply = write_bytes("author", "", 4s)
    expect reply.bytes() == "" and reply.is_closed()
  })
}

test "a silent connection is kept for an hour, and then closed" {
  with_server(() => {
    expect send("author", "FIX A 0,0") == "OK"
    wait(58m)
    expect not write_bytes("author", "", 1s).is_closed()
    wait(4m)
    expect write_bytes("author", "", 1s).is_closed()
  })
}

test "a shutdown doesn't wait for an idle client" {
  with_server(() => {
    expect send("author", "FIX A 0,0") == "OK"
    since = checkpoint()
    send_sigterm()
    expect since.exit_codes() == [0]
    elapsed_ms = checkpoint().at - since.at
    expect elapsed_ms < 1000
  })
}

// ## Blank lines and comments

test "blank lines and comments get no reply, and don't stop an exercise file" {
  with_server(() => {
    reply = write_bytes("author", "\n   \n# second part\n  #FIX Z 5,5\nFIX Z 1,1\n", 1s)
    expect reply.bytes() == "OK\n" and not reply.is_closed()
    last = write_bytes("author", "HELLO\n", 1s)
    expect last.bytes() == "ERR unknown-command\n" and last.is_closed()
  })
}

test "a comment or a blank line may be as long as any line, and no longer" {
  with_server(() => {
    longest = each("#", " ").repeat(32 << 10)
    expect send("author", "{longest}\nFIX A 0,0") == "OK"
    expect send("author", "{longest} ") == "ERR line-too-long"
  })
}

table Indent | text: Str {
  flush      | ""
  spaces     | "   "
  tab        | " \t"
}

// A comment may hold any bytes, since a file needn't be in UTF-8.
data Filler { indent: Indent, comment: [u8; 6]?, has_crlf: Bool }

fn Filler.line(self) -> List<u8> {
  var line = copy @indent.text.bytes
  if @comment is some(bytes) { line.append(concat(["#", bytes.replace("\n", "")])) }
  concat([line, if @has_crlf { "\r\n" } else { "\n" }])
}

test "whatever blank lines and comments a file has, just its requests are answered" (
  fillers: [[Filler; 2]; 4],
) {
  requests: List<Text> = ["FIX A 0,0\n", "FIX A 0,0 # again\n", "FIX B 1,1\n", "FILE P A DCT B\n"]
  var contents = List<u8>()
  for i, request in requests {
    contents.append(concat([fillers[i][0].line(), request, fillers[i][1].line()]))
  }

  with_server(() => {
    reply = write_bytes("author", contents, 1s)
    expect reply.bytes() == "OK\nERR bad-arguments\nOK\nOK A B\n" and not reply.is_closed()
  })
}
