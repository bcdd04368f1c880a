// Files that end in the middle of a line.
import system { FakeLog }
import ./peers { heard_by, piped }

with peers

// Pipes in each file in turn, on a connection of its own, and returns what each of those heard.
fn replies_to(files: [List<u8>]) -> List<Text> {
  heard = peers.run(List.filled_by(files.size, i => piped("{i}", i + 1, files[i])))
  List.filled_by(files.size, i => heard_by("{i}", heard))
}

test "a last line with no newline gets an error, and isn't carried out" {
  files: List<Text> = ["FIX Z 1,1\nFIX Y 1,1", "FIX Y 1,1\n", "FIX V 1,1\n# end"]
  expect replies_to(files.map(file => copy file.bytes))
    == ["OK\nERR no-newline\nclosed", "OK\nclosed", "OK\nclosed"]
}

// Each request loads a fix, so sending the file again shows which of them were carried out.
const whole_file = "FIX A 1,10\n\n  # Zürich\r\n \tFIX B 2,20\r\n  \r\n#\nFIX C 3,30 \n"

test "wherever a file is cut, each request is either carried out whole or reported as cut"
    with Log = FakeLog.new() {
  sent = whole_file.bytes[..each(0..=whole_file.size)]
  lines = sent.split('\n').list()
  loaded = lines[..lines.size - 1].count(line => line.contains("FIX"))
  is_cut = lines[lines.size - 1].contains("F")

  expect replies_to([copy sent, copy whole_file.bytes]) == [
    "{"OK\n".repeat(loaded)}{if is_cut { "ERR no-newline\n" } else { "" }}closed",
    "{"ERR exists\n".repeat(loaded)}{"OK\n".repeat(3 - loaded)}closed",
  ]
  expect Log.lines.count(line => line.contains("line has no newline")) == if is_cut { 1 } else { 0 }
}

test "a cut line gets no reply on a connection that's closed for something before it" {
  files: List<Text> = [
    "POST / HTTP/1.1\r\n\r\nFIX A 0,0",
    "HELLO\nFIX A 0,0",
    "SECTOR S 0,0 9,0 9,9\nNEXT S\nFIX A 0,0",
    "NEXT S 0\nFIX A 0,0",
  ]
  expect replies_to(files.map(file => copy file.bytes))
    == ["closed", "ERR unknown-command\nclosed", "OK\nclosed", "NONE\nERR no-newline\nclosed"]
}
