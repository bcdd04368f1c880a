// Starts the built server for a script, and talks to it over real sockets.
import exec
import net
import server/listener

pub fn start_server(port: net.Port) -> exec.Child {
  program = Env.get("PROGRAM") else panic("PROGRAM isn't set")
  command = exec.any_program(program, ["--listen", "127.0.0.1:{port}", "--data", "data"])
  :started(server) = exec.start(command, exec.Start { output: :pipe, error: :inherit })
    else panic("the server didn't start")
  if Exec.stream(server, :output)?.next() is none { panic("the server didn't start") }
  server
}

pub type Client { socket: net.Conn, connection: listener.Connection }

pub fn Client.new(port: net.Port) -> Client {
  socket = net.connect("127.0.0.1", port)
  connection = listener.wrap_outgoing(socket.id(), 60s)
  Client { socket, connection }
}

pub fn Client.send(edit self, request: Str) {
  @connection.send("{request}\n")
  @connection.flush()
}

pub fn Client.expect_line(edit self, start: Str) {
  line = @connection.read_line(1 << 16).utf8_lossy()
  if not line.starts_with(start) { panic("expected {start}, but got {line.first_bytes(200)}") }
}

pub fn Client.ask(edit self, request: Str, start: Str) {
  @send(request)
  @expect_line(start)
}
