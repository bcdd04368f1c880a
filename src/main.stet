// strips --listen HOST:PORT --data FOLDER
//
// Hands flight strips to the sector consoles of a training exercise. README.md has the protocol.
import cli
import error
import net
import system
import server/listener
import server/state_machine
import ./consoles { Consoles, WaitingRoom }
import ./engine { Engine }
import ./talk

data Options is cli.Cli {
  listen: net.Address,  // where clients connect
  data: cli.File,       // the folder that holds the exercise
}

fn main() {
  system.private_file_modes()  // so that this machine's other users can't read what it saves
  options = cli.read<Options>("strips")
  with Engine = state_machine.new(), Consoles = WaitingRoom.new() {
    engine.run(options.data.path(), () => serve(options.listen))
  }
}

fn serve(address: net.Address) {
  has_listened = listener.serve(
    address.host,
    address.port,
    talk.options,
    port => Console.line("listening on {address.line_with_port(port)}"),
    connection => talk.handle_connection(edit connection),
    talk.send_goodbye,
    background: consoles.follow_engine,
  )
  if not has_listened { fail error.other("can't listen") }
}
