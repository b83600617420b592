// witness --listen HOST:PORT --pings HOST:PORT [--data DIR]
//
// Watches scheduled jobs. README.md describes the protocol.
import cli
import net
import serving
import system
import tasks
import server/listener
import server/saved_state
import server/saved_state_disk
import ./collector { LastSave, SteadyTime }
import ./state { database }
import ./talk

data Options is cli.Cli {
  listen: net.Address,  // where commands arrive, over TCP
  pings: net.Address,   // where pings arrive, over UDP
  data: cli.File?,      // the folder that holds the history (data by default)
}

fn serve(address: net.Address, pings: net.Address, queue_size: Size) {
  _serving = serving.begin()
  socket = collector.open_socket(pings)
  has_listened = listener.serve(
    address.host,
    address.port,
    talk.options,
    port => Console.line("listening on {address.line_with_port(port)}"),
    connection => talk.handle_connection(edit connection),
    talk.send_goodbye,
    background: () => collector.run(socket, queue_size),
  )
  if not has_listened { tasks.quit(1) }
}

fn run_server(queue_size: Size) {
  system.private_file_modes()
  options = cli.read<Options>("witness")
  data: Path = options.data?.path() else "data"
  with saved_state.Store = saved_state_disk.open_in(database, data), LastSave = SteadyTime.now() {
    database.upkeep().run(() => serve(options.listen, options.pings, queue_size))
  }
}

// The exit code is 2 for a bad option, 3 if the data is in use, 4 if it's damaged, and 1 for any
// other failure.
fn main() { run_server(collector.max_queued) }
