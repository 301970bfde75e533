// sleep-planner --listen HOST:PORT [--data DIR]
//
// A UDP server that tells battery sensors how long to sleep. README.md has the protocol.
must only panic explicitly

import cli
import net
import serving
import system
import tasks
import server/saved_state
import ./serve
import ./state { database }

data Options is cli.Cli {
  listen: net.Address,  // where sensors send their requests
  data: cli.File?,      // the folder that holds the plan (data by default)
}

data SocketFailed {}

fn serve_until_stopped(address: net.Address) {
  _serving = serving.begin()
  socket = net.listen_udp(address.host, address.port)
  Console.line("listening on {address}")
  was_told_to_stop = tasks.cancel_when(
    () => {
      serve.run(socket)
      tasks.is_canceled()
    },
    () => { _ = Signal.wait_for_term() },
  )
  if not was_told_to_stop { fail SocketFailed {} }
}

// The exit code is 2 for a bad option, 3 if the data is in use, 4 if it's damaged, and 1 for any
// other failure.
fn main() {
  system.private_file_modes()  // so that this machine's other users can't read what it saves
  options = cli.read<Options>("sleep-planner")
  data: Path = options.data?.path() else "data"
  with saved_state.Store = database.open_in(data, saved_state.Options {}) {
    database.upkeep().run(() => serve_until_stopped(options.listen))
  }
}
