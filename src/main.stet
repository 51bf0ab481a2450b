// loom --listen HOST:PORT [--data DIR]
//
// A server where weavers share drafts for foot looms. README.md describes its protocol.
must only panic explicitly

import cli
import net
import system
import tasks
import server/listener
import server/saved_state
import ./state { database }
import ./talk

data Options is cli.Cli {
  listen: net.Address,  // where weavers connect
  data: cli.File?,      // the folder that holds the drafts (data by default)
}

fn listen(address: net.Address) {
  has_listened = listener.serve(
    address.host,
    address.port,
    talk.options,
    port => Console.line("listening on {address.line_with_port(port)}"),
    connection => talk.handle_connection(edit connection),
    talk.send_goodbye,
  )
  if not has_listened { tasks.quit(1) }
}

fn main() {
  system.private_file_modes()  // so that this machine's other users can't read what it saves
  options = cli.read<Options>("loom")
  folder: Path = options.data?.path() else "data"
  with saved_state.Store = database.open_in(folder) {
    database.upkeep().run(() => listen(options.listen))
  }
}
