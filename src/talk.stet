// Handles one weaver's connection. A change is confirmed only once it's on disk.
import error
import net
import server/listener
import server/rules
import ./draft { Draft }
import ./loom { LoomTooSmall }
import ./protocol { ParseError, Request }
import ./refusals
import ./setup
import ./state { CatalogError, database }

const max_line_size = 256

pub const options: listener.Options = listener.Options {
  files_per_connection: 0,
  shutdown_timeout: 4s,
}

pub fn handle_connection(edit connection: listener.Connection) {
  loop {
    connection.mark_idle()  // A shutdown doesn't wait for a connection that is between requests.
    line = connection.read_line(max_line_size).utf8_lossy()
    if line.is_blank() { continue }

    reply = run(protocol.parse(line)) catch e {
      match e {
        // The client may be speaking another protocol, so its later lines mustn't run as commands.
        ParseError(:unknown_command) => return connection.send("ERR unknown: not a command\n")
        ParseError(:usage(hint)) => "ERR usage: {hint}"
        CatalogError(reason) => refusals.catalog_error(reason)
        LoomTooSmall(needed) => refusals.loom_too_small(needed)
        error.Error(failure) => {
          Log.line("can't save a change: {failure}")
          refusals.store_failure(failure)
        }
      }
    }

    connection.send("{reply}\n")
  }
}

fn run(request: Request) -> Text {
  match request {
    :list => listing(database.state().names())
    :new(name, loom, threads, rows) => {
      draft = Draft(setup.plain_weave(loom, threads, rows))
      database.change(rules.no_caller(), (state, _) => state.add(name, draft))
      "OK"
    }
  }
}

fn listing(lines: [Text]) -> Text {
  var text = "OK {lines.size}"
  for line in lines { text.add("\n{line}") }
  text
}

pub fn send_goodbye(socket: net.Conn, reason: listener.EndReason) {
  match reason {
    :full => _ = Net.write(socket, "ERR busy: the server has no room for this connection\n")
    :too_long => _ = Net.write(socket, "ERR too_long: a line has at most {max_line_size} bytes\n")
    :draining | :idle | :stopped(_) | :closed | :aborted => {}
  }
}
