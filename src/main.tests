// Runs the real main on a simulated network, disk and clock, and talks to it as weavers do. The
// tests that do so are in scenes/, with a file for each subject.
import tasks
import server/scenarios { power_loss, run_command, send_sigterm, start, write_bytes }
import ./old_builds/old_data { OldData }

const settings = ["--listen", "127.0.0.1:8090"]

pub fn with_server(scenario: fn()) { scenarios.run(main, settings: settings, scenario) }

// Has another program save the data as that old build did, and then starts the server on it.
pub fn with_old_data(saved: OldData, scenario: fn()) {
  scenarios.run(
    main,
    autostart: false,
    settings: settings,
    other_programs: _ => {
      saved.save() catch e { panic("{e}") }
      0
    },
    () => {
      expect run_command("", program: "old_build").exit_code == 0
      start([])
      scenario()
    },
  )
}

// Sends a line on the named connection, which stays open, and returns what arrives.
pub fn send(weaver: Str, line: Str) -> Text {
  write_bytes(weaver, "{line}\n", 10s).bytes().utf8_lossy().trim_end()
}

// Sends a line, and returns the reply without any screens that arrive with it.
pub fn status(weaver: Str, line: Str) -> Text {
  text = send(weaver, line)
  text.lines().filter(each => each.starts_with("OK") or each.starts_with("ERR")).join("\n")
}

// Returns what has arrived without being asked for.
pub fn receive(weaver: Str) -> Text { write_bytes(weaver, "", 1s).bytes().utf8_lossy().trim_end() }

pub fn is_closed(weaver: Str) -> Bool { write_bytes(weaver, "", 1s).is_closed() }

pub fn accept_all(weaver: Str, lines: [Str]) {
  for line in lines { expect status(weaver, line) == "OK" }
}

// Sends a line that has to be accepted, and returns the screen that answers it.
pub fn accepted(weaver: Str, line: Str) -> Text {
  reply = send(weaver, line)
  expect reply.starts_with("OK\ndraft ")
  reply.trim_prefix("OK\n")
}

// Each weaver sends her line at the same time, in many orders. Returns all that each is then sent.
pub fn send_at_once(lines: [(Str, Str)]) -> List<Text> {
  simulate(
    only: [],
    () => tasks.map(lines, ((weaver, line)) => send(weaver, line) + "\n" + receive(weaver)),
  )
}

// The test runs once with a power failure, and once with a clean stop.
pub fn restart_each_way() {
  if each(true, false) { power_loss() } else { send_sigterm() }
  start([])
}
