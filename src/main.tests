// These tests run the real main on a simulated network, disk and clock.
import tasks
import server/scenarios { checkpoint, power_loss, send_sigterm, start, write_bytes }

with scenarios

fn with_server(scenario: fn()) {
  scenarios.run(main, settings: ["--listen", "127.0.0.1:8090"], scenario)
}

// Sends a line on the named connection, which stays open, and returns what arrives.
fn send(weaver: Str, line: Str) -> Text {
  write_bytes(weaver, "{line}\n", 10s).bytes().utf8_lossy().trim_end()
}

// Sends a line, and returns the reply without any screens that arrive with it.
fn status(weaver: Str, line: Str) -> Text {
  text = send(weaver, line)
  text.lines().filter(each => each.starts_with("OK") or each.starts_with("ERR")).join("\n")
}

test "drafts are listed by name, and survive a power failure" {
  with_server(() => {
    expect status("ana", "new Güipil 4 4 8 4") == "OK"
    expect status("ana", "new corte 4 4 8 4") == "OK"
    expect status("ana", "new faja 1 4 8 4") == "ERR too_small: needs 2 shafts"
    power_loss()
    start([])
    expect send("ixchel", "list") == "OK 2\ncorte\ngüipil"
  })
}

test "a mistake in a command is explained, but a line that isn't one closes the connection" {
  with_server(() => {
    expect send("ana", "\nnew faja") == "ERR usage: new NAME SHAFTS PEDALS THREADS ROWS"
    reply = write_bytes("ana", "HELO\nnew faja 4 4 8 4\n", 1s)
    expect reply.bytes() == "ERR unknown: not a command\n"
    expect reply.is_closed()
    expect send("ixchel", "list") == "OK 0"
  })
}

test "when two weavers take a name at once, only one gets it" {
  with_server(() => {
    replies =
      simulate(only: [], () => tasks.map(["ana", "ixchel"], who => status(who, "new faja 4 4 8 4")))
    expect replies.sorted() == ["ERR name_taken: another draft has that name", "OK"]
  })
}

test "a shutdown doesn't wait for an idle weaver" {
  with_server(() => {
    expect status("ana", "new faja 4 4 8 4") == "OK"
    since = checkpoint()
    send_sigterm()
    expect since.exit_codes() == [0]
    expect checkpoint().at - since.at < 1000
  })
}

test "a new draft is plain weave, and looks the same to whoever opens it" {
  with_server(() => {
    expected = """
      OK
      draft faja
      loom 4 4
      threading 1 2 1 2 1
      tie 1 1
      tie 2 2
      treadling 1 2 1
           1
         1 #.#.#
         2 .#.#.
         3 #.#.#
      end
      """
    expect send("ana", "new faja 4 4 5 3") == expected
    expect send("ixchel", "show") == "ERR none_open: open a draft first"
    expect send("ixchel", "open FAJA") == expected
    expect send("ixchel", "open corte") == "ERR missing: no draft has that name"
    expect send("ixchel", "show") == expected
  })
}
