// Lines, silence and the end of a connection.
import server/scenarios { checkpoint, close, send_sigterm, wait, write_bytes }
import ../main { accept_all, is_closed, send, status, with_server }
import ../reader { cloth_in }
import ../replies { not_a_command, too_long }
import ./shared_drafts { share_twill, twill }

with scenarios

test "a mistake in a command is explained, but a line that isn't one closes the connection" {
  with_server(() => {
    expect send("ana", "\nnew faja") == "ERR usage: new NAME SHAFTS PEDALS THREADS ROWS"
    reply = write_bytes("ana", "HELO\nnew faja 4 4 8 4\n", 1s)
    expect reply.bytes() == "{not_a_command}\n"
    expect reply.is_closed()
    expect send("ixchel", "list") == "OK 0"
  })
}

test "help lists the commands, and quit ends the connection" {
  with_server(() => {
    lines = send("ana", "HELP\r").lines().map(line => "{line}")
    expect lines[0] == "OK {lines.size - 1}"
    for usage in [
      "paint ROW THREAD PATTERN...",
      "warp STRIPE...",
      "weft STRIPE...",
      "dye threads|rows FIRST LAST COLOR",
      "undo",
    ] {
      expect lines.any(line => line.starts_with(usage))
    }

    reply = write_bytes("ana", "quit\nlist\n", 1s)
    expect reply.bytes() == "OK\n"
    expect reply.is_closed()
  })
}

test "a refused quit leaves the connection and its draft open, and help takes any arguments" {
  with_server(() => {
    accept_all("ana", ["new strasse 2 2 2 2", "open strasse"])
    expect send("ana", "quit now") == "ERR usage: quit"
    listing = send("ana", "help me")
    expect listing.starts_with("OK 23\n") and listing.lines().size == 1 + 23
    accept_all("ana", ["threaded"])
  })
}

test "a weaver who has never opened a draft is dropped after ten silent minutes" {
  with_server(() => {
    for weaver in ["ana", "ixchel"] { expect send(weaver, "list") == "OK 0" }
    wait(590s, jumps: 10)
    expect not is_closed("ana")
    wait(20s)
    expect is_closed("ixchel")
  })
}

test "a minute's silence in the middle of a line closes the connection, and the line isn't run" {
  with_server(() => {
    share_twill()
    _ = write_bytes("ixchel", "size 3 1", 1s)
    _ = write_bytes("rosa", "delete faja", 1s)
    wait(50s)
    expect not is_closed("ixchel") and not is_closed("rosa")
    wait(15s)
    expect is_closed("ixchel") and is_closed("rosa")
    expect cloth_in(send("ana", "show")) == twill
  })
}

test "a line that's cut off by a lost connection isn't run" {
  with_server(() => {
    share_twill()
    _ = write_bytes("ixchel", "threading 1 2", 1s)
    close("ixchel")
    wait(1s)
    expect cloth_in(send("ana", "show")) == twill
  })
}

test "a line that's too long is refused, and none of it is run" {
  with_server(() => {
    share_twill()
    reply = write_bytes("ixchel", "size 1 1{" ".repeat(1 << 20)}size 2 2\n", 10s)
    expect reply.bytes() == "{too_long}\n"
    expect reply.is_closed()
    expect cloth_in(send("ana", "show")) == twill
  })
}

test "a shutdown doesn't wait for an idle weaver" {
  with_server(() => {
    expect status("ana", "new faja 4 4 8 4") == "OK"
    since = checkpoint()
    send_sigterm()
    expect since.exit_codes() == [0]
    expect checkpoint().at - since.at < 1000
  })
}
