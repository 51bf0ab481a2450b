// Painting the cloth, with the setup following.
import server/scenarios
import ../main { accept_all, receive, send, send_at_once, with_server }
import ../model { Command, Corner, Mark, Stripes }
import ../reader { cloth_in, face_in, shows }
import ../replies { no_yarn, outside, too_small }
import ./session { Session }

with scenarios

test "the setup follows a painting on every screen" {
  with_server(() => {
    accept_all("ana", ["new faja 4 4 4 2"])
    accept_all("ixchel", ["open faja"])
    reply = send("ana", "paint 2 3 #")
    expect cloth_in(reply) == "#.#. .###"
    expect shows(reply, ["threading 1 2 3 2\ntie 1 1 3\ntie 2 2 3\ntreadling 1 2"])
    expect "OK\n" + receive("ixchel") == reply
  })
}

test "a painting that needs a larger loom is refused, and fits on one of just the size given" {
  with_server(() => {
    accept_all("ana", ["new faja 2 2 4 4"])
    diagonal = "paint 1 1 #... .#.. ..#. ...#"
    expect send("ana", diagonal) == too_small("4 shafts and 4 pedals")
    accept_all("ana", ["loom 4 3"])
    expect send("ana", diagonal) == too_small("4 pedals")
    accept_all("ana", ["loom 4 4", diagonal])
    expect send("ana", "loom 3 4") == too_small("4 shafts")
  })
}

test "a painting is judged as a whole, though its first row alone wouldn't fit" {
  with_server(() => {
    accept_all("ana", ["new faja 2 2 4 2"])
    expect send("ana", "paint 1 1 ##..") == too_small("4 shafts")
    expect cloth_in(send("ana", "paint 1 1 ##.. ..##")) == "##.. ..##"
    for line in ["paint 2 1 # #", "paint 1 4 ##"] { expect send("ana", line) == outside }
  })
}

test "paintings made at once are all kept" {
  with_server(() => {
    accept_all("ana", ["new faja 4 4 3 3"])
    for weaver in ["ixchel", "rosa"] { accept_all(weaver, ["open faja"]) }
    edits = [("ana", "paint 1 1 ."), ("ixchel", "paint 2 2 ."), ("rosa", "paint 3 2 #")]
    screens = send_at_once(edits)
    expect screens.all(screen => cloth_in(screen) == "..# ... ###")
  })
}

// ## In color

test "a painted color puts its yarn on top, and leaves the crossing alone if both yarns have it" {
  with_server(() => {
    accept_all("ana", ["new pinta 4 4 4 2", "warp r", "weft w r"])
    screen = send("ana", "paint 1 1 wr#. rrrr")
    expect cloth_in(screen) == ".##. .#.#" and face_in(screen) == "wrrw rrrr"

    expect send("ana", "paint 1 2 rb wr") == no_yarn(1, 3)
    expect send("ana", "paint 1 4 bb") == outside
    expect send("ana", "show") == screen
  })
}

test "a painting is refused for a missing color before it's refused for the loom's size" {
  with_server(() => {
    accept_all("ana", ["new dos 2 2 4 2", "warp r"])
    before = send("ana", "weft w r")
    expect send("ana", "paint 1 1 wr#. rrrr") == too_small("4 shafts")
    expect send("ana", "paint 1 1 wr#. rrrb") == no_yarn(2, 4)
    expect send("ana", "show") == before
  })
}

test "paintings in color on any plaid agree with the plain model, whether or not it's threaded" (
  warp: Stripes,
  weft: Stripes,
  paintings: [(Corner, Corner, [[Mark; 2]; 2]); 8],
) {
  is_threaded = each(false, true)
  with_server(() => {
    var session = Session("faja")
    var commands: List<Command> = [:warp(warp), :weft(weft)]
    if is_threaded { commands.push(:threaded) }
    for (row, thread, block) in paintings { commands.push(:paint_colors(row, thread, block)) }
    for command in commands { session.expect_model(command, "ana", "ixchel") }
  })
}
