// Taking back an edit. The mark that follows an `undo` is in marking.tests.
import tasks
import server/scenarios
import ../main { accept_all, receive, restart_each_way, send, status, with_server }
import ../model { Command }
import ../reader { cloth_in, has_stripes, shows }
import ../replies { loom_is_threaded, no_undo, none_open, too_small }
import ./session { Session }

with scenarios

test "anyone can take back a slip on every screen, and a second undo brings it back" {
  with_server(() => {
    accept_all("ana", ["new faja 4 4 8 2", "threading 1 2 3 4 1 2 3 4", "warp 2k 4r 2k"])
    before = send("ixchel", "open faja")
    expect shows(before, ["threading 1 2 3 4 1 2 3 4"]) and has_stripes(before, "2k 4r 2k", "2n")
    slip = send("ana", "threading 4 4")
    expect shows(slip, ["threading 4 4"]) and has_stripes(slip, "2k", "2n")
    expect "OK\n" + receive("ixchel") == slip

    for (weaver, watcher, expected) in [
      ("ixchel", "ana", before),
      ("ana", "ixchel", slip),
      ("ana", "ixchel", before),
    ] {
      expect send(weaver, "undo") == expected
      expect "OK\n" + receive(watcher) == expected
    }
  })
}

test "undo puts back the very setup that a painting or another loom replaced" {
  with_server(() => {
    plain = send("ana", "new pinta 4 4 4 2")
    accept_all("ana", ["paint 1 1 ##.. ..##"])
    expect send("ana", "undo") == plain

    tied = send("ana", "tie 4 3 4")
    expect shows(tied, ["loom 4 4", "tie 4 3 4"])
    accept_all("ana", ["loom 2 2"])
    expect send("ana", "undo") == tied
  })
}

test "undo passes over other commands, and edits that were refused or changed nothing" {
  with_server(() => {
    natural = send("ana", "new lisa 4 4 4 2")
    accept_all("ana", ["weft b", "weft b"])
    expect send("ana", "thread 1 5") == too_small("5 shafts")
    accept_all("ana", ["limit 2", "show"])
    expect send("ana", "undo") == natural.replace("(limit 5)", "(limit 2)")
  })
}

test "each draft has its own step to undo, even after a restart, and a new one or a copy has none" {
  with_server(() => {
    plain = send("ana", "new una 4 4 4 2")
    expect send("ana", "undo") == no_undo
    accept_all("ana", ["press 1 2"])
    copied = send("ana", "copy otra")
    expect shows(copied, ["treadling 2 2"]) and not copied.contains("\nweft")
    expect send("ana", "undo") == no_undo
    accept_all("ana", ["dye rows 1 1 g"])

    restart_each_way()
    accept_all("rosa", ["open una"])
    expect send("rosa", "undo") == plain
    accept_all("rosa", ["open otra"])
    expect send("rosa", "undo") == copied
  })
}

test "undo in a copy takes back the threads to rethread or replace" {
  with_server(() => {
    accept_all("ana", ["new telar 4 4 4 2", "warp r", "threaded"])
    before = send("ana", "copy plan")
    expect before.ends_with("\nrethread 0\nend") and has_stripes(before, "4r", "2n")
    for (line, work) in [
      ("size 6 2", "rethread 2 (at 5-6)"),
      ("dye threads 2 3 w", "replace 2 (at 2-3)"),
    ] {
      expect send("ana", line).ends_with("\n{work}\nend")
      expect send("ana", "undo") == before
    }
  })
}

test "undo takes no arguments, and needs an open draft" {
  with_server(() => {
    accept_all("ana", ["new faja 4 4 4 2", "press 1 2"])
    expect send("ana", "undo 2") == "ERR usage: undo"
    expect send("ixchel", "undo") == none_open
  })
}

test "undo agrees with the plain model, whichever two commands came before it" (
  pairs: [(Command, Command); 4],
) {
  is_marked_between = each(false, true)
  with_server(() => {
    for at, (first, second) in pairs {
      var session = Session("d{at}")
      var commands: List<Command> = [first, second]
      if is_marked_between { commands.push(:threaded) }
      for command in commands { session.expect_model(command, "ana", "ixchel") }
      session.expect_model(:undo, "ixchel", "ana")
      for command in [Command.undo, :undo, :threaded, :show, :threaded] {
        session.expect_model(command, "ana", "ixchel")
      }
    }
  })
}

// ## On a threaded loom

test "undo can't alter a threaded loom's warp, and then takes back no part of the edit" {
  (line, work) = each(
    ("thread 1 3", "1 thread rethreaded"),
    ("size 6 3", "2 threads rethreaded"),
    ("mirror threads", "4 threads rethreaded"),
    ("dye threads 2 3 w", "2 threads replaced"),
  )
  with_server(() => {
    accept_all("ana", ["new faja 4 4 4 2", "warp 3r b", line])
    marked = send("ana", "threaded")
    for _ in 0..2 { expect send("ana", "undo") == loom_is_threaded(work) }
    expect send("ana", "show") == marked
  })
}

test "a threaded loom's other edits can be taken back, from before the mark or after it" {
  line = each("tie 1 2", "size 4 3", "weft b", "loom 2 2")
  lines: List<Str> = if each(true, false) { [line, "threaded"] } else { ["threaded", line] }
  with_server(() => {
    before = send("ana", "new faja 4 4 4 2")
    accept_all("ana", lines)
    expect send("ana", "undo")
      == before.replace("faja", "faja (threaded)").replace("rethread 4 (at 1-4)", "rethread 0")
  })
}

// ## Races and failures

test "when two weavers undo at once, the second brings the edit back" {
  with_server(() => {
    accept_all("ana", ["new faja 2 2 2 1", "size 3 1"])
    accept_all("ixchel", ["open faja"])
    replies = simulate(only: [], () => tasks.map(["ana", "ixchel"], who => status(who, "undo")))
    expect replies == ["OK", "OK"]
    expect cloth_in(send("rosa", "open faja")) == "#.#"
    expect cloth_in(send("rosa", "undo")) == "#."
  })
}

test "when undo races with another's edit, it takes back whichever edit is then the latest" {
  with_server(() => {
    accept_all("ana", ["new faja 2 2 2 1", "size 3 1"])
    accept_all("ixchel", ["open faja"])
    replies = simulate(
      only: [],
      () => tasks.all(() => status("ana", "undo"), () => status("ixchel", "press 1 2")),
    )
    expect replies == ("OK", "OK")
    cloths = (cloth_in(send("rosa", "open faja")), cloth_in(send("rosa", "undo")))
    expect cloths == (".#", "#.") or cloths == ("#.#", ".#.")
  })
}

test "whatever fails, an edit or an undo is kept together with its step, or neither is" {
  (line, edited) = each(("size 4 1", "#.##"), ("undo", "#."))
  with_server(() => {
    accept_all("ana", ["new faja 2 2 2 1", "size 3 1"])
    reply = simulate(() => status("ana", line))
    cloths = (cloth_in(send("rosa", "open faja")), cloth_in(send("rosa", "undo")))
    expect cloths == (edited, "#.#") or (cloths == ("#.#", "#.") and reply != "OK")
  })
}
