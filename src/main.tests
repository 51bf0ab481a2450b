// These tests run the real main on a simulated network, disk and clock.
import tasks
import server/scenarios { close, power_loss, run_command, send_sigterm, start, write_bytes }
import ./colors { Colors }
import ./model { Command, Stripe, Stripes }
import ./old_builds/before_colors { copy_of_threaded, cut_copy, threaded, unmarked }
import ./old_builds/before_undo
import ./old_builds/old_data { OldData }
import ./reader { Shown, cloth_in, has_stripes, shows }
import ./replies { loom_is_threaded, no_undo, none_open, too_small }
import ./samples { plain_setup }
import ./scenes/session { Session }

with scenarios

const settings = ["--listen", "127.0.0.1:8090"]

pub fn with_server(scenario: fn()) { scenarios.run(main, settings: settings, scenario) }

// Has another program save the data as that old build did, and then starts the server on it.
pub fn with_old_data(saved: OldData, scenario: fn()) {
  scenarios.run(
    main,
    autostart: false,
    settings: settings,
    other_programs: _ => {
      saved.save() catch e { panic("{e}") }
      0
    },
    () => {
      expect run_command("", program: "old_build").exit_code == 0
      start([])
      scenario()
    },
  )
}

// Sends a line on the named connection, which stays open, and returns what arrives.
pub fn send(weaver: Str, line: Str) -> Text {
  write_bytes(weaver, "{line}\n", 10s).bytes().utf8_lossy().trim_end()
}

// Sends a line, and returns the reply without any screens that arrive with it.
pub fn status(weaver: Str, line: Str) -> Text {
  text = send(weaver, line)
  text.lines().filter(each => each.starts_with("OK") or each.starts_with("ERR")).join("\n")
}

// Returns what has arrived without being asked for.
pub fn receive(weaver: Str) -> Text { write_bytes(weaver, "", 1s).bytes().utf8_lossy().trim_end() }

pub fn is_closed(weaver: Str) -> Bool { write_bytes(weaver, "", 1s).is_closed() }

pub fn accept_all(weaver: Str, lines: [Str]) {
  for line in lines { expect status(weaver, line) == "OK" }
}

// Sends a line that has to be accepted, and returns the screen that answers it.
pub fn accepted(weaver: Str, line: Str) -> Text {
  reply = send(weaver, line)
  expect reply.starts_with("OK\ndraft ")
  reply.trim_prefix("OK\n")
}

// Each weaver sends her line at the same time, in many orders. Returns all that each is then sent.
pub fn send_at_once(lines: [(Str, Str)]) -> List<Text> {
  simulate(
    only: [],
    () => tasks.map(lines, ((weaver, line)) => send(weaver, line) + "\n" + receive(weaver)),
  )
}

// The test runs once with a power failure, and once with a clean stop.
pub fn restart_each_way() {
  if each(true, false) { power_loss() } else { send_sigterm() }
  start([])
}

type Event = mark | make_copy | mark_and_copy | restart

test "every reply and screen agrees with a plain model, through copies and restarts" (
  rounds: [([Command; 6], Event); 4],
) {
  stripes: Stripes = [Stripe { count: 1, letter: :r }, Stripe { count: 2, letter: :w }]
  plaid: List<Command> = if each(false, true) { [:warp(stripes), :weft(stripes)] } else { [] }
  with_server(() => {
    var session = Session("d0")
    var earlier = List<Session>()
    weavers = ["ana", "ixchel"]
    for command in plaid { session.expect_model(command, "ana", "ixchel") }
    for (commands, event) in rounds {
      for at, command in commands {
        session.expect_model(command, weavers[at % 2], weavers[1 - at % 2])
      }

      if event is :mark | :mark_and_copy {
        session.expect_model(:threaded, "ana", "ixchel")
        if not session.shown.is_threaded {
          session.expect_model(:show, "ana", "ixchel")
          session.expect_model(:threaded, "ana", "ixchel")
        }
      }

      if event is :make_copy | :mark_and_copy {
        earlier.push(session)
        session.shown = Shown { ..session.shown, name: "d{earlier.size}", is_threaded: false }
        session.history.clear()
        accept_all("ana", ["copy {session.shown.name}"])
        session.checked["ana"] = session.shown.threads()
        session.expect_on_opening("ixchel")
      }

      if event is :restart {
        power_loss()
        start([])
        for weaver in weavers {
          close(weaver)
          session.expect_on_opening(weaver)
        }
      }
    }

    for edit each in earlier { each.expect_on_opening("rosa") }
  })
}

test "drafts that were saved before yarn had colors look just as they did" {
  saved: OldData = :before_colors([
    ("vieja", threaded),
    ("nueva", copy_of_threaded),
    ("movida", cut_copy),
    ("faja", unmarked),
  ])
  with_old_data(saved, () => {
    body = """
      loom 4 4
      threading 1 2 1 2
      tie 1 1
      tie 2 2
      treadling 1 2
           1
         1 #.#.
         2 .#.#
      loose 0 (limit 5)
      """
    expect send("ana", "open vieja") == "OK\ndraft vieja (threaded)\n{body}\nrethread 0\nend"
    expect send("ana", "open nueva") == "OK\ndraft nueva\n{body}\nrethread 0\nend"
    expect send("ana", "open faja") == "OK\ndraft faja\n{body}\nrethread 4 (at 1-4)\nend"
    expect send("ana", "open movida").ends_with(" #.#\nloose 0 (limit 7)\nrethread 1 (at 4)\nend")
  })
}

test "a loom that was threaded before yarn had colors has a natural warp, and its copy knows that" {
  saved: OldData =
    :before_colors([("vieja", threaded), ("nueva", copy_of_threaded), ("movida", cut_copy)])
  with_old_data(saved, () => {
    accept_all("ana", ["open vieja"])
    expect send("ana", "warp r n") == loom_is_threaded("2 threads replaced")

    accept_all("ana", ["weft b", "open nueva"])
    screen = send("ana", "warp r n")
    expect has_stripes(screen, "r n r n", "2n")
    expect screen.contains("\nyarn n threads 2 rows 2\nyarn r threads 2 rows 0\nloose ")
    expect screen.ends_with("\nrethread 0\nreplace 2 (at 1 3)\nend")

    // This copy was saved with fewer threads than the loom has.
    accept_all("ana", ["open movida", "warp r"])
    expect send("ana", "size 5 1").ends_with("\nreplace 4 (at 1-4)\nend")

    power_loss()
    start([])
    expect send("rosa", "open nueva") == screen
  })
}

test "anyone can take back a slip on every screen, and a second undo brings it back" {
  with_server(() => {
    accept_all("ana", ["new faja 4 4 8 2", "threading 1 2 3 4 1 2 3 4", "warp 2k 4r 2k"])
    before = send("ixchel", "open faja")
    expect shows(before, ["threading 1 2 3 4 1 2 3 4"]) and has_stripes(before, "2k 4r 2k", "2n")
    slip = send("ana", "threading 4 4")
    expect shows(slip, ["threading 4 4"]) and has_stripes(slip, "2k", "2n")
    expect "OK\n" + receive("ixchel") == slip

    for (weaver, watcher, expected) in [
      ("ixchel", "ana", before),
      ("ana", "ixchel", slip),
      ("ana", "ixchel", before),
    ] {
      expect send(weaver, "undo") == expected
      expect "OK\n" + receive(watcher) == expected
    }
  })
}

test "undo puts back the very setup that a painting or another loom replaced" {
  with_server(() => {
    plain = send("ana", "new pinta 4 4 4 2")
    accept_all("ana", ["paint 1 1 ##.. ..##"])
    expect send("ana", "undo") == plain

    tied = send("ana", "tie 4 3 4")
    expect shows(tied, ["loom 4 4", "tie 4 3 4"])
    accept_all("ana", ["loom 2 2"])
    expect send("ana", "undo") == tied
  })
}

test "undo passes over other commands, and edits that were refused or changed nothing" {
  with_server(() => {
    natural = send("ana", "new lisa 4 4 4 2")
    accept_all("ana", ["weft b", "weft b"])
    expect send("ana", "thread 1 5") == too_small("5 shafts")
    accept_all("ana", ["limit 2", "show"])
    expect send("ana", "undo") == natural.replace("(limit 5)", "(limit 2)")
  })
}

test "each draft has its own step, which survives a restart, and a new draft or a copy has none" {
  with_server(() => {
    plain = send("ana", "new una 4 4 4 2")
    expect send("ana", "undo") == no_undo
    accept_all("ana", ["press 1 2"])
    copied = send("ana", "copy otra")
    expect shows(copied, ["treadling 2 2"]) and not copied.contains("\nweft")
    expect send("ana", "undo") == no_undo
    accept_all("ana", ["dye rows 1 1 g"])

    restart_each_way()
    accept_all("rosa", ["open una"])
    expect send("rosa", "undo") == plain
    accept_all("rosa", ["open otra"])
    expect send("rosa", "undo") == copied
  })
}

test "undo in a copy takes back the threads to rethread or replace" {
  with_server(() => {
    accept_all("ana", ["new telar 4 4 4 2", "warp r", "threaded"])
    before = send("ana", "copy plan")
    expect before.ends_with("\nrethread 0\nend") and has_stripes(before, "4r", "2n")
    for (line, work) in [
      ("size 6 2", "rethread 2 (at 5-6)"),
      ("dye threads 2 3 w", "replace 2 (at 2-3)"),
    ] {
      expect send("ana", line).ends_with("\n{work}\nend")
      expect send("ana", "undo") == before
    }
  })
}

test "undo takes no arguments, and needs an open draft" {
  with_server(() => {
    accept_all("ana", ["new faja 4 4 4 2", "press 1 2"])
    expect send("ana", "undo 2") == "ERR usage: undo"
    expect send("ixchel", "undo") == none_open
  })
}

test "undo can't alter a threaded loom's warp, and then takes back no part of the edit" {
  (line, work) = each(
    ("thread 1 3", "1 thread rethreaded"),
    ("size 6 3", "2 threads rethreaded"),
    ("mirror threads", "4 threads rethreaded"),
    ("dye threads 2 3 w", "2 threads replaced"),
  )
  with_server(() => {
    accept_all("ana", ["new faja 4 4 4 2", "warp 3r b", line])
    marked = send("ana", "threaded")
    for _ in 0..2 { expect send("ana", "undo") == loom_is_threaded(work) }
    expect send("ana", "show") == marked
  })
}

test "a threaded loom's other edits can be taken back, from before the mark or after it" {
  line = each("tie 1 2", "size 4 3", "weft b", "loom 2 2")
  lines: List<Str> = if each(true, false) { [line, "threaded"] } else { ["threaded", line] }
  with_server(() => {
    before = send("ana", "new faja 4 4 4 2")
    accept_all("ana", lines)
    expect send("ana", "undo")
      == before.replace("faja", "faja (threaded)").replace("rethread 4 (at 1-4)", "rethread 0")
  })
}

test "undo agrees with the plain model, whichever two commands came before it" (
  pairs: [(Command, Command); 4],
) {
  is_marked_between = each(false, true)
  with_server(() => {
    for at, (first, second) in pairs {
      var session = Session("d{at}")
      var commands: List<Command> = [first, second]
      if is_marked_between { commands.push(:threaded) }
      for command in commands { session.expect_model(command, "ana", "ixchel") }
      session.expect_model(:undo, "ixchel", "ana")
      for command in [Command.undo, :undo, :threaded, :show, :threaded] {
        session.expect_model(command, "ana", "ixchel")
      }
    }
  })
}

test "when two weavers undo at once, the second brings the edit back" {
  with_server(() => {
    accept_all("ana", ["new faja 2 2 2 1", "size 3 1"])
    accept_all("ixchel", ["open faja"])
    replies = simulate(only: [], () => tasks.map(["ana", "ixchel"], who => status(who, "undo")))
    expect replies == ["OK", "OK"]
    expect cloth_in(send("rosa", "open faja")) == "#.#"
    expect cloth_in(send("rosa", "undo")) == "#."
  })
}

test "when undo races with another's edit, it takes back whichever edit is then the latest" {
  with_server(() => {
    accept_all("ana", ["new faja 2 2 2 1", "size 3 1"])
    accept_all("ixchel", ["open faja"])
    replies = simulate(
      only: [],
      () => tasks.all(() => status("ana", "undo"), () => status("ixchel", "press 1 2")),
    )
    expect replies == ("OK", "OK")
    cloths = (cloth_in(send("rosa", "open faja")), cloth_in(send("rosa", "undo")))
    expect cloths == (".#", "#.") or cloths == ("#.#", ".#.")
  })
}

test "whatever fails, an edit or an undo is kept together with its step, or neither is" {
  (line, edited) = each(("size 4 1", "#.##"), ("undo", "#."))
  with_server(() => {
    accept_all("ana", ["new faja 2 2 2 1", "size 3 1"])
    reply = simulate(() => status("ana", line))
    cloths = (cloth_in(send("rosa", "open faja")), cloth_in(send("rosa", "undo")))
    expect cloths == (edited, "#.#") or (cloths == ("#.#", "#.") and reply != "OK")
  })
}

test "a draft that was saved before there was undo has no step until it's edited" {
  colors = Colors { warp: ['r', 'w', 'r', 'w'], weft: ['n', 'n'] }
  with_old_data(:before_undo([("vieja", before_undo.Draft { setup: plain_setup, colors })]), () => {
    expected = """
      OK
      draft vieja
      loom 4 4
      threading 1 2 1 2
      tie 1 1
      tie 2 2
      treadling 1 2
      warp r w r w
      weft 2n
           1
         1 #.#.
         2 .#.#
      face
           1
         1 rnrn
         2 nwnw
      yarn n threads 0 rows 2
      yarn r threads 2 rows 0
      yarn w threads 2 rows 0
      loose 0 (limit 5)
      rethread 4 (at 1-4)
      end
      """
    expect send("ana", "open vieja") == expected
    expect send("ana", "undo") == no_undo
    accept_all("ana", ["mirror threads"])
    expect send("ana", "undo") == expected
  })
}

test "nor has one that was saved before yarn had colors" {
  with_old_data(:before_colors([("movida", cut_copy)]), () => {
    before = send("ana", "open movida")
    expect send("ana", "undo") == no_undo
    accept_all("ana", ["size 5 2"])
    expect send("ana", "undo") == before
  })
}
