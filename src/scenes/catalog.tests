// Starting, listing, opening and deleting drafts, and which draft a weaver's lines reach.
import tasks
import server/scenarios { DiskFault, power_loss, set_disk_fault, start, wait }
import ../main { accept_all, receive, send, status, with_server }
import ../model { Command }
import ../reader { cloth_in, shows }
import ../replies {
  bad_name, cant_delete, missing, name_taken, none_open, outside, too_small, was_deleted,
}
import ./shared_drafts { share_twill }

with scenarios

// ## Starting and listing

test "a new draft is plain weave, and looks the same to whoever opens it" {
  with_server(() => {
    expected = """
      OK
      draft faja
      loom 4 4
      threading 1 2 1 2 1
      tie 1 1
      tie 2 2
      treadling 1 2 1
           1
         1 #.#.#
         2 .#.#.
         3 #.#.#
      loose 0 (limit 5)
      rethread 5 (at 1-5)
      end
      """
    expect send("ana", "new faja 4 4 5 3") == expected
    expect send("ixchel", "show") == none_open
    expect send("ixchel", "open FAJA") == expected
    expect send("ixchel", "open corte") == "{missing}\nclosed faja"
    expect send("ana", "show") == expected
  })
}

test "drafts are listed by name, and survive a power failure" {
  with_server(() => {
    expect status("ana", "new Güipil 4 4 8 4") == "OK"
    expect status("ana", "new corte 4 4 8 4") == "OK"
    expect status("ana", "new faja 1 4 8 4") == too_small("2 shafts")
    power_loss()
    start([])
    expect send("ixchel", "list") == "OK 2\ncorte\ngüipil"
  })
}

test "when two weavers take a name at once, only one gets it" {
  with_server(() => {
    replies =
      simulate(only: [], () => tasks.map(["ana", "ixchel"], who => status(who, "new faja 4 4 8 4")))
    expect replies.sorted() == [name_taken, "OK"]
  })
}

// ## With no draft open

test "with no draft open, a mistake is still explained, and a refusal closes nothing" {
  with_server(() => {
    expect send("ana", "paint 1 1 #?").starts_with("ERR usage: ")
    for line in ["undo", "threaded"] { expect send("ana", line) == none_open }
    expect send("ana", "new uno 1 1 1 1") == too_small("2 shafts and 2 pedals")

    accept_all("ana", ["new uno 2 2 1 1"])
    screen = send("ana", "threaded")
    expect shows(screen, ["draft uno (threaded)", "threading 1", "rethread 0"])
    expect cloth_in(screen) == "#"
  })
}

test "the lines that follow a refused new reach no draft" {
  with_server(() => {
    accept_all("ana", ["new mark 4 4 4 4"])
    before = send("ana", "new mine 4 4 8 8")
    expect send("ana", "new mark 4 4 6 6\nsize 19 6\nthreaded")
      == "{name_taken}\nclosed mine\n{none_open}\n{none_open}"
    expect send("ixchel", "open mine") == before

    accept_all("ixchel", ["limit 4"])
    expect receive("ana") == ""
  })
}

test "a refused new, open or copy closes the open draft, and other refusals don't" {
  with_server(() => {
    accept_all("ana", ["new mark 4 4 4 4", "new mine 4 4 8 8"])
    for (line, refusal) in [
      ("open nothing", missing),
      ("copy mark", name_taken),
      ("copy a/b", bad_name),
      ("new tiny 1 4 4 4", too_small("2 shafts")),
    ] {
      accept_all("ana", ["open mine"])
      expect send("ana", line) == "{refusal}\nclosed mine"
    }

    expect send("ana", "open nothing") == missing
    accept_all("ana", ["open mine"])
    expect send("ana", "thread 9 1") == outside
    expect send("ana", "delete nothing") == missing
    accept_all("ana", ["limit 6"])
  })
}

// This tries each command that opens a draft with every kind of argument, on a disk that works and
// on one that doesn't.
test "a weaver's next lines reach the draft that she meant to open, or else none" {
  verb = each("new", "open", "copy", " \tCOPY")
  arguments = each(
    "",
    "tzute",
    "corte",
    "a/b",
    "tzute 4 4 4 4",
    "corte 4 4 4 4",
    "tzute 1 4 4 4",
    "tzute 4 4 0 4",
  )
  disk = each(DiskFault.ok, DiskFault.full, DiskFault.error)
  with_server(() => {
    accept_all("ana", ["new corte 3 3 4 3", "new faja 3 3 4 3"])
    before = send("ixchel", "open faja")
    set_disk_fault(disk, optional: true)
    reply = send("ana", "{verb} {arguments}")
    set_disk_fault(:ok)
    wait(1s)

    later = send("ana", "size 19 6\nlimit 3\nthreaded\nshow")
    if reply.starts_with("OK\n") {
      expect later.contains("draft {arguments.cut(' ').0} (threaded)\n")
    } else {
      expect reply.lines() is [refusal, "closed faja"] and refusal.starts_with("ERR ")
      expect later.lines() == [none_open, none_open, none_open, none_open]
    }

    expect receive("ixchel") == "" and send("ixchel", "show") == before
    accept_all("ixchel", ["limit 9"])
    expect receive("ana") == ""
  })
}

// ## Deleting

test "those who have a draft open are told when it's deleted, and a threaded one can't be" {
  with_server(() => {
    share_twill()
    accept_all("ana", ["copy corte", "threaded", "delete faja"])
    expect receive("ixchel") == "deleted faja"
    expect send("ixchel", "tie 1") == none_open
    expect send("ana", "delete faja") == missing
    expect send("ana", "delete corte") == cant_delete
    expect send("ana", "list") == "OK 1\ncorte"
  })
}

// Changes Ana's open draft until the server is stuck sending to everyone who isn't reading.
fn stall_watchers() {
  for rows in 200..203 { accept_all("ana", ["size 200 {rows}"]) }
}

test "an edit that was meant for a deleted draft doesn't land on a new one of the same name" {
  with_server(() => {
    share_twill()
    stall_watchers()
    accept_all("ana", ["delete faja", "new faja 4 4 3 2"])

    reply = send("ixchel", "size 1 1")
    expect cloth_in(send("ana", "show")) == "#.# .#."
    expect reply.ends_with("\nend\ndeleted faja\n{none_open}")
  })
}

// Ana deletes Ixchel's draft and Rosa takes its name, before Ixchel has heard. Returns all that
// Ixchel is sent, or none if her line got in first and kept the draft from being deleted.
fn send_during_replacement(line: Str, replacement: Str, is_stalled: Bool) -> Text? {
  if is_stalled {
    stall_watchers()
    accept_all("ana", ["delete faja"])
    accept_all("rosa", [replacement])
    return send("ixchel", line)
  }

  (deleted, replaced, reply) = simulate(
    only: [],
    () => tasks.all(
      () => status("ana", "delete faja"),
      () => status("rosa", replacement),
      () => send("ixchel", line),
    ),
  )

  if line == "threaded" and deleted.starts_with("ERR threaded") { return none }
  if replaced.starts_with("ERR name_taken") { accept_all("rosa", ["open corte", replacement]) }
  reply + "\n" + receive("ixchel")
}

test "a weaver never sees, changes or copies a draft that she didn't open" (command: Command) {
  line = each(command.line(), "copy tzute", "show")
  replacement = each("new faja 7 7 4 3", "copy faja")
  is_stalled = each(false, true)
  with_server(() => {
    untouched = send("rosa", "new corte 7 7 4 3").replace("corte", "faja")
    share_twill()
    seen = send_during_replacement(line, replacement, is_stalled) else return

    expect send("juana", "open faja") == untouched
    expect not seen.contains("\nloom 7 7\n")
    if line == "copy tzute" and seen.contains("ERR missing") {
      expect seen.trim_end() == "{was_deleted}\nclosed faja"
    } else {
      expect seen.contains("deleted faja") or seen.contains("draft tzute")
    }
  })
}
