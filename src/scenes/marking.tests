// When `threaded` is accepted, and what it then locks.
import tasks
import server/scenarios { DiskFault, set_disk_fault, wait }
import ../main { accept_all, receive, send, status, with_server }
import ../model { Command }
import ../reader { Threads, cloth_in, has_stripes, read_screen, screens_in, shows }
import ../replies { changed, loom_is_threaded, too_small, unchecked }

with scenarios

// ## Checking the threading

test "the mark is refused until the weaver has asked to see another's change to the threading" {
  with_server(() => {
    accept_all("ana", ["new mark 4 4 4 4"])
    accept_all("ixchel", ["open mark", "thread 1 3"])
    expect shows(receive("ana"), ["threading 3 2 1 2"])
    for _ in 0..2 { expect send("ana", "threaded") == changed }
    expect send("ana", "show").starts_with("OK\ndraft mark\n")

    reply = send("ana", "threaded")
    expect reply.starts_with("OK\ndraft mark (threaded)\n") and shows(reply, ["threading 3 2 1 2"])
  })
}

test "a weaver's own edits don't stop her mark, and nor do others' that leave the threading alone" {
  with_server(() => {
    expect status("ana", "new own 4 4 4 4\nthreading 1 2 3 4\nmirror threads") == "OK\nOK\nOK"
    accept_all("ixchel", ["open own", "tie 1 1 3", "press 1 2", "limit 3"])
    expect shows(send("ana", "threaded"), ["draft own (threaded)", "threading 4 3 2 1"])
  })
}

test "editing a threading doesn't count as checking it, even once the draft is marked" {
  with_server(() => {
    accept_all("ana", ["new both 4 4 4 4"])
    accept_all("ixchel", ["open both", "thread 1 3"])
    accept_all("ana", ["thread 2 4"])
    for weaver in ["ana", "ixchel"] { expect status(weaver, "threaded") == changed }

    accept_all("ixchel", ["show"])
    expect shows(send("ixchel", "threaded"), ["draft both (threaded)", "threading 3 4 1 2"])
    expect status("ana", "threaded") == changed
    accept_all("ana", ["show", "threaded"])
  })
}

test "another's change to the warp's colors has to be checked, but one to the weft's doesn't" {
  with_server(() => {
    accept_all("ana", ["new vista 4 4 4 2", "warp r"])
    accept_all("ixchel", ["open vista", "dye threads 4 4 w"])
    expect status("ana", "threaded") == changed
    expect send("ana", "show").starts_with("OK\ndraft vista\n")
    accept_all("ixchel", ["weft b"])
    accept_all("ana", ["threaded"])

    screen = send("ana", "show")
    expect shows(screen, ["draft vista (threaded)", "threading 1 2 1 2"])
    expect has_stripes(screen, "3r w", "2b")
  })
}

// ## After an undo or a refused edit

fn is_marked(name: Str) -> Bool {
  shows(send("rosa", "open {name}"), ["draft {name} (threaded)"])
}

test "a weaver has to check the threading after her own undo, and after another's" {
  with_server(() => {
    accept_all("ana", ["new faja 4 4 4 2", "thread 1 3"])
    accept_all("ixchel", ["open faja", "undo"])
    expect status("ana", "threaded") == changed
    expect status("ixchel", "threaded\nshow") == "{unchecked}\nOK"
    expect shows(send("ixchel", "threaded"), ["draft faja (threaded)", "threading 1 2 1 2"])
  })
}

test "an undo that brings another's slip back can't be marked unseen" {
  with_server(() => {
    accept_all("ana", ["new q 4 4 8 2", "threading 1 2 3 4 1 2 3 4"])
    accept_all("ixchel", ["open q", "threading 4 4", "undo"])
    accept_all("ana", ["undo"])
    expect status("ana", "threaded") == unchecked
    expect not is_marked("q")

    accept_all("ana", ["undo", "show"])
    expect shows(send("ana", "threaded"), ["draft q (threaded)", "threading 1 2 3 4 1 2 3 4"])
    expect status("ixchel", "threaded") == unchecked
    accept_all("ixchel", ["show", "threaded"])
  })
}

test "a weaver's own slip that her undo brings back can't be marked unseen, whatever others do" {
  with_server(() => {
    accept_all("ana", ["new r 4 4 8 2"])
    accept_all("ixchel", ["open r"])
    accept_all("ana", ["threading 4 4"])
    for weaver in ["ixchel", "ana"] { accept_all(weaver, ["undo"]) }
    expect status("ana", "threaded") == unchecked

    accept_all("ixchel", ["thread 1 1"])
    expect status("ana", "threaded") == unchecked
    accept_all("ana", ["delete r"])
  })
}

test "a weaver has to look before she marks her draft after an edit that was refused or not saved" {
  with_server(() => {
    accept_all("ana", ["new faja 4 4 4 4", "thread 1 3"])
    expect status("ana", "thread 2 5") == too_small("5 shafts")
    expect status("ana", "threaded\nshow") == "{unchecked}\nOK"
    set_disk_fault(each(DiskFault.full, DiskFault.error))
    expect status("ana", "thread 2 4").starts_with("ERR")
    set_disk_fault(:ok)
    wait(1s)
    expect status("ana", "threaded\nshow") == "{unchecked}\nOK"
    expect shows(send("ana", "threaded"), ["draft faja (threaded)", "threading 3 2 1 2"])
  })
}

test "a weaver's refused edit stops her mark, but not another's, and other refusals don't" {
  with_server(() => {
    accept_all("ana", ["new faja 3 3 6 6"])
    expect status("ana", "paint 1 1 ##...# .##.## ..###. #..#.. ..###. .##.##")
      == too_small("4 shafts and 4 pedals")
    accept_all("ana", ["size 19 6", "limit 3"])
    expect status("ana", "threaded") == unchecked

    accept_all("ana", ["open faja"])
    expect status("ana", "paint 1 1 #?").starts_with("ERR usage: ")
    expect status("ana", "threaded") == unchecked

    accept_all("ana", ["show"])
    accept_all("ixchel", ["open faja"])
    expect status("ixchel", "thread 1 9") == too_small("9 shafts")
    expect status("ana", "limit x").starts_with("ERR usage: ")
    accept_all("ana", ["threaded"])
  })
}

// The commands come from `help`, so one that's added later is tried too, and is taken for an edit.
test "whatever the command and however it's refused, just an undo or a refused edit stops the mark" {
  arguments = each("", "1", "9", "1 1", "9 9", "1 1 r", "r", "rows", "rows 1 1 r", "1 2 3 4 x")
  disk = each(DiskFault.ok, DiskFault.full)
  with_server(() => {
    verbs = send("ana", "help").lines()[1..].map(line => "{line.cut(' ').0}")
    for verb in verbs.filter(verb => verb is not "new" | "open" | "copy" | "quit") {
      accept_all("ana", ["new {verb} 4 4 4 2", "press 1 2"])
      set_disk_fault(disk, optional: true)
      is_refused = status("ana", " {verb.upper_ascii()} {arguments}").starts_with("ERR")
      set_disk_fault(:ok)
      wait(1s)

      is_edit = verb is not "list" | "delete" | "show" | "threaded" | "limit" | "help"
      is_stopped = verb == "undo" or (is_edit and is_refused)
      expect status("ana", "threaded") == if is_stopped { unchecked } else { "OK" }
      expect is_marked(verb) == not is_stopped
    }
  })
}

test "once a weaver's mark is stopped, only a screen that she asks for lets her mark again" (
  rounds: [[(Command, Command); 3]; 4],
) {
  cause = each("undo", "thread 1 9")
  with_server(() => {
    for at, look in ["show", "open d1", "copy corte", "new faja 2 2 2 2"] {
      accept_all("ana", ["new d{at} 4 4 4 2", "press 1 2"])
      accept_all("ixchel", ["open d{at}"])
      _ = send("ana", cause)
      for (own, other) in rounds[at] {
        _ = send("ixchel", other.line())
        if own is not :show { _ = send("ana", own.line()) }
        _ = receive("ixchel")
        before = send("ixchel", "show")
        expect status("ana", "list\nshow x\nthreaded").ends_with("\n{unchecked}")
        expect send("ixchel", "show") == before
      }

      accept_all("ana", [look, "threaded"])
    }
  })
}

// ## Races

test "when an edit of the threading races with the mark, just one of them is accepted" {
  with_server(() => {
    accept_all("ana", ["new faja 2 2 2 1"])
    accept_all("ixchel", ["open faja"])
    (marked, edited) = simulate(
      only: [],
      () => tasks.all(() => send("ana", "threaded"), () => status("ixchel", "thread 1 2")),
    )
    expected = if edited == "OK" { ".." } else { "#." }
    if edited == "OK" {
      expect marked.contains(changed) and not marked.contains("(threaded)")
    } else {
      expect edited.starts_with("ERR threaded") and marked.count("(threaded)") == 1
    }

    expect cloth_in(marked) == expected
    expect cloth_in(send("ana", "show")) == expected
  })
}

test "when dyeing the warp races with the mark, the loom is threaded only in the checked colors" {
  with_server(() => {
    accept_all("ana", ["new faja 2 2 2 1"])
    accept_all("ixchel", ["open faja"])
    (marked, dyed) = simulate(
      only: [],
      () => tasks.all(
        () => status("ana", "dye threads 2 2 r\nthreaded"),
        () => status("ixchel", "weft b\ndye threads 1 1 w"),
      ),
    )

    saved = send("rosa", "open faja")
    if marked == "OK\nOK" {
      expect dyed == "OK\n" + loom_is_threaded("1 thread replaced")
      expect shows(saved, ["draft faja (threaded)", "threading 1 2"])
      expect has_stripes(saved, "n r", "b")
    } else {
      expect marked == "OK\n{changed}" and dyed == "OK\nOK"
      expect not saved.contains("(threaded)") and has_stripes(saved, "w r", "b")
    }
  })
}

test "when undoing a threading races with the mark, just one of them is accepted" {
  with_server(() => {
    accept_all("ana", ["new faja 2 2 2 1", "thread 1 2"])
    accept_all("ixchel", ["open faja"])
    (marked, undone) = simulate(
      only: [],
      () => tasks.all(() => status("ana", "threaded"), () => status("ixchel", "undo")),
    )

    saved = send("rosa", "open faja")
    if marked == "OK" {
      expect undone == loom_is_threaded("1 thread rethreaded")
      expect shows(saved, ["draft faja (threaded)", "threading 2 2"])
    } else {
      expect marked == changed and undone == "OK"
      expect shows(saved, ["draft faja", "threading 1 2"])
    }
  })
}

test "when a deletion races with the mark, just one of them is accepted" {
  with_server(() => {
    accept_all("ana", ["new faja 2 2 2 1"])
    (marked, deleted) = simulate(
      only: [],
      () => tasks.all(() => status("ana", "threaded"), () => status("ixchel", "delete faja")),
    )
    expect (marked == "OK") != (deleted == "OK")
    expect send("rosa", "list") == if marked == "OK" { "OK 1\nfaja" } else { "OK 0" }
  })
}

test "when two weavers undo and mark at once, neither locks the draft" {
  with_server(() => {
    accept_all("ana", ["new faja 4 4 8 2", "threading 4 4"])
    accept_all("ixchel", ["open faja"])
    replies =
      simulate(only: [], () => tasks.map(["ana", "ixchel"], who => status(who, "undo\nthreaded")))
    expect replies.all(reply => reply == "OK\n{unchecked}")
    expect not is_marked("faja")
  })
}

type Shaft = Int where 1 <= it <= 3
type Shafts = List<Shaft> where it.size <= 3

// Ana looks at the draft, moves its second thread and marks it, all without waiting for a reply.
// Meanwhile Ixchel moves the first.
test "however commands cross, the mark locks only what its weaver checked" (
  own_moves: Shafts,
  other_moves: Shafts,
) {
  look = each("show", "open faja")
  with_server(() => {
    accept_all("ana", ["new faja 3 3 2 1"])
    accept_all("ixchel", ["open faja"])
    own = [look] + own_moves.map(shaft => "thread 2 {shaft}") + ["threaded"]
    other = other_moves.map(shaft => "thread 1 {shaft}") + ["limit 3"]
    (reply, _) = simulate(
      only: [],
      () => tasks.all(() => send("ana", own.join("\n")), () => send("ixchel", other.join("\n"))),
    )

    answer = reply.cut_text("OK\n").1 else panic("{look} was refused")
    looked_at = read_screen(screens_in(answer)[0], Threads {})
    checked = "{looked_at.threading[0]} {own_moves.last() else 2}"
    saved = send("rosa", "open faja")
    if reply.contains(changed) {
      expect other_moves.any(shaft => shaft != 1) and not saved.contains("(threaded)")
    } else {
      expect shows(saved, ["draft faja (threaded)", "threading {checked}"])
    }
  })
}
