// Editing the setup, and saving an edit.
import server/scenarios { set_disk_fault }
import ../main { accept_all, receive, send, send_at_once, status, with_server }
import ../reader { cloth_in }
import ../replies { not_saved, outside, too_small }
import ./shared_drafts { share_twill }

with scenarios

test "the cloth follows each edit of the setup, on the screens of those who have it open" {
  with_server(() => {
    share_twill()
    accept_all("rosa", ["new corte 2 2 2 2"])
    for (line, expected) in [
      ("thread 1 3", ".#..##.. ###..##. #.##..## ...##..#"),
      ("size 3 2", ".#. ###"),
      ("press 2 3", ".#. #.#"),
      ("tie 1", "... #.#"),
      ("size 4 3", ".... #.## ...."),
    ] {
      expect cloth_in(send("ana", line)) == expected
      expect cloth_in(receive("ixchel")) == expected
    }

    expect receive("rosa") == ""
  })
}

test "an edit of the setup that doesn't fit is refused, and changes nothing" {
  with_server(() => {
    share_twill()
    before = send("ana", "show")
    expect send("ana", "threading 1 2 3 4 5") == too_small("5 shafts")
    expect send("ana", "thread 1 100") == too_small("100 shafts")
    expect send("ana", "treadling 1 7 6") == too_small("7 pedals")
    expect send("ana", "press 1 6") == too_small("6 pedals")
    expect send("ana", "tie 6 8 1") == too_small("8 shafts and 6 pedals")
    for line in ["thread 9 1", "press 5 1"] { expect send("ana", line) == outside }

    expect send("ana", "show") == before
    expect receive("ixchel") == ""
  })
}

test "edits made at once are all kept, and every screen ends up the same" {
  with_server(() => {
    accept_all("ana", ["new faja 2 2 3 1"])
    for weaver in ["ixchel", "rosa"] { accept_all(weaver, ["open faja"]) }
    edits = [("ana", "thread 1 2"), ("ixchel", "thread 2 1"), ("rosa", "thread 3 2")]
    screens = send_at_once(edits)
    expect screens.all(screen => cloth_in(screen) == ".#.")
  })
}

test "an edit that can't be saved is shown to nobody" {
  with_server(() => {
    share_twill()
    set_disk_fault(:full)
    expect send("ana", "size 2 1") == not_saved
    expect receive("ixchel") == ""
    set_disk_fault(:ok)
    expect cloth_in(send("ana", "size 2 1")) == "##"
  })
}

test "whatever fails, an edit is kept whole or not at all, and one that was shown is kept" {
  with_server(() => {
    accept_all("ana", ["new faja 2 2 2 1"])
    accept_all("ixchel", ["open faja"])
    (reply, seen) = simulate(() => (status("ana", "size 3 2"), receive("ixchel")))
    kept = cloth_in(send("rosa", "open faja"))
    expect kept == "#.# #.#" or (kept == "#." and reply != "OK" and seen == "")
  })
}
