// How the setup and the colors carry on when the cloth grows.
import server/scenarios
import ../main { accept_all, accepted, send, with_server }
import ../reader { has_stripes, shows }

with scenarios

test "an unfinished repeat carries on unbroken, in the setup and in the colors" {
  with_server(() => {
    accept_all("ana", ["new lisa 4 4 7 5", "warp 2r w", "weft b w"])
    screen = send("ana", "size 10 7")
    expect shows(screen, ["threading 1 2 1 2 1 2 1 2 1 2", "treadling 1 2 1 2 1 2 1"])
    expect has_stripes(screen, "2r w 2r w 2r w r", "b w b w b w b")

    accept_all("ana", ["undo"])
    expect has_stripes(send("ana", "threading 1 2 3 4 1 2 3 4 1"), "2r w 2r w 2r w", "b w b w b")
    expect shows(send("ana", "size 12 5"), [
      "threading 1 2 3 4 1 2 3 4 1 2 3 4",
      "treadling 1 2 1 2 1",
    ])
    expect has_stripes(send("ana", "treadling 1 1 1 1 1 1"), "2r w 2r w 2r w 2r w", "b w b w b w")
  })
}

test "a diamond that's enlarged twice is the same as one that's enlarged once" {
  with_server(() => {
    accept_all("ana", ["new faja 4 4 6 6", "paint 1 1 ##...# .##.## ..###. #..#.. ..###. .##.##"])
    at_once = send("ana", "size 37 6")
    accept_all("ana", ["undo", "size 19 6"])
    expect send("ana", "size 37 6") == at_once
  })
}

test "with no repeat that's there twice in full, the whole list repeats" {
  with_server(() => {
    accept_all("ana", ["new corta 4 4 8 2", "warp 2k 4r 2k"])
    expect has_stripes(send("ana", "size 16 2"), "2k 4r 4k 4r 2k", "2n")
    accept_all("ana", ["threading 1 2 3 4 1 2"])
    expect shows(send("ana", "size 9 2"), ["threading 1 2 3 4 1 2 1 2 3", "treadling 1 2"])
  })
}

test "one size can widen and cut at once, and what was cut doesn't come back" {
  with_server(() => {
    accept_all("ana", ["new mixta 4 4 7 4", "threading 1 2 3 1 2 3 1"])
    accept_all("ana", ["warp r w", "dye rows 4 4 g"])
    screen = accepted("ana", "size 10 3")
    expect shows(screen, ["threading 1 2 3 1 2 3 1 2 3 1", "treadling 1 2 1"])
    expect has_stripes(screen, "r w r w r w r w r w", "3n") and not screen.contains("\nyarn g")
    expect shows(accepted("ana", "size 10 4"), ["treadling 1 2 1 1", "weft 4n"])
  })
}
