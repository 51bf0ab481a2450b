// Coloring the yarn, and the stripes and the face that everyone then sees.
import server/scenarios { power_loss, start }
import ../main { accept_all, receive, send, send_at_once, with_server }
import ../reader { face_in, has_stripes }
import ../replies { outside }

with scenarios

// Ana makes a plaid while Ixchel watches.
fn share_plaid() {
  accept_all("ana", ["new cuadros 4 4 7 4"])
  accept_all("ixchel", ["open cuadros"])
  accept_all("ana", ["warp 3r w", "weft 2b 2w"])
}

test "everyone sees the stripes, the colored cloth and the yarn to prepare" {
  with_server(() => {
    share_plaid()
    expected = """
      draft cuadros
      loom 4 4
      threading 1 2 1 2 1 2 1
      tie 1 1
      tie 2 2
      treadling 1 2 1 2
      warp 3r w 3r
      weft 2b 2w
           1
         1 #.#.#.#
         2 .#.#.#.
         3 #.#.#.#
         4 .#.#.#.
      face
           1
         1 rbrbrbr
         2 brbwbrb
         3 rwrwrwr
         4 wrwwwrw
      yarn b threads 0 rows 2
      yarn r threads 6 rows 0
      yarn w threads 1 rows 2
      loose 0 (limit 5)
      rethread 7 (at 1-7)
      end
      """
    expect receive("ixchel").ends_with("\nend\n{expected}")
    expect send("ana", "show") == "OK\n{expected}"
  })
}

test "colors are repeated, cut and mirrored with the cloth" {
  with_server(() => {
    share_plaid()
    accept_all("ana", ["dye threads 1 2 g", "size 10 5"])
    expect has_stripes(send("ana", "show"), "2g r w 3r 2g r", "2b 2w b")
    accept_all("ana", ["threading 1 2 3 4 1", "treadling 1 2 1 2 1 2"])
    expect has_stripes(send("ana", "show"), "2g r w r", "2b 2w 2b")

    accept_all("ana", ["dye rows 6 6 y", "mirror threads"])
    for line in ["mirror rows", "loom 6 6"] {
      screen = send("ana", line)
      expect has_stripes(screen, "r w r 2g", "y b 2w 2b")
      expect face_in(screen) == "yyygy rbbbg wwwgw rwwwg bbbgb rbbbg"
    }
  })
}

test "colors that are malformed or past the edge are refused, but long stripes are cut" {
  with_server(() => {
    accept_all("ana", ["new cuadros 6 6 5 6"])
    before = send("ana", "weft b")
    for line in [
      "warp", "warp 0r", "warp 1001r", "warp R", "weft rw", "weft 3", "dye threads 3 2 r",
      "dye rows 1 2 2r", "paint 1 1 R",
    ] {
      expect send("ana", line).starts_with("ERR usage: ")
    }

    expect send("ana", "dye threads 5 6 r") == outside
    expect send("ana", "show") == before
    expect has_stripes(send("ana", "warp 1r 1000r b"), "5r", "6b")
  })
}

test "colors that are set at once are all kept, on every screen and through a power failure" {
  with_server(() => {
    accept_all("ana", ["new faja 2 2 3 2"])
    for weaver in ["ixchel", "rosa"] { accept_all(weaver, ["open faja"]) }
    edits = [("ana", "dye threads 1 1 a"), ("ixchel", "dye threads 3 3 z"), ("rosa", "weft b")]
    screens = send_at_once(edits)
    expect screens.all(screen => has_stripes(screen, "a n z", "2b"))

    power_loss()
    start([])
    expect has_stripes(send("juana", "open faja"), "a n z", "2b")
  })
}
