// Opening the drafts that old builds saved. Their names are in names.tests.
import server/scenarios { power_loss, start }
import ../colors { Colors }
import ../main { accept_all, send, with_old_data }
import ../old_builds/before_colors { copy_of_threaded, cut_copy, threaded, unmarked }
import ../old_builds/before_undo
import ../old_builds/old_data { OldData }
import ../reader { has_stripes }
import ../replies { loom_is_threaded, no_undo }
import ../samples { plain_setup }

with scenarios

// ## From before yarn had colors

test "drafts that were saved before yarn had colors look just as they did" {
  saved: OldData = :before_colors([
    ("vieja", threaded),
    ("nueva", copy_of_threaded),
    ("movida", cut_copy),
    ("faja", unmarked),
  ])
  with_old_data(saved, () => {
    body = """
      loom 4 4
      threading 1 2 1 2
      tie 1 1
      tie 2 2
      treadling 1 2
           1
         1 #.#.
         2 .#.#
      loose 0 (limit 5)
      """
    expect send("ana", "open vieja") == "OK\ndraft vieja (threaded)\n{body}\nrethread 0\nend"
    expect send("ana", "open nueva") == "OK\ndraft nueva\n{body}\nrethread 0\nend"
    expect send("ana", "open faja") == "OK\ndraft faja\n{body}\nrethread 4 (at 1-4)\nend"
    expect send("ana", "open movida").ends_with(" #.#\nloose 0 (limit 7)\nrethread 1 (at 4)\nend")
  })
}

test "a loom that was threaded before yarn had colors has a natural warp, and its copy knows that" {
  saved: OldData =
    :before_colors([("vieja", threaded), ("nueva", copy_of_threaded), ("movida", cut_copy)])
  with_old_data(saved, () => {
    accept_all("ana", ["open vieja"])
    expect send("ana", "warp r n") == loom_is_threaded("2 threads replaced")

    accept_all("ana", ["weft b", "open nueva"])
    screen = send("ana", "warp r n")
    expect has_stripes(screen, "r n r n", "2n")
    expect screen.contains("\nyarn n threads 2 rows 2\nyarn r threads 2 rows 0\nloose ")
    expect screen.ends_with("\nrethread 0\nreplace 2 (at 1 3)\nend")

    // This copy was saved with fewer threads than the loom has.
    accept_all("ana", ["open movida", "warp r"])
    expect send("ana", "size 5 1").ends_with("\nreplace 4 (at 1-4)\nend")

    power_loss()
    start([])
    expect send("rosa", "open nueva") == screen
  })
}

test "a draft that was saved before yarn had colors has no step to undo until it's edited" {
  with_old_data(:before_colors([("movida", cut_copy)]), () => {
    before = send("ana", "open movida")
    expect send("ana", "undo") == no_undo
    accept_all("ana", ["size 5 2"])
    expect send("ana", "undo") == before
  })
}

// ## From before there was undo

test "a draft that was saved before there was undo has no step to undo until it's edited" {
  colors = Colors { warp: ['r', 'w', 'r', 'w'], weft: ['n', 'n'] }
  with_old_data(:before_undo([("vieja", before_undo.Draft { setup: plain_setup, colors })]), () => {
    expected = """
      OK
      draft vieja
      loom 4 4
      threading 1 2 1 2
      tie 1 1
      tie 2 2
      treadling 1 2
      warp r w r w
      weft 2n
           1
         1 #.#.
         2 .#.#
      face
           1
         1 rnrn
         2 nwnw
      yarn n threads 0 rows 2
      yarn r threads 2 rows 0
      yarn w threads 2 rows 0
      loose 0 (limit 5)
      rethread 4 (at 1-4)
      end
      """
    expect send("ana", "open vieja") == expected
    expect send("ana", "undo") == no_undo
    accept_all("ana", ["mirror threads"])
    expect send("ana", "undo") == expected
  })
}
