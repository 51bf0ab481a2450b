// What a loom takes and refuses once it's marked as threaded.
import server/scenarios { power_loss, start }
import ../main { accept_all, accepted, receive, send, with_server }
import ../reader { face_in, shows }
import ../replies { loom_is_threaded, outside, too_small, unchecked }
import ./shared_drafts { share_twill, thread_even_stripes }

with scenarios

test "a threaded loom refuses every edit of its threading, even after a restart" {
  with_server(() => {
    share_twill()
    accept_all("ana", ["loom 5 5", "threaded"])
    expect shows(receive("ixchel"), ["draft faja (threaded)"])
    power_loss()
    start([])

    before = send("rosa", "open faja")
    for (line, count) in [
      ("thread 1 2", "1 thread"),
      ("threading 4 3 2 1 4 3 2 1", "8 threads"),
      ("size 6 4", "2 threads"),
      ("size 11 4", "3 threads"),
      ("paint 1 1 .", "1 thread"),
    ] {
      expect send("rosa", line) == loom_is_threaded("{count} rethreaded")
    }

    expect send("rosa", "paint 1 1 ..") == too_small("6 shafts")
    expect send("rosa", "show") == before
  })
}

test "a threaded loom's cloth can grow longer, but not wider" {
  with_server(() => {
    accept_all("ana", ["new larga 4 4 4 7", "treadling 1 2 2 1 2 2 1", "weft b w", "threaded"])
    screen = accepted("ana", "size 4 11")
    expect shows(screen, ["treadling 1 2 2 1 2 2 1 2 2 1 2", "weft b w b w b w b w b w b"])
    expect send("ana", "size 5 11") == loom_is_threaded("1 thread rethreaded")
    expect send("ana", "threaded") == unchecked
  })
}

test "a threaded loom keeps its warp's colors, and its weft stays free" {
  with_server(() => {
    accept_all("ana", ["new orilla 4 4 4 2", "warp 3r w", "threaded"])
    lopsided = send("ana", "show")
    expect send("ana", "mirror threads") == loom_is_threaded("2 threads replaced")
    expect send("ana", "show") == lopsided

    thread_even_stripes()
    even = send("ana", "show")
    expect shows(even, ["draft fija (threaded)", "threading 1 2 1 2"])
    expect face_in(even) == "bwbr rbwb"
    expect send("ana", "dye threads 1 2 w") == loom_is_threaded("1 thread replaced")
    expect send("ana", "size 5 2") == loom_is_threaded("1 thread rethreaded")
    expect send("ana", "show") == even
  })
}

test "every other refusal comes before the one for a threaded warp's colors" {
  with_server(() => {
    accept_all("ana", ["new faja 2 2 3 2", "threading 1 1 2", "warp r 2w", "threaded"])
    expect send("ana", "mirror threads") == loom_is_threaded("1 thread rethreaded")
    expect send("ana", "dye threads 1 4 b") == outside
    expect send("ana", "threading 3") == too_small("3 shafts")
  })
}

test "a refusal counts a thousand threads without a comma" {
  with_server(() => {
    accept_all("ana", ["new ancha 4 4 1000 2", "threaded"])
    expect send("ana", "threading{" 3".repeat(1_000)}")
      == loom_is_threaded("1000 threads rethreaded")
  })
}
