import random
import ./fit
import ./loom { Loom }
import ./reader { Threads, read_screen }
import ./samples { cloth_of, largest_setup, random_colors }
import ./setup { plain_weave }

fn screen_of(picture: Str, float_limit: Int) -> Text {
  loom = Loom { shafts: 8, pedals: 8 }
  var draft = Draft("first", fit.setup_for(cloth_of(picture), loom, plain_weave(loom, 1, 1)))
  draft.float_limit = float_limit
  render("faja", draft)
}

test "loose warp and weft are marked, on the face and on the back" {
  expected = """
         1
       1 ###. !
       2 #.#.
       3 #... !
       4 .##.
         !  !
    loose 4 (limit 2)
      thread 4 lies loose on the back across rows 1-4
      thread 1 lies loose on the face across rows 1-3
      row 1 lies loose on the back across threads 1-3
      row 3 lies loose on the face across threads 2-4
    rethread 4 (at 1-4)
    """
  expect screen_of("###. #.#. #... .##.", 2).contains(expected)
}

test "when there are too many loose threads to list, all are still counted and marked" {
  screen = screen_of("#.#.#.# #.#.#.#", 1)
  expect screen.contains("\n     !!!!!!!\nloose 7 (limit 1)\n")
  expect screen.contains("thread 5 lies loose on the face across rows 1-2\n  and 2 more threads,")
}

fn from_one(indexes: [Size]) -> List<Int> { indexes.map(index => index + 1) }

fn letters(colors: [Color]) -> Text { colors.map(color => "{Char(color)}").join("") }

// Draws a copy of a threaded draft with another threading and other colors, and reads it back.
fn expect_true_screen(edit rng: random.Rng, on_loom: Setup, threading: List<Size>, limit: Int) {
  var original = Draft("first", on_loom)
  old_warp = random_colors(edit rng, on_loom.threading.size)
  original.apply(:stripe(:threads, old_warp))
  original.mark_threaded()
  var draft = original.unmarked_copy("second")
  draft.apply(:threading(threading))
  warp = random_colors(edit rng, threading.size)
  weft = random_colors(edit rng, on_loom.treadling.size)
  draft.apply(:stripe(:threads, warp))
  draft.apply(:stripe(:rows, weft))
  draft.float_limit = limit

  old_threads = Threads { shafts: from_one(on_loom.threading), colors: letters(old_warp) }
  shown = read_screen(render("faja", draft), old_threads)
  expect (shown.name, shown.is_threaded, shown.limit) == ("faja", false, limit)
  expect (shown.shafts, shown.pedals) == (on_loom.loom.shafts, on_loom.loom.pedals)
  expect shown.threading == from_one(threading) and shown.treadling == from_one(on_loom.treadling)
  expect shown.warp == letters(warp) and shown.weft == letters(weft)
  for pedal, ties in on_loom.tie_up {
    expect ties == List.filled_by(ties.size, shaft => shown.ties[pedal].has(shaft + 1))
  }
}

type Extent = Int where 1 <= it <= 30
type Parts = Int where 1 <= it <= 12
type Limit = Int where 1 <= it <= 6

fn random_parts(edit rng: random.Rng, length: Int, parts: Int) -> List<Size> {
  List.filled_by(length, _ => Size(rng.below(parts)))
}

test "the printed setup weaves the printed cloth, and the marks and counts belong to it" (
  seed: u64,
  shafts: Parts,
  pedals: Parts,
  threads: Extent,
  threads_on_loom: Extent,
  rows: Extent,
  limit: Limit,
) {
  var rng = random.new(seed)
  on_loom = Setup(
    Loom { shafts, pedals },
    random_parts(edit rng, threads_on_loom, shafts),
    List.filled_by(pedals, _ => List.filled_by(shafts, _ => rng.chance(0.5))),
    random_parts(edit rng, rows, pedals),
  )

  threading = random_parts(edit rng, threads, shafts)
  expect_true_screen(edit rng, on_loom, threading, limit)
}

test "on the largest screen, the printed setup, cloth, marks and counts all agree" {
  var rng = random.new(1)
  on_loom = largest_setup(edit rng)
  threading = random_parts(edit rng, 1_000, 64)
  expect_true_screen(edit rng, on_loom, threading, 10)
}
