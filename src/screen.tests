import ./fit
import ./loom { Loom }
import ./samples { cloth_of }
import ./setup { plain_weave }

fn screen_of(picture: Str, float_limit: Int) -> Text {
  loom = Loom { shafts: 8, pedals: 8 }
  var draft = Draft(fit.setup_for(cloth_of(picture), loom, plain_weave(loom, 1, 1)))
  draft.float_limit = float_limit
  render("faja", draft)
}

test "loose warp and weft are marked, on the face and on the back" {
  expected = """
         1
       1 ###. !
       2 #.#.
       3 #... !
       4 .##.
         !  !
    loose 4 (limit 2)
      thread 4 lies loose on the back across rows 1-4
      thread 1 lies loose on the face across rows 1-3
      row 1 lies loose on the back across threads 1-3
      row 3 lies loose on the face across threads 2-4
    rethread 4 (at 1-4)
    """
  expect screen_of("###. #.#. #... .##.", 2).contains(expected)
}

test "when there are too many to list, all are still counted and marked" {
  screen = screen_of("#.#.#.# #.#.#.#", 1)
  expect screen.contains("\n     !!!!!!!\nloose 7 (limit 1)\n")
  expect screen.contains("thread 5 lies loose on the face across rows 1-2\n  and 2 more threads,")
}
