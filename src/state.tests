import ./loom { Loom }
import ./setup { plain_weave }

fn sample(threads: Int, is_threaded: Bool) -> Draft {
  var draft = Draft(plain_weave(Loom { shafts: 2, pedals: 2 }, threads, 2))
  if is_threaded { draft.mark_threaded() }
  draft
}

test "the store's rule stops a threaded draft from being rethreaded, unmarked or removed" {
  threaded = sample(4, is_threaded: true)
  expect keeps_threading(threaded, threaded)
  expect keeps_threading(sample(5, is_threaded: false), threaded)
  expect not keeps_threading(threaded, sample(5, is_threaded: true))
  expect not keeps_threading(threaded, sample(4, is_threaded: false))
  expect not keeps_threading(threaded, none)
}
