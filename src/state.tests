import ./loom { Loom }
import ./setup { plain_weave }

fn sample(threads: Int, is_threaded: Bool) -> Draft {
  var draft = Draft(plain_weave(Loom { shafts: 2, pedals: 2 }, threads, 2))
  if is_threaded { draft.mark_threaded() }
  draft
}

test "the store's rule stops a threaded draft from being rethreaded, unmarked or removed" {
  threaded = sample(4, is_threaded: true)
  expect keeps_threading(threaded, threaded)
  expect keeps_threading(sample(5, is_threaded: false), threaded)
  expect not keeps_threading(threaded, sample(5, is_threaded: true))
  expect not keeps_threading(threaded, sample(4, is_threaded: false))
  expect not keeps_threading(threaded, none)
}

test "a full catalog refuses a new draft or a copy, until one is deleted" {
  var state = State {}
  draft = sample(2, is_threaded: false)
  for number in 0..10_000 { state.add("d{number}", draft) }
  expect state.add("faja", draft) fails :full
  expect state.add_copy("d0", "faja") fails :full

  state.delete("d1")
  state.add_copy("d0", "faja")
  expect state.names().size == 10_000
}

test "a draft that has just been deleted can't be edited or copied" {
  var state = State {}
  state.add("faja", sample(2, is_threaded: false))
  state.delete("faja")
  expect state.update("faja", draft => draft.mark_threaded()) fails :missing
  expect state.add_copy("faja", "corte") fails :missing
  expect state.names().is_empty()
}
