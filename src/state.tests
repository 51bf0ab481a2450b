import ./checked { Checked }
import ./cloth { Direction }
import ./draft { Warp }
import ./loom { Loom }
import ./name { parse_name }
import ./setup { plain_weave }

fn typed(word: Str) -> Spelling { parse_name(word) else panic("{word} isn't a name") }

const seen = Checked.seen(Warp { threading: [0, 1], colors: ['n', 'n'] })

fn sample(threads: Int, is_threaded: Bool, id: Str = "first") -> Draft {
  var draft = Draft(id, plain_weave(Loom { shafts: 2, pedals: 2 }, threads, 2))
  if is_threaded { draft.mark_threaded() }
  draft
}

test "the store's rule stops a threaded draft from being rethreaded, unmarked or removed" {
  threaded = sample(4, is_threaded: true)
  expect keeps_warp(threaded, threaded)
  expect keeps_warp(sample(5, is_threaded: false), threaded)
  expect not keeps_warp(threaded, sample(5, is_threaded: true))
  expect not keeps_warp(threaded, sample(4, is_threaded: false))
  expect not keeps_warp(threaded, none)
}

test "the store's rule lets a threaded draft have other colors in its weft, but not in its warp" {
  direction = each(Direction.all)
  var recolored = sample(4, is_threaded: false)
  recolored.apply(:stripe(direction, ['n', 'r']))
  recolored.mark_threaded()
  expect keeps_warp(sample(4, is_threaded: true), recolored) == (direction is :rows)
}

test "a full catalog refuses a new draft or a copy, until one is deleted" {
  var state = State {}
  draft = sample(2, is_threaded: false)
  for number in 0..10_000 { _ = state.add("d{number}", draft) }
  expect state.add("faja", draft) fails :full
  expect state.add_copy(state.open(typed("d0")), "faja", "second") fails :full

  state.delete(typed("d1"))
  _ = state.add_copy(state.open(typed("d0")), "faja", "second")
  expect state.names().size == 10_000
}

test "a draft that has just been deleted can't be edited or copied" {
  var state = State {}
  handle = state.add("faja", sample(2, is_threaded: false))
  state.delete(typed("faja"))
  expect state.update(handle, draft => seen.mark(edit draft)) fails :deleted
  expect seen.make_edit(edit state, handle, :size(1, 1)) fails :deleted
  expect state.add_copy(handle, "corte", "second") fails :deleted
  expect state.names().is_empty()
}

test "a draft that takes a deleted one's name isn't reached in its place, even if that had no id" {
  var state = State {}
  handle = state.add("faja", sample(2, is_threaded: false, id: each("first", "")))
  state.delete(typed("faja"))
  successor = sample(2, is_threaded: false, id: "second")
  _ = state.add("faja", successor)

  expect state.draft(handle) is none
  expect state.update(handle, draft => seen.mark(edit draft)) fails :deleted
  expect seen.make_edit(edit state, handle, :size(1, 1)) fails :deleted
  expect state.add_copy(handle, "corte", "third") fails :deleted
  expect state.draft(state.open(typed("faja"))) == successor
}
