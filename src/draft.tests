import random
import ./cloth { Direction }
import ./model { carried_on }
import ./patch { Patch, Stroke }
import ./samples {
  SmallSetup, all_sequences, cloth_of, fewest_moves, largest_setup, threading_can_weave, twill,
}

const four_by_four = Loom { shafts: 4, pedals: 4 }

fn threaded(take setup: Setup) -> Draft {
  var draft = Draft("first", setup)
  draft.mark_threaded()
  draft
}

fn painting_of(cloth: Cloth) -> Edit {
  strokes = cloth.rows.map(row => row.map(is_up => if is_up { Stroke.warp } else { Stroke.weft }))
  :paint(Patch { row: 0, thread: 0, width: cloth.width, strokes })
}

fn paint_all(goal: SmallSetup) -> Edit { painting_of(goal.build().weave()) }

test "a threaded loom takes any painting that its threading can weave" (
  before: SmallSetup,
  other: SmallSetup,
) {
  goal = SmallSetup { ..other, threading: before.threading }
  var draft = threaded(before.build())
  draft.apply(paint_all(goal))
  expect draft.setup.weave() == goal.build().weave()
}

test "a threaded loom refuses a painting that it can't weave, and gives the least rethreading" (
  before: SmallSetup,
  goal: SmallSetup,
) {
  var draft = threaded(before.build())
  cloth = goal.build().weave()
  if threading_can_weave(draft.setup.threading, cloth) { return }
  fewest = fewest_moves(cloth, draft.setup.threading)
  expect draft.apply(paint_all(goal)) fails NeedsRethreading(needed) and fewest == needed.threads
}

test "the largest threaded loom takes new ties and rows by painting, and counts the threads of any other" {
  var rng = random.new(1)
  var draft = threaded(largest_setup(edit rng))
  goal = largest_setup(edit rng).with_threading(draft.setup.threading)
  draft.apply(painting_of(goal.weave()))
  expect draft.setup.weave() == goal.weave()

  var threading = copy goal.threading
  for thread in [0, 500, 999] { threading[thread] = (threading[thread] + 1) % 64 }
  piece = goal.with_threading(threading).weave()
  expect draft.apply(painting_of(piece)) fails NeedsRethreading { threads: 3 }
}

test "a threaded loom is mirrored by its pedals, if that's possible" {
  var straight = threaded(twill(four_by_four))
  straight.apply(:mirror(:threads))
  expect straight.setup.weave() == cloth_of("..##..## .##..##. ##..##.. #..##..#")

  var lopsided = threaded(twill(four_by_four).with_threading([0, 0, 1]))
  expect lopsided.apply(:mirror(:threads)) fails NeedsRethreading { threads: 1 }
}

test "a threaded loom can't give up a shaft that carries threads" {
  var draft = threaded(twill(four_by_four).with_threading([0, 3, 3]))
  expect draft.apply(:loom(Loom { shafts: 3, pedals: 4 })) fails NeedsRethreading { threads: 2 }
}

test "however a copy has been edited, a painting leaves the least rethreading" (
  on_loom: SmallSetup,
  between: SmallSetup,
  goal: SmallSetup,
) {
  var draft = threaded(on_loom.build()).unmarked_copy("second")
  draft.apply(:threading(between.build().threading))
  draft.apply(paint_all(goal))
  expect fewest_moves(goal.build().weave(), on_loom.build().threading) == draft.rethreading().size

  settled = copy draft
  draft.apply(paint_all(goal))
  expect draft == settled
}

test "every short order of two shafts, pedals or colors is enlarged as the plain model says" {
  for order in all_sequences(each(1..=9), 2) {
    yarn = order.map(part => Color(if part == 0 { 'r' } else { 'w' }))
    var draft = Draft("first", twill(four_by_four).with_threading(order).with_treadling(order))
    for direction in Direction.all { draft.apply(:stripe(direction, yarn)) }

    draft.apply(:size(20, 19))
    expect draft.setup.threading == carried_on(order, 20)
    expect draft.setup.treadling == carried_on(order, 19)
    expect draft.colors == Colors { warp: carried_on(yarn, 20), weft: carried_on(yarn, 19) }
  }
}

test "however a copy has been edited, its mirror is the painting of the mirrored cloth" (
  on_loom: SmallSetup,
  edited: SmallSetup,
) {
  var draft = threaded(on_loom.build()).unmarked_copy("second")
  draft.apply(paint_all(edited))
  draft.apply(:threading(edited.build().threading))
  goal = draft.setup.mirrored(:threads).weave()
  var painted = copy draft
  painted.apply(painting_of(goal))

  draft.apply(:mirror(:threads))
  expect fewest_moves(goal, on_loom.build().threading) == draft.rethreading().size
  expect draft == painted
}
