import ./samples {
  SmallSetup, all_sequences, cloth_of, differences, fewest_moves, small_loom, twill,
}

const roomy = Loom { shafts: 6, pedals: 6 }

test "a changed thread moves to a free shaft, and the others stay" {
  found = setup_for(cloth_of(".#..##.. .##..##. ..##..## #..##..#"), roomy, twill(roomy))
  expect found.threading == [4, 1, 2, 3, 0, 1, 2, 3]
  expect found.treadling == [0, 1, 2, 3]
}

test "rows in a new order change the treadling, and no pedal is retied" {
  found = setup_for(cloth_of(".##..##. ##..##.. ..##..## ..##..##"), roomy, twill(roomy))
  expect found == twill(roomy).with_treadling([1, 0, 2, 2])
}

test "a new row takes a free pedal before a spare one that is tied" {
  before = twill(roomy).with_ties(4, [0, 2])
  found = setup_for(cloth_of("##..##.. .##..##. ..##..## #..##..# #...#..."), roomy, before)
  expect found == before.with_ties(5, [0]).with_treadling([0, 1, 2, 3, 5])
}

test "a refusal gives the number needed of whatever is short" {
  diagonal = cloth_of("#.... .#... ..#.. ...#. ....# .....")
  expect setup_for(diagonal, Loom { shafts: 4, pedals: 6 }, twill(roomy)) fails LoomTooSmall {
    shafts: some(5),
    pedals: none,
  }

  expect setup_for(diagonal, Loom { shafts: 5, pedals: 2 }, twill(roomy)) fails LoomTooSmall {
    shafts: none,
    pedals: some(6),
  }
}

test "a setup that already weaves the cloth is kept" (sample: SmallSetup) {
  before = sample.build()
  expect setup_for(before.weave(), small_loom, before) == before
}

test "no threading moves fewer threads" (before: SmallSetup, goal: SmallSetup) {
  previous = before.build()
  cloth = goal.build().weave()
  found = setup_for(cloth, small_loom, previous)
  expect found.weave() == cloth
  expect fewest_moves(cloth, previous.threading) == differences(found.threading, previous.threading)
}

test "with that threading, no tie-up reties fewer pedals" (before: SmallSetup, goal: SmallSetup) {
  previous = before.build()
  cloth = goal.build().weave()
  found = setup_for(cloth, small_loom, previous)

  // Each different row that no pedal wove before has to have one retied for it.
  woven_before = previous.tie_up.map(ties => found.threading.map(shaft => ties[shaft]))
  new_rows = Set.of(cloth.rows).count(row => not woven_before.has(row))
  expect differences(found.tie_up, previous.tie_up) == new_rows
}

test "a cloth moves to a loom that lacks the shafts and pedals it was using" {
  before = twill(roomy).with_threading([3])
  found = setup_for(before.weave(), Loom { shafts: 1, pedals: 2 }, before)
  expect found.weave() == cloth_of(". . # #")
}
