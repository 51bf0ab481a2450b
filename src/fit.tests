import random
import ./setup { plain_weave }
import ./samples {
  SmallSetup, all_sequences, cloth_of, differences, fewest_moves, largest_loom, largest_setup,
  small_loom, twill,
}

const roomy = Loom { shafts: 6, pedals: 6 }

test "a changed thread moves to a free shaft, and the others stay" {
  found = setup_for(cloth_of(".#..##.. .##..##. ..##..## #..##..#"), roomy, twill(roomy))
  expect found.threading == [4, 1, 2, 3, 0, 1, 2, 3]
  expect found.treadling == [0, 1, 2, 3]
}

test "a thread that's painted like another joins its shaft, and no pedal is retied" {
  before = twill(roomy).with_threading([0, 0, 2, 3])
  goal = before.with_threading([0, 3, 2, 3])
  expect setup_for(goal.weave(), roomy, before) == goal
}

test "rows in a new order change the treadling, and no pedal is retied" {
  found = setup_for(cloth_of(".##..##. ##..##.. ..##..## ..##..##"), roomy, twill(roomy))
  expect found == twill(roomy).with_treadling([1, 0, 2, 2])
}

test "a new row takes a free pedal before a spare one that is tied" {
  before = twill(roomy).with_ties(4, [0, 2])
  found = setup_for(cloth_of("##..##.. .##..##. ..##..## #..##..# #...#..."), roomy, before)
  expect found == before.with_ties(5, [0]).with_treadling([0, 1, 2, 3, 5])
}

test "a cloth that's too much for the loom is refused with the shafts or pedals that it needs" {
  diagonal = cloth_of("#.... .#... ..#.. ...#. ....# .....")
  expect setup_for(diagonal, Loom { shafts: 4, pedals: 6 }, twill(roomy)) fails LoomTooSmall {
    shafts: some(5),
    pedals: none,
  }

  expect setup_for(diagonal, Loom { shafts: 5, pedals: 2 }, twill(roomy)) fails LoomTooSmall {
    shafts: none,
    pedals: some(6),
  }
}

test "a setup that already weaves the cloth is kept" (sample: SmallSetup) {
  before = sample.build()
  expect setup_for(before.weave(), small_loom, before) == before
}

test "no threading weaves a cloth with fewer threads moved than the chosen one" (
  before: SmallSetup,
  goal: SmallSetup,
) {
  previous = before.build()
  cloth = goal.build().weave()
  found = setup_for(cloth, small_loom, previous)
  expect found.weave() == cloth
  expect fewest_moves(cloth, previous.threading) == differences(found.threading, previous.threading)
}

test "if the least rethreading is all that a cloth needs, the pedals are left alone" (
  before: SmallSetup,
  on_loom: SmallSetup,
) {
  previous = before.build()
  home = each(previous.threading, on_loom.build().threading)
  for threading in all_sequences(5, 3) {
    found = setup_for(previous.with_threading(threading).weave(), small_loom, previous, home)
    if differences(found.threading, home) == differences(threading, home) {
      expect (found.tie_up, found.treadling) == (previous.tie_up, previous.treadling)
    }
  }
}

test "with the chosen threading, no tie-up reties fewer pedals" (
  before: SmallSetup,
  goal: SmallSetup,
) {
  previous = before.build()
  cloth = goal.build().weave()
  found = setup_for(cloth, small_loom, previous)

  // Each different row that no pedal wove before has to have one retied for it.
  woven_before = previous.tie_up.map(ties => found.threading.map(shaft => ties[shaft]))
  new_rows = Set.of(cloth.rows).count(row => not woven_before.has(row))
  expect differences(found.tie_up, previous.tie_up) == new_rows
}

// The pedals to retie and the rows to move for this treadling, if it can weave the cloth.
fn pedal_work(treadling: [Size], threading: [Size], cloth: Cloth, previous: Setup) -> (Int, Int)? {
  var woven = Map<Size, Line>()
  for row, pedal in treadling {
    if woven.get_or_insert(pedal, cloth.rows[row]) != cloth.rows[row] { return none }
  }

  retied = woven.count((pedal, row) => threading.map(shaft => previous.tie_up[pedal][shaft]) != row)
  (retied, differences(treadling, previous.treadling))
}

test "with the chosen threading and as few reties, no treadling moves fewer rows" (
  before: SmallSetup,
  goal: SmallSetup,
) {
  previous = before.build()
  cloth = goal.build().weave()
  found = setup_for(cloth, small_loom, previous)
  least =
    all_sequences(4, 3).filter_map(each => pedal_work(each, found.threading, cloth, previous)).min()
  expect least
    == (
      differences(found.tie_up, previous.tie_up),
      differences(found.treadling, previous.treadling),
    )
}

test "sparing one pedal outweighs moving every row of the longest cloth" {
  before = plain_weave(largest_loom, 2, 1).resized(2, max_length)
  goal = before.with_treadling(List.filled(max_length, 1))
  expect setup_for(goal.weave(), largest_loom, before) == goal
}

// Each column has one thread on the draft's shaft and one on the next, and the first column has a
// third, also on the next. So turning all 64 shafts spares one thread, and loses every tiebreak.
test "sparing one thread outweighs every shaft's tiebreak" {
  var rng = random.new(1)
  straight = List.filled_by(2 * max_parts + 1, thread => Size(thread % max_parts))
  turned = straight.map(shaft => Size((shaft + 1) % max_parts))
  before = largest_setup(edit rng).with_threading(straight)
  on_loom = straight[..max_parts] + turned[max_parts..]
  expect setup_for(before.weave(), largest_loom, before, on_loom).threading == turned
}

// Any other way would have to move most of a shaft's 15 threads, or of a pedal's 15 rows.
test "on the largest loom, a few changes to the setup are found again from its cloth" {
  var rng = random.new(each(1, 2))
  before = largest_setup(edit rng)
  var threading = copy before.threading, treadling = copy before.treadling
  for _ in 0..6 {
    threading[rng.below(max_length)] = rng.below(max_parts)
    treadling[rng.below(max_length)] = rng.below(max_parts)
  }

  goal = before.with_threading(threading).with_treadling(treadling).with_ties(63, [0, 7, 63])
  expect setup_for(goal.weave(), largest_loom, before) == goal
}

test "a cloth moves to a loom that lacks the shafts and pedals it was using" {
  before = twill(roomy).with_threading([3])
  found = setup_for(before.weave(), Loom { shafts: 1, pedals: 2 }, before)
  expect found.weave() == cloth_of(". . # #")
}
