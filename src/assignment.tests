import random

type SmallGain = Int where 0 <= it <= 9

// A row for each part, with a column for each pattern and a last one for being idle.
type Gains = [[SmallGain; 4]; 4]

fn total(gains: Gains, assignment: [Size?]) -> Int {
  List.filled_by(4, part => gains[part][assignment[part] else 3]).sum()
}

fn covers_every_pattern(assignment: [Size?]) -> Bool {
  assignment.has(some(0)) and assignment.has(some(1)) and assignment.has(some(2))
}

fn options_of(gains: Gains) -> List<Options> {
  gains.map(row => Options { idle: row[3], weaving: [row[0], row[1], row[2]] })
}

fn all_assignments() -> List<Assignment> {
  choices: List<Size?> = [0, 1, 2, none]
  List.filled_by(256, code => List.filled_by(4, part => choices[(code >> (2 * part)) & 3]))
}

test "every pattern gets a part, and no other such assignment gains more" (gains: Gains) {
  found = best(options_of(gains), 3)
  expect covers_every_pattern(found)

  for other in all_assignments() {
    if covers_every_pattern(other) { expect total(gains, other) <= total(gains, found) }
  }
}

test "the solver's check passes all of the best assignments, and no other" (gains: Gains) {
  most = all_assignments().filter(covers_every_pattern).map(each => total(gains, each)).max()
  for each in all_assignments() {
    is_a_best = covers_every_pattern(each) and most == total(gains, each)
    expect passes_check(options_of(gains), 3, each) == is_a_best
  }
}

test "the solver passes its check with the most parts, whether gains are close or far apart" {
  patterns = each(1, 40, 63, 64)
  gains: List<Gain> = each([0, 1], [0, max_gain], [0, 1, 2, max_gain - 1, max_gain])
  var rng = random.new(each(1, 2, 3))
  parts = List.filled_by(max_parts, _ => Options {
    idle: gains[rng.below(gains.size)],
    weaving: List.filled_by(patterns, _ => gains[rng.below(gains.size)]),
  })

  expect passes_check(parts, patterns, solve(parts, patterns))
}

// Each part would rather have the next one's pattern, so a bonus rises by one step in each round.
test "the solver's check waits for the longest chain of bonuses to settle" {
  parts = List.filled_by(max_parts, part => Options {
    idle: 0,
    weaving: List.filled_by(max_parts, pattern => match pattern - part {
      0 => 100
      1 => 101
      else => 0
    }),
  })

  found = best(parts, max_parts)
  expect found == List.filled_by(max_parts, part => some(Size(part)))
  expect least_bonuses(parts, max_parts, found)?.first() == max_parts - 1
}

expect part_for([0, 1, 1, 1], 1, [0, none, 9, 3, 2]) == 3
expect part_for([0, none, 1, 1], 1, [1]) == 2
expect best(List.filled(4, Options { idle: 0, weaving: [0] }), 1) == [some(0), none, none, none]
