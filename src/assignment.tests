type SmallGain = Int where 0 <= it <= 9

// A row for each part, with a column for each pattern and a last one for being idle.
type Gains = [[SmallGain; 4]; 4]

fn total(gains: Gains, assignment: [Size?]) -> Int {
  List.filled_by(4, part => gains[part][assignment[part] else 3]).sum()
}

fn covers_every_pattern(assignment: [Size?]) -> Bool {
  assignment.has(some(0)) and assignment.has(some(1)) and assignment.has(some(2))
}

test "every pattern gets a part, and no other such assignment gains more" (gains: Gains) {
  found = best(gains.map(row => Options { idle: row[3], weaving: [row[0], row[1], row[2]] }), 3)
  expect covers_every_pattern(found)

  choices: List<Size?> = [0, 1, 2, none]
  for code in 0..256 {
    other = List.filled_by(4, part => choices[(code >> (2 * part)) & 3])
    if covers_every_pattern(other) { expect total(gains, other) <= total(gains, found) }
  }
}

expect part_for([0, 1, 1, 1], 1, [0, none, 9, 3, 2]) == 3
expect part_for([0, none, 1, 1], 1, [1]) == 2
expect best(List.filled(4, Options { idle: 0, weaving: [0] }), 1) == [some(0), none, none, none]
