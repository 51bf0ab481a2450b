// Shares out a loom's parts among a cloth's patterns: its shafts among the different columns, or
// its pedals among the different rows.
import graph
import ./loom { max_parts }

part proofs/assignment

// The pattern that each part weaves, or none if the part is idle.
pub type Assignment = List<Size?>

// This is more than the sum of the part numbers, so that those only break ties.
const loss_scale = max_parts * (max_parts + 1) / 2

const max_gain = 2_000_000  // This keeps a scaled loss within the 32 bits that the solver takes.

pub type Gain = Int where 0 <= it <= max_gain

// What one part gains by being idle, and by weaving each pattern.
pub data Options { idle: Gain, weaving: List<Gain> }

// Whether each part weaves one of the patterns or is idle, and every pattern has a part.
pub spec fn is_complete(assignment: [Size?], parts: Int, patterns: Int) -> Bool {
  is_choice_for_each(assignment, parts, patterns) and every pattern in 0..patterns {
    any choice in assignment { choice is some(woven) and woven == pattern }
  }
}

spec fn is_choice_for_each(assignment: [Size?], parts: Int, patterns: Int) -> Bool {
  assignment.size == parts and every choice in assignment {
    if choice is some(pattern) { pattern < patterns }
  }
}

pub spec fn total_gain(parts: [Options], assignment: [Size?]) -> Int {
  range_list(0, parts.size).sum(part => gain_of(parts, assignment, part))
}

pub spec fn gain_of(parts: [Options], assignment: [Size?], part: Int) -> Int {
  options = parts.get(part) else return 0
  if assignment.get(part) is some(some(pattern)) {
    options.weaving.get(pattern) else 0
  } else {
    options.idle
  }
}

pub spec fn is_best(parts: [Options], patterns: Int, assignment: [Size?]) -> Bool {
  opaque
  every other: Assignment {
    if is_complete(other, parts.size, patterns) {
      total_gain(parts, other) <= total_gain(parts, assignment)
    }
  }
}

// Returns the assignment with the greatest total gain, of those that give every pattern a part.
// A pattern may get several. Where parts would do equally well, the first ones are used.
pub fn best(parts: [Options], patterns: Size) -> Assignment {
  require patterns <= parts.size <= max_parts
  require every options in parts { options.weaving.size == patterns }

  claim is_complete(result, parts.size, patterns)
  claim is_best(parts, patterns, result)

  assignment = solve(parts, patterns)
  if not passes_check(parts, patterns, assignment) { panic("the solver finds the best assignment") }
  assignment
}

// Each part would like the choice that gains it the most. So this finds the cheapest way to talk
// one part into each pattern, and lets the rest have what they like.
fn solve(parts: [Options], patterns: Size) -> Assignment {
  require patterns <= parts.size <= max_parts
  require every options in parts { options.weaving.size == patterns }

  claim is_choice_for_each(result, parts.size, patterns)

  var assignment = Assignment(), losses = List<u32>()
  for part, options in parts {
    most = max(options.idle, options.weaving.max() else options.idle)
    favorite = if most > options.idle { options.weaving.find(most) } else { none }
    assignment.push(favorite.map(pattern => Size(pattern)))
    losses.append(options.weaving.map(gain => u32((most - gain) * loss_scale + part)))
  }

  for part, matched in graph.min_cost_assignment(parts.size, patterns, losses) {
    pattern = matched else continue
    if pattern >= patterns { panic("a part is matched with one of the patterns") }
    assignment[part] = pattern
  }

  assignment
}

// Returns a part that weaves the pattern: the first of the preferred ones that does, or else any.
pub fn part_for(assignment: [Size?], pattern: Size, preferred: [Size?]) -> Size {
  claim result < assignment.size and assignment[result] == some(pattern)
  claim if preferred.first() is some(some(part))
      and assignment.get(part) is some(some(woven))
      and woven == pattern {
    result == part
  }

  for choice in preferred {
    part = choice else continue
    if part < assignment.size and assignment[part] == some(pattern) { return part }
  }

  assignment.find(some(pattern)) else panic("every pattern has a part")
}

// ## Checking the solver
//
// Offer a bonus for weaving each pattern. An assignment is the best if no part would then rather
// switch, and no bonus is paid twice. Any other has to pay each bonus at least once, so it can't
// leave more of a gain.

type Bonus = Int where 0 <= it <= max_parts * max_gain

fn passes_check(parts: [Options], patterns: Size, assignment: [Size?]) -> Bool {
  proved require parts.size <= max_parts and is_choice_for_each(assignment, parts.size, patterns)
  proved require every options in parts { options.weaving.size == patterns }

  claim if result {
    is_complete(assignment, parts.size, patterns) and is_best(parts, patterns, assignment)
  }

  bonuses = least_bonuses(parts, patterns, assignment) else return false
  for pattern, bonus in bonuses {
    weavers = assignment.count(choice => choice == some(pattern))
    if weavers == 0 or (weavers > 1 and bonus > 0) { return false }
  }

  for part, options in parts {
    if options.best_pay(bonuses) > options.pay(assignment[part], bonuses) { return false }
  }

  proof bonuses_show_best(parts, assignment, bonuses)
  true
}

// Raises each pattern's bonus until its parts are content. If that never settles, some parts would
// gain by trading patterns.
fn least_bonuses(parts: [Options], patterns: Size, assignment: [Size?]) -> List<Bonus>? {
  proved require is_choice_for_each(assignment, parts.size, patterns)
  proved require every options in parts { options.weaving.size == patterns }

  claim if result is some(bonuses) { bonuses.size == patterns }

  var bonuses = List.filled(patterns, Bonus(0))
  for _ in 0..=patterns {
    var is_settled = true
    for part, options in parts {
      pattern = assignment[part] else continue
      needed = options.best_pay(bonuses) - options.weaving[pattern]
      if needed > bonuses[pattern] {
        bonuses[pattern] = try Bonus.of(needed)
        is_settled = false
      }
    }

    if is_settled { return bonuses }
  }

  none
}

fn Options.pay(self, choice: Size?, bonuses: [Bonus]) -> Int {
  proved require @weaving.size == bonuses.size
  proved require if choice is some(pattern) { pattern < bonuses.size }

  if choice is some(pattern) { @weaving[pattern] + bonuses[pattern] } else { @idle }
}

fn Options.best_pay(self, bonuses: [Bonus]) -> Int {
  proved require @weaving.size == bonuses.size

  claim result >= @idle and every pattern, gain in @weaving { result >= gain + bonuses[pattern] }

  var most = Int(@idle)
  for pattern, gain in @weaving { most = max(most, gain + bonuses[pattern]) }
  most
}
