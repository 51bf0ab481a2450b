// Shares out a loom's parts among a cloth's patterns: its shafts among the different columns, or
// its pedals among the different rows.
import graph
import ./loom { max_parts }

// The pattern that each part weaves, or none if the part is idle.
pub type Assignment = List<Size?>

// This is more than the sum of the part numbers, so that those only break ties.
const loss_scale = max_parts * (max_parts + 1) / 2

// The limit keeps a scaled loss within the 32 bits that the solver takes.
pub type Gain = Int where 0 <= it <= 2_000_000

// What one part gains by being idle, and by weaving each pattern.
pub data Options { idle: Gain, weaving: List<Gain> }

// Returns the assignment with the greatest total gain, of those that give every pattern a part.
// A pattern may get several. Where parts would do equally well, the first ones are used.
//
// Each part would like the choice that gains it the most. So this finds the cheapest way to talk
// one part into each pattern, and lets the rest have what they like.
pub fn best(parts: [Options], patterns: Size) -> Assignment {
  require patterns <= parts.size <= max_parts
  require every options in parts { options.weaving.size == patterns }

  claim result.size == parts.size
  claim every choice in result {
    if choice is some(pattern) { pattern < patterns }
  }

  var assignment = Assignment(), losses = List<u32>()
  for part, options in parts {
    most = max(options.idle, options.weaving.max() else options.idle)
    favorite = if most > options.idle { options.weaving.find(most) } else { none }
    assignment.push(favorite.map(pattern => Size(pattern)))
    losses.append(options.weaving.map(gain => u32((most - gain) * loss_scale + part)))
  }

  for part, matched in graph.min_cost_assignment(parts.size, patterns, losses) {
    pattern = matched else continue
    if pattern >= patterns { panic("a part is matched with one of the patterns") }
    assignment[part] = pattern
  }

  assignment
}

// Returns a part that weaves the pattern: the first of the preferred ones that does, or else any.
pub fn part_for(assignment: [Size?], pattern: Size, preferred: [Size?]) -> Size {
  claim result < assignment.size and assignment[result] == some(pattern)

  for choice in preferred {
    part = choice else continue
    if part < assignment.size and assignment[part] == some(pattern) { return part }
  }

  assignment.find(some(pattern)) else panic("every pattern has a part")
}
