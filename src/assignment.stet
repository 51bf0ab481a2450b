// Shares out a loom's parts among a cloth's patterns: its shafts among the different columns, or
// its pedals among the different rows.
import graph
import ./loom { PartCount }

// The pattern that each part weaves, or none if the part is idle.
pub type Assignment = List<Size?>

// The limit keeps a scaled loss within the 32 bits that the solver takes.
pub type Gain = Int where 0 <= it <= 2_000_000

// Returns the assignment with the greatest total gain, of those that give every pattern a part.
// A pattern may get several. Where parts would do equally well, the first ones are used.
//
// Each part would like the choice that gains it the most. So this finds the cheapest way to talk
// one part into each pattern, and lets the rest have what they like.
pub fn best(parts: PartCount, patterns: Size, gain: fn(Size, Size?) -> Gain) -> Assignment {
  require patterns <= parts

  claim result.size == parts
  claim every choice in result {
    if choice is some(pattern) { pattern < patterns }
  }

  scale = parts * (parts + 1) / 2  // more than the sum of the part numbers, which only break ties
  var assignment = Assignment(), losses = List<u32>()
  for part in 0..parts {
    gains = List.filled_by(patterns, pattern => gain(part, pattern))
    var favorite: Size? = none, most = gain(part, none)
    for pattern, amount in gains {
      if amount > most {
        favorite = pattern
        most = amount
      }
    }

    assignment.push(favorite)
    for amount in gains { losses.push(u32((most - amount) * scale + part)) }
  }

  for part, matched in graph.min_cost_assignment(parts, patterns, losses) {
    pattern = matched else continue
    if pattern >= patterns { panic("a part is matched with one of the patterns") }
    assignment[part] = pattern
  }

  assignment
}

// Returns a part that weaves the pattern: the first of the preferred ones that does, or else any.
pub fn part_for(assignment: [Size?], pattern: Size, preferred: [Size?]) -> Size {
  claim result < assignment.size and assignment[result] == some(pattern)

  for choice in preferred {
    part = choice else continue
    if part < assignment.size and assignment[part] == some(pattern) { return part }
  }

  assignment.find(some(pattern)) else panic("every pattern has a part")
}
