// Why the assignment with the greatest gain is the one that spares the weaver the most work.
//
// A line is a thread's column or a row, and a part is a shaft or a pedal. `wanted` has the pattern
// of each line, and `home` has the part that it's on now.
part of fit

spec fn is_on(wanted: [Size], home: [Size], part: Int, pattern: Int, line: Int) -> Bool {
  wanted.get(line) is some(its_pattern)
    and its_pattern == pattern
    and home.get(line) is some(its_part)
    and its_part == part
}

spec fn could_stay(wanted: [Size], home: [Size], part: Int, pattern: Int) -> Int {
  range_list(0, wanted.size).count(line => is_on(wanted, home, part, pattern, line))
}

spec fn stays_on(assignment: [Size?], wanted: [Size], home: [Size], part: Int, line: Int) -> Bool {
  assignment.get(part) is some(some(pattern)) and is_on(wanted, home, part, pattern, line)
}

spec fn stays(assignment: [Size?], wanted: [Size], home: [Size], line: Int) -> Bool {
  home.get(line) is some(part) and stays_on(assignment, wanted, home, part, line)
}

// How many lines the assignment lets stay on one part.
spec fn kept_on(assignment: [Size?], wanted: [Size], home: [Size], part: Int) -> Int {
  if assignment.get(part) is some(some(pattern)) {
    could_stay(wanted, home, part, pattern)
  } else {
    0
  }
}

// How many lines it lets stay in all.
spec fn kept(assignment: [Size?], wanted: [Size], home: [Size]) -> Int {
  range_list(0, wanted.size).count(line => stays(assignment, wanted, home, line))
}

proof fn kept_adds_up(assignment: [Size?], wanted: [Size], home: [Size], parts: Int) {
  claim range_list(0, parts).sum(part => kept_on(assignment, wanted, home, part))
    == range_list(0, wanted.size)
      .count(line => stays(assignment, wanted, home, line) and home[line] < parts)

  if parts > 0 { kept_adds_up(assignment, wanted, home, parts - 1) }
}

// Whether each line is on a part that the assignment gives its pattern.
spec fn follows(sequence: [Size], assignment: [Size?], wanted: [Size]) -> Bool {
  sequence.size == wanted.size and every line, part in sequence {
    assignment.get(part) is some(some(pattern)) and pattern == wanted[line]
  }
}

// A threading or a treadling moves at least the lines that its assignment can't keep, and just
// those if it leaves the rest at home.
proof fn moves_of(assignment: [Size?], wanted: [Size], home: [Size], sequence: [Size]) {
  require follows(sequence, assignment, wanted)

  spec unkept = max(home.size, wanted.size) - kept(assignment, wanted, home)
  claim moves(home, sequence) >= unkept
  claim if every line, part in sequence {
    if stays(assignment, wanted, home, line) { part == home[line] }
  } {
    moves(home, sequence) == unkept
  }

  spec all = range_list(0, max(home.size, wanted.size))
  prove range_list(wanted.size, all.size).count(line => stays(assignment, wanted, home, line)) == 0
  prove every line in all {
    if not stays(assignment, wanted, home, line) { home.get(line) != sequence.get(line) }
  }
}

spec fn are_patterns_of(lines: [Line], patterns: [Line], wanted: [Size]) -> Bool {
  patterns.all_distinct(line => line)
    and (every line in patterns { lines.has(line) })
    and wanted.size == lines.size
    and every at, pattern in wanted { pattern < patterns.size and patterns[pattern] == lines[at] }
}

// The assignment that some other threading or treadling makes.
spec fn assignment_of(sequence: [Size], wanted: [Size], parts: Int) -> [Size?] {
  range_list(0, parts).map(part => if sequence.find_where(each => each == part) is some(line) {
    wanted.get(line)
  } else {
    none
  })
}

// Any threading or treadling that weaves the lines is one that the solver could have chosen.
proof fn makes_an_assignment(
  lines: [Line],
  patterns: [Line],
  wanted: [Size],
  sequence: [Size],
  parts: Size,
) {
  require are_patterns_of(lines, patterns, wanted)
  require can_share(lines, sequence), every part in sequence { part < parts }

  claim follows(sequence, assignment_of(sequence, wanted, parts), wanted)
  claim is_complete(assignment_of(sequence, wanted, parts), parts, patterns.size)
}

// An assignment's gain is that of the ties and the lines that it keeps, and at most a tiebreak for
// each part.
proof fn gain_adds_up(
  options: [Options],
  assignment: [Size?],
  wanted: [Size],
  home: [Size],
  keeps_ties: fn(Int) -> Bool,
) {
  require assignment.size == options.size
  require every part in 0..options.size {
    0
      <= gain_of(options, assignment, part)
        - (if keeps_ties(part) { ties_weight } else { 0 })
        - staying_weight * kept_on(assignment, wanted, home, part)
      <= tiebreak_weight
  }

  claim 0
    <= total_gain(options, assignment)
      - ties_weight * range_list(0, options.size).count(keeps_ties)
      - staying_weight * kept(assignment, wanted, home)
    <= tiebreak_weight * options.size

  kept_adds_up(assignment, wanted, home, options.size)
  count_same(
    range_list(0, wanted.size),
    line => stays(assignment, wanted, home, line) and home[line] < options.size,
    line => stays(assignment, wanted, home, line),
  )
}

// ## Shafts

proof fn best_shafts_keep_most(
  options: [Options],
  patterns: Int,
  wanted: [Size],
  home: [Size],
  shafts: [Size?],
  rival: [Size?],
) {
  require options.size <= max_parts and is_best(options, patterns, shafts)
  require is_complete(shafts, options.size, patterns) and is_complete(rival, options.size, patterns)
  require every shaft, each in options {
    each.idle <= tiebreak_weight
      and each.weaving.size == patterns
      and every pattern, gain in each.weaving {
        0 <= gain - staying_weight * could_stay(wanted, home, shaft, pattern) <= tiebreak_weight
      }
  }

  claim kept(rival, wanted, home) <= kept(shafts, wanted, home)

  gain_adds_up(options, shafts, wanted, home, _ => false)
  gain_adds_up(options, rival, wanted, home, _ => false)

  // The rival gains no more, and all the tiebreaks together are worth less than one thread.
  prove total_gain(options, rival) <= total_gain(options, shafts)
}

// ## Pedals

// Only a pedal that keeps its ties gains this much.
spec fn keeps_its_ties(options: [Options], assignment: [Size?], pedal: Int) -> Bool {
  gain_of(options, assignment, pedal) >= ties_weight
}

// How many pedals the assignment spares from being retied.
spec fn spared(options: [Options], assignment: [Size?]) -> Int {
  range_list(0, options.size).count(pedal => keeps_its_ties(options, assignment, pedal))
}

proof fn reties_of(options: [Options], assignment: [Size?], before: Setup, after: Setup) {
  require options.size == after.loom.pedals

  claim if every pedal in 0..options.size {
    if keeps_its_ties(options, assignment, pedal) { after.is_tied_as(before, pedal) }
  } {
    reties(before, after) <= options.size - spared(options, assignment)
  }

  claim if every pedal in 0..options.size {
    if after.is_tied_as(before, pedal) { keeps_its_ties(options, assignment, pedal) }
  } {
    reties(before, after) >= options.size - spared(options, assignment)
  }
}

spec fn weighs_pedal(
  options: Options,
  pedal: Int,
  patterns: Int,
  wanted: [Size],
  home: [Size],
) -> Bool {
  0 <= options.idle - ties_weight <= tiebreak_weight
    and options.weaving.size == patterns
    and every pattern, gain in options.weaving {
      for_rows = staying_weight * could_stay(wanted, home, pedal, pattern)
      gain == for_rows or gain == for_rows + ties_weight
    }
}

proof fn best_pedals_spare_most(
  options: [Options],
  patterns: Int,
  wanted: [Size],
  home: [Size],
  pedals: [Size?],
  rival: [Size?],
) {
  require options.size <= max_parts
    and wanted.size <= max_length
    and is_best(options, patterns, pedals)
  require is_complete(pedals, options.size, patterns) and is_complete(rival, options.size, patterns)
  require every pedal, each in options { weighs_pedal(each, pedal, patterns, wanted, home) }

  claim spared(options, rival) <= spared(options, pedals)
  claim if spared(options, rival) == spared(options, pedals) {
    kept(rival, wanted, home) <= kept(pedals, wanted, home)
  }

  gain_adds_up(options, pedals, wanted, home, pedal => keeps_its_ties(options, pedals, pedal))
  gain_adds_up(options, rival, wanted, home, pedal => keeps_its_ties(options, rival, pedal))

  // The rival gains no more, and all the rows and tiebreaks are worth less than one pedal's ties.
  prove total_gain(options, rival) <= total_gain(options, pedals)
}

// Whether threads that share a shaft are always up or down together in the row.
spec fn can_lift(threading: [Size], row: [Bool]) -> Bool {
  row.size == threading.size and every a, shaft in threading {
    every b, other in threading {
      if shaft == other { row[a] == row[b] }
    }
  }
}

// Whether a pedal with these ties weaves the row.
spec fn ties_weave(ties: [Bool], threading: [Size], row: [Bool]) -> Bool {
  opaque
  row.size == threading.size
    and every thread, shaft in threading { shaft < ties.size and ties[shaft] == row[thread] }
}

proof fn weaves_row_by_row(setup: Setup, cloth: Cloth) {
  require cloth.rows.size == setup.treadling.size

  claim setup.weaves(cloth) == every row, pedal in setup.treadling {
    ties_weave(setup.tie_up[pedal], setup.threading, cloth.rows[row])
  }
}

// A setup that follows the best assignment beats any other, since that has an assignment too.
proof fn best_pedals_spare_work(
  options: [Options],
  pedals: [Size?],
  patterns: [Line],
  wanted: [Size],
  tied: [List<Bool>],
  cloth: Cloth,
  previous: Setup,
  setup: Setup,
) {
  require tied.size == setup.loom.pedals and every ties in tied { ties.size == setup.loom.shafts }
  require every pedal, ties in tied {
    every shaft, is_tied in ties { is_tied == previous.has_tie(pedal, shaft) }
  }

  require options.size == setup.loom.pedals and are_patterns_of(cloth.rows, patterns, wanted)
  require is_complete(pedals, options.size, patterns.size)
    and is_best(options, patterns.size, pedals)
  require every pedal, each in options {
    weighs_pedal(each, pedal, patterns.size, wanted, previous.treadling)
  }

  require every pedal, each in options {
    every pattern, row in patterns {
      if ties_weave(tied[pedal], setup.threading, row) { each.weaving[pattern] >= ties_weight }
    }
  }

  require every pedal in 0..options.size {
    if keeps_its_ties(options, pedals, pedal) { setup.tie_up[pedal] == tied[pedal] }
  }

  require follows(setup.treadling, pedals, wanted)
  require every row, pedal in setup.treadling {
    if stays(pedals, wanted, previous.treadling, row) { pedal == previous.treadling[row] }
  }

  claim spares_pedals(setup, cloth, previous)

  spec home = previous.treadling
  reties_of(options, pedals, previous, setup)
  moves_of(pedals, wanted, home, setup.treadling)
  prove every other: Setup {
    if other.loom == setup.loom and other.threading == setup.threading and other.weaves(cloth) {
      reties(previous, setup) < reties(previous, other)
        or (reties(previous, setup) == reties(previous, other)
          and moves(home, setup.treadling) <= moves(home, other.treadling))
    }
  } by {
    spec rival = assignment_of(other.treadling, wanted, options.size)
    makes_an_assignment(cloth.rows, patterns, wanted, other.treadling, options.size)
    best_pedals_spare_most(options, patterns.size, wanted, home, pedals, rival)
    moves_of(rival, wanted, home, other.treadling)
    prove every pedal in 0..options.size {
      if other.is_tied_as(previous, pedal) { keeps_its_ties(options, rival, pedal) }
    } by {
      if other.treadling.find_where(each => each == pedal) is some(row) {
        weaves_row_by_row(other, cloth)
      }
    }

    reties_of(options, rival, previous, other)
  }
}
