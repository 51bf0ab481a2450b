// Works back from a cloth to a setup that weaves it.
//
// Threads can share a shaft only if their columns are the same, and rows can share a pedal only if
// they're the same. That settles how many shafts and pedals a cloth needs. What's left to choose
// is which of them weaves what, and that's chosen to spare the weaver work.
import ./assignment { Gain, Options, gain_of, is_best, is_complete, part_for, total_gain }
import ./cloth { Cloth, Line, max_length }
import ./loom { Loom, LoomTooSmall, max_parts }
import ./setup { Setup, moves, reties }

part proofs/fit

// ## What a cloth needs

fn distinct(lines: [Line]) -> List<Line> {
  claim result.all_distinct(line => line)
  claim every line in lines { result.has(line) }
  claim every line in result { lines.has(line) }

  Set.of(lines).keys()
}

pub fn shafts_needed(cloth: Cloth) -> Size { distinct(cloth.columns()).size }

pub fn pedals_needed(cloth: Cloth) -> Size { distinct(cloth.rows).size }

pub spec fn is_large_enough(loom: Loom, cloth: Cloth) -> Bool {
  shafts_needed(cloth) <= loom.shafts and pedals_needed(cloth) <= loom.pedals
}

// No setup at all weaves the cloth with fewer shafts or pedals than it's said to need.
pub proof fn no_smaller_loom_will_do(setup: Setup, cloth: Cloth) {
  require setup.weaves(cloth)

  claim shafts_needed(cloth) <= setup.loom.shafts
  claim pedals_needed(cloth) <= setup.loom.pedals

  a_part_for_each_pattern(
    distinct(cloth.columns()),
    cloth.columns(),
    setup.threading,
    setup.loom.shafts,
  )
  a_part_for_each_pattern(distinct(cloth.rows), cloth.rows, setup.treadling, setup.loom.pedals)
}

// Whether lines that share a shaft or a pedal are always the same.
spec fn can_share(lines: [Line], parts: [Size]) -> Bool {
  lines.size == parts.size and every a in 0..lines.size {
    every b in 0..lines.size {
      if parts[a] == parts[b] { lines[a] == lines[b] }
    }
  }
}

proof fn a_part_for_each_pattern(patterns: [Line], lines: [Line], parts: [Size], count: Size) {
  require patterns.all_distinct(line => line), every line in patterns { lines.has(line) }
  require can_share(lines, parts), every part in parts { part < count }

  claim patterns.size <= count

  pigeonhole_in_range(patterns, line => parts.get(lines.find(line) else 0) else 0, 0, count)
}

// ## Finding a setup

// Whether no setup of the same loom weaves the cloth with less rethreading.
pub spec fn moves_fewest_threads(setup: Setup, cloth: Cloth, home: [Size]) -> Bool {
  every other: Setup {
    if other.loom == setup.loom and other.weaves(cloth) {
      moves(home, setup.threading) <= moves(home, other.threading)
    }
  }
}

// Whether no setup with the same threading weaves the cloth with fewer pedals retied, or with as
// few and fewer rows moved.
pub spec fn spares_pedals(setup: Setup, cloth: Cloth, previous: Setup) -> Bool {
  every other: Setup {
    if other.loom == setup.loom and other.threading == setup.threading and other.weaves(cloth) {
      reties(previous, setup) < reties(previous, other)
        or (reties(previous, setup) == reties(previous, other)
          and moves(previous.treadling, setup.treadling)
            <= moves(previous.treadling, other.treadling))
    }
  }
}

// Returns a setup of the loom that weaves the cloth, and is as close to `previous` as it can be.
// If the real loom holds another threading, `on_loom`, then staying close to that comes first.
pub fn setup_for(cloth: Cloth, loom: Loom, previous: Setup, on_loom: [Size]? = none) -> Setup {
  claim succeeds == is_large_enough(loom, cloth)
  claim if succeeds { result.weaves(cloth) and result.loom == loom }
  claim if fails LoomTooSmall(needed) {
    needed.is_shortage(loom, shafts_needed(cloth), pedals_needed(cloth))
  }

  claim if succeeds {
    moves_fewest_threads(result, cloth, on_loom else previous.threading)
  }

  loom.check_has(shafts: shafts_needed(cloth), pedals: pedals_needed(cloth))
  threading = choose_threading(cloth.columns(), loom, previous, on_loom else previous.threading)
  prove every other: Setup {
    if other.weaves(cloth) { can_share(cloth.columns(), other.threading) }
  }

  tie_and_treadle(cloth, loom, threading, previous)
}

// Each weight is more than all the lesser gains of an assignment can add up to.
const tiebreak_weight = 2
const staying_weight = tiebreak_weight * (max_parts + 1)
const ties_weight = staying_weight * (max_length + 1)

fn gain_if(holds: Bool, weight: Int) -> Int {
  if holds { weight } else { 0 }
}

// Moves as few threads as it can from their `home` shafts. After that, shafts go on weaving the
// columns that they wove, and a shaft that would need new ties stays empty if it can.
fn choose_threading(columns: [Line], loom: Loom, previous: Setup, home: [Size]) -> List<Size> {
  proved require columns.size <= max_length and distinct(columns).size <= loom.shafts

  claim can_share(columns, result)
  claim every shaft in result { shaft < loom.shafts }
  claim every other: List<Size> {
    if can_share(columns, other) and every shaft in other { shaft < loom.shafts } {
      moves(home, result) <= moves(home, other)
    }
  }

  patterns = distinct(columns)
  wanted = positions(columns, patterns)
  tied = previous.tie_up_on(Loom { ..previous.loom, shafts: loom.shafts })
  options = List.filled_by(loom.shafts, shaft => {
    woven = previous.treadling.map(pedal => tied[pedal][shaft])
    weaving = List.filled_by(patterns.size, pattern => {
      threads = staying(wanted, home, shaft, pattern)
      Gain(threads * staying_weight + gain_if(woven == patterns[pattern], tiebreak_weight))
    })

    Options { idle: tiebreak_weight / 2, weaving }
  })

  shafts = assignment.best(options, patterns.size)
  threading = List.filled_by(wanted.size, thread => {
    preferred = [home.get(thread), previous.threading.get(thread)]
    part_for(shafts, wanted[thread], preferred)
  })

  prove every other: List<Size> {
    if can_share(columns, other) and every shaft in other { shaft < loom.shafts } {
      moves(home, threading) <= moves(home, other)
    }
  } by {
    spec rival = assignment_of(other, wanted, loom.shafts)
    makes_an_assignment(columns, patterns, wanted, other, loom.shafts)
    best_shafts_keep_most(options, patterns.size, wanted, home, shafts, rival)
    moves_of(shafts, wanted, home, threading)
    moves_of(rival, wanted, home, other)
  }

  threading
}

// Retying a pedal means crawling under the loom, so as few as possible are retied. After that, rows
// stay on their pedals, and last, a free pedal is taken before one that someone has tied.
fn tie_and_treadle(cloth: Cloth, loom: Loom, take threading: List<Size>, previous: Setup) -> Setup {
  proved require pedals_needed(cloth) <= loom.pedals
  proved require can_share(cloth.columns(), threading)
  proved require every shaft in threading { shaft < loom.shafts }

  claim result.weaves(cloth) and result.loom == loom and result.threading == old threading
  claim spares_pedals(result, cloth, previous)

  patterns = distinct(cloth.rows)
  wanted = positions(cloth.rows, patterns)
  tied = previous.tie_up_on(loom)
  ties_for = ties_for_each_pattern(tied, loom.shafts, threading, patterns)
  options = List.filled_by(loom.pedals, pedal => {
    pedal_options(pedal, tied[pedal], ties_for[pedal], wanted, previous.treadling)
  })

  pedals = assignment.best(options, patterns.size)
  tie_up = List.filled_by(loom.pedals, pedal => match pedals[pedal] {
    some(pattern) => ties_for[pedal][pattern]
    none => tied[pedal]
  })

  treadling =
    List.filled_by(wanted.size, row => part_for(pedals, wanted[row], [previous.treadling.get(row)]))
  setup = Setup(loom, threading, tie_up, treadling)

  prove setup.weaves(cloth) by { weaves_row_by_row(setup, cloth) }

  proof best_pedals_spare_work(options, pedals, patterns, wanted, tied, cloth, previous, setup)
  setup
}

// `ties_for` has the ties that the pedal would need for each pattern.
fn pedal_options(
  pedal: Size,
  ties: [Bool],
  ties_for: [List<Bool>],
  wanted: [Size],
  home: [Size],
) -> Options {
  proved require wanted.size <= max_length

  claim result.weaving.size == ties_for.size
  claim weighs_pedal(result, pedal, ties_for.size, wanted, home)
  claim every pattern, gain in result.weaving {
    (gain >= ties_weight) == (ties_for[pattern] == ties)
  }

  weaving = List.filled_by(ties_for.size, pattern => {
    rows = staying(wanted, home, pedal, pattern)
    Gain(gain_if(ties_for[pattern] == ties, ties_weight) + rows * staying_weight)
  })

  Options { idle: ties_weight + gain_if(ties.has(true), tiebreak_weight), weaving }
}

// For each pedal, how to tie it so that it weaves each pattern.
fn ties_for_each_pattern(
  tied: [List<Bool>],
  shafts: Size,
  threading: [Size],
  patterns: [Line],
) -> List<List<List<Bool>>> {
  proved require every ties in tied { ties.size == shafts }
  proved require every shaft in threading { shaft < shafts }
  proved require every row in patterns { row.size == threading.size and can_lift(threading, row) }

  claim result.size == tied.size and every ties_for in result { ties_for.size == patterns.size }
  claim every pedal, ties_for in result {
    every pattern, ties in ties_for {
      ties.size == shafts
        and ties_weave(ties, threading, patterns[pattern])
        and (ties == tied[pedal]) == ties_weave(tied[pedal], threading, patterns[pattern])
    }
  }

  samples = List.filled_by(shafts, shaft => threading.find(shaft))
  tied.map(ties => patterns.map(row => retied(ties, samples, row)))
}

// Ties a pedal so that it weaves the row. `samples` has a thread from each shaft that carries any,
// and the ties to the other shafts are left alone.
fn retied(ties: [Bool], samples: [Int?], row: [Bool]) -> List<Bool> {
  proved require samples.size == ties.size
  proved require every sample in samples {
    if sample is some(thread) { 0 <= thread < row.size }
  }

  List.filled_by(ties.size, shaft => if samples[shaft] is some(thread) {
    row[thread]
  } else {
    ties[shaft]
  })
}

// Which of the patterns each line is.
fn positions(lines: [Line], patterns: [Line]) -> List<Size> {
  claim result.size == lines.size
  claim every at, pattern in result { pattern < patterns.size and patterns[pattern] == lines[at] }

  lines.map(line => patterns.find(line) else panic("every line is one of the patterns"))
}

// How many of a part's threads or rows could stay on it, if it wove the pattern.
fn staying(wanted: [Size], previous: [Size], part: Size, pattern: Size) -> Int {
  claim 0 <= result <= wanted.size
  claim result == could_stay(wanted, previous, part, pattern)

  var count = 0
  for at, each in wanted {
    if each == pattern and previous.get(at) == some(part) { count += 1 }
  }

  count
}
