// How a loom is set up. Threads, rows, shafts and pedals are numbered from 0 everywhere but in the
// text that weavers read and type.
import server/store
import ./cloth { Cloth, Direction, Length, Line, max_length }
import ./loom { Loom, LoomTooSmall }
import ./repeat { carry_on, tile }

// A threading or a treadling, which may name more shafts or pedals than the loom has.
pub type Sequence = List<Size> where 1 <= it.size <= max_length

// How many threads or rows have to be moved, added or taken out, to get from one to the other.
pub spec fn moves(from: [Size], to: [Size]) -> Int {
  range_list(0, max(from.size, to.size)).count(at => from.get(at) != to.get(at))
}

pub type Setup {
  pub readonly loom: Loom,
  pub readonly threading: List<Size>,     // the shaft that each thread passes through
  pub readonly tie_up: List<List<Bool>>,  // for each pedal, whether it lifts each shaft
  pub readonly treadling: List<Size>,     // the pedal that is pressed for each row
}
  claim 1 <= @threading.size <= max_length and 1 <= @treadling.size <= max_length

  // A setup never uses a shaft or a pedal that its loom lacks.
  claim every shaft in @threading { shaft < @loom.shafts }
  claim every pedal in @treadling { pedal < @loom.pedals }
  claim @tie_up.size == @loom.pedals
  claim every ties in @tie_up { ties.size == @loom.shafts }

pub Setup is store.Row

pub fn Setup.new(
  loom: Loom,
  take threading: Sequence,
  take tie_up: List<List<Bool>>,
  take treadling: Sequence,
) -> Setup {
  proved require every shaft in threading { shaft < loom.shafts }
  proved require every pedal in treadling { pedal < loom.pedals }
  proved require tie_up.size == loom.pedals and every ties in tie_up { ties.size == loom.shafts }

  Setup { loom, threading, tie_up, treadling }
}

// The same ties on another loom, as far as it has the shafts and pedals for them.
pub fn Setup.tie_up_on(self, loom: Loom) -> List<List<Bool>> {
  claim result.size == loom.pedals and every ties in result { ties.size == loom.shafts }
  claim every pedal, ties in result {
    every shaft, is_tied in ties { is_tied == @has_tie(pedal, shaft) }
  }

  List.filled_by(loom.pedals, pedal => List.filled_by(loom.shafts, shaft => {
    pedal < @loom.pedals and shaft < @loom.shafts and @tie_up[pedal][shaft]
  }))
}

pub spec fn Setup.has_tie(self, pedal: Int, shaft: Int) -> Bool {
  @tie_up.get(pedal)?.get(shaft) else false
}

// Whether the pedal lifts the same shafts as it did, of those that this loom has.
pub spec fn Setup.is_tied_as(self, before: Setup, pedal: Int) -> Bool {
  0 <= pedal < @loom.pedals
    and every shaft, is_tied in @tie_up[pedal] { is_tied == before.has_tie(pedal, shaft) }
}

// How many pedals have to be retied.
pub spec fn reties(before: Setup, after: Setup) -> Int {
  range_list(0, after.loom.pedals).count(pedal => not after.is_tied_as(before, pedal))
}

// Over one and under one, on the first two shafts and pedals.
pub fn plain_weave(loom: Loom, threads: Length, rows: Length) -> Setup {
  loom.check_has(shafts: 2, pedals: 2)
  Setup {
    loom,
    threading: tile([0, 1], threads),
    tie_up: List.filled_by(
      loom.pedals,
      pedal => List.filled_by(loom.shafts, shaft => shaft == pedal and pedal < 2),
    ),
    treadling: tile([0, 1], rows),
  }
}

// ## Weaving

// The warp lies on top where the row's pedal lifts the thread's shaft.
pub spec fn Setup.lifts(self, row: Int, thread: Int) -> Bool {
  @tie_up[@treadling[row]][@threading[thread]]
}

pub spec fn Setup.weaves(self, cloth: Cloth) -> Bool {
  cloth.width == @threading.size
    and cloth.rows.size == @treadling.size
    and every row in 0..cloth.rows.size {
      every thread in 0..cloth.width { cloth.rows[row][thread] == @lifts(row, thread) }
    }
}

pub fn Setup.weave(self) -> Cloth {
  claim @weaves(result)

  Cloth(@threading.size, @treadling.map(pedal => weave_row(@threading, @tie_up[pedal])))
}

fn weave_row(threading: [Size], ties: [Bool]) -> Line {
  proved require every shaft in threading { shaft < ties.size }

  threading.map(shaft => ties[shaft])
}

// ## Mirroring

pub spec fn Setup.is_mirror_of(self, other: Setup, direction: Direction) -> Bool {
  @loom == other.loom and @tie_up == other.tie_up and match direction {
    :threads => @threading == other.threading.reversed() and @treadling == other.treadling
    :rows => @threading == other.threading and @treadling == other.treadling.reversed()
  }
}

pub fn Setup.mirrored(self, direction: Direction) -> Setup {
  claim result.is_mirror_of(self, direction)

  // The mirrored setup weaves exactly the mirrored cloth.
  claim result.weave().is_mirror_of(@weave(), direction)

  match direction {
    :threads => Setup { ..self, threading: @threading.reversed() }
    :rows => Setup { ..self, treadling: @treadling.reversed() }
  }
}

// ## Edits

pub fn Setup.with_threading(self, take threading: Sequence) -> Setup {
  claim succeeds == every shaft in threading { shaft < @loom.shafts }
  claim if succeeds { result == Setup { ..self, threading } }
  claim if fails LoomTooSmall(needed) { needed.shafts == parts_needed(threading) }

  @loom.check_has(shafts: parts_needed(threading))
  Setup { ..self, threading }
}

pub fn Setup.with_treadling(self, take treadling: Sequence) -> Setup {
  claim succeeds == every pedal in treadling { pedal < @loom.pedals }
  claim if succeeds { result == Setup { ..self, treadling } }
  claim if fails LoomTooSmall(needed) { needed.pedals == parts_needed(treadling) }

  @loom.check_has(pedals: parts_needed(treadling))
  Setup { ..self, treadling }
}

// Ties a pedal to these shafts, and to no others.
pub fn Setup.with_ties(self, pedal: Size, shafts: [Size]) -> Setup {
  claim succeeds == (pedal < @loom.pedals and every shaft in shafts { shaft < @loom.shafts })
  claim if fails LoomTooSmall(needed) { needed.is_shortage(@loom, parts_needed(shafts), pedal + 1) }

  @loom.check_has(shafts: parts_needed(shafts), pedals: pedal + 1)
  var tie_up = @tie_up
  tie_up[pedal] = List.filled_by(@loom.shafts, shaft => shafts.has(shaft))
  Setup { ..self, tie_up }
}

// Continues the pattern to fill a larger cloth, or cuts it down to a smaller one.
pub fn Setup.resized(self, threads: Length, rows: Length) -> Setup {
  Setup { ..self, threading: carry_on(@threading, threads), treadling: carry_on(@treadling, rows) }
}

// The fewest shafts or pedals that a loom can have, if it's to have all of these.
fn parts_needed(parts: [Size]) -> Int {
  claim every part in parts { part < result }
  claim result == 0 or any part in parts { part == result - 1 }

  highest = parts.max() else return 0
  highest + 1
}
