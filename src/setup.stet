// How a loom is set up. Threads, rows, shafts and pedals are numbered from 0 everywhere but in the
// text that weavers read and type.
import server/store
import ./cloth { Cloth, Length, Line, max_length }
import ./loom { Loom }

pub type Setup {
  pub readonly loom: Loom,
  pub readonly threading: List<Size>,     // the shaft that each thread passes through
  pub readonly tie_up: List<List<Bool>>,  // for each pedal, whether it lifts each shaft
  pub readonly treadling: List<Size>,     // the pedal that is pressed for each row
}
  claim 1 <= @threading.size <= max_length and 1 <= @treadling.size <= max_length

  // A setup never uses a shaft or a pedal that its loom lacks.
  claim every shaft in @threading { shaft < @loom.shafts }
  claim every pedal in @treadling { pedal < @loom.pedals }
  claim @tie_up.size == @loom.pedals
  claim every ties in @tie_up { ties.size == @loom.shafts }

pub Setup is store.Row

// Over one and under one, on the first two shafts and pedals.
pub fn plain_weave(loom: Loom, threads: Length, rows: Length) -> Setup {
  loom.check_has(shafts: 2, pedals: 2)
  Setup {
    loom,
    threading: alternating(threads),
    tie_up: List.filled_by(
      loom.pedals,
      pedal => List.filled_by(loom.shafts, shaft => shaft == pedal and pedal < 2),
    ),
    treadling: alternating(rows),
  }
}

fn alternating(length: Length) -> List<Size> { List.filled_by(length, at => Size(at % 2)) }

// The warp lies on top where the row's pedal lifts the thread's shaft.
pub spec fn Setup.lifts(self, row: Int, thread: Int) -> Bool {
  @tie_up[@treadling[row]][@threading[thread]]
}

pub spec fn Setup.weaves(self, cloth: Cloth) -> Bool {
  cloth.width == @threading.size
    and cloth.rows.size == @treadling.size
    and every row in 0..cloth.rows.size {
      every thread in 0..cloth.width { cloth.rows[row][thread] == @lifts(row, thread) }
    }
}

pub fn Setup.weave(self) -> Cloth {
  claim @weaves(result)

  Cloth(@threading.size, @treadling.map(pedal => weave_row(@threading, @tie_up[pedal])))
}

fn weave_row(threading: [Size], ties: [Bool]) -> Line { threading.map(shaft => ties[shaft]) }
