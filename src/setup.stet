// How a loom is set up. Threads, rows, shafts and pedals are numbered from 0 everywhere but in the
// text that weavers read and type.
import server/store
import ./loom { Loom }

pub const max_length = 1_000

// A number of threads or rows.
pub type Length = Int where 1 <= it <= max_length

pub type Setup {
  pub readonly loom: Loom,
  pub readonly threading: List<Size>,     // the shaft that each thread passes through
  pub readonly tie_up: List<List<Bool>>,  // for each pedal, whether it lifts each shaft
  pub readonly treadling: List<Size>,     // the pedal that is pressed for each row
}
  claim 1 <= @threading.size <= max_length and 1 <= @treadling.size <= max_length

  // A setup never uses a shaft or a pedal that its loom lacks.
  claim every shaft in @threading { shaft < @loom.shafts }
  claim every pedal in @treadling { pedal < @loom.pedals }
  claim @tie_up.size == @loom.pedals
  claim every ties in @tie_up { ties.size == @loom.shafts }

pub Setup is store.Row

// Over one and under one, on the first two shafts and pedals.
pub fn plain_weave(loom: Loom, threads: Length, rows: Length) -> Setup {
  loom.check_has(shafts: 2, pedals: 2)
  Setup {
    loom,
    threading: alternating(threads),
    tie_up: List.filled_by(
      loom.pedals,
      pedal => List.filled_by(loom.shafts, shaft => shaft == pedal and pedal < 2),
    ),
    treadling: alternating(rows),
  }
}

fn alternating(length: Length) -> List<Size> { List.filled_by(length, at => Size(at % 2)) }
