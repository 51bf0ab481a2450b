// The edits that weavers make, and what each one means. Draft.apply is proved against these
// definitions, so they say what an edit has to do without sharing the code that does it.
import ./cloth { Direction, Length, Patch }
import ./loom { Loom }
import ./setup { Sequence, Setup }

pub type Edit =
  | threading(Sequence)
  | thread(thread: Size, shaft: Size)
  | treadling(Sequence)
  | press(row: Size, pedal: Size)
  | tie(pedal: Size, shafts: List<Size>)
  | size(threads: Length, rows: Length)
  | mirror(Direction)
  | paint(Patch)
  | loom(Loom)

// Whether `after` has the edit made, and all that the edit isn't about left as it was.
pub spec fn Edit.leads_to(self, before: Setup, after: Setup) -> Bool {
  same_threading = after.threading == before.threading
  same_ties = after.tie_up == before.tie_up
  same_treadling = after.treadling == before.treadling
  after.loom == @loom_after(before) and match self {
    :threading(shafts) => after.threading == shafts and same_ties and same_treadling
    :thread(thread, shaft) => has_one_changed(after.threading, before.threading, thread, shaft)
      and same_ties
      and same_treadling
    :treadling(pedals) => after.treadling == pedals and same_threading and same_ties
    :press(row, pedal) => has_one_changed(after.treadling, before.treadling, row, pedal)
      and same_threading
      and same_ties
    :tie(pedal, shafts) =>
      has_one_retied(after, before, pedal, shafts) and same_threading and same_treadling
    :size(threads, rows) => repeats(after.threading, before.threading, threads)
      and repeats(after.treadling, before.treadling, rows)
      and same_ties
    :mirror(direction) => after.weave().is_mirror_of(before.weave(), direction)
    :paint(patch) => after.weave().is_painting_of(before.weave(), patch)
    :loom(_) => after.weaves(before.weave())
  }
}

pub spec fn Edit.loom_after(self, before: Setup) -> Loom {
  if self is :loom(loom) { loom } else { before.loom }
}

spec fn has_one_changed(after: [Size], before: [Size], changed: Int, part: Int) -> Bool {
  after.size == before.size and every at in 0..after.size {
    after[at] == if at == changed { part } else { before[at] }
  }
}

spec fn has_one_retied(after: Setup, before: Setup, retied: Int, shafts: [Size]) -> Bool {
  after.loom == before.loom and every pedal, ties in after.tie_up {
    every shaft, is_tied in ties {
      is_tied == if pedal == retied { shafts.has(shaft) } else { before.tie_up[pedal][shaft] }
    }
  }
}

spec fn repeats(after: [Size], pattern: [Size], length: Int) -> Bool {
  after.size == length
    and pattern.size > 0
    and every at, part in after { part == pattern[at % pattern.size] }
}
