// The edits that weavers make, and what each one means. Draft.apply is proved against these
// definitions, so they say what an edit has to do without sharing the code that does it.
import ./cloth { Cloth, Direction, Length, OutsideCloth }
import ./colors { Color, ColorOrder, Colors, Dye }
import ./draft { Draft }
import ./fit
import ./loom { Loom }
import ./patch { NoSuchYarn, Patch }
import ./repeat_spec { is_continuation_of, is_tiled_with }
import ./setup { Sequence, Setup, moves }

pub type Edit =
  | threading(Sequence)
  | thread(thread: Size, shaft: Size)
  | treadling(Sequence)
  | press(row: Size, pedal: Size)
  | tie(pedal: Size, shafts: List<Size>)
  | size(threads: Length, rows: Length)
  | mirror(Direction)
  | paint(Patch)
  | loom(Loom)
  | stripe(Direction, ColorOrder)
  | dye(Direction, Dye)
  | undo

// Whether `after` has the edit made, and all that the edit isn't about left as it was.
pub spec fn Edit.leads_to(self, draft: Draft, after: Setup) -> Bool {
  before = draft.setup
  same_threading = after.threading == before.threading
  same_ties = after.tie_up == before.tie_up
  same_treadling = after.treadling == before.treadling
  after.loom == @loom_after(draft) and match self {
    :threading(shafts) => after.threading == shafts and same_ties and same_treadling
    :thread(thread, shaft) => has_one_changed(after.threading, before.threading, thread, shaft)
      and same_ties
      and same_treadling
    :treadling(pedals) => after.treadling == pedals and same_threading and same_ties
    :press(row, pedal) => has_one_changed(after.treadling, before.treadling, row, pedal)
      and same_threading
      and same_ties
    :tie(pedal, shafts) =>
      has_one_retied(after, before, pedal, shafts) and same_threading and same_treadling
    :size(threads, rows) => is_continuation_of(after.threading, before.threading, threads)
      and is_continuation_of(after.treadling, before.treadling, rows)
      and same_ties
    :mirror(direction) => after.weave().is_mirror_of(before.weave(), direction)
    :paint(patch) => patch.leads_to(before.weave(), draft.colors, after.weave())
    :loom(_) => after.weaves(before.weave())
    :stripe(_, _) | :dye(_, _) => same_threading and same_ties and same_treadling
    :undo => draft.previous is some(previous) and after == previous.setup
  }
}

// The same for the yarn's colors.
pub spec fn Edit.leads_to_colors(self, draft: Draft, after: Colors) -> Bool {
  before = draft.colors
  same_warp = after.warp == before.warp
  same_weft = after.weft == before.weft
  match self {
    :stripe(:threads, pattern) => is_tiled_with(after.warp, pattern, before.warp.size) and same_weft
    :stripe(:rows, pattern) => is_tiled_with(after.weft, pattern, before.weft.size) and same_warp
    :dye(:threads, dye) => has_range_dyed(after.warp, before.warp, dye) and same_weft
    :dye(:rows, dye) => has_range_dyed(after.weft, before.weft, dye) and same_warp
    :threading(shafts) => is_continuation_of(after.warp, before.warp, shafts.size) and same_weft
    :treadling(pedals) => is_continuation_of(after.weft, before.weft, pedals.size) and same_warp
    :size(threads, rows) => is_continuation_of(after.warp, before.warp, threads)
      and is_continuation_of(after.weft, before.weft, rows)
    :mirror(:threads) => after.warp == before.warp.reversed() and same_weft
    :mirror(:rows) => after.weft == before.weft.reversed() and same_warp
    :thread(_, _) | :press(_, _) | :tie(_, _) | :paint(_) | :loom(_) => same_warp and same_weft
    :undo => draft.previous is some(previous) and after == previous.colors
  }
}

// Whether the edit only says what cloth to weave, so that the server chooses the setup.
pub spec fn Edit.leaves_setup_open(self, draft: Draft) -> Bool {
  self is :paint(_) | :loom(_) or (self is :mirror(:threads) and draft.stage is not :bare)
}

// Whether every way to make the edit leaves at least that many threads off their `home` shafts.
pub spec fn Edit.moves_at_least(self, draft: Draft, home: [Size], threads: Int) -> Bool {
  every after: Setup {
    if @leads_to(draft, after) { moves(home, after.threading) >= threads }
  }
}

pub spec fn Edit.loom_after(self, draft: Draft) -> Loom {
  match self {
    :loom(loom) => loom
    :undo if draft.previous is some(previous) => previous.setup.loom
    else => draft.setup.loom
  }
}

spec fn has_one_changed(after: [Size], before: [Size], changed: Int, part: Int) -> Bool {
  after.size == before.size and every at in 0..after.size {
    after[at] == if at == changed { part } else { before[at] }
  }
}

spec fn has_one_retied(after: Setup, before: Setup, retied: Int, shafts: [Size]) -> Bool {
  after.loom == before.loom and every pedal, ties in after.tie_up {
    every shaft, is_tied in ties {
      is_tied == if pedal == retied { shafts.has(shaft) } else { before.tie_up[pedal][shaft] }
    }
  }
}

spec fn has_range_dyed(after: [Color], before: [Color], dye: Dye) -> Bool {
  after.size == before.size and every at, color in after {
    color == if at < dye.first or at > dye.last { before[at] } else { dye.color }
  }
}

// Whether the cloth has the threads and rows that the edit names.
pub spec fn Edit.is_within(self, before: Setup) -> Bool {
  match self {
    :thread(thread, _) => thread < before.threading.size
    :press(row, _) => row < before.treadling.size
    :paint(patch) => patch.fits_on(before.weave())
    :dye(:threads, dye) => dye.last < before.threading.size
    :dye(:rows, dye) => dye.last < before.treadling.size
    :threading(_) | :treadling(_) | :tie(_, _) | :size(_, _) | :mirror(_) | :loom(_) => true
    :stripe(_, _) | :undo => true
  }
}

// Whether each color that the edit paints is on a yarn at that crossing.
pub spec fn Edit.has_yarn(self, colors: Colors) -> Bool {
  if self is :paint(patch) { patch.has_yarn(colors) } else { true }
}

pub spec data Needs { shafts: Int, pedals: Int }

// An edit of the setup is taken literally, so naming the sixth shaft needs six. An edit of the
// cloth needs whatever the cloth does.
pub spec fn Edit.needs(self, before: Setup, colors: Colors) -> Needs
    fails OutsideCloth | NoSuchYarn {
  require colors.warp.size == before.threading.size and colors.weft.size == before.treadling.size

  match self {
    :threading(shafts) => Needs { shafts: highest_number(shafts), pedals: 0 }
    :thread(_, shaft) => Needs { shafts: shaft + 1, pedals: 0 }
    :treadling(pedals) => Needs { shafts: 0, pedals: highest_number(pedals) }
    :press(_, pedal) => Needs { shafts: 0, pedals: pedal + 1 }
    :tie(pedal, shafts) => Needs { shafts: highest_number(shafts), pedals: pedal + 1 }
    :size(_, _) | :mirror(_) | :stripe(_, _) | :dye(_, _) | :undo => Needs { shafts: 0, pedals: 0 }
    :paint(patch) => needs_of(patch.painted_on(before.weave(), colors))
    :loom(_) => needs_of(before.weave())
  }
}

spec fn needs_of(cloth: Cloth) -> Needs {
  Needs { shafts: fit.shafts_needed(cloth), pedals: fit.pedals_needed(cloth) }
}

// As weavers count them, from 1.
spec fn highest_number(parts: [Size]) -> Int {
  if parts.max() is some(part) { part + 1 } else { 0 }
}
