// One design for one loom, and the edits that weavers make to it.
import server/store
import ./cloth { Direction, Length, OutsideCloth, Patch }
import ./fit
import ./loom { Loom }
import ./setup { Sequence, Setup }

pub type Draft { pub readonly setup: Setup }

pub Draft is store.Row

pub fn Draft.new(take setup: Setup) -> Draft { Draft { setup } }

pub type Edit =
  | threading(Sequence)
  | thread(thread: Size, shaft: Size)
  | treadling(Sequence)
  | press(row: Size, pedal: Size)
  | tie(pedal: Size, shafts: List<Size>)
  | size(threads: Length, rows: Length)
  | mirror(Direction)
  | paint(Patch)
  | loom(Loom)

pub fn Draft.apply(edit self, change: Edit) {
  claim if fails { self == old self }

  spec cloth_before = (old @setup).weave()

  claim if succeeds and change is :paint(patch) {
    @setup.weave().is_painting_of(cloth_before, patch)
  }

  claim if succeeds and change is :mirror(direction) {
    @setup.weave().is_mirror_of(cloth_before, direction)
  }

  claim if succeeds and change is :loom(loom) {
    @setup.weaves(cloth_before) and @setup.loom == loom
  }

  // No other edit gets around a refusal by changing the loom.
  claim if change is not :loom(_) { @setup.loom == (old @setup).loom }

  @setup = @setup_after(change)
}

fn Draft.setup_after(self, change: Edit) -> Setup {
  match change {
    :threading(shafts) => @setup.with_threading(shafts)
    :thread(thread, shaft) => @setup.with_threading(replaced(@setup.threading, thread, shaft))
    :treadling(pedals) => @setup.with_treadling(pedals)
    :press(row, pedal) => @setup.with_treadling(replaced(@setup.treadling, row, pedal))
    :tie(pedal, shafts) => @setup.with_ties(pedal, shafts)
    :size(threads, rows) => @setup.resized(threads, rows)
    :mirror(direction) => @setup.mirrored(direction)
    :paint(patch) => fit.setup_for(@setup.weave().painted(patch), @setup.loom, @setup)
    :loom(loom) => fit.setup_for(@setup.weave(), loom, @setup)
  }
}

fn replaced(take parts: List<Size>, at: Size, part: Size) -> List<Size> {
  if at >= parts.size { fail OutsideCloth {} }
  parts[at] = part
  parts
}
