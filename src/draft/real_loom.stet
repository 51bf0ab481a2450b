// What is on the real loom, and the work that it would take to put a draft there.
part of draft

// The shaft and the color of each thread, which is what a weaver checks against the real loom.
pub data Warp { threading: List<Size>, colors: List<Color> } where threading.size == colors.size

// What is on the real loom: nothing yet, this draft's own warp, or an earlier draft's.
pub type Stage = bare | threaded | to_rethread(from: Warp)

pub fn Draft.warp(self) -> Warp {
  claim result.threading == @setup.threading and result.colors == @colors.warp

  Warp { threading: @setup.threading, colors: @colors.warp }
}

// A weaver's mark comes through `Checked.mark`, which first tests that she has checked this warp.
pub fn Draft.mark_threaded(edit self) { @stage = :threaded }

fn Draft.on_loom(self) -> [Size]? {
  match @stage {
    :bare => none
    :threaded => @setup.threading
    :to_rethread(from) => from.threading
  }
}

// The threading to stay close to: what's on the real loom, or the draft's own if that's bare.
spec fn Draft.home(self) -> [Size] {
  if @stage is :to_rethread(from) { from.threading } else { @setup.threading }
}

// The threads that aren't on the real loom as this draft has them.
pub fn Draft.rethreading(self) -> List<Size> {
  claim every thread: Size {
    result.has(thread) == match @stage {
      :bare => thread < @setup.threading.size
      :threaded => false
      :to_rethread(from) => from.threading.get(thread) != @setup.threading.get(thread)
    }
  }

  claim is_ascending(result)

  threads_to_change(@on_loom() else [], @setup.threading)
}

// The threads on the real loom that need another color tied on.
pub fn Draft.replacing(self) -> List<Size> {
  claim every thread: Size {
    result.has(thread)
      == (@stage is :to_rethread(from)
        and thread < from.threading.size
        and thread < @setup.threading.size
        and from.colors[thread] != @colors.warp[thread])
  }

  claim is_ascending(result)

  :to_rethread(from) = @stage else return []
  threads_to_replace(from.colors, @colors.warp)
}

pub spec fn is_ascending(threads: [Size]) -> Bool {
  every later, thread in threads {
    every earlier in 0..later { threads[earlier] < thread }
  }
}

// The threads to move, add or take out, to get from one threading to another.
fn threads_to_change(from: [Size], to: [Size]) -> List<Size> {
  claim every thread: Size { result.has(thread) == (from.get(thread) != to.get(thread)) }
  claim is_ascending(result)
  claim result.size == moves(from, to)

  threads = List.filled_by(max(from.size, to.size), thread => Size(thread))
  threads.filter(thread => from.get(thread) != to.get(thread))
}

// The threads that both warps have, but in different colors.
fn threads_to_replace(from: [Color], to: [Color]) -> List<Size> {
  claim result.size == replacements(from, to)

  threads = List.filled_by(min(from.size, to.size), thread => Size(thread))
  threads.filter(thread => from[thread] != to[thread])
}
