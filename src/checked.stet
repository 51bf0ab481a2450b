// The mark is for good, so `threaded` only locks a warp that its weaver has checked against the
// real loom. This file has all of that rule: how she comes to have checked a warp, how that follows
// her edits, how she loses it, and when her mark is accepted.
import ./draft { Draft, Warp }
import ./edits { Edit }
import ./state { CatalogError, Handle, State }

pub type Checked =
  | awaiting_screen  // Her `new`, `open`, `copy` or `show` was accepted, and its screen is next.
  | seen(Warp)       // This is the warp on that screen, with her own edits since.
  | must_look        // The draft may not be what she thinks, so she has to ask for another screen.

// Only the screen that she asked for counts, since she may not read the others.
pub fn Checked.note_screen(edit self, draft: Draft) {
  if self is :awaiting_screen { self = :seen(draft.warp()) }
}

// A mark that follows was meant for the draft with that edit made.
pub fn Checked.note_refused_edit(edit self) { self = :must_look }

// Makes her edit, and returns what she has checked once it's made.
pub fn Checked.make_edit(self, edit state: State, handle: Handle, change: Edit) -> Checked {
  // She can't know what an undo brings back, and no later edit makes up for that.
  claim if succeeds and (change is :undo or self is :must_look) { result is :must_look }

  // She knows what her other edits do, but they don't vouch for anyone else's.
  claim if succeeds and change is not :undo {
    (old state).draft(handle) is some(before)
      and state.draft(handle) is some(after)
      and result == if self == :seen(before.warp()) { Checked.seen(after.warp()) } else { self }
  }

  was_checked = self == :seen(warp_of(state, handle))
  state.update(handle, draft => draft.apply(change))
  if change is :undo { return :must_look }
  if was_checked { :seen(warp_of(state, handle)) } else { self }
}

fn warp_of(state: State, handle: Handle) -> Warp {
  draft = state.draft(handle) else fail CatalogError.deleted
  draft.warp()
}

// The weaver has no checked warp.
pub data Unchecked {}

// The draft's threading, or its warp's colors, aren't those that the weaver checked.
pub data WarpChanged {}

// Marks the draft as threaded, if it has the warp that she checked.
pub fn Checked.mark(self, edit draft: Draft) {
  claim succeeds
    == (self is :seen(warp)
      and (old draft).setup.threading == warp.threading
      and (old draft).colors.warp == warp.colors)
  claim (fails Unchecked) == (self is not :seen(_))
  claim if succeeds { draft.stage is :threaded and self == :seen(draft.warp()) }
  claim if fails { draft == old draft }

  // The mark changes nothing else, not even which edit there is to take back.
  claim draft.setup == (old draft).setup and draft.colors == (old draft).colors
  claim draft.float_limit == (old draft).float_limit and draft.previous == (old draft).previous

  :seen(warp) = self else fail Unchecked {}
  if draft.warp() != warp { fail WarpChanged {} }
  draft.mark_threaded()
}
