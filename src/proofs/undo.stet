// What weavers rely on `undo` for. Each of these makes real edits, and is proved for every draft.
import ../draft { Draft }
import ../edits { Edit }

// An edit that changed the draft can be taken back, and that restores its setup and colors.
pub fn undo_takes_back(before: Draft, change: Edit) -> Bool {
  claim result

  var draft = copy before
  draft.apply(change) catch _ { return true }
  if draft.setup == before.setup and draft.colors == before.colors { return draft == before }
  draft.apply(:undo) catch _ { return false }
  draft.setup == before.setup and draft.colors == before.colors
}

// If one undo is accepted then so is a second, and the two leave all of the draft as it was.
pub fn two_undos_cancel(before: Draft) -> Bool {
  claim result

  var draft = copy before
  draft.apply(:undo) catch _ { return true }
  draft.apply(:undo) catch _ { return false }
  draft == before
}
