// The refusals that the tests and the plain model expect. They're written out here, and not taken
// from refusals.stet, so that a slip in the server's wording fails a test.

pub const bad_name = "ERR usage: a name has up to 40 letters, digits, -, _ and '"
pub const cant_delete = "ERR threaded: a threaded draft can't be deleted"
pub const changed = "ERR changed: someone else has changed the threading; check it with show"
pub const missing = "ERR missing: no draft has that name"
pub const name_taken = "ERR name_taken: another draft has that name"
pub const no_undo = "ERR no_undo: there's no edit to take back"
pub const none_open = "ERR none_open: open a draft first"
pub const not_a_command = "ERR unknown: not a command; see help"
pub const not_saved = "ERR not_saved: the server can't save just now"
pub const outside = "ERR outside: that goes past the edge of the cloth"
pub const too_long = "ERR too_long: a line has at most 1048576 bytes"
pub const unchecked = "ERR unchecked: check the draft with show first"
pub const was_deleted = "ERR missing: the open draft has been deleted"

pub fn loom_is_threaded(work: Str) -> Text {
  "ERR threaded: the loom is threaded, and that needs {work}"
}

pub fn no_yarn(row: Int, thread: Int) -> Text {
  "ERR color: no yarn at row {row} thread {thread} has that color"
}

pub fn too_small(needed: Str) -> Text { "ERR too_small: needs {needed}" }
