// The wording of each refusal: a code for programs, and then the reason for people.
import error
import ./draft { NeedsReplacing, NeedsRethreading }
import ./loom { LoomTooSmall }
import ./patch { NoSuchYarn }
import ./state { CatalogError, max_drafts }

pub const outside_cloth = "ERR outside: that goes past the edge of the cloth"

pub const nothing_to_undo = "ERR no_undo: there's no edit to take back"

pub const unchecked = "ERR unchecked: check the draft with show first"

pub const warp_changed = "ERR changed: someone else has changed the threading; check it with show"

pub fn no_such_yarn(missing: NoSuchYarn) -> Text {
  "ERR color: no yarn at row {missing.row + 1} thread {missing.thread + 1} has that color"
}

pub fn loom_too_small(needed: LoomTooSmall) -> Text {
  var parts = List<Text>()
  if needed.shafts is some(shafts) { parts.push("{shafts} shafts") }
  if needed.pedals is some(pedals) { parts.push("{pedals} pedals") }
  "ERR too_small: needs {parts.join(" and ")}"
}

pub fn needs_rethreading(needed: NeedsRethreading) -> Text {
  loom_is_threaded(needed.threads, "rethreaded")
}

pub fn needs_replacing(needed: NeedsReplacing) -> Text {
  loom_is_threaded(needed.threads, "replaced")
}

fn loom_is_threaded(threads: Size, work: Str) -> Text {
  // This avoids with_noun, which would put a comma in 1000.
  noun = if threads == 1 { "thread" } else { "threads" }
  "ERR threaded: the loom is threaded, and that needs {threads} {noun} {work}"
}

pub fn catalog_error(reason: CatalogError) -> Text {
  match reason {
    :missing => "ERR missing: no draft has that name"
    :none_open => "ERR none_open: open a draft first"
    :deleted => "ERR missing: the open draft has been deleted"
    :name_taken => "ERR name_taken: another draft has that name"
    :threaded => "ERR threaded: a threaded draft can't be deleted"
    :full => "ERR full: the server holds at most {max_drafts} drafts"
  }
}

pub fn store_failure(failure: error.Error) -> Text {
  if failure.had_no_effect() { return "ERR not_saved: the server can't save just now" }
  "ERR unconfirmed: the change may or may not have been saved"
}
