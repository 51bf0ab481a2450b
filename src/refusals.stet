// The wording of each refusal: a code for programs, and then the reason for people. Only the hint
// after `ERR usage` comes from elsewhere, since it's the parser that knows what it expected.
import error
import ./checked { Unchecked, WarpChanged }
import ./cloth { OutsideCloth }
import ./draft { NeedsReplacing, NeedsRethreading, NothingToUndo }
import ./loom { LoomTooSmall }
import ./patch { NoSuchYarn }
import ./protocol { ParseError, max_line_size }
import ./state { CatalogError, max_drafts }

// These two end a connection without any command having been read.
pub const busy = "ERR busy: the server has no room for this connection"
pub const too_long = "ERR too_long: a line has at most {max_line_size} bytes"

pub data Refusal { reply: Text }

// Runs a command, and turns whatever it fails with into a Refusal.
pub fn word_failures(
  command: fn() -> Text fails ParseError | CatalogError | error.Error  // from any command
    | OutsideCloth | NoSuchYarn | NothingToUndo | LoomTooSmall  // from an edit
      | NeedsRethreading | NeedsReplacing  // from an edit of a threaded loom
        | Unchecked | WarpChanged,  // from the mark
) -> Text {
  command() catch failure {
    reply = match failure {
      ParseError(:unknown_command) => "ERR unknown: not a command; see help"
      ParseError(:usage(hint)) => "ERR usage: {hint}"
      CatalogError(reason) => catalog_error(reason)
      OutsideCloth(_) => "ERR outside: that goes past the edge of the cloth"
      NoSuchYarn(missing) => no_such_yarn(missing)
      NothingToUndo(_) => "ERR no_undo: there's no edit to take back"
      LoomTooSmall(needed) => loom_too_small(needed)
      NeedsRethreading(needed) => loom_is_threaded(needed.threads, "rethreaded")
      NeedsReplacing(needed) => loom_is_threaded(needed.threads, "replaced")
      Unchecked(_) => "ERR unchecked: check the draft with show first"
      WarpChanged(_) => "ERR changed: someone else has changed the threading; check it with show"
      error.Error(cause) => {
        Log.line("can't save a change: {cause}")
        store_failure(cause)
      }
    }

    fail Refusal { reply }
  }
}

fn catalog_error(reason: CatalogError) -> Text {
  match reason {
    :missing => "ERR missing: no draft has that name"
    :none_open => "ERR none_open: open a draft first"
    :deleted => "ERR missing: the open draft has been deleted"
    :name_taken => "ERR name_taken: another draft has that name"
    :threaded => "ERR threaded: a threaded draft can't be deleted"
    :full => "ERR full: the server holds at most {max_drafts} drafts"
  }
}

fn no_such_yarn(missing: NoSuchYarn) -> Text {
  "ERR color: no yarn at row {missing.row + 1} thread {missing.thread + 1} has that color"
}

fn loom_too_small(needed: LoomTooSmall) -> Text {
  var parts = List<Text>()
  if needed.shafts is some(shafts) { parts.push("{shafts} shafts") }
  if needed.pedals is some(pedals) { parts.push("{pedals} pedals") }
  "ERR too_small: needs {parts.join(" and ")}"
}

fn loom_is_threaded(threads: Size, work: Str) -> Text {
  // This avoids with_noun, which would put a comma in 1000.
  noun = if threads == 1 { "thread" } else { "threads" }
  "ERR threaded: the loom is threaded, and that needs {threads} {noun} {work}"
}

fn store_failure(failure: error.Error) -> Text {
  if failure.had_no_effect() { return "ERR not_saved: the server can't save just now" }
  "ERR unconfirmed: the change may or may not have been saved"
}
