// Saves drafts as the earlier builds did, which had no colors, and kept a name's apostrophes as
// they were typed.
import server/rules
import server/saved_state
import server/store
import ./cloth { Length }
import ./loom { Loom }
import ./name { Name }
import ./setup { Sequence, Setup, plain_weave }

type Stage = bare | threaded | to_rethread(from: Sequence)
data Draft { setup: Setup, stage: Stage = :bare, float_limit: Length = 5, id: Text = "" }

Draft is store.Row

type State { drafts: store.Table<Name, Draft> = store.Table() }

State is store.Tables

State is saved_state.Stored {
  fn rules(_before: State, _after: State, edit _tx: saved_state.Tx) {}
}

// "vieja" is threaded, "nueva" is a copy of it, and "movida" is a copy that has been edited.
fn draft_named(name: Str, id: Str) -> Draft {
  setup = plain_weave(Loom { shafts: 4, pedals: 4 }, 4, 2)
  copied = Draft { id, setup, stage: :to_rethread(setup.threading) }
  match name {
    "vieja" => Draft { id, setup, stage: :threaded }
    "nueva" => copied
    "movida" => Draft { ..copied, setup: setup.resized(3, 1), float_limit: 7 }
    else => Draft { id, setup }
  }
}

// A program that saves a draft under each of its arguments.
pub fn save_drafts() -> u8 {
  database = saved_state.Database<State>.new()
  with saved_state.Store = database.open_in("data") {
    for argument in Env.args() {
      name: Name = "{argument}"
      database.change(
        rules.no_caller(),
        (state, tx) => state.drafts.insert(name, draft_named(name, tx.new_id())),
      )
    }

    database.close()
  }

  0
}
