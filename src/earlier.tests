// Saves drafts as the earlier builds did, which kept a name's apostrophes as they were typed.
import server/rules
import server/saved_state
import server/store
import ./draft { Draft }
import ./loom { Loom }
import ./name { Name }
import ./setup { plain_weave }

type State { drafts: store.Table<Name, Draft> = store.Table() }

State is store.Tables

State is saved_state.Stored {
  fn rules(_before: State, _after: State, edit _tx: saved_state.Tx) {}
}

// A program that saves a draft under each of its arguments.
pub fn save_drafts() -> u8 {
  database = saved_state.Database<State>.new()
  plain = plain_weave(Loom { shafts: 2, pedals: 2 }, 2, 2)
  with saved_state.Store = database.open_in("data") {
    for argument in Env.args() {
      name: Name = "{argument}"
      database.change(
        rules.no_caller(),
        (state, tx) => state.drafts.insert(name, Draft(tx.new_id(), plain)),
      )
    }

    database.close()
  }

  0
}
