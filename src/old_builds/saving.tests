// Saves drafts in a store, as every old build did. Each build has its own saved shapes, in a file
// beside this one.
import server/rules
import server/saved_state
import ../name { Name }

// `insert` puts a draft in that build's State, under a name and with a new id.
pub fn save_each<State: saved_state.Stored, Draft: Copy>(
  drafts: [(Text, Draft)],
  insert: pure fn(edit State, Name, Draft, Str) uses nothing,
) {
  database = saved_state.Database<State>.new()
  with saved_state.Store = database.open_in("data") {
    for (name, draft) in drafts {
      database.change(
        rules.no_caller(),
        (state, tx) => insert(edit state, name, draft, tx.new_id()),
      )
    }

    database.close()
  }
}
