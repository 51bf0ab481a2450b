// What the builds saved before yarn had colors. The first of those also kept a name's apostrophes
// as they were typed, and all of them took invisible letters.
import server/saved_state
import server/store
import ../cloth { Length }
import ../name { Name }
import ../samples { plain_setup }
import ../setup { Sequence, Setup }
import ./saving

pub type Stage = bare | threaded | to_rethread(from: Sequence)
pub data Draft { setup: Setup, stage: Stage = :bare, float_limit: Length = 5, id: Text = "" }

pub Draft is store.Row

type State { drafts: store.Table<Name, Draft> = store.Table() }

State is store.Tables

State is saved_state.Stored {
  fn rules(_before: State, _after: State, edit _tx: saved_state.Tx) {}
}

pub fn save(drafts: [(Text, Draft)]) {
  saving.save_each<State, Draft>(
    drafts,
    (state, name, draft, id) => state.drafts.insert(name, Draft { ..draft, id }),
  )
}

pub const unmarked = Draft { setup: plain_setup }
pub const threaded = Draft { setup: plain_setup, stage: :threaded }

pub const copy_of_threaded = Draft {
  setup: plain_setup,
  stage: :to_rethread(plain_setup.threading),
}

// That copy, after `size 3 1` and `limit 7`.
pub const cut_copy = Draft { ..copy_of_threaded, setup: plain_setup.resized(3, 1), float_limit: 7 }

pub fn unmarked_drafts(names: [Text]) -> List<(Text, Draft)> { names.map(name => (name, unmarked)) }
