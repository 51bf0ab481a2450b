// What the builds saved that had colors, but no undo.
import server/saved_state
import server/store
import ../cloth { Length }
import ../colors { Color, Colors }
import ../name { Name }
import ../setup { Setup }
import ./saving

pub data Warp { threading: List<Size>, colors: List<Color> }
pub type Stage = bare | threaded | to_rethread(from: Warp)

pub data Draft {
  setup: Setup,
  colors: Colors,
  stage: Stage = :bare,
  float_limit: Length = 5,
  id: Text = "",
}

pub Draft is store.Row { version = 2 }

type State { drafts: store.Table<Name, Draft> = store.Table() }

State is store.Tables

State is saved_state.Stored {
  fn rules(_before: State, _after: State, edit _tx: saved_state.Tx) {}
}

pub fn save(drafts: [(Text, Draft)]) {
  saving.save_each<State, Draft>(
    drafts,
    (state, name, draft, id) => state.drafts.insert(name, Draft { ..draft, id }),
  )
}
