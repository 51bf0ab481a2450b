// Saves a draft as the builds did that had colors, but no undo.
import server/rules
import server/saved_state
import server/store
import ./cloth { Length }
import ./colors { Color, Colors }
import ./loom { Loom }
import ./name { Name }
import ./setup { Setup, plain_weave }

data Warp { threading: List<Size>, colors: List<Color> }
type Stage = bare | threaded | to_rethread(from: Warp)

data Draft {
  setup: Setup,
  colors: Colors,
  stage: Stage = :bare,
  float_limit: Length = 5,
  id: Text = "",
}

Draft is store.Row { version = 2 }

type State { drafts: store.Table<Name, Draft> = store.Table() }

State is store.Tables

State is saved_state.Stored {
  fn rules(_before: State, _after: State, edit _tx: saved_state.Tx) {}
}

// A program that saves what `new vieja 4 4 4 2` and `warp r w` left.
pub fn save_draft() -> u8 {
  setup = plain_weave(Loom { shafts: 4, pedals: 4 }, 4, 2)
  colors = Colors { warp: ['r', 'w', 'r', 'w'], weft: ['n', 'n'] }
  database = saved_state.Database<State>.new()
  with saved_state.Store = database.open_in("data") {
    database.change(rules.no_caller(), (state, tx) => state.drafts.insert("vieja", Draft {
      id: tx.new_id(),
      setup,
      colors,
    }))

    database.close()
  }

  0
}
