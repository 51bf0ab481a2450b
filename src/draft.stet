// One design for one loom. What can be done with it is in draft/, with a part for each job.
import server/store
import ./cloth { Cloth, Direction, Length, OutsideCloth }
import ./colors { Color, Colors, Face, is_mirrored_face, natural, replacements }
import ./edits { Edit }
import ./fit
import ./loom { Loom, LoomTooSmall }
import ./patch { NoSuchYarn }
import ./setup { Sequence, Setup, moves }

part draft/copies, draft/editing, draft/face, draft/real_loom, draft/saved

// All of a draft that an edit can change, and so all that `undo` puts back.
pub data Design { setup: Setup, colors: Colors }
  where colors.warp.size == setup.threading.size and colors.weft.size == setup.treadling.size

// The setup and the colors are a Design's two fields, but are kept apart here since saved rows have
// them so. Nesting them would take a new version of the row, which no earlier build could open.
pub type Draft {
  pub readonly setup: Setup,
  pub readonly colors: Colors,
  pub readonly stage: Stage = :bare,
  pub float_limit: Length = 5,  // the most crossings that a thread may lie loose for

  // This tells a draft from any other that has had its name. It's empty in those saved without one.
  pub readonly id: Text = "",

  // The design as it was before the latest edit that changed it, if there has been one.
  pub readonly previous: Design? = none,
}
  claim @colors.warp.size == @setup.threading.size and @colors.weft.size == @setup.treadling.size

pub fn Draft.new(id: Str, take setup: Setup) -> Draft {
  Draft { id, colors: Colors.natural_for(setup), setup }
}

pub fn Draft.design(self) -> Design {
  claim result.setup == @setup and result.colors == @colors

  Design { setup: @setup, colors: @colors }
}
