// The data that a test has an old build save.
import ./before_colors
import ./before_undo

// Which old build saved the data, and the name and the contents of each of its drafts.
pub type OldData =
  | before_colors(List<(Text, before_colors.Draft)>)
  | before_undo(List<(Text, before_undo.Draft)>)

pub fn OldData.save(self) {
  match self {
    :before_colors(drafts) => before_colors.save(drafts)
    :before_undo(drafts) => before_undo.save(drafts)
  }
}
