// The saved drafts, and the rules that every change to them has to follow.
import server/saved_state
import server/store
import ./draft { Draft }
import ./name { Name }

pub const max_drafts = 10_000

pub type State { drafts: store.Table<Name, Draft> = store.Table(max_rows: max_drafts) }

pub State is store.Tables

pub const database = saved_state.Database<State>.new()

pub State is saved_state.Stored {
  fn rules(before: State, after: State, edit tx: saved_state.Tx) {
    threading_is_kept =
      after.drafts.all_changes(before.drafts, (_, was, now) => keeps_threading(was, now))
    kept = tx.keeps_rule("a threaded loom keeps its mark and its threading", threading_is_kept)
    proved require kept
  }
}

fn keeps_threading(before: Draft?, after: Draft?) -> Bool {
  was = before else return true
  if was.stage is not :threaded { return true }
  after is some(now) and now.stage is :threaded and now.setup.threading == was.setup.threading
}

pub type CatalogError = missing | none_open | name_taken | full | threaded

pub fn State.names(self) -> List<Name> { @drafts.all().keys() }

pub fn State.draft(self, name: Name) -> Draft? { @drafts.get(name) }

pub fn State.add(edit self, name: Name, take draft: Draft) {
  if @drafts.has(name) { fail CatalogError.name_taken }
  if @drafts.size() >= max_drafts { fail CatalogError.full }
  @drafts.insert(name, draft)
}

pub fn State.add_copy(edit self, from: Name, name: Name) {
  claim if succeeds {
    (old self).draft(name) is none
      and (old self).draft(from) is some(original)
      and @draft(name) is some(added)
      and added.is_copy_of(original)
  }

  claim every other: Name {
    if other != name { @draft(other) == (old self).draft(other) }
  }

  original = @drafts.get(from) else fail CatalogError.missing
  @add(name, original.unmarked_copy())
}

// A threaded draft stays, or another threading could be saved under its name.
pub fn State.delete(edit self, name: Name) {
  draft = @drafts.get(name) else fail CatalogError.missing
  if draft.stage is :threaded { fail CatalogError.threaded }
  @drafts.remove(name)
}

pub fn State.update<E>(edit self, name: Name, change: fn(edit Draft) fails E) {
  if not @drafts.update(name, change) { fail CatalogError.missing }
}
