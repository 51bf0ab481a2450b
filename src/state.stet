// The saved drafts, and the rules that every change to them has to follow.
import server/saved_state
import server/store
import ./draft { Draft }
import ./name { Name, NewName, Spelling, with_plain_apostrophes }

pub const max_drafts = 10_000

pub type State {
  drafts: store.Table<Name, Draft, store.InMemory, NameIndexes> = store.Table(max_rows: max_drafts),
}

// This isn't unique, since earlier builds saved names that differ only in their apostrophes.
data NameIndexes { plain: store.Index<Text> }

NameIndexes is store.Indexes<Name, Draft> {
  fn add_keys(edit self, name: Name, _draft: Draft) { @plain.add(with_plain_apostrophes(name)) }
}

pub State is store.Tables

pub const database = saved_state.Database<State>.new()

pub State is saved_state.Stored {
  fn rules(before: State, after: State, edit tx: saved_state.Tx) {
    warp_is_kept = after.drafts.all_changes(before.drafts, (_, was, now) => keeps_warp(was, now))
    kept = tx.keeps_rule("a threaded loom keeps its mark and its warp", warp_is_kept)
    proved require kept
  }
}

fn keeps_warp(before: Draft?, after: Draft?) -> Bool {
  was = before else return true
  if was.stage is not :threaded { return true }
  after is some(now) and now.stage is :threaded and now.warp() == was.warp()
}

pub type CatalogError = missing | none_open | deleted | name_taken | full | threaded

// The draft that a weaver opened. A name can be used again once its draft is deleted, so a draft is
// only ever read, edited or copied through one of these.
pub type Handle { pub readonly name: Name, id: Text }

pub fn State.names(self) -> List<Name> { @drafts.all().keys() }

// The names that differ from this one only in their apostrophes, if at all, in the list's order.
fn State.names_like(self, name: Str) -> List<Name> {
  @drafts.all_with_key(it => it.plain, with_plain_apostrophes(name)).keys()
}

// The saved name that a weaver means.
fn State.name_for(self, typed: Spelling) -> Name {
  // Every draft can be reached by its own name, whatever others are like it.
  claim every name: Name {
    if @drafts.has(name) and name == typed.exact { succeeds and result == name }
  }

  // Any other apostrophes reach a draft of that name too, and never one of another.
  claim every name: Name {
    if @drafts.has(name) and with_plain_apostrophes(name) == typed.plain { succeeds }
  }

  claim if succeeds {
    @drafts.has(result) and with_plain_apostrophes(result) == typed.plain
  }

  names = @names_like(typed.exact)
  names.first_where(name => name == typed.exact) else names.first() else fail CatalogError.missing
}

pub fn State.open(self, typed: Spelling) -> Handle {
  name = @name_for(typed)
  draft = @drafts.get(name) else fail CatalogError.missing
  Handle { name, id: draft.id }
}

// This is none once the draft has been deleted, even if another has taken its name.
pub fn State.draft(self, handle: Handle) -> Draft? {
  draft = try @drafts.get(handle.name)
  if draft.id == handle.id { draft } else { none }
}

spec fn State.has_any_spelling_of(self, name: Name) -> Bool {
  any saved: Name {
    @drafts.has(saved) and with_plain_apostrophes(saved) == with_plain_apostrophes(name)
  }
}

pub fn State.add(edit self, name: NewName, take draft: Draft) -> Handle {
  claim if (old self).has_any_spelling_of(name) { fails }

  if not @names_like(name).is_empty() { fail CatalogError.name_taken }
  if @drafts.size() >= max_drafts { fail CatalogError.full }
  handle = Handle { name, id: draft.id }
  @drafts.insert(name, draft)
  handle
}

pub fn State.add_copy(edit self, from: Handle, name: NewName, id: Str) -> Handle {
  claim if (old self).has_any_spelling_of(name) { fails }
  claim if succeeds {
    (old self).drafts.get(name) is none
      and (old self).draft(from) is some(original)
      and result.name == name
      and @draft(result) is some(added)
      and added.is_copy_of(original)
  }

  claim every other: Name {
    if other != name { @drafts.get(other) == (old self).drafts.get(other) }
  }

  original = @draft(from) else fail CatalogError.deleted
  @add(name, original.unmarked_copy(id))
}

// A threaded draft stays, or another threading could be saved under its name.
pub fn State.delete(edit self, typed: Spelling) {
  name = @name_for(typed)
  draft = @drafts.get(name) else fail CatalogError.missing
  if draft.stage is :threaded { fail CatalogError.threaded }
  @drafts.remove(name)
}

pub fn State.update<E>(edit self, handle: Handle, change: fn(edit Draft) fails E) {
  // No draft changes but the one that was opened.
  claim every name: Name {
    if (old self).drafts.get(name) is some(was) and (name != handle.name or was.id != handle.id) {
      @drafts.get(name) == some(was)
    }
  }

  if @draft(handle) is none { fail CatalogError.deleted }
  _ = @drafts.update(handle.name, change)
}
