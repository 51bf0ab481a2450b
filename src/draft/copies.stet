// Copying a draft.
part of draft

// A copy is for planning the loom's next cloth, so its threading can change.
pub fn Draft.unmarked_copy(self, id: Str) -> Draft {
  claim result.is_copy_of(self) and result.id == id

  stage: Stage = if @stage is :threaded { :to_rethread(@warp()) } else { @stage }
  Draft { ..self, id, stage, previous: none }
}

pub spec fn Draft.is_copy_of(self, original: Draft) -> Bool {
  @setup == original.setup
    and @colors == original.colors
    and @float_limit == original.float_limit
    and @previous is none
    and if original.stage is :threaded {
      @stage is :to_rethread(from) and from == original.warp()
    } else {
      @stage == original.stage
    }
}
