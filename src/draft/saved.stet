// How a draft is saved, and how one from an earlier build is read.
part of draft

pub Draft is store.Row {
  version = 2

  fn upgrade(take old: DraftV1) -> Draft {
    colors = Colors.natural_for(old.setup)
    stage: Stage = match old.stage {
      :bare => :bare
      :threaded => :threaded
      :to_rethread(threading) =>
        :to_rethread(Warp { threading, colors: List.filled(threading.size, natural) })
    }

    Draft { setup: old.setup, colors, stage, float_limit: old.float_limit, id: old.id }
  }
}

// A draft as it was saved before yarn had colors.
data DraftV1 { setup: Setup, stage: StageV1 = :bare, float_limit: Length = 5, id: Text = "" }
type StageV1 = bare | threaded | to_rethread(from: Sequence)

pub DraftV1 is store.Row
