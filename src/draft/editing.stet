// Makes an edit, or refuses it. edits.stet says what each edit means.
part of draft

// The loom is threaded, and the edit would mean rethreading this many threads.
pub data NeedsRethreading { threads: Size }

// The loom is threaded, and the edit would mean tying another color on to this many threads.
pub data NeedsReplacing { threads: Size }

pub data NothingToUndo {}

pub fn Draft.apply(edit self, change: Edit) {
  claim if fails { self == old self }

  // Once the loom is marked as threaded, no edit alters its warp or takes the mark off.
  claim @stage == old @stage
  claim if @stage is :threaded { @setup.threading == (old @setup).threading }
  claim if @stage is :threaded { @colors.warp == (old @colors).warp }

  // An accepted edit does what it says, and no more.
  claim if succeeds { change.leads_to(old self, @setup) }
  claim if succeeds { change.leads_to_colors(old self, @colors) }
  claim @float_limit == old @float_limit and @id == old @id

  // An edit becomes the one to take back, unless it leaves the design as it was.
  claim @previous
    == if @design() == (old self).design() { old @previous } else { some((old self).design()) }

  // The only mirror that can be refused is that of a threaded loom's threads.
  claim if change is :mirror(direction) and (direction is :rows or @stage is not :threaded) {
    succeeds
  }

  // An accepted mirror gives exactly the mirrored face.
  claim if succeeds and change is :mirror(direction) {
    is_mirrored_face(@face(), (old self).face(), direction)
  }

  // It does so by reversing the setup, unless that would move threads that are on a real loom.
  claim if succeeds and change is :mirror(direction) and (direction is :rows or @stage is :bare) {
    @setup.is_mirror_of(old @setup, direction)
  }

  // An accepted painting shows each color that was painted.
  claim if succeeds and change is :paint(patch) {
    every row, shown in @face() {
      every thread, color in shown {
        if patch.stroke_at(row, thread) is some(:color(painted)) { color == painted }
      }
    }
  }

  // It's refused if it goes past the cloth's edge, or else if it paints a color that isn't there,
  // or has no edit to take back, or else if it needs more than the loom has.
  claim (fails OutsideCloth) == not change.is_within(old @setup)
  claim (fails NoSuchYarn) == (change.is_within(old @setup) and not change.has_yarn(old @colors))
  claim if fails NoSuchYarn(missing) {
    change is :paint(patch) and missing.is_first_in(patch, @colors)
  }

  claim (fails NothingToUndo) == (change is :undo and old @previous is none)
  claim if change.is_within(old @setup)
      and change.has_yarn(old @colors)
      and not fails NothingToUndo(_) {
    loom = change.loom_after(old self)
    needs = change.needs(old @setup, old @colors)
    if needs.shafts > loom.shafts or needs.pedals > loom.pedals {
      fails LoomTooSmall(needed) and needed.is_shortage(loom, needs.shafts, needs.pedals)
    } else {
      succeeds or (@stage is :threaded and (fails NeedsRethreading or fails NeedsReplacing))
    }
  }

  // A threaded loom refuses only what its threading can't weave, and gives the least rethreading
  // that would do.
  claim if fails NeedsRethreading(needed) {
    needed.threads > 0
      and change.moves_at_least(self, @setup.threading, needed.threads)
      and any after: Setup {
        change.leads_to(self, after) and moves(@setup.threading, after.threading) == needed.threads
      }
  }

  // It refuses an edit for its colors only if the threading would do, and counts those that change.
  claim if fails NeedsReplacing(needed) {
    needed.threads > 0
      and (any after: Setup {
        change.leads_to(self, after) and after.threading == @setup.threading
      })
      and any after: Colors {
        change.leads_to_colors(self, after)
          and replacements(@colors.warp, after.warp) == needed.threads
      }
  }

  // Where the server chooses the setup, none would need less rethreading.
  claim if succeeds and change.leaves_setup_open(old self) {
    home = (old self).home()
    change.moves_at_least(old self, home, moves(home, @setup.threading))
  }

  // With that threading, none would retie fewer pedals, or as few with fewer rows moved.
  claim if succeeds and change.leaves_setup_open(old self) {
    fit.spares_pedals(@setup, @setup.weave(), old @setup)
  }

  changed = @setup_after(change)
  recolored = @colors_after(change)
  if @stage is :threaded and changed.threading != @setup.threading {
    fail NeedsRethreading { threads: threads_to_change(@setup.threading, changed.threading).size }
  }

  if @stage is :threaded and recolored.warp != @colors.warp {
    fail NeedsReplacing { threads: threads_to_replace(@colors.warp, recolored.warp).size }
  }

  if changed == @setup and recolored == @colors { return }
  @previous = @design()
  @setup = changed
  @colors = recolored
}

fn Draft.setup_after(self, change: Edit) -> Setup {
  claim if succeeds { change.leads_to(self, result) }

  // Where the server chooses the setup, it owes the weaver the least rethreading.
  claim if succeeds and change.leaves_setup_open(self) {
    change.moves_at_least(self, @home(), moves(@home(), result.threading))
  }

  // A threaded loom's refusal counts the threads that this setup moves, so none may move fewer.
  claim if succeeds and @stage is :threaded {
    change.moves_at_least(self, @home(), moves(@home(), result.threading))
  }

  match change {
    :threading(shafts) => @setup.with_threading(shafts)
    :thread(thread, shaft) => @setup.with_threading(replaced(@setup.threading, thread, shaft))
    :treadling(pedals) => @setup.with_treadling(pedals)
    :press(row, pedal) => @setup.with_treadling(replaced(@setup.treadling, row, pedal))
    :tie(pedal, shafts) => @setup.with_ties(pedal, shafts)
    :size(threads, rows) => @setup.resized(threads, rows)
    :mirror(direction) => @mirrored_setup(direction)
    :paint(patch) => @refit(patch.painted_on(@setup.weave(), @colors), @setup.loom)
    :loom(loom) => @refit(@setup.weave(), loom)
    :stripe(_, _) | :dye(_, _) => @setup
    :undo => @design_to_restore().setup
  }
}

// A setup that weaves the mirrored cloth. Reversing the treadling costs nothing, and nor does
// reversing a threading that's on no loom yet.
fn Draft.mirrored_setup(self, direction: Direction) -> Setup {
  reversed = @setup.mirrored(direction)
  if direction is :rows or @stage is :bare { return reversed }

  // The real loom would have to be rethreaded, and its pedals may be able to do instead.
  proof fit.no_smaller_loom_will_do(reversed, reversed.weave())  // So the loom is large enough.
  @refit(reversed.weave(), @setup.loom)
}

fn Draft.colors_after(self, change: Edit) -> Colors {
  claim if succeeds { change.leads_to_colors(self, result) }

  match change {
    :stripe(direction, pattern) => @colors.striped(direction, pattern)
    :dye(direction, dye) => @colors.dyed(direction, dye)
    :threading(shafts) => @colors.with_length(:threads, shafts.size)
    :treadling(pedals) => @colors.with_length(:rows, pedals.size)
    :size(threads, rows) => @colors.resized(threads, rows)
    :mirror(direction) => @colors.mirrored(direction)
    :thread(_, _) | :press(_, _) | :tie(_, _) | :paint(_) | :loom(_) => @colors
    :undo => @design_to_restore().colors
  }
}

fn Draft.design_to_restore(self) -> read Design { @previous else fail NothingToUndo {} }

fn Draft.refit(self, cloth: Cloth, loom: Loom) -> Setup {
  claim if succeeds { fit.moves_fewest_threads(result, cloth, @home()) }
  claim if succeeds { fit.spares_pedals(result, result.weave(), @setup) }

  fit.setup_for(cloth, loom, @setup, @on_loom())
}

fn replaced(take parts: List<Size>, at: Size, part: Size) -> List<Size> {
  if at >= parts.size { fail OutsideCloth {} }
  parts[at] = part
  parts
}
