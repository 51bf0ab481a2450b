// One design for one loom, and the edits that weavers make to it.
import server/store
import ./cloth { Cloth, Length, OutsideCloth }
import ./colors { Color, Colors, Face, is_mirrored_face, natural, replacements }
import ./edits { Edit }
import ./fit
import ./loom { Loom, LoomTooSmall }
import ./patch { NoSuchYarn }
import ./setup { Sequence, Setup, continued, moves }

// The shaft and the color of each thread, which is what a weaver checks against the real loom.
pub data Warp { threading: List<Size>, colors: List<Color> } where threading.size == colors.size

// What is on the real loom: nothing yet, this draft's own warp, or an earlier draft's.
pub type Stage = bare | threaded | to_rethread(from: Warp)

// All of a draft that an edit can change, and so all that `undo` puts back.
pub data Design { setup: Setup, colors: Colors }
  where colors.warp.size == setup.threading.size and colors.weft.size == setup.treadling.size

pub type Draft {
  pub readonly setup: Setup,
  pub readonly colors: Colors,
  pub readonly stage: Stage = :bare,
  pub float_limit: Length = 5,  // the most crossings that a thread may lie loose for

  // This tells a draft from any other that has had its name. It's empty in those saved without one.
  pub readonly id: Text = "",

  // The design as it was before the latest edit that changed it, if there has been one.
  pub readonly previous: Design? = none,
}
  claim @colors.warp.size == @setup.threading.size and @colors.weft.size == @setup.treadling.size

pub Draft is store.Row {
  version = 2

  fn upgrade(take old: DraftV1) -> Draft {
    colors = Colors.natural_for(old.setup)
    stage: Stage = match old.stage {
      :bare => :bare
      :threaded => :threaded
      :to_rethread(threading) =>
        :to_rethread(Warp { threading, colors: List.filled(threading.size, natural) })
    }

    Draft { setup: old.setup, colors, stage, float_limit: old.float_limit, id: old.id }
  }
}

// A draft as it was saved before yarn had colors.
data DraftV1 { setup: Setup, stage: StageV1 = :bare, float_limit: Length = 5, id: Text = "" }
type StageV1 = bare | threaded | to_rethread(from: Sequence)

pub DraftV1 is store.Row

pub fn Draft.new(id: Str, take setup: Setup) -> Draft {
  Draft { id, colors: Colors.natural_for(setup), setup }
}

pub fn Draft.design(self) -> Design {
  claim result.setup == @setup and result.colors == @colors

  Design { setup: @setup, colors: @colors }
}

pub fn Draft.face(self) -> Face {
  // Each crossing shows the color of the yarn on top.
  claim result.size == @setup.treadling.size and every row, shown in result {
    shown.size == @setup.threading.size and every thread, color in shown {
      color == if @setup.lifts(row, thread) { @colors.warp[thread] } else { @colors.weft[row] }
    }
  }

  cloth = @setup.weave()
  List.filled_by(cloth.rows.size, row => List.filled_by(cloth.width, thread => {
    if cloth.rows[row][thread] { @colors.warp[thread] } else { @colors.weft[row] }
  }))
}

// ## The real loom

pub fn Draft.warp(self) -> Warp {
  claim result.threading == @setup.threading and result.colors == @colors.warp

  Warp { threading: @setup.threading, colors: @colors.warp }
}

// A weaver's mark comes through `Checked.mark`, which first tests that she has checked this warp.
pub fn Draft.mark_threaded(edit self) { @stage = :threaded }

// A copy is for planning the loom's next cloth, so its threading can change.
pub fn Draft.unmarked_copy(self, id: Str) -> Draft {
  claim result.is_copy_of(self) and result.id == id

  stage: Stage = if @stage is :threaded { :to_rethread(@warp()) } else { @stage }
  Draft { ..self, id, stage, previous: none }
}

pub spec fn Draft.is_copy_of(self, original: Draft) -> Bool {
  @setup == original.setup
    and @colors == original.colors
    and @float_limit == original.float_limit
    and @previous is none
    and if original.stage is :threaded {
      @stage is :to_rethread(from) and from == original.warp()
    } else {
      @stage == original.stage
    }
}

fn Draft.on_loom(self) -> [Size]? {
  match @stage {
    :bare => none
    :threaded => @setup.threading
    :to_rethread(from) => from.threading
  }
}

// The threading to stay close to: what's on the real loom, or the draft's own if that's bare.
spec fn Draft.home(self) -> [Size] {
  if @stage is :to_rethread(from) { from.threading } else { @setup.threading }
}

// The threads that aren't on the real loom as this draft has them.
pub fn Draft.rethreading(self) -> List<Size> {
  claim every thread: Size {
    result.has(thread) == match @stage {
      :bare => thread < @setup.threading.size
      :threaded => false
      :to_rethread(from) => from.threading.get(thread) != @setup.threading.get(thread)
    }
  }

  claim is_ascending(result)

  threads_to_change(@on_loom() else [], @setup.threading)
}

// The threads on the real loom that need another color tied on.
pub fn Draft.replacing(self) -> List<Size> {
  claim every thread: Size {
    result.has(thread)
      == (@stage is :to_rethread(from)
        and thread < from.threading.size
        and thread < @setup.threading.size
        and from.colors[thread] != @colors.warp[thread])
  }

  claim is_ascending(result)

  :to_rethread(from) = @stage else return []
  threads_to_replace(from.colors, @colors.warp)
}

pub spec fn is_ascending(threads: [Size]) -> Bool {
  every later, thread in threads {
    every earlier in 0..later { threads[earlier] < thread }
  }
}

// The threads to move, add or take out, to get from one threading to another.
fn threads_to_change(from: [Size], to: [Size]) -> List<Size> {
  claim every thread: Size { result.has(thread) == (from.get(thread) != to.get(thread)) }
  claim is_ascending(result)
  claim result.size == moves(from, to)

  threads = List.filled_by(max(from.size, to.size), thread => Size(thread))
  threads.filter(thread => from.get(thread) != to.get(thread))
}

// The threads that both warps have, but in different colors.
fn threads_to_replace(from: [Color], to: [Color]) -> List<Size> {
  claim result.size == replacements(from, to)

  threads = List.filled_by(min(from.size, to.size), thread => Size(thread))
  threads.filter(thread => from[thread] != to[thread])
}

// ## Edits

// The loom is threaded, and the edit would mean rethreading this many threads.
pub data NeedsRethreading { threads: Size }

// The loom is threaded, and the edit would mean tying another color on to this many threads.
pub data NeedsReplacing { threads: Size }

pub data NothingToUndo {}

pub fn Draft.apply(edit self, change: Edit) {
  claim if fails { self == old self }

  // Once the loom is marked as threaded, no edit alters its warp or takes the mark off.
  claim @stage == old @stage
  claim if @stage is :threaded { @setup.threading == (old @setup).threading }
  claim if @stage is :threaded { @colors.warp == (old @colors).warp }

  // An accepted edit does what it says, and no more.
  claim if succeeds { change.leads_to(old self, @setup) }
  claim if succeeds { change.leads_to_colors(old self, @colors) }
  claim @float_limit == old @float_limit and @id == old @id

  // An edit becomes the one to take back, unless it leaves the design as it was.
  claim @previous
    == if @design() == (old self).design() { old @previous } else { some((old self).design()) }

  // Mirroring reverses the setup itself, unless that would move threads that are on a real loom.
  claim if change is :mirror(direction) and (direction is :rows or @stage is :bare) {
    succeeds and @setup.is_mirror_of(old @setup, direction)
  }

  claim if change is :mirror(_) and @stage is not :threaded { succeeds }

  // Threaded or not, an accepted mirror gives exactly the mirrored face.
  claim if succeeds and change is :mirror(direction) {
    is_mirrored_face(@face(), (old self).face(), direction)
  }

  // An accepted painting shows each color that was painted.
  claim if succeeds and change is :paint(patch) {
    every row, shown in @face() {
      every thread, color in shown {
        if patch.stroke_at(row, thread) is some(:color(painted)) { color == painted }
      }
    }
  }

  // It's refused if it goes past the cloth's edge, or else if it paints a color that isn't there,
  // or has no edit to take back, or else if it needs more than the loom has.
  claim (fails OutsideCloth) == not change.is_within(old @setup)
  claim (fails NoSuchYarn) == (change.is_within(old @setup) and not change.has_yarn(old @colors))
  claim if fails NoSuchYarn(missing) {
    change is :paint(patch) and missing.is_first_in(patch, @colors)
  }

  claim (fails NothingToUndo) == (change is :undo and old @previous is none)
  claim if change.is_within(old @setup)
      and change.has_yarn(old @colors)
      and not fails NothingToUndo(_) {
    loom = change.loom_after(old self)
    needs = change.needs(old @setup, old @colors)
    if needs.shafts > loom.shafts or needs.pedals > loom.pedals {
      fails LoomTooSmall(needed) and needed.is_shortage(loom, needs.shafts, needs.pedals)
    } else {
      succeeds or (@stage is :threaded and (fails NeedsRethreading or fails NeedsReplacing))
    }
  }

  // A threaded loom refuses only what its threading can't weave, and gives the least rethreading
  // that would do.
  claim if fails NeedsRethreading(needed) {
    needed.threads > 0
      and change.moves_at_least(self, @setup.threading, needed.threads)
      and any after: Setup {
        change.leads_to(self, after) and moves(@setup.threading, after.threading) == needed.threads
      }
  }

  // It refuses an edit for its colors only if the threading would do, and counts those that change.
  claim if fails NeedsReplacing(needed) {
    needed.threads > 0
      and (any after: Setup {
        change.leads_to(self, after) and after.threading == @setup.threading
      })
      and any after: Colors {
        change.leads_to_colors(self, after)
          and replacements(@colors.warp, after.warp) == needed.threads
      }
  }

  // Where the server chooses the setup, none would need less rethreading.
  claim if succeeds and change.leaves_setup_open(old self) {
    home = (old self).home()
    change.moves_at_least(old self, home, moves(home, @setup.threading))
  }

  // With that threading, none would retie fewer pedals, or as few with fewer rows moved.
  claim if succeeds and change.leaves_setup_open(old self) {
    fit.spares_pedals(@setup, @setup.weave(), old @setup)
  }

  changed = @setup_after(change)
  recolored = @colors_after(change)
  if @stage is :threaded and changed.threading != @setup.threading {
    fail NeedsRethreading { threads: threads_to_change(@setup.threading, changed.threading).size }
  }

  if @stage is :threaded and recolored.warp != @colors.warp {
    fail NeedsReplacing { threads: threads_to_replace(@colors.warp, recolored.warp).size }
  }

  if changed == @setup and recolored == @colors { return }
  @previous = @design()
  @setup = changed
  @colors = recolored
}

fn Draft.setup_after(self, change: Edit) -> Setup {
  claim if succeeds { change.leads_to(self, result) }
  claim if succeeds
      and (@stage is :threaded or change.leaves_setup_open(self))
      and change is not :mirror(:rows) {
    change.moves_at_least(self, @home(), moves(@home(), result.threading))
  }

  match change {
    :threading(shafts) => @setup.with_threading(shafts)
    :thread(thread, shaft) => @setup.with_threading(replaced(@setup.threading, thread, shaft))
    :treadling(pedals) => @setup.with_treadling(pedals)
    :press(row, pedal) => @setup.with_treadling(replaced(@setup.treadling, row, pedal))
    :tie(pedal, shafts) => @setup.with_ties(pedal, shafts)
    :size(threads, rows) => @setup.resized(threads, rows)
    // Reversing the threading would rethread the real loom, whose pedals may be able to do instead.
    :mirror(:threads) if @stage is not :bare => {
      mirrored = @setup.mirrored(:threads)
      proof fit.no_smaller_loom_will_do(mirrored, mirrored.weave())  // So the loom is large enough.
      @refit(mirrored.weave(), @setup.loom)
    }
    :mirror(direction) => @setup.mirrored(direction)
    :paint(patch) => @refit(patch.painted_on(@setup.weave(), @colors), @setup.loom)
    :loom(loom) => @refit(@setup.weave(), loom)
    :stripe(_, _) | :dye(_, _) => @setup
    :undo => @design_to_restore().setup
  }
}

fn Draft.colors_after(self, change: Edit) -> Colors {
  claim if succeeds { change.leads_to_colors(self, result) }

  match change {
    :stripe(direction, pattern) => @colors.striped(direction, pattern)
    :dye(direction, dye) => @colors.dyed(direction, dye)
    :threading(shafts) => Colors { ..@colors, warp: continued(@colors.warp, shafts.size) }
    :treadling(pedals) => Colors { ..@colors, weft: continued(@colors.weft, pedals.size) }
    :size(threads, rows) => @colors.resized(threads, rows)
    :mirror(direction) => @colors.mirrored(direction)
    :thread(_, _) | :press(_, _) | :tie(_, _) | :paint(_) | :loom(_) => @colors
    :undo => @design_to_restore().colors
  }
}

fn Draft.design_to_restore(self) -> read Design { @previous else fail NothingToUndo {} }

fn Draft.refit(self, cloth: Cloth, loom: Loom) -> Setup {
  claim if succeeds { fit.moves_fewest_threads(result, cloth, @home()) }
  claim if succeeds { fit.spares_pedals(result, result.weave(), @setup) }

  fit.setup_for(cloth, loom, @setup, @on_loom())
}

fn replaced(take parts: List<Size>, at: Size, part: Size) -> List<Size> {
  if at >= parts.size { fail OutsideCloth {} }
  parts[at] = part
  parts
}
