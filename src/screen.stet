// Draws a draft as the text that every weaver sees. The setup's lines are written as the commands
// that would make them.
import ./cloth { Cloth }
import ./colors { Color, Colors }
import ./draft { Draft, is_ascending }
import ./floats { Loose, find_loose }
import ./name { Name }
import ./setup { Setup }

const margin = 4             // room for the largest row number
const max_floats_listed = 5  // in each direction, so that the cloth stays in view
const indent: Text = " ".repeat(margin + 1)

data LooseThreads { warp: List<Loose>, weft: List<Loose> }

pub fn render(name: Name, draft: Draft) -> Text {
  cloth = draft.setup.weave()
  loose = LooseThreads {
    warp: find_loose(cloth.columns(), draft.float_limit),
    weft: find_loose(cloth.rows, draft.float_limit),
  }

  var screen = "draft {name}{if draft.stage is :threaded { " (threaded)" } else { "" }}\n"
  add_setup(edit screen, draft.setup)
  is_colored = not draft.colors.are_natural()
  if is_colored { add_stripes(edit screen, draft.colors) }
  add_cloth(edit screen, cloth, loose)
  if is_colored { add_face(edit screen, draft) }
  add_loose(edit screen, loose, draft.float_limit)
  add_threads(edit screen, "rethread", draft.rethreading())
  replacing = draft.replacing()
  if not replacing.is_empty() { add_threads(edit screen, "replace", replacing) }
  screen + "end\n"
}

fn add_setup(edit screen: Text, setup: Setup) {
  screen.add("loom {setup.loom.shafts} {setup.loom.pedals}\n")
  screen.add("threading {numbers(setup.threading)}\n")
  for pedal, ties in setup.tie_up {
    var lifted = List<Size>()
    for shaft, is_tied in ties {
      if is_tied { lifted.push(shaft) }
    }

    if not lifted.is_empty() { screen.add("tie {pedal + 1} {numbers(lifted)}\n") }
  }

  screen.add("treadling {numbers(setup.treadling)}\n")
}

fn numbers(indexes: [Size]) -> Text { indexes.map(index => "{index + 1}").join(" ") }

fn add_stripes(edit screen: Text, colors: Colors) {
  screen.add("warp {stripes(colors.warp)}\nweft {stripes(colors.weft)}\n")
}

// Joins neighbors of one color, as in "3r w 3r".
fn stripes(order: [Color]) -> Text {
  runs = order.chunks_by(color => color)
  runs.map(run => "{if run.size > 1 { "{run.size}" } else { "" }}{Char(run[0])}").join(" ")
}

// A ! stands after each loose row, and under each loose thread.
fn add_cloth(edit screen: Text, cloth: Cloth, loose: LooseThreads) {
  screen.add("{indent}{ruler(cloth.width)}\n")
  loose_rows = lines_of(loose.weft)
  for at, row in cloth.rows {
    screen.add(row_label(at))
    for is_warp_on_top in row {
      screen.push(if is_warp_on_top { '#' } else { '.' })
    }

    screen.add(if loose_rows.has(at) { " !\n" } else { "\n" })
  }

  if loose.warp.is_empty() { return }
  loose_threads = lines_of(loose.warp)
  marks = List.filled_by(cloth.width, thread => if loose_threads.has(thread) { "!" } else { " " })
  screen.add("{indent}{marks.join("").trim_end()}\n")
}

fn lines_of(loose: [Loose]) -> Set<Size> { Set.of(loose.map(each => each.line)) }

fn add_face(edit screen: Text, draft: Draft) {
  screen.add("face\n{indent}{ruler(draft.setup.threading.size)}\n")
  for at, row in draft.face() {
    screen.add(row_label(at))
    for color in row { screen.push(color) }
    screen.push('\n')
  }

  for yarn in draft.colors.yarn_counts() {
    screen.add("yarn {Char(yarn.color)} threads {yarn.threads} rows {yarn.rows}\n")
  }
}

fn row_label(row: Size) -> Text { "{row + 1} ".pad_start(margin + 1) }

// Numbers the first thread and every tenth. A number's last digit stands over its thread.
fn ruler(width: Size) -> Text {
  var text = "1"
  for thread in 10..=width by 10 { text.add("{thread}".pad_start(thread - text.size)) }
  text
}

expect ruler(9) == "1"
expect ruler(20) == "1       10        20"
expect ruler(1_000).size == 1_000

table Yarn | noun: Str | crosses: Str {
  warp     | "thread"  | "rows"
  weft     | "row"     | "threads"
}

fn add_loose(edit screen: Text, loose: LooseThreads, limit: Size) {
  screen.add("loose {loose.warp.size + loose.weft.size} (limit {limit})\n")
  add_longest_floats(edit screen, :warp, loose.warp)
  add_longest_floats(edit screen, :weft, loose.weft)
}

fn add_longest_floats(edit screen: Text, yarn: Yarn, loose: [Loose]) {
  longest_first = loose.sorted_by(each => -each.float.length)
  for Loose { line, float } in longest_first.first_items(max_floats_listed) {
    side = if float.is_warp_on_top == (yarn is :warp) { "face" } else { "back" }
    span = "{yarn.crosses} {float.start + 1}-{float.start + float.length}"
    screen.add("  {yarn.noun} {line + 1} lies loose on the {side} across {span}\n")
  }

  unlisted = loose.size - max_floats_listed
  if unlisted > 0 {
    screen.add("  and {unlisted.with_noun("more {yarn.noun}")}, marked with !\n")
  }
}

fn add_threads(edit screen: Text, work: Str, threads: [Size]) {
  proved require is_ascending(threads)

  screen.add("{work} {threads.size}")
  if not threads.is_empty() { screen.add(" (at {ranges(threads)})") }
  screen.push('\n')
}

// Joins neighbors, as in "1 5-7".
fn ranges(indexes: [Size]) -> Text {
  proved require is_ascending(indexes)

  var parts = List<Text>(), start = 0
  for at, index in indexes {
    if indexes.get(at + 1) is some(next) and next == index + 1 { continue }
    parts.push(if at == start { "{index + 1}" } else { "{indexes[start] + 1}-{index + 1}" })
    start = at + 1
  }

  parts.join(" ")
}

expect ranges([0, 4, 5, 6, 8, 9, 11]) == "1 5-7 9-10 12"
