// Draws a draft as the text that every weaver sees. The setup's lines are written as the commands
// that would make them.
import ./cloth { Cloth }
import ./draft { Draft }
import ./name { Name }
import ./setup { Setup }

const margin = 4  // room for the largest row number

pub fn render(name: Name, draft: Draft) -> Text {
  var screen = "draft {name}{if draft.stage is :threaded { " (threaded)" } else { "" }}\n"
  add_setup(edit screen, draft.setup)
  add_cloth(edit screen, draft.setup.weave())
  add_rethreading(edit screen, draft.rethreading())
  screen + "end\n"
}

fn add_setup(edit screen: Text, setup: Setup) {
  screen.add("loom {setup.loom.shafts} {setup.loom.pedals}\n")
  screen.add("threading {numbers(setup.threading)}\n")
  for pedal, ties in setup.tie_up {
    var lifted = List<Size>()
    for shaft, is_tied in ties {
      if is_tied { lifted.push(shaft) }
    }

    if not lifted.is_empty() { screen.add("tie {pedal + 1} {numbers(lifted)}\n") }
  }

  screen.add("treadling {numbers(setup.treadling)}\n")
}

fn numbers(indexes: [Size]) -> Text { indexes.map(index => "{index + 1}").join(" ") }

fn add_cloth(edit screen: Text, cloth: Cloth) {
  screen.add("{"".pad_start(margin)} {ruler(cloth.width)}\n")
  for at, row in cloth.rows {
    screen.add("{"{at + 1}".pad_start(margin)} ")
    for is_warp_on_top in row {
      screen.push(if is_warp_on_top { '#' } else { '.' })
    }

    screen.push('\n')
  }
}

// Numbers the first thread and every tenth. A number's last digit stands over its thread.
fn ruler(width: Size) -> Text {
  var text = "1"
  for thread in 10..=width by 10 { text.add("{thread}".pad_start(thread - text.size)) }
  text
}

expect ruler(9) == "1"
expect ruler(20) == "1       10        20"
expect ruler(1_000).size == 1_000

fn add_rethreading(edit screen: Text, threads: [Size]) {
  screen.add("rethread {threads.size}")
  if not threads.is_empty() { screen.add(" (at {ranges(threads)})") }
  screen.push('\n')
}

// Joins neighbors, as in "1 5-7". The indexes have to be in order.
fn ranges(indexes: [Size]) -> Text {
  var parts = List<Text>(), start = 0
  for at, index in indexes {
    if indexes.get(at + 1) is some(next) and next == index + 1 { continue }
    parts.push(if at == start { "{index + 1}" } else { "{indexes[start] + 1}-{index + 1}" })
    start = at + 1
  }

  parts.join(" ")
}

expect ranges([0, 4, 5, 6, 8, 9, 11]) == "1 5-7 9-10 12"
