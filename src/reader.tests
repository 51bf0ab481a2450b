// Reads a screen back as a weaver would, and checks that its parts agree. This uses none of the
// server's code, and counts from 1 as the screen does.

// ## Picking lines off a screen

// The screens in what a weaver was sent, each from its `draft` line to its `end`.
pub fn screens_in(text: Str) -> List<Text> {
  var screens = List<Text>(), screen = ""
  for line in text.lines() {
    if line.starts_with("draft ") { screen.clear() }
    screen.add("{line}\n")
    if line == "end" { screens.push(screen) }
  }

  screens
}

fn last_screen(text: Str) -> Text { screens_in(text).last() else panic("there's no screen") }

// Whether the last screen in the text has each of these as a whole line, or a run of whole lines.
pub fn shows(text: Str, lines: [Str]) -> Bool {
  screen = "\n" + last_screen(text)
  lines.all(line => screen.contains("\n{line}\n"))
}

pub fn has_stripes(text: Str, warp: Str, weft: Str) -> Bool {
  shows(text, ["warp {warp}\nweft {weft}"])
}

// The rows of the cloth on the last screen in the text, with a space between them.
pub fn cloth_in(text: Str) -> Text {
  var rows = List<Text>()
  for line in last_screen(text).lines() {
    if line.words().list() is [_, row, ..] and row[0] is '#' | '.' { rows.push(row) }
  }

  rows.join(" ")
}

// The rows of the face on the last screen in the text, with a space between them.
pub fn face_in(text: Str) -> Text {
  screen = last_screen(text)
  face = screen.cut_text("\nface\n").1 else panic("the screen has no face")
  face.cut_text("\nyarn ").0.lines()[1..].map(line => line[5..]).join(" ")
}

// ## Reading all of a screen

pub data Shown {
  name: Text,
  is_threaded: Bool,
  shafts: Int,
  pedals: Int,
  threading: List<Int>,
  ties: List<List<Int>>,  // the shafts of each pedal
  treadling: List<Int>,
  warp: Text,  // a letter for each thread
  weft: Text,  // and for each row
  cloth: List<Text>,
  limit: Int,
}

pub data Threads { shafts: List<Int> = [], colors: Text = "" }

pub fn Shown.threads(self) -> Threads { Threads { shafts: @threading, colors: @warp } }

// `on_loom` has the threads on the real loom, and is empty if that's bare. Every line of the
// screen has to be accounted for.
pub fn read_screen(text: Str, on_loom: Threads) -> Shown {
  var lines = text.lines().map(line => "{line}")
  title = lines.remove(0)
  name = "{title.words().list()[1]}"
  is_threaded = title == "draft {name} (threaded)"
  expect is_threaded or title == "draft {name}"

  [shafts, pedals] = numbers_after("loom", lines.remove(0)) else panic("a loom has two numbers")
  threading = numbers_after("threading", lines.remove(0))
  var ties = List.filled(pedals, List<Int>())
  while lines[0].starts_with("tie ") {
    tie = numbers_after("tie", lines.remove(0))
    expect ties[tie[0] - 1].is_empty()
    ties[tie[0] - 1] = copy tie[1..]
  }

  treadling = numbers_after("treadling", lines.remove(0))
  is_colored = lines[0].starts_with("warp ")
  warp = if is_colored {
    stripes_after("warp", lines.remove(0))
  } else {
    "n".repeat(threading.size)
  }

  weft = if is_colored {
    stripes_after("weft", lines.remove(0))
  } else {
    "n".repeat(treadling.size)
  }

  expect warp.size == threading.size and weft.size == treadling.size
  expect is_colored == (warp + weft).bytes.any(letter => letter != 'n')
  expect (threading + ties.flat_map(each => each)).all(shaft => 1 <= shaft <= shafts)
  cloth = weave(threading, ties, treadling)
  columns = columns_of(cloth)
  count_line = lines.first_where(line => line.starts_with("loose ")) else panic("no loose count")
  limit = number(count_line.words().list()[3].trim_suffix(")"))

  expect_ruler(lines.remove(0), threading.size)
  for at, row in cloth {
    expect lines.remove(0)
      == "{"{at + 1}".pad_start(4)} {row}{if is_loose(row, limit) { " !" } else { "" }}"
  }

  marks = columns.map(column => if is_loose(column, limit) { "!" } else { " " }).join("").trim_end()
  if not marks.is_empty() { expect lines.remove(0) == "     {marks}" }
  if is_colored { expect_face(edit lines, cloth, warp, weft) }

  expect lines.remove(0)
    == "loose {(columns + cloth).count(line => is_loose(line, limit))} (limit {limit})"
  for line in described(columns, limit, "thread", "rows", face: '#')
      + described(cloth, limit, "row", "threads", face: '.') {
    expect lines.remove(0) == line
  }

  expect_work(edit lines, on_loom, Threads { shafts: threading, colors: warp })
  expect lines == ["end"]
  Shown { name, is_threaded, shafts, pedals, threading, ties, treadling, warp, weft, cloth, limit }
}

pub fn weave(threading: [Int], ties: [List<Int>], treadling: [Int]) -> List<Text> {
  treadling.map(
    pedal => threading.map(shaft => if ties[pedal - 1].has(shaft) { "#" } else { "." }).join("")
  )
}

pub fn columns_of(cloth: [Text]) -> List<Text> {
  List.filled_by(cloth[0].size, thread => cloth.map(row => row[thread..thread + 1]).join(""))
}

fn number(word: Str) -> Int { word.to_int() else panic("{word} isn't a number") }

fn numbers_after(first: Str, line: Str) -> List<Int> {
  words = line.words().list()
  expect words[0] == first
  words[1..].map(number)
}

// Spells the stripes out, with a letter for each thread or row.
fn stripes_after(first: Str, line: Str) -> Text {
  words = line.split(' ').list()
  expect words[0] == first

  var letters = ""
  for stripe in words[1..] {
    letter = stripe.last_bytes(1)
    count = stripe.trim_suffix(letter)
    expect count != "1" and not letters.ends_with(letter)  // Neighbors share a stripe.
    letters.add(letter.repeat(if count.is_empty() { 1 } else { number(count) }))
  }

  letters
}

// The last digit of each number stands over its thread.
fn expect_ruler(line: Str, threads: Int) {
  numbered = [1] + List.filled_by(threads / 10, at => 10 * (at + 1))
  expect line.words().map(number) == numbered
  for thread in numbered { expect line[..5 + thread].ends_with(" {thread}") }
}

fn expect_face(edit lines: List<Text>, cloth: [Text], warp: Str, weft: Str) {
  expect lines.remove(0) == "face"
  expect_ruler(lines.remove(0), warp.size)
  for at, row in cloth {
    on_top =
      List.filled_by(row.size, thread => if row[thread] == '#' { warp[thread] } else { weft[at] })
    expect lines.remove(0) == "{"{at + 1}".pad_start(4)} {on_top.utf8_lossy()}"
  }

  for letter in "abcdefghijklmnopqrstuvwxyz".chars {
    (threads, rows) = (warp.count("{letter}"), weft.count("{letter}"))
    if threads + rows > 0 {
      expect lines.remove(0) == "yarn {letter} threads {threads} rows {rows}"
    }
  }
}

fn is_loose(line: Str, limit: Int) -> Bool {
  line.contains("#".repeat(limit + 1)) or line.contains(".".repeat(limit + 1))
}

// The five loosest lines, each by its longest stretch, and then a count of the rest. Ties go to the
// first.
fn described(lines: [Text], limit: Int, noun: Str, crosses: Str, face: u8) -> List<Text> {
  var found = List<(Int, Text)>()
  for at, line in lines {
    var length = limit
    while is_loose(line, length) { length += 1 }
    if length == limit { continue }

    start = ["#", "."].filter_map(symbol => line.find_bytes(symbol.repeat(length))).min()
      else panic("it's loose")
    side = if line[start] == face { "face" } else { "back" }
    found.push(
      (
        length,
        "  {noun} {at + 1} lies loose on the {side} across {crosses} {start + 1}-{start + length}",
      )
    )
  }

  var listed = found.sorted_by(each => -each.0).first_items(5).map(each => each.1)
  if found.size > 5 {
    listed.push(
      "  and {found.size - 5} more {noun}{if found.size > 6 { "s" } else { "" }}, marked with !"
    )
  }

  listed
}

fn expect_work(edit lines: List<Text>, on_loom: Threads, wanted: Threads) {
  all = List.filled_by(max(on_loom.shafts.size, wanted.shafts.size), at => at + 1)
  moved = all.filter(thread => on_loom.shafts.get(thread - 1) != wanted.shafts.get(thread - 1))
  expect_threads(lines.remove(0), "rethread", moved)

  in_both = all.first_items(min(on_loom.shafts.size, wanted.shafts.size))
  replaced = in_both.filter(thread => on_loom.colors[thread - 1] != wanted.colors[thread - 1])
  if not replaced.is_empty() { expect_threads(lines.remove(0), "replace", replaced) }
}

fn expect_threads(line: Str, work: Str, threads: [Int]) {
  (count, places) = line.trim_suffix(")").cut_text(" (at ")
  expect count == "{work} {threads.size}"

  var listed = List<Int>()
  for range in (places else "").words() {
    (first, last) = range.cut('-')
    expect listed.last() != number(first) - 1  // Neighbors share a range.
    for thread in number(first)..=number(last else first) { listed.push(thread) }
  }

  expect listed == threads
}
