// A slow, plain model of one draft and of the list of names, written from README.md and NOTES.md.
// It uses none of the server's code, and counts from 1 as weavers do.
import ./reader { Shown, Threads, columns_of, weave }
import ./replies { changed, loom_is_threaded, no_undo, no_yarn, outside, too_small, unchecked }

type Small = Int where 1 <= it <= 4
type Smalls = List<Small> where 1 <= it.size <= 4
pub type Span = Int where 1 <= it <= 6  // long enough for two repeats and part of a third
pub type Corner = Int where 1 <= it <= 2
pub type Letter = n | r | w
pub data Stripe { count: Small, letter: Letter }
pub type Stripes = List<Stripe> where 1 <= it.size <= 3
pub type Mark = yarn(is_warp: Bool) | color(Letter)

pub type Command =
  | threading(Smalls)
  | thread(Small, Small)
  | treadling(Smalls)
  | press(Small, Small)
  | tie(Small, Smalls)
  | size(Span, Span)
  | mirror_threads
  | mirror_rows
  | warp(Stripes)
  | weft(Stripes)
  | dye_threads(Small, Small, Letter)
  | dye_rows(Small, Small, Letter)
  | dab(row: Small, thread: Small, is_warp_on_top: Bool)
  | paint([[Bool; 3]; 2])
  | paint_colors(row: Corner, thread: Corner, block: [[Mark; 2]; 2])
  | loom(Small, Small)
  | undo
  | limit(Small)
  | threaded
  | show

fn spaced(numbers: [Small]) -> Text { numbers.map(number => "{number}").join(" ") }

fn typed(stripes: Stripes) -> Text {
  stripes.map(stripe => "{stripe.count}{stripe.letter.name}").join(" ")
}

fn symbol(is_warp_on_top: Bool) -> Text {
  if is_warp_on_top { "#" } else { "." }
}

fn picture(block: [[Bool; 3]; 2]) -> List<Text> { block.map(row => row.map(symbol).join("")) }

fn colored_picture(block: [[Mark; 2]; 2]) -> List<Text> {
  block.map(row => row.map(mark => mark.text()).join(""))
}

fn Mark.text(self) -> Text {
  match self {
    :yarn(is_warp) => symbol(is_warp)
    :color(letter) => letter.name
  }
}

pub fn Command.line(self) -> Text {
  match self {
    :threading(shafts) => "threading {spaced(shafts)}"
    :thread(thread, shaft) => "thread {thread} {shaft}"
    :treadling(pedals) => "treadling {spaced(pedals)}"
    :press(row, pedal) => "press {row} {pedal}"
    :tie(pedal, shafts) => "tie {pedal} {spaced(shafts)}"
    :size(threads, rows) => "size {threads} {rows}"
    :mirror_threads => "mirror threads"
    :mirror_rows => "mirror rows"
    :warp(stripes) => "warp {typed(stripes)}"
    :weft(stripes) => "weft {typed(stripes)}"
    :dye_threads(first, last, letter) => "dye threads {first} {last} {letter.name}"
    :dye_rows(first, last, letter) => "dye rows {first} {last} {letter.name}"
    :dab(row, thread, is_warp_on_top) => "paint {row} {thread} {symbol(is_warp_on_top)}"
    :paint(block) => "paint 1 1 {picture(block).join(" ")}"
    :paint_colors(row, thread, block) => "paint {row} {thread} {colored_picture(block).join(" ")}"
    :loom(shafts, pedals) => "loom {shafts} {pedals}"
    :undo => "undo"
    :limit(crossings) => "limit {crossings}"
    :threaded => "threaded"
    :show => "show"
  }
}

// Where the server chooses the setup, the model only says how many threads it moves from `home`.
pub type Outcome = refused(reply: Text) | exactly(Shown) | any_setup(Shown, moves: Int)

// `on_loom` is the threading on the real loom, and is empty if that's bare. `checked` is what
// the sender has checked, if anything. `history` has the screen from before each edit that counts.
pub fn outcome(
  command: Command,
  before: Shown,
  on_loom: [Int],
  checked: Threads?,
  history: [Shown],
) -> Outcome {
  unlocked = outcome_with_free_colors(command, before, on_loom, checked, history)
  replaced = match unlocked {
    :refused(_) => 0
    :exactly(after) | :any_setup(after, _) => moves(before.warp.bytes, after.warp.bytes)
  }

  if before.is_threaded and replaced > 0 { needs(replaced, "replaced") } else { unlocked }
}

fn outcome_with_free_colors(
  command: Command,
  before: Shown,
  on_loom: [Int],
  checked: Threads?,
  history: [Shown],
) -> Outcome {
  home = if on_loom.is_empty() { before.threading[..] } else { on_loom }
  var after = copy before
  match command {
    :threading(shafts) => after.threading = shafts.map(shaft => Int(shaft))
    :treadling(pedals) => after.treadling = pedals.map(pedal => Int(pedal))
    :thread(thread, _) if thread > before.threading.size => return :refused(outside)
    :thread(thread, shaft) => after.threading[thread - 1] = shaft
    :press(row, _) if row > before.treadling.size => return :refused(outside)
    :press(row, pedal) => after.treadling[row - 1] = pedal
    :tie(pedal, shafts) => {
      if shortage(before, shafts.max() else 0, pedal) is some(reply) { return :refused(reply) }
      after.ties[pedal - 1] = Set.of(shafts.map(shaft => Int(shaft))).keys().sorted()
    }
    :size(threads, rows) => {
      after.threading = carried_on(before.threading, threads)
      after.treadling = carried_on(before.treadling, rows)
    }
    :mirror_threads => {
      after.warp = backward(before.warp)
      if not on_loom.is_empty() {
        return fitted(Shown { ..after, cloth: before.cloth.map(row => backward(row)) }, home)
      }

      after.threading.reverse()
    }
    :mirror_rows => {
      after.weft = backward(before.weft)
      after.treadling.reverse()
    }
    :warp(stripes) => after.warp = spelled_out(stripes, before.warp.size)
    :weft(stripes) => after.weft = spelled_out(stripes, before.weft.size)
    :dye_threads(first, last, _) | :dye_rows(first, last, _) if first > last =>
      return :refused("ERR usage: FIRST can't be above LAST")
    :dye_threads(first, last, letter) =>
      after.warp = dyed(before.warp, first, last, letter) else return :refused(outside)
    :dye_rows(first, last, letter) =>
      after.weft = dyed(before.weft, first, last, letter) else return :refused(outside)
    :dab(row, thread, is_warp_on_top) =>
      return painted(before, row, thread, [symbol(is_warp_on_top)], home)
    :paint(block) => return painted(before, 1, 1, picture(block), home)
    :paint_colors(row, thread, block) =>
      return painted(before, row, thread, colored_picture(block), home)
    :loom(shafts, pedals) => return fitted(Shown { ..before, shafts, pedals }, home)
    :undo => {
      earlier = history.last() else return :refused(no_undo)
      after = Shown { ..earlier, is_threaded: before.is_threaded, limit: before.limit }
    }
    :limit(crossings) => after.limit = crossings
    :threaded if checked is none => return :refused(unchecked)
    :threaded if before.threads() != checked => return :refused(changed)
    :threaded => after.is_threaded = true
    :show => {}
  }

  if shortage(after, after.threading.max() else 0, after.treadling.max() else 0) is some(reply) {
    return :refused(reply)
  }

  if before.is_threaded and after.threading != home {
    return needs(moves(home, after.threading), "rethreaded")
  }

  after.cloth = weave(after.threading, after.ties, after.treadling)
  after.warp = carried_on(after.warp.bytes, after.threading.size).utf8_lossy()
  after.weft = carried_on(after.weft.bytes, after.treadling.size).utf8_lossy()
  :exactly(after)
}

// Continues the shortest repeat that runs through the whole list and is there twice in full, or
// else repeats the whole list.
pub fn carried_on<T: Equal + Copy>(list: [T], length: Int) -> List<T> {
  var repeat = copy list
  for span in reverse 1..=list.size / 2 {
    if list.chunks(span).all(chunk => chunk == list[..chunk.size]) { repeat = copy list[..span] }
  }

  List.filled_by(length, at => repeat[at % repeat.size])
}

fn backward(letters: Str) -> Text { letters.bytes.reversed().utf8_lossy() }

fn spelled_out(stripes: Stripes, length: Int) -> Text {
  once = stripes.map(stripe => stripe.letter.name.repeat(stripe.count)).join("")
  once.repeat(length).first_bytes(length)
}

fn dyed(letters: Str, first: Int, last: Int, letter: Letter) -> Text? {
  rest = try letters.slice(last, letters.size)
  "{letters[..first - 1]}{letter.name.repeat(last - first + 1)}{rest}"
}

// The sender's checked threading, once her command has taken the draft from `before` to `after`.
pub fn checked_after(
  command: Command,
  is_refused: Bool,
  before: Shown,
  after: Shown,
  checked: Threads?,
) -> Threads? {
  if command is :show { return after.threads() }
  if command is :undo or (command.is_edit() and is_refused) { return none }
  if before.threads() == checked { after.threads() } else { checked }
}

fn Command.is_edit(self) -> Bool { self is not :limit(_) | :threaded | :show }

// Whether a command that took the draft from `before` to `after` is now the one to take back.
pub fn counts_for_undo(command: Command, before: Shown, after: Shown) -> Bool {
  command.is_edit() and after != before
}

fn painted(before: Shown, row: Int, thread: Int, piece: [Text], home: [Int]) -> Outcome {
  var after = copy before
  for at, crossings in piece {
    line = before.cloth.get(row - 1 + at) else return :refused(outside)
    rest = line.slice(thread - 1 + crossings.size, line.size) else return :refused(outside)
    after.cloth[row - 1 + at] = "{line[..thread - 1]}{crossings}{rest}"
  }

  for at in 0..after.cloth.size {
    var crossings = ""
    for across, mark in after.cloth[at].bytes {
      crossings.push(match (mark == before.warp[across], mark == before.weft[at]) {
        (true, true) => before.cloth[at][across]
        (true, false) => '#'
        (false, true) => '.'
        (false, false) if mark is '#' | '.' => mark
        (false, false) => return :refused(no_yarn(at + 1, across + 1))
      })
    }

    after.cloth[at] = crossings
  }

  fitted(after, home)
}

// Tries every threading of the goal's loom on its cloth.
fn fitted(goal: Shown, home: [Int]) -> Outcome {
  columns = columns_of(goal.cloth)
  if shortage(goal, Set.of(columns).size, Set.of(goal.cloth).size) is some(reply) {
    return :refused(reply)
  }

  var fewest = Int.max_value()
  for code in 0..goal.shafts.pow(columns.size) {
    threading = List.filled_by(columns.size, at => code / goal.shafts.pow(at) % goal.shafts + 1)
    column_on = Map.of_pairs(List.filled_by(columns.size, at => (threading[at], columns[at])))
    if threading.map(shaft => column_on[shaft]) == columns {
      fewest = min(fewest, moves(home, threading))
    }
  }

  if goal.is_threaded and fewest > 0 {
    needs(fewest, "rethreaded")
  } else {
    :any_setup(goal, fewest)
  }
}

pub fn moves<T: Equal>(from: [T], to: [T]) -> Int {
  List
    .filled_by(max(from.size, to.size), at => from.get(at) != to.get(at))
    .count(is_moved => is_moved)
}

fn shortage(loom: Shown, shafts: Int, pedals: Int) -> Text? {
  match (shafts > loom.shafts, pedals > loom.pedals) {
    (true, true) => too_small("{shafts} shafts and {pedals} pedals")
    (true, false) => too_small("{shafts} shafts")
    (false, true) => too_small("{pedals} pedals")
    (false, false) => none
  }
}

fn needs(threads: Int, work: Str) -> Outcome {
  count = if threads == 1 { "1 thread" } else { "{threads} threads" }
  :refused(loom_is_threaded("{count} {work}"))
}

// ## Names

table Apostrophe | text: Str {
  plain          | "'"
  letter         | "\u{2bc}"
  curly          | "\u{2019}"
}

// One of two words, each with two apostrophes, so that a list often has several spellings of one.
pub data Spelled { is_kiche: Bool, first: Apostrophe, second: Apostrophe }

pub fn Spelled.text(self) -> Text {
  "k{@first.text}{if @is_kiche { "iche" } else { "a" }}{@second.text}"
}

// The earlier builds took any apostrophe but the curly one.
pub fn Spelled.could_be_saved(self) -> Bool { @first is not :curly and @second is not :curly }

pub fn Spelled.as_new_name(self) -> Spelled { Spelled { ..self, first: :plain, second: :plain } }

// The name that a weaver means by typing this one. `listed` is in the order that `list` shows.
pub fn Spelled.meant(self, listed: [Spelled]) -> Spelled? {
  if listed.has(self) { self } else { listed.first_where(name => name.is_kiche == @is_kiche) }
}
