// Parses the lines that weavers send.
import ./cloth { Length, max_length }
import ./colors { Color, ColorOrder, Dye }
import ./edits { Edit }
import ./loom { Loom, PartCount, max_parts }
import ./name { NewName, Spelling, max_name_length, parse_name }
import ./patch { Patch, Stroke }
import ./setup { Sequence }

pub const max_line_size = 1 << 20  // enough to paint all of the largest cloth at once

pub type Request =
  | list
  | new(name: NewName, loom: Loom, threads: Length, rows: Length)
  | open(Spelling)
  | copy(NewName)
  | delete(Spelling)
  | show
  | mark_threaded
  | set_float_limit(Length)
  | change(Edit)
  | help
  | quit

pub type ParseError = unknown_command | usage(hint: Text)

// Whether a command opens a draft, edits the open one, or does neither.
pub type Purpose = opens | edits | other

table Verb  | purpose: Purpose | arguments: Str                    | summary: Str {
  list      | :other           | ""                                | "list the drafts"
  new       | :opens           | "NAME SHAFTS PEDALS THREADS ROWS" | "start a draft in plain weave"
  open      | :opens           | "NAME"                            | "see a draft, and follow its changes"
  copy      | :opens           | "NAME"                            | "copy the open draft, and open the copy"
  delete    | :other           | "NAME"                            | "delete a draft that isn't threaded"
  show      | :other           | ""                                | "draw the screen again"
  threading | :edits           | "SHAFT..."                        | "give the shaft of every thread"
  thread    | :edits           | "THREAD SHAFT"                    | "move one thread to another shaft"
  treadling | :edits           | "PEDAL..."                        | "give the pedal of every row"
  press     | :edits           | "ROW PEDAL"                       | "weave one row with another pedal"
  tie       | :edits           | "PEDAL [SHAFT...]"                | "say which shafts a pedal lifts"
  size      | :edits           | "THREADS ROWS"                    | "repeat the pattern, or cut it down"
  mirror    | :edits           | "threads|rows"                    | "swap left and right, or top and bottom"
  warp      | :edits           | "STRIPE..."                       | "color every thread, as in: warp 8r w 4b"
  weft      | :edits           | "STRIPE..."                       | "color every row, as in: weft 2b 2w"
  dye       | :edits           | "threads|rows FIRST LAST COLOR"   | "give a range one color, from a to z"
  paint     | :edits           | "ROW THREAD PATTERN..."           | "paint rows: # warp on top, . weft, or a color"
  loom      | :edits           | "SHAFTS PEDALS"                   | "weave the same cloth on another loom"
  undo      | :edits           | ""                                | "take back the latest edit, whoever made it"
  threaded  | :other           | ""                                | "mark the loom as threaded, for good"
  limit     | :other           | "CROSSINGS"                       | "say how far a thread may lie loose"
  help      | :other           | ""                                | "list the commands"
  quit      | :other           | ""                                | "close the connection"
}

fn Verb.usage(self) -> Text { "{@name} {@arguments}".trim_end() }

pub fn help() -> List<Text> {
  Verb.all.map(verb => "{verb.usage().pad_end(36)} {verb.summary}")
}

fn verb_of(line: Str) -> Verb? { Verb.from_name((try line.words().first()).lower_ascii()) }

// What the line is meant to do, even if the rest of it can't be parsed. It's none if the line
// doesn't begin with a command.
pub fn purpose_of(line: Str) -> Purpose? { verb_of(line)?.purpose }

pub fn parse(line: Str) -> Request {
  verb = verb_of(line) else fail ParseError.unknown_command
  words = line.words().list()
  match (verb, words[1..]) {
    (:list, []) => :list
    (:new, [name, shafts, pedals, threads, rows]) =>
      :new(read_new_name(name), read_loom(shafts, pedals), read_length(threads), read_length(rows))
    (:open, [name]) => :open(read_name(name))
    (:threaded, []) => :mark_threaded
    (:copy, [name]) => :copy(read_new_name(name))
    (:limit, [crossings]) => :set_float_limit(read_float_limit(crossings))
    (:delete, [name]) => :delete(read_name(name))
    (:show, []) => :show
    (:help, _) => :help
    (:quit, []) => :quit
    else => :change(read_edit(verb, words[1..]))
  }
}

fn read_edit(verb: Verb, words: [Str]) -> Edit {
  match (verb, words) {
    (:threading, [_, ..]) => :threading(read_sequence(words))
    (:thread, [thread, shaft]) => :thread(read_index(thread), read_index(shaft))
    (:treadling, [_, ..]) => :treadling(read_sequence(words))
    (:press, [row, pedal]) => :press(read_index(row), read_index(pedal))
    (:tie, [pedal, ..]) => :tie(read_index(pedal), words[1..].map(read_index))
    (:size, [threads, rows]) => :size(read_length(threads), read_length(rows))
    (:mirror, ["threads"]) => :mirror(:threads)
    (:mirror, ["rows"]) => :mirror(:rows)
    (:warp, [_, ..]) => :stripe(:threads, read_stripes(words))
    (:weft, [_, ..]) => :stripe(:rows, read_stripes(words))
    (:dye, ["threads", first, last, color]) => :dye(:threads, read_dye(first, last, color))
    (:dye, ["rows", first, last, color]) => :dye(:rows, read_dye(first, last, color))
    (:paint, [row, thread, _, ..]) =>
      :paint(read_patch(read_index(row), read_index(thread), words[2..]))
    (:loom, [shafts, pedals]) => :loom(read_loom(shafts, pedals))
    (:undo, []) => :undo
    else => fail ParseError.usage(verb.usage())
  }
}

const name_hint = "a name has up to {max_name_length} letters, digits, -, _ and '"

fn read_name(word: Str) -> Spelling { parse_name(word) else fail ParseError.usage(name_hint) }

fn read_new_name(word: Str) -> NewName {
  NewName.of(read_name(word).plain) else fail ParseError.usage(name_hint)
}

fn read_number(word: Str) -> Int {
  word.to_int() else fail ParseError.usage("expected a whole number")
}

// Weavers count from 1, and the program from 0.
fn read_index(word: Str) -> Size {
  number = read_number(word)
  if number < 1 { fail ParseError.usage("numbers start at 1") }
  Size.of(number - 1) else fail ParseError.usage("that number is too large")
}

fn to_length(count: Int) -> Length {
  Length.of(count) else fail ParseError.usage("a draft has 1 to {max_length} threads and rows")
}

fn read_length(word: Str) -> Length { to_length(read_number(word)) }

fn read_float_limit(word: Str) -> Length {
  Length.of(read_number(word)) else fail ParseError.usage("the limit is 1 to {max_length}")
}

fn read_sequence(words: [Str]) -> Sequence {
  List.filled_by(to_length(words.size), at => read_index(words[at]))
}

fn read_part_count(word: Str) -> PartCount {
  PartCount.of(read_number(word))
    else fail ParseError.usage("a loom has 1 to {max_parts} shafts and pedals")
}

fn read_loom(shafts: Str, pedals: Str) -> Loom {
  Loom { shafts: read_part_count(shafts), pedals: read_part_count(pedals) }
}

fn read_color(word: [u8]) -> Color {
  if word is [letter] and Color.of(letter) is some(color) { return color }
  fail ParseError.usage("a color is one letter from a to z")
}

// A line's stripes may add up to millions of threads, so those past the largest cloth are cut here.
fn read_stripes(words: [Str]) -> ColorOrder {
  proved require words.size > 0

  var pattern = List<Color>()
  for word in words {
    (count, color) = read_stripe(word)
    pattern.grow_by(min(count, max_length - pattern.size), color)
  }

  pattern
}

const digits = ascii_set("0123456789")

fn read_stripe(word: [u8]) -> (Length, Color) {
  count_size = word.skip(0, digits)
  color = read_color(word[count_size..])
  if count_size == 0 { return (1, color) }
  if word[..count_size].to_int() is some(count) and 1 <= count <= max_length {
    return (count, color)
  }

  fail ParseError.usage("a stripe's count is 1 to {max_length}")
}

fn read_dye(first_word: Str, last_word: Str, color: Str) -> Dye {
  first = read_index(first_word)
  last = read_index(last_word)
  if first > last { fail ParseError.usage("FIRST can't be above LAST") }
  Dye { first, last, color: read_color(color) }
}

// Each word is a row.
fn read_patch(row: Size, thread: Size, words: [Str]) -> Patch {
  height = to_length(words.size)
  width = to_length(words[0].size)
  strokes = List.filled_by(height, at => words[at].bytes.map(read_stroke))
  if strokes.any(line => line.size != width) {
    fail ParseError.usage("the patterns must all be the same length")
  }

  Patch { row, thread, width, strokes }
}

const stroke_hint = "a pattern has # for warp on top and . for weft on top, or colors from a to z"

fn read_stroke(symbol: u8) -> Stroke {
  match symbol {
    '#' => :warp
    '.' => :weft
    else => :color(Color.of(symbol) else fail ParseError.usage(stroke_hint))
  }
}
