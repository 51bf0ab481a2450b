// Parses the lines that weavers send.
import ./cloth { Length, max_length }
import ./loom { Loom, PartCount, max_parts }
import ./name { Name, max_name_length, parse_name }

pub type Request =
  | list
  | new(name: Name, loom: Loom, threads: Length, rows: Length)
  | open(Name)
  | show

pub type ParseError = unknown_command | usage(hint: Text)

table Verb | arguments: Str {
  list     | ""
  new      | "NAME SHAFTS PEDALS THREADS ROWS"
  open     | "NAME"
  show     | ""
}

fn Verb.usage(self) -> Text { "{@name} {@arguments}".trim_end() }

pub fn parse(line: Str) -> Request {
  words = line.words().list()
  first = words.first() else fail ParseError.unknown_command
  verb = Verb.from_name(first.lower_ascii()) else fail ParseError.unknown_command
  match (verb, words[1..]) {
    (:list, []) => :list
    (:new, [name, shafts, pedals, threads, rows]) =>
      :new(read_name(name), read_loom(shafts, pedals), read_length(threads), read_length(rows))
    (:open, [name]) => :open(read_name(name))
    (:show, []) => :show
    else => fail ParseError.usage(verb.usage())
  }
}

fn read_name(word: Str) -> Name {
  parse_name(word)
    else fail ParseError.usage("a name has up to {max_name_length} letters, digits, -, _ and '")
}

fn read_number(word: Str) -> Int {
  word.to_int() else fail ParseError.usage("expected a whole number")
}

fn read_length(word: Str) -> Length {
  Length.of(read_number(word))
    else fail ParseError.usage("a draft has 1 to {max_length} threads and rows")
}

fn read_part_count(word: Str) -> PartCount {
  PartCount.of(read_number(word))
    else fail ParseError.usage("a loom has 1 to {max_parts} shafts and pedals")
}

fn read_loom(shafts: Str, pedals: Str) -> Loom {
  Loom { shafts: read_part_count(shafts), pedals: read_part_count(pedals) }
}
