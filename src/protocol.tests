import unicode
import ./draft { Draft }
import ./samples { twill }
import ./screen

test "each kind of mistake in a command is explained" {
  for (line, expected) in [
    ("mirror sideways", "mirror threads|rows"),
    ("threading", "threading SHAFT..."),
    ("threaded now", "threaded"),
    ("thread one 2", "expected a whole number"),
    ("tie 0", "numbers start at 1"),
    ("tie 1 {Int.min_value()}", "numbers start at 1"),
    ("tie 1 {Int.max_value()}", "that number is too large"),
    ("size 1001 1", "a draft has 1 to 1000 threads and rows"),
    ("treadling{" 1".repeat(1_001)}", "a draft has 1 to 1000 threads and rows"),
    ("paint 1 1 {"#".repeat(1_001)}", "a draft has 1 to 1000 threads and rows"),
    ("loom 4 65", "a loom has 1 to 64 shafts and pedals"),
    ("limit 0", "the limit is 1 to 1000"),
    ("warp", "warp STRIPE..."),
    ("warp 0r", "a stripe's count is 1 to 1000"),
    ("warp {"9".repeat(30)}r", "a stripe's count is 1 to 1000"),
    ("warp +3r", "a color is one letter from a to z"),
    ("weft 2ñ", "a color is one letter from a to z"),
    ("weft 1000a z \{", "a color is one letter from a to z"),
    ("dye rows 1 1 `", "a color is one letter from a to z"),
    ("dye rows 2001 2000 r", "FIRST can't be above LAST"),
    ("dye threads 0 1 r", "numbers start at 1"),
    ("dye warp 1 2 r", "dye threads|rows FIRST LAST COLOR"),
    ("paint 1 1 ## #", "the patterns must all be the same length"),
    (
      "paint 1 1 #ñ",
      "a pattern has # for warp on top and . for weft on top, or colors from a to z",
    ),
  ] {
    expect parse(line) fails :usage(hint) and hint == expected
  }
}

type Argument = small(u8) | large(Int) | pattern(List<Bool>) | other(Text)

test "any command is refused or leaves a draft that can be drawn" (
  commands: [(Verb, List<Argument>)],
) {
  var draft = Draft("first", twill(Loom { shafts: 6, pedals: 6 }))
  for (verb, arguments) in commands {
    words = arguments.map(argument => match argument {
      :small(number) => "{number % 9}"
      :large(number) => "{number}"
      :pattern(crossings) => crossings.map(is_up => if is_up { "#" } else { "." }).join("")
      :other(text) => text
    })

    request = parse("{verb.name} {words.join(" ")}") catch _ { continue }
    :change(change) = request else continue
    draft.apply(change) catch _ { continue }
    expect screen.render("faja", draft).ends_with("\nend\n")
  }
}

test "new and copy refuse just the four invisible letters, of all that open and delete take" {
  (finding, making) = each(("open a_a", "new a_a 2 2 2 2"), ("delete a_a", "copy a_a"))
  var refused = List<Char>()
  for code in 0..0x11_0000 {
    letter = Char.of(u32(code)) else continue
    if not unicode.is_letter(letter) { continue }
    _ = parse(finding.replace("_", "{letter}")) catch _ { continue }
    _ = parse(making.replace("_", "{letter}")) catch _ { refused.push(letter) }
  }

  expect refused == ['\u{115f}', '\u{1160}', '\u{3164}', '\u{ffa0}']
}
