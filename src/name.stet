// A draft's name. It's shown on other weavers' terminals, so it can't hold control characters.
import unicode

pub const max_name_length = 40
const max_typed_size = 1_000  // No name takes this many bytes, and normalizing a long text is slow.

pub type Name = Text where 1 <= it.char_count() <= max_name_length and it.chars.all(is_allowed)

// Mayan languages write the apostrophe as a letter, as in k'iche'.
fn is_allowed(char: Char) -> Bool {
  unicode.is_letter(char) or char is '0'..='9' | '-' | '_' | '\''
}

// Spellings that differ only in case, or in how an accent was typed, give the same name.
pub fn parse_name(typed: Str) -> Name? {
  if typed.size > max_typed_size { return none }
  Name.of(unicode.nfc(unicode.name_key(typed)))
}

expect parse_name(each("güipil", "GÜIPIL", "gu\u{308}ipil")) == "güipil"
expect parse_name("k'iche'-2") == "k'iche'-2"
expect parse_name("ñ".repeat(40)) is not none
expect parse_name(each("", "a/b", "a\u{1b}[2J")) is none
expect parse_name("a".repeat(41)) is none
