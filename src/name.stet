// A draft's name. It's shown on other weavers' terminals, so it can't hold control characters.
import unicode

pub const max_name_length = 40
const max_typed_size = 1_000  // No name takes this many bytes, and normalizing a long text is slow.

pub type Name = Text where 1 <= it.char_count() <= max_name_length and it.chars.all(is_allowed)

// A name that a draft may be given now. A few letters print as blanks, and earlier builds took
// those too, so a saved Name may still have them.
pub type NewName = Name where not it.chars.any(unicode.is_default_ignorable)

// Mayan languages write the apostrophe as a letter, as in k'iche'.
fn is_allowed(char: Char) -> Bool {
  unicode.is_letter(char) or char is '0'..='9' | '-' | '_' | '\''
}

// Keyboards type three apostrophes. Names that are the same after this are one name.
pub fn with_plain_apostrophes(text: Str) -> Text {
  text.replace("\u{2bc}", "'").replace("\u{2019}", "'")
}

// A name that a weaver typed. A new draft gets the plain one, but saved drafts may differ only in
// their apostrophes, so it takes the exact one to choose between them.
pub type Spelling { pub readonly exact: Text, pub readonly plain: Name }
  claim @plain == with_plain_apostrophes(@exact)

// Neither case nor how an accent was typed makes any difference.
pub fn parse_name(typed: Str) -> Spelling? {
  if typed.size > max_typed_size { return none }
  exact = unicode.nfc(unicode.name_key(typed))
  plain = try Name.of(with_plain_apostrophes(exact))
  Spelling { exact, plain }
}

expect parse_name(each("güipil", "GÜIPIL", "gu\u{308}ipil"))?.plain == "güipil"
expect parse_name(each("k'iche'-2", "k\u{2bc}iche\u{2019}-2"))?.plain == "k'iche'-2"
expect parse_name("\u{149}")?.plain == "'n"  // Folding the case of this letter gives a U+02BC.
expect parse_name(each("ñ", "\u{2019}").repeat(40)) is not none
expect parse_name(each("", "a/b", "a\u{1b}[2J")) is none
expect parse_name("a".repeat(41)) is none
