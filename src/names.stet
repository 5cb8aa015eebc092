// The names of people, teams, apps, kinds and proposals.
import unicode

// A name is kept only in its normal form, so "Ann" and " ann" are equal wherever they're compared.
// Otherwise an author could count toward their own proposal under another spelling.
pub type Name { key: Text }

// Returns none if the text is blank, or has a character that could disguise a line of a report.
pub fn Name.of(text: Str) -> Name? {
  // Names are pasted from chats and web pages, which add invisible characters and unusual spaces.
  var visible = ""
  for c in unicode.trim(text).chars {
    if unicode.is_default_ignorable(c) { continue }
    if c.is_unsafe_to_print() { return none }
    visible.push_char(c)
  }

  key = with_plain_i(unicode.name_key(unicode.words(with_plain_forms(visible)).join(" ")))
  if key.is_empty() { return none }
  Name { key }
}

const dashes: List<Int> = unicode.property_ranges("Dash") else panic("Unicode has that")
const quotes: List<Int> = unicode.property_ranges("Quotation_Mark") else panic("Unicode has that")

// These are apostrophes, or are typed for one, though Unicode doesn't call them quotation marks.
const apostrophes: List<Char> = [
  '`', '\u{2032}',                             // the backtick and the prime
  '\u{2b9}', '\u{2bb}', '\u{2bc}', '\u{2ee}',  // modifier letters
  '\u{55a}',                                   // Armenian
  '\u{5f3}', '\u{5f4}',                        // the Hebrew geresh and gershayim
  '\u{7f4}', '\u{7f5}',                        // N'Ko
]

// A keyboard or an editor chooses between ｂ and b, or a curly and a straight apostrophe, without
// the writer meaning anything by it.
fn with_plain_forms(text: Str) -> Text {
  var plain = ""
  for c in unicode.nfkd(text).chars { plain.push_char(plain_mark(c)) }

  // A lone acute accent is typed for an apostrophe too, and nfkd has put it on a space.
  plain.replace(" \u{301}", "'")
}

fn plain_mark(c: Char) -> Char {
  if is_among(c, dashes) { return '-' }
  if is_among(c, quotes) or apostrophes.has(c) { return '\'' }

  // The Braille cell with no dots shows as a space.
  if c.is_space() or c == '\u{2800}' { ' ' } else { c }
}

// `ranges` has the first and the last code of each range.
fn is_among(c: Char, ranges: [Int]) -> Bool {
  ranges.chunks(2).any(range => range is [first, last] and first <= Int(c) <= last)
}

// Turkish pairs I with ı and İ with i, where other languages pair I with i. So all four have to be
// one letter for case not to matter. In a key, İ is an i that's followed by a combining dot.
fn with_plain_i(key: Str) -> Text {
  var plain = ""
  for c in key.chars {
    if c == '\u{307}' and plain.ends_with("i") { continue }
    plain.push_char(if c == 'ı' { 'i' } else { c })
  }

  // An accent that followed one of them may now join the i.
  unicode.nfc(plain)
}

pub Name is Equal

pub Name is Shown {
  fn text(self) -> Text { @key }
}

pub Name is FromText {
  misfit = "must be a name, which isn't blank and has no control characters"

  fn read(text: Str) -> Name? { Name.of(text) }
}

// Returns a name that's in the list more than once, if there is one.
pub fn find_repeated(names: [Name]) -> Name? {
  claim (result is none) == every i, name in names { not names[..i].has(name) }

  var seen = Set<Name>()
  for name in names {
    if not seen.add(name) { return name }
  }

  none
}
