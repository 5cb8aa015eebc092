test "case, outer spaces and the way an accent was typed don't matter" {
  expect Name.of(" Ann ") == Name.of("ann")
  expect Name.of("ZOË") == Name.of("zoe\u{308}")
  expect Name.of("Zoë") != Name.of("Zoe")
  expect "{Name.of("Zoë Lee") else panic("that's a name")}" == "zoë lee"
}

test "case doesn't matter in Turkish names, whichever way a keyboard pairs its i's" {
  expect Name.of(each("IŞIK", "Işık", "ışık")) == Name.of("işik")
  expect Name.of(each("İPEK", "İpek", "I\u{307}pek", "IPEK")) == Name.of("ipek")
  expect Name.of(each("ı\u{302}", "İ\u{302}")) == Name.of("î")
  expect Name.of("Żaneta") != Name.of("Zaneta")
}

test "every letter is the same name in each of its cases, and however it's composed" {
  // No script that has cases lies above this range.
  for code in 0..0x1f000 {
    c = Char.of(u32(code)) else continue
    if unicode.category(c).label is not "Lu" | "Ll" | "Lt" { continue }
    text = "a{c}"
    for spelling in [unicode.upper(text), unicode.lower(text), unicode.nfd(text)] {
      expect Name.of(spelling) == Name.of(text)
    }
  }
}

test "invisible characters and the kind of space don't make another name" {
  pasted = each("ann lee\u{200b}", "\u{202a}ann lee\u{202c}", "ann\u{a0}lee", "ann  lee")
  expect Name.of(pasted) == Name.of("ann lee")
  expect Name.of("ann lee") != Name.of("annlee")
}

expect Name.of(each("", "  ", "\u{200b}", "ann\nbob", "a\u{1b}[2J")) is none
expect Name.of(each("a\u{7f}b", "a\u{85}b", "a\u{9b}2J", "a\u{2028}b", "a\u{2029}b")) is none
expect Name.of(each("ann\n", "\tann", "ann\r\n")) == Name.of("ann")

test "a name is safe to print, and is the same name when it's copied from a report" (text: Str) {
  name = Name.of(text) else return
  shown = "{name}"
  for c in shown.chars { expect not c.is_unsafe_to_print() }
  expect Name.of(shown) == name
}

test "no invisible character makes another name, wherever it's put" {
  ranges = unicode.property_ranges("Default_Ignorable_Code_Point") else panic("Unicode has that")
  expect ranges.size > 0
  for range in ranges.chunks(2) {
    for code in range[0]..=range[1] {
      c = Char.of(u32(code)) else panic("a property's ranges hold characters")
      expect Name.of("{c}zoe{c}\u{308} {c} lee{c}") == Name.of("Zoë Lee")
    }
  }
}

test "every character is the same name as the plain form that Unicode gives it" {
  // No character above this range has another form.
  for code in 0..0x30000 {
    c = Char.of(u32(code)) else continue
    text = "a{c}b"
    plain = unicode.nfkd(text)
    if plain == text { continue }
    name = Name.of(text) else panic("no control character has another form")
    expect Name.of(plain) == name
    expect Name.of("{name}") == name
  }
}

test "the kind of dash or quotation mark doesn't make another name" {
  (property, plain) = each(("Dash", "a-b"), ("Quotation_Mark", "a'b"))
  ranges = unicode.property_ranges(property) else panic("Unicode has that")
  expect ranges.size > 0
  for range in ranges.chunks(2) {
    for code in range[0]..=range[1] {
      c = Char.of(u32(code)) else panic("a property's ranges hold characters")
      expect Name.of("a{c}b") == Name.of(plain)
    }
  }
}

test "what's typed in place of an apostrophe or a space is read as one" {
  mark = each('`', '\u{b4}', '\u{2b9}', '\u{2bb}', '\u{2bc}', '\u{2032}')
  expect Name.of("O{mark}Brien") == Name.of("O'Brien")
  expect Name.of("ann\u{2800}lee\u{2800}") == Name.of("ann lee")
}

test "other look-alike characters make another name" {
  expect Name.of("O{each('\u{2bd}', '\u{2c8}', '\u{a78c}')}Brien") != Name.of("O'Brien")
}

test "names in plain letters and punctuation are kept apart" {
  text = each("ab", "a b", "a-b", "a--b", "a_b", "a.b", "a'b", "@ab", "c", "c++", "c#", "1.0", "10")
  expect "{Name.of(text) else panic("that's a name")}" == text
}
