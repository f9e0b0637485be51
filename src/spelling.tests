test "texts that look alike have one key" {
  (text, look_alike) = each(
    ("Paper boats", "Paper  boats"),
    ("Paper boats", " PAPER\tboats\n"),
    ("Paper boats", "Paper\u{A0}boats"),         // a no-break space
    ("Paper boats", "Paper\u{2800}boats"),       // a blank braille cell
    ("Paper boats", "Paper\u{3164}boats"),       // a Hangul filler
    ("Origami", "Ori\u{200B}gami"),              // a zero-width space
    ("Origami", "Ori\u{200A}gami"),              // a hair space
    ("Origami", "Ori\u{AD}gami\u{FE0F}\u{7F}"),  // a soft hyphen, a selector and a control
    ("Origami", "\u{FF2F}rigami"),               // a wide O
    ("Origami", "\u{39F}rig\u{430}mi"),          // a Greek O and a Cyrillic a
    ("Caf\u{E9}", "Cafe\u{301}"),
    ("Caf\u{E9}", "Caf\u{435}\u{200D}\u{301}"),  // a Cyrillic e, and a joiner before its accent
  )
  expect key(text) == key(look_alike)
}

test "texts that a reader can tell apart have different keys" {
  texts = [
    "Ann", "Anna", "Ann B", "Ann B.", "Rene", "René", "Анна", "Άννα", "安", "Unit 1", "Unit 2",
  ]
  expect Set.of(texts.map(it => key(it))).size == texts.size
}

test "every Greek or Cyrillic capital that looks like a Latin one is taken for it" {
  expect key("ΑΒΕΖΗΙͿΚΜΝΟΡΤΥΧ") == key("ABEZHIJKMNOPTYX")
  expect key("АВСЕНІЈКМОРԚЅТԜХУ һԁ") == key("ABCEHIJKMOPQSTWXY hd")
}

test "a character that isn't drawn changes no key" (start: Text, end: Text) {
  hidden = each(" ", "\u{200B}", "\u{34F}", "\u{2060}", "\u{FEFF}")
  expect key(start + hidden + end) == key(start + end)
}

// Titles used to be compared by `name_key`, so this shows that nothing it refused is now let in.
test "case and the form of an accent change no key" (text: Text) {
  expect key(unicode.name_key(text)) == key(text)
}

test "text that's invisible, or may be drawn backward, is refused" {
  for text in ["\u{200B}", "\u{3164} ", "\u{202E}nna", "\u{2067}n\u{2069}"] {
    expect check_is_readable(text, "name") fails _
  }

  // Persian needs its joiners, and an emoji its selector.
  for text in ["Ann", "علی\u{200C}رضا", "\u{2702}\u{FE0F}"] {
    expect check_is_readable(text, "name") succeeds
  }
}

// ## Against Unicode's own lists

fn chars_with(property: Str) -> List<Char> {
  var chars = List<Char>()
  for range in (unicode.property_ranges(property) else panic("no such property")).chunks(2) {
    for code in range[0]..=range[1] { chars.push(Char(u32(code))) }
  }

  chars
}

fn is_accepted(text: Str) -> Bool {
  check_is_readable(text, "name") catch _ { return false }
  true
}

fn gets_in_beside(text: Str, taken: Str) -> Bool { is_accepted(text) and key(text) != key(taken) }

test "no character that may go undrawn makes a new name" {
  properties = ["Cc", "Cf", "White_Space", "Default_Ignorable_Code_Point"]

  // Chromium gives this no width either, though Unicode calls it a symbol.
  undrawn = properties.flat_map(it => chars_with(it)) + ['\u{FFFC}']
  expect undrawn.filter(c => gets_in_beside("E{c}va", "Eva")).map(c => u32(c)) == []
}

test "no character that sets the direction of text is accepted" {
  expect chars_with("Bidi_Control").filter(c => is_accepted("Unit {c}2 1")).map(c => u32(c)) == []
}

test "only the symbols of a math lesson can bring Greek or Cyrillic into a Latin word" {
  letters = (chars_with("Greek") + chars_with("Cyrillic")).filter(c => unicode.is_letter(c))
  gap = each("", "\u{200A}")
  let_in = letters.filter(c => is_accepted("E{gap}{c}{gap}a")).map(c => unicode.nfc("{c}"))
  expect let_in == ["Δ", "Ω", "θ", "λ", "μ", "π", "Ω"]  // The last is the sign for ohms.
}

test "a Cyrillic word can't pass for a Latin one" {
  (latin, cyrillic) = each(("Eva", "Еѵа"), ("Alice", "Аӏісе"), ("Yoss", "Үоѕѕ"))
  expect not gets_in_beside(cyrillic, latin)
}

test "names and titles in any language are accepted" {
  for text in [
    "Анна Smith", "Άννα Παπαδοπούλου", "Nguyễn Thị", "O’Neil-Ołeś", "שרה 2", "DNAの実験",
    "Area is πr²", "Δx and θ", "5 µm, 2 kΩ", "α-particles", "Russian (русский)",
  ] {
    expect is_accepted(text)
  }
}
