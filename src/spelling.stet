// Compares text that people type by how it looks on a screen, and not by its bytes.
import calls
import unicode

// Two texts have the same key if they differ only in case, in spacing, in characters that aren't
// drawn, or in the letters of `as_latin`. Accents still count. Spaces are dropped and not merged,
// since some are too thin to see.
pub fn key(text: Str) -> Text {
  drawn = unicode.split_where(text, c => is_blank(c)).join("")
  var latin = ""
  for c in unicode.nfkd(unicode.fold_full(unicode.nfkd(drawn))).chars {
    latin.push_char(as_latin(c))
  }

  latin
}

// Refuses text whose key wouldn't say how it looks.
pub fn check_is_readable(text: Str, field: Literal) {
  if key(text).is_empty() or text.chars.any(c => changes_direction(c) or may_be_hidden(c)) {
    fail calls.invalid("That has hidden characters in it. Please type it again.", field: field)
  }

  if mixes_alphabets(text) {
    fail calls.invalid("That mixes alphabets within a word. Please type it again.", field: field)
  }
}

const blank_braille = '\u{2800}'

fn is_blank(c: Char) -> Bool {
  c.is_space()
    or unicode.is_default_ignorable(c)
    or unicode.category(c) is :control
    or c == blank_braille
}

// After one of these, "nna" can be drawn as "ann", or "2 1" as "1 2".
fn changes_direction(c: Char) -> Bool {
  c is '\u{61C}' | '\u{200E}' | '\u{200F}' | '\u{202A}'..='\u{202E}' | '\u{2066}'..='\u{2069}'
}

const object_placeholder = '\u{FFFC}'

// Whether these are drawn depends on the browser and the font.
fn may_be_hidden(c: Char) -> Bool {
  c == object_placeholder or (unicode.category(c) is :format and not is_blank(c))
}

// A math lesson may put these beside Latin letters, and they can't be mistaken for any.
const math_symbols = "πΔθλμΩ"

// A key can't allow for every look-alike. The Greek nu, for one, is drawn as "N" or as "v", and
// those two have to keep different keys.
fn mixes_alphabets(text: Str) -> Bool {
  drawn = unicode.split_where(text, c => c != ' ' and is_blank(c)).join("")

  // Decomposing gives a styled letter its alphabet, but turns some others into a space and a mark.
  both_forms = "{unicode.nfc(drawn)} {unicode.nfkd(drawn)}"
  words = unicode.split_where(both_forms, c => not unicode.is_word_char(c))
  alphabets: [unicode.Script] = [:latin, :greek, :cyrillic]
  words.any(word => {
    used = alphabets.count(alphabet => {
      word.chars.any(c => unicode.script(c) == alphabet and not math_symbols.contains("{c}"))
    })

    used > 1
  })
}

// Each row has the Cyrillic and Greek letters that look like a Latin one, as capitals or not.
table as_latin(c: Char) -> Char {
  '\u{430}' or '\u{3B1}'              => 'a'
  '\u{432}' or '\u{3B2}'              => 'b'
  '\u{441}'                           => 'c'
  '\u{501}'                           => 'd'
  '\u{435}' or '\u{3B5}'              => 'e'
  '\u{43D}' or '\u{4BB}' or '\u{3B7}' => 'h'
  '\u{456}' or '\u{3B9}'              => 'i'
  '\u{458}' or '\u{3F3}'              => 'j'
  '\u{43A}' or '\u{3BA}'              => 'k'
  '\u{4CF}'                           => 'l'
  '\u{43C}' or '\u{3BC}'              => 'm'
  '\u{3BD}'                           => 'n'
  '\u{43E}' or '\u{3BF}'              => 'o'
  '\u{440}' or '\u{3C1}'              => 'p'
  '\u{51B}'                           => 'q'
  '\u{455}'                           => 's'
  '\u{442}' or '\u{3C4}'              => 't'
  '\u{475}'                           => 'v'
  '\u{51D}'                           => 'w'
  '\u{445}' or '\u{3C7}'              => 'x'
  '\u{443}' or '\u{4AF}' or '\u{3C5}' => 'y'
  '\u{3B6}'                           => 'z'
  else                                => c
}
