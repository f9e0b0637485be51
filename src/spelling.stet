// Compares text that people type by how it looks on a screen, and not by its bytes.
import calls
import unicode

// Two texts have the same key if they differ only in case, in spacing, in characters that aren't
// drawn, or in the letters of `as_latin`. Accents still count. Spaces are dropped and not merged,
// since some are too thin to see.
pub fn key(text: Str) -> Text {
  drawn = unicode.split_where(text, c => is_blank(c)).join("")
  var latin = ""
  for c in unicode.nfkd(unicode.fold_full(unicode.nfkd(drawn))).chars {
    latin.push_char(as_latin(c))
  }

  latin
}

// Refuses text whose key wouldn't say how it looks.
pub fn check_is_readable(text: Str, field: Literal) {
  if key(text).is_empty() or text.chars.any(changes_direction) {
    fail calls.invalid("That has hidden characters in it. Please type it again.", field: field)
  }
}

const blank_braille = '\u{2800}'

fn is_blank(c: Char) -> Bool {
  c.is_space()
    or unicode.is_default_ignorable(c)
    or unicode.category(c) is :control
    or c == blank_braille
}

// After one of these, "nna" can be drawn as "ann".
fn changes_direction(c: Char) -> Bool { c is '\u{202A}'..='\u{202E}' | '\u{2066}'..='\u{2069}' }

// Each row has the Cyrillic and Greek letters that look like a Latin one, as capitals or not.
table as_latin(c: Char) -> Char {
  '\u{430}' or '\u{3B1}'              => 'a'
  '\u{432}' or '\u{3B2}'              => 'b'
  '\u{441}'                           => 'c'
  '\u{501}'                           => 'd'
  '\u{435}' or '\u{3B5}'              => 'e'
  '\u{43D}' or '\u{4BB}' or '\u{3B7}' => 'h'
  '\u{456}' or '\u{3B9}'              => 'i'
  '\u{458}' or '\u{3F3}'              => 'j'
  '\u{43A}' or '\u{3BA}'              => 'k'
  '\u{43C}' or '\u{3BC}'              => 'm'
  '\u{3BD}'                           => 'n'
  '\u{43E}' or '\u{3BF}'              => 'o'
  '\u{440}' or '\u{3C1}'              => 'p'
  '\u{51B}'                           => 'q'
  '\u{455}'                           => 's'
  '\u{442}' or '\u{3C4}'              => 't'
  '\u{51D}'                           => 'w'
  '\u{445}' or '\u{3C7}'              => 'x'
  '\u{443}' or '\u{3C5}'              => 'y'
  '\u{3B6}'                           => 'z'
  else                                => c
}
