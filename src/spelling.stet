// Everything that makes two spellings the same: invisible characters, spacing, apostrophes, case
// and how an accent is typed.
import unicode

// These come with text that's pasted or saved from an editor, and a trainee can't see them.
fn is_invisible(c: Char) -> Bool {
  c is '\u{ad}' | '\u{200b}' | '\u{200e}' | '\u{200f}' | '\u{2060}' | '\u{feff}'
}

pub fn is_blank(text: Str) -> Bool { text.chars.all(c => c.is_space() or is_invisible(c)) }

pub fn without_invisibles(text: Str) -> Text {
  var visible = ""
  for c in text.chars {
    if not is_invisible(c) { visible.push_char(c) }
  }

  visible
}

// Any kind and amount of white space separates two words.
pub fn words(text: Str) -> List<Str> { unicode.words(text) }

pub fn plain_apostrophes(text: Str) -> Text {
  text.replace("\u{2018}", "'").replace("\u{2019}", "'")
}

// Two names, or two addresses, are the same if they have the same key. They're stored without their
// invisible characters and with one space between words, so the key only has to see to the rest.
pub fn key_of(text: Str) -> Text { unicode.name_key(plain_apostrophes(text)) }
