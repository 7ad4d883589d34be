// The form in which words are compared. It removes what only a keyboard decides, and leaves what a
// region decides to the editors' tables.
import unicode

// In bytes. The longest Quechua words in print are well under half of this.
pub const max_size = 200

// Ignores case, how an accent is encoded, the shape of an apostrophe, invisible characters and
// extra spaces.
pub fn key(word: Str) -> Text {
  // Invisible characters go first, since one may come between two spaces, or before an accent.
  // Apostrophes come after case and accents, since some have a capital or a second encoding.
  folded = unicode.fold_simple(unicode.nfd(unicode.words(visible(word)).list().join(" ")))
  var plain = ""
  for letter in folded.chars {
    plain.push_char(if is_apostrophe(letter) { '\'' } else { letter })
  }

  unicode.nfc(plain)
}

fn is_apostrophe(letter: Char) -> Bool {
  letter is '’' | '‘' | '‛' | 'ʼ' | 'ʻ' | '´' | '`' | 'ꞌ' | '′' | '＇'
}

// The text without its invisible characters.
pub fn visible(text: Str) -> Text {
  if text.is_ascii() { return text }
  unicode.split_where(text, is_invisible).join("")
}

// A soft hyphen, and the zero-width spaces, joiners and marks that come along with pasted text.
fn is_invisible(letter: Char) -> Bool {
  letter is '\u{ad}' | '\u{200b}'..='\u{200f}' | '\u{2060}' | '\u{feff}'
}

// Whether the text has nothing but invisible characters and spaces.
pub fn is_empty(text: Str) -> Bool {
  unicode.trim_where(text, letter => letter.is_space() or is_invisible(letter)).is_empty()
}

pub fn is_valid(word: Str) -> Bool {
  visible(word).size <= max_size and not word.has_controls() and 1 <= key(word).size <= max_size
}

expect key(" T’ANTA  Wasi") == "t'anta wasi"
expect key("N\u{303}awi") == "ñawi" and key("nawi") != key("ñawi")
expect not is_valid(" ") and not is_valid("a\rb") and not is_valid("a".repeat(201))
expect is_valid("a\u{ad}".repeat(200)) and not is_valid("a\u{ad}".repeat(201))
