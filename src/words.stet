// The form in which words are compared. It removes what only a keyboard decides, and leaves what a
// region decides to the editors' tables.
import unicode

// In bytes. The longest Quechua words in print are well under half of this.
pub const max_size = 200

// Ignores case, how an accent is encoded, the shape of an apostrophe and extra spaces.
pub fn key(word: Str) -> Text {
  // Apostrophes come after case and accents, since some have a capital or a second encoding.
  folded = unicode.fold_simple(unicode.nfd(unicode.words(word).list().join(" ")))
  var plain = ""
  for letter in folded.chars {
    plain.push_char(if is_apostrophe(letter) { '\'' } else { letter })
  }

  unicode.nfc(plain)
}

fn is_apostrophe(letter: Char) -> Bool {
  letter is '’' | '‘' | '‛' | 'ʼ' | 'ʻ' | '´' | '`' | 'ꞌ' | '′' | '＇'
}

pub fn is_valid(word: Str) -> Bool {
  word.size <= max_size and not word.has_controls() and 1 <= key(word).size <= max_size
}

expect key(" T’ANTA  Wasi") == "t'anta wasi"
expect key("N\u{303}awi") == "ñawi" and key("nawi") != key("ñawi")
expect not is_valid(" ") and not is_valid("a\rb") and not is_valid("a".repeat(201))
