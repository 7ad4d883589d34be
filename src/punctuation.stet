// The punctuation that comes along with a word that's copied out of a text. A lookup may drop any
// of it from either end, but needn't drop it all, since a headword or a table may use a mark too.
// The same goes for the punctuation around a headword or a root.
import unicode

const marks: [Char] = [
  '.', ',', ';', ':', '!', '?', '¡', '¿', '…', '(', ')', '[', ']', '«', '»', '"', '“', '”', '—',
  '–',
]

// A key has no other kind of space.
fn is_droppable(letter: Char) -> Bool { letter == ' ' or marks.has(letter) }

// Where the word alone starts and ends in a key. Punctuation with no word is left whole.
fn bounds(key: Str) -> (Size, Size) {
  (before, rest) = unicode.split_prefix_where(key, is_droppable)
  if rest.is_empty() { return (0, key.size) }
  (before.size, before.size + unicode.split_suffix_where(rest, is_droppable).0.size)
}

pub fn word_alone(key: Str) -> Str {
  (start, end) = bounds(key)
  key[start..end]
}

// How many bytes of punctuation come before a word, and after it. They're compared in that order.
pub data Marks { before: Size = 0, after: Size = 0 }

pub Marks is Ordered

pub fn marks_around(key: Str) -> Marks {
  (start, end) = bounds(key)
  Marks { before: start, after: key.size - end }
}

// A key, less some of the marks before its word. What's looked up may end anywhere in the text from
// `word_end` on.
pub data Opening { text: Str, word_start: Size, word_end: Size }

// The marks in the text's first `size` bytes, or none if those stop short of the word's end.
pub fn Opening.marks_in_first(self, size: Size) -> Marks? {
  Marks { before: @word_start, after: try Size.of(size - @word_end) }
}

// Those that keep the fewest marks come first.
pub fn openings(key: Str) -> List<Opening> {
  (start, end) = bounds(key)
  var found = List<Opening>()
  for at in reverse 0..=start {
    if key.is_boundary(at) {
      found.push(Opening { text: key[at..], word_start: start - at, word_end: end - at })
    }
  }

  found
}

// Whether dropping marks and spaces from the ends of `sent` can leave `word`.
pub fn can_leave(sent: Str, word: Str) -> Bool {
  claim result == leaves(sent, word)

  if sent == word { return true }
  for at in 0..=sent.size - word.size {
    before = sent.slice(0, at) else continue
    after = sent.slice(at + word.size, sent.size) else continue
    is_here = sent.bytes[at..at + word.size] == word.bytes
    if is_here and is_all_droppable(before) and is_all_droppable(after) { return true }
  }

  false
}

// The same for a headword or a root, which stays whole if it has no word.
pub fn can_trim(form: Str, trimmed: Str) -> Bool {
  claim result == trims_to(form, trimmed)

  form == trimmed or (not is_all_droppable(form) and can_leave(form, trimmed))
}

fn is_all_droppable(text: Str) -> Bool {
  claim result == is_punctuation(text)

  text.char_list().all(is_droppable)
}

// ## What may be dropped, as the claims state it

// What was sent is the word, with nothing but punctuation before it and after it.
pub spec fn leaves(sent: Str, word: [u8]) -> Bool {
  sent.bytes == word or any at in 0..=sent.size - word.size {
    sent.bytes[at..at + word.size] == word
      and sent.slice(0, at) is some(before)
      and sent.slice(at + word.size, sent.size) is some(after)
      and is_punctuation(before)
      and is_punctuation(after)
  }
}

pub spec fn trims_to(form: Str, trimmed: [u8]) -> Bool {
  form.bytes == trimmed or (not is_punctuation(form) and leaves(form, trimmed))
}

spec fn is_punctuation(text: Str) -> Bool {
  every letter in text.char_list() {
    letter is ' ' | '.' | ',' | ';' | ':' | '!' | '?' | '¡' | '¿' | '…'
      or letter is '(' | ')' | '[' | ']' | '«' | '»' | '"' | '“' | '”' | '—' | '–'
  }
}
