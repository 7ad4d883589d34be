// Word lists and texts that the tests of several modules use.
import ./breakdowns { Grammar }
import ./lexicon { Lexicon }
import ./spellings
import ./suffixes

// A lexicon that has these tables, and no word lists yet.
pub fn lexicon_of(swap_rows: Str = "", suffix_rows: Str = "classes | noun") -> Lexicon {
  Lexicon(Grammar { spellings: spellings.parse(swap_rows), suffixes: suffixes.parse(suffix_rows) })
}

// The fields of a word list's first record.
pub fn description(title: Str = "T") -> Text { "title: {title}\nregion: R\nsource: S\n" }

// A word list's file. Each of the records ends with its period.
pub fn word_list(records: [Text]) -> Text { "{description()}.\n{records.join("")}" }

pub fn noun_record(word: Str, text: Str) -> Text { "word: {word}\nclass: noun\n\n{text}\n.\n" }

pub const invisibles = "\u{ad}\u{200b}\u{200c}\u{200d}\u{200e}\u{200f}\u{2060}\u{feff}"

// This doesn't call `words.visible`, which the tests check.
pub fn without_invisibles(text: Str) -> Text {
  var seen = ""
  for letter in text.chars {
    if not invisibles.chars.has(letter) { seen.push_char(letter) }
  }

  seen
}
