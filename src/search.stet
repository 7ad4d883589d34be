// Finds the entries that a word leads to.
import ./entries { Entry }
import ./lexicon { Lexicon }
import ./words

pub fn find(lexicon: Lexicon, dictionary: Str, word: Str) -> List<Entry> {
  lexicon.listed.with_form(dictionary, words.key(word))
}
