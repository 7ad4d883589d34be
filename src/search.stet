// Finds the entries that a word leads to.
import ./entries { Entry }
import ./lexicon { Lexicon }
import ./words

// For each dictionary, so that one region's words can't crowd out another's.
pub const max_matches = 2_000

pub table Strategy | description: Str {
  exact            | "The headword as it is written, ignoring case"
  prefix           | "Headwords that begin with the word"
}

pub const default_strategy: Strategy = :exact

// The different headwords that match. If there are over `max_matches`, some may be left out, but
// the result still has over that many.
pub fn headwords(lexicon: Lexicon, dictionary: Str, strategy: Strategy, word: Str) -> List<Text> {
  match strategy {
    :exact => Set.of(find(lexicon, dictionary, word).map(entry => entry.headword)).keys()
    :prefix => with_prefix(lexicon, dictionary, words.key(word))
  }
}

fn with_prefix(lexicon: Lexicon, dictionary: Str, prefix: Str) -> List<Text> {
  var found = Set<Text>()
  lexicon.listed.scan_prefix(dictionary, prefix, entry => {
    _ = found.add(entry.headword)
    found.size <= max_matches
  })

  found.keys()
}

pub fn find(lexicon: Lexicon, dictionary: Str, word: Str) -> List<Entry> {
  lexicon.listed.with_form(dictionary, words.key(word))
}
