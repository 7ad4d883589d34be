// Finds the entries that a word leads to. A word is passed here as its key.
import ./breakdowns { Breakdown }
import ./entries { Entry }
import ./lexicon { Lexicon }
import ./peeling
import ./words

// For each dictionary, so that one region's words can't crowd out another's.
pub const max_matches = 2_000

pub table Strategy | description: Str {
  exact            | "The headword as it is written, ignoring case"
  prefix           | "Headwords that begin with the word"
  spelling         | "Headwords in any spelling that the editors relate to the word"
  root             | "Headwords in any spelling, and beneath suffixes (DEFINE explains each)"
}

pub const default_strategy: Strategy = :root

pub data Hit { number: Int, entry: Entry, breakdowns: List<Breakdown> }

// Every entry from which the word can be made, with the closest first.
pub fn find(lexicon: Lexicon, dictionary: Str, key: Str) -> List<Hit> {
  var hits = List<Hit>(), tried = Set<Int>()
  for (_, form) in candidates(lexicon, dictionary, key) {
    for (number, entry) in lexicon.listed.with_form(dictionary, form) {
      if not tried.add(number) { continue }
      found = peeling.breakdowns_of(lexicon.grammar, entry.lexeme(), key)
      if not found.is_empty() { hits.push(Hit { number, entry, breakdowns: found }) }
    }
  }

  hits.sort_by(hit => (hit.breakdowns[0].parts.rank(), hit.entry.headword[..]))
  hits
}

// Each start of the word, as its size, with each start of a form that it might be a spelling of.
pub fn candidates(lexicon: Lexicon, dictionary: Str, key: Str) -> List<(Size, Text)> {
  lexicon.grammar.spellings.candidates(key, start => lexicon.listed.has_prefix(dictionary, start))
}

// The different headwords that match. If there are over `max_matches`, some may be left out, but
// the result still has over that many.
pub fn headwords(lexicon: Lexicon, dictionary: Str, strategy: Strategy, key: Str) -> List<Text> {
  match strategy {
    :exact => headwords_where(lexicon, dictionary, key, headword => headword == key)
    :prefix => with_prefix(lexicon, dictionary, key)
    :spelling => headwords_where(lexicon, dictionary, key, headword => {
      lexicon.grammar.spellings.relate(key, headword) is not none
    })
    :root => headwords_where(lexicon, dictionary, key, _ => true)
  }
}

// Those of `find`'s headwords whose keys pass a test.
fn headwords_where(
  lexicon: Lexicon,
  dictionary: Str,
  key: Str,
  test: fn(Str) -> Bool,
) -> List<Text> {
  found = find(lexicon, dictionary, key).map(hit => hit.entry.headword)
  Set.of(found).filter(headword => test(words.key(headword))).keys()
}

fn with_prefix(lexicon: Lexicon, dictionary: Str, prefix: Str) -> List<Text> {
  var found = Set<Text>()
  lexicon.listed.scan_prefix(dictionary, prefix, (_, entry) => {
    // The index has roots too.
    if words.key(entry.headword).starts_with(prefix) { _ = found.add(entry.headword) }
    found.size <= max_matches
  })

  found.keys().sorted_by(headword => words.key(headword))
}
