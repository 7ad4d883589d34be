// Finds the entries that a word leads to. A word is passed here as its key.
import ./breakdowns { Breakdown, Grammar }
import ./entries { Entry }
import ./library { EntryId, Library }
import ./peeling
import ./words

// For each dictionary, so that one region's words can't crowd out another's.
pub const max_matches = 2_000

pub table Strategy | description: Str {
  exact            | "The headword as it is written, ignoring case"
  prefix           | "Headwords that begin with the word"
  spelling         | "Headwords in any spelling that the editors relate to the word"
  root             | "Headwords in any spelling, and beneath suffixes (DEFINE explains each)"
}

pub const default_strategy: Strategy = :root

pub data Hit { id: EntryId, entry: Entry, breakdowns: List<Breakdown> }

// That of its best breakdown.
pub fn Hit.rank(self) -> (Int, Int) { @breakdowns[0].parts.rank() }

// The hit has a breakdown, and each rebuilds this word from the hit's own entry.
pub spec fn Hit.is_for(self, grammar: Grammar, key: [u8]) -> Bool {
  @breakdowns.size > 0 and every found in @breakdowns {
    breakdowns.rebuilds(grammar, @entry.lexeme(), key, found.parts)
  }
}

// Every entry from which the word can be made, with the closest first.
pub fn find(library: Library, dictionary: Str, key: Str) -> List<Hit> {
  claim every hit in result { hit.is_for(library.lexicon.grammar, key) }

  var hits = List<Hit>(), tried = Set<EntryId>()
  for (_, form) in candidates(library, dictionary, key) {
    for (id, entry) in library.with_form(dictionary, form) {
      if not tried.add(id) { continue }
      found = peeling.breakdowns_of(library.lexicon.grammar, entry.lexeme(), key)
      if not found.is_empty() { hits.push(Hit { id, entry, breakdowns: found }) }
    }
  }

  hits.sort_by(hit => (hit.rank(), hit.entry.headword[..]))
  hits
}

// Each start of the word, as its size, with each start of a form that it might be a spelling of.
pub fn candidates(library: Library, dictionary: Str, key: Str) -> List<(Size, Text)> {
  library.lexicon.grammar.spellings.candidates(key, start => library.has_prefix(dictionary, start))
}

// The different headwords that match. If there are over `max_matches`, some may be left out, but
// the result still has over that many.
pub fn headwords(library: Library, dictionary: Str, strategy: Strategy, key: Str) -> List<Text> {
  match strategy {
    :exact => {
      listed = library.with_form(dictionary, key).map(((_, entry)) => entry.headword)
      distinct(listed).filter(headword => words.key(headword) == key)  // The index has roots too.
    }
    :prefix => with_prefix(library, dictionary, key)
    :spelling => headwords_found(library, dictionary, key).filter(headword => {
      library.lexicon.grammar.spellings.relate(key, words.key(headword)) is not none
    })
    :root => headwords_found(library, dictionary, key)
  }
}

fn headwords_found(library: Library, dictionary: Str, key: Str) -> List<Text> {
  distinct(find(library, dictionary, key).map(hit => hit.entry.headword))
}

fn distinct(texts: [Text]) -> List<Text> { Set.of(texts).keys() }

fn with_prefix(library: Library, dictionary: Str, prefix: Str) -> List<Text> {
  var found = Set<Text>()
  library.scan_prefix(dictionary, prefix, (_, entry) => {
    // The index has roots too.
    if words.key(entry.headword).starts_with(prefix) { _ = found.add(entry.headword) }
    found.size <= max_matches
  })

  found.keys().sorted_by(headword => words.key(headword))
}
