// Finds the entries that a word leads to. A word is passed here as its key.
import ./breakdowns { best_rank, Breakdown, Grammar, Rank }
import ./entries { Entry }
import ./library { EntryId, Library }
import ./peeling
import ./punctuation
import ./words

// For each dictionary, so that one region's words can't crowd out another's.
pub const max_matches = 2_000

pub table Strategy | description: Str {
  exact            | "The headword as it is written, ignoring case"
  prefix           | "Headwords that begin with the word"
  spelling         | "Headwords in any spelling that the editors relate to the word"
  root             | "Headwords in any spelling, and beneath suffixes (DEFINE explains each)"
}

pub const default_strategy: Strategy = :root

// `rank` is that of the first breakdown, which is the best.
pub data Hit { id: EntryId, entry: Entry, breakdowns: List<Breakdown>, rank: Rank }

// The hit has a breakdown, and each rebuilds this word from the hit's own entry.
pub spec fn Hit.is_for(self, grammar: Grammar, key: Str) -> Bool {
  @breakdowns.size > 0 and every found in @breakdowns {
    breakdowns.rebuilds(grammar, @entry.lexeme(), key, found.parts)
  }
}

// Every entry from which the word can be made, with or without the punctuation around either. The
// closest come first.
pub fn find(library: Library, dictionary: Str, key: Str) -> List<Hit> {
  claim every hit in result { hit.is_for(library.lexicon.grammar, key) }
  claim every hit in result {
    best_rank <= hit.rank and hit.rank == hit.breakdowns[0].parts.rank()
  }

  var hits = List<Hit>()
  for (id, entry) in take entries_to_try(library, dictionary, key) {
    invariant every hit in hits { hit.is_for(library.lexicon.grammar, key) }
    invariant every hit in hits {
      best_rank <= hit.rank and hit.rank == hit.breakdowns[0].parts.rank()
    }

    found = peeling.breakdowns_of(library.lexicon.grammar, entry.lexeme(), key)
    best = found.first() else continue
    hits.push(Hit { id, entry, breakdowns: found, rank: best.parts.rank() })
  }

  hits.sort_by(hit => (hit.rank, hit.entry.headword[..]))
  hits
}

// Each entry whose headword or root might be spelled by a start of the word.
fn entries_to_try(library: Library, dictionary: Str, key: Str) -> List<(EntryId, Entry)> {
  var found = List<(EntryId, Entry)>(), seen = Set<EntryId>()
  for form in forms_to_try(library, dictionary, key) {
    for (id, entry) in take library.with_form(dictionary, form) {
      if seen.add(id) { found.push((id, entry)) }
    }
  }

  found
}

fn forms_to_try(library: Library, dictionary: Str, key: Str) -> List<Text> {
  var forms = Set<Text>()
  for opening in punctuation.openings(key) {
    for (_, start) in candidates(library, dictionary, opening.text) {
      _ = forms.add(punctuation.word_alone(start))
    }
  }

  forms.keys()
}

// Each start of the word, as its size, with each start of a form that it might be a spelling of.
pub fn candidates(library: Library, dictionary: Str, key: Str) -> List<(Size, Text)> {
  library.lexicon.grammar.spellings.candidates(key, start => library.has_prefix(dictionary, start))
}

// `exact` and `prefix` have no degrees, so all of their matches have the best rank.
pub data Match { headword: Text, rank: Rank = best_rank }

// The different headwords that match. If there are over `max_matches`, some may be left out, but
// the result still has over that many.
pub fn matches(library: Library, dictionary: Str, strategy: Strategy, key: Str) -> List<Match> {
  match strategy {
    :exact => {
      listed = library.with_form(dictionary, key).map(((_, entry)) => entry.headword)
      distinct(listed)
        .filter(headword => words.key(headword) == key)  // The index has other forms too.
        .map(headword => Match { headword })
    }
    :prefix => with_prefix(library, dictionary, key).map(headword => Match { headword })
    :spelling => by_spelling(library, dictionary, key)
    :root => by_root(library, dictionary, key)
  }
}

// Only the headword counts here, and it has no suffixes.
fn by_spelling(library: Library, dictionary: Str, key: Str) -> List<Match> {
  table = library.lexicon.grammar.spellings
  headwords = entries_to_try(library, dictionary, key).map(((_, entry)) => entry.headword)
  var spelled = distinct(headwords).filter_map(headword => {
    swaps = try peeling.fewest_swaps(table, key, words.key(headword))
    Match { headword, rank: (swaps, 0) }
  })

  spelled.sort_by(found => (found.rank, found.headword[..]))
  spelled
}

// Of the entries that share a headword, the closest comes first, and gives the rank.
fn by_root(library: Library, dictionary: Str, key: Str) -> List<Match> {
  var found = List<Match>(), seen = Set<Text>()
  for hit in find(library, dictionary, key) {
    if seen.add(hit.entry.headword) {
      found.push(Match { headword: hit.entry.headword, rank: hit.rank })
    }
  }

  found
}

fn distinct(texts: [Text]) -> List<Text> { Set.of(texts).keys() }

fn with_prefix(library: Library, dictionary: Str, prefix: Str) -> List<Text> {
  var found = Set<Text>()
  library.scan_prefix(dictionary, prefix, (_, entry) => {
    // The index has other forms too.
    if words.key(entry.headword).starts_with(prefix) { _ = found.add(entry.headword) }
    found.size <= max_matches
  })

  found.keys().sorted_by(headword => words.key(headword))
}
