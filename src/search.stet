// Finds the entries that a word leads to.
import ./entries { Entry }
import ./lexicon { Lexicon }
import ./spellings { Step }
import ./words

// For each dictionary, so that one region's words can't crowd out another's.
pub const max_matches = 2_000

pub table Strategy | description: Str {
  exact            | "The headword as it is written, ignoring case"
  prefix           | "Headwords that begin with the word"
  spelling         | "Headwords in any spelling that the editors relate to the word"
}

pub const default_strategy: Strategy = :spelling

// The different headwords that match. If there are over `max_matches`, some may be left out, but
// the result still has over that many.
pub fn headwords(lexicon: Lexicon, dictionary: Str, strategy: Strategy, word: Str) -> List<Text> {
  match strategy {
    :exact => distinct(lexicon.listed.with_form(dictionary, words.key(word)))
    :spelling => distinct(find(lexicon, dictionary, word).map(hit => hit.entry))
    :prefix => with_prefix(lexicon, dictionary, words.key(word))
  }
}

fn with_prefix(lexicon: Lexicon, dictionary: Str, prefix: Str) -> List<Text> {
  var found = Set<Text>()
  lexicon.listed.scan_prefix(dictionary, prefix, entry => {
    _ = found.add(entry.headword)
    found.size <= max_matches
  })

  found.keys()
}

fn distinct(found: [Entry]) -> List<Text> { Set.of(found.map(entry => entry.headword)).keys() }

pub data Hit { entry: Entry, steps: List<Step> }

// The closest spellings come first.
pub fn find(lexicon: Lexicon, dictionary: Str, word: Str) -> List<Hit> {
  key = words.key(word)
  candidates =
    lexicon.spellings.candidates(key, start => lexicon.listed.has_prefix(dictionary, start))
  var hits = List<Hit>()
  for (end, form) in candidates {
    if end < key.size { continue }
    for entry in lexicon.listed.with_form(dictionary, form) {
      if lexicon.spellings.relate(key, form) is some(steps) { hits.push(Hit { entry, steps }) }
    }
  }

  hits.sort_by(hit => (hit.steps.count(step => step.is_swap()), hit.entry.headword[..]))
  hits
}
