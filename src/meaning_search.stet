// Finds entries by what they mean.
import ./entries { Entry }
import ./library { EntryId, Library }
import ./meanings { Meaning }
import ./punctuation
import ./search
import ./wire { quote }
import ./words

// How many whole entries are given from each dictionary.
pub const max_entries = 100

pub table Strategy | description: Str {
  meaning          | "Headwords that have this meaning, or these words within one"
  synonym          | "Headwords that share a meaning with the Quechua word"
}

// An entry that a search for synonyms starts from, with the rows of its meanings.
pub data Start { dictionary: Text, headword: Text, rows: List<Text> }

// What's looked for, which is the same in every dictionary. `rows` has those of all the starts.
pub type Query = phrase(row: Text) | synonyms(starts: List<Start>, rows: Set<Text>)

pub fn query_for(library: Library, strategy: Strategy, word: Str) -> Query {
  match strategy {
    :meaning => :phrase(meanings.row_of(word))
    :synonym => {
      starts = starts_of(library, words.key(word))
      :synonyms(starts, Set.of(starts.flat_map(start => start.rows)))
    }
  }
}

// A headword that has punctuation has to be a start for itself, or its synonyms would only go one
// way. It may be closer than all that the word alone finds, and mustn't hide those.
fn starts_of(library: Library, key: Str) -> List<Start> {
  var starts = List<Start>(), seen = Set<(Text, EntryId)>()
  for word in Set.of([punctuation.word_alone(key), key]) {
    for hit in closest_hits(library, word) {
      if not seen.add((hit.entry.dictionary, hit.id)) { continue }
      starts.push(Start {
        dictionary: hit.entry.dictionary,
        headword: hit.entry.headword,
        rows: hit.entry.meanings().map(meaning => meaning.row),
      })
    }
  }

  starts
}

// The closest of the entries that `DEFINE *` finds, in its order.
fn closest_hits(library: Library, key: Str) -> List<search.Hit> {
  hits = library.lexicon.dictionaries.flat_map(each => search.find(library, each.name, key))
  closest = hits.map(hit => hit.rank).min()
  hits.filter(hit => hit.rank == closest)
}

// How far an entry is from what was asked, so lower is closer. For a phrase, it's the position of
// the entry's best `Fit`. For synonyms, it's how many of the starts' meanings the entry lacks.
pub type Distance = Int

pub const no_distance: Distance = 0

// Returns none if the entry doesn't match.
fn Query.distance(self, entry: Entry) -> Distance? {
  claim (result is not none) == any meaning in entry.meanings() { @is_met_by(meaning) }

  match self {
    :phrase(row) => {
      fits = entry.meanings().filter_map(meaning => meaning.fit(row))
      fits.map(fit => Int(fit)).min()
    }
    :synonyms(_, rows) => {
      shared = entry.meanings().count(meaning => rows.has(meaning.row))
      if shared == 0 { none } else { rows.size - shared }
    }
  }
}

pub fn Query.is_met_by(self, meaning: Meaning) -> Bool {
  match self {
    :phrase(row) => meaning.fit(row) is not none
    :synonyms(_, rows) => rows.has(meaning.row)
  }
}

// Says which of an entry's meanings matched, and which starts have one of those.
pub fn Query.explain(self, entry: Entry) -> List<Text> {
  // The `Meaning:` lines are of just those meanings of the entry that match, as they're written.
  claim result.first_items(@meaning_lines(entry).size).map(line => line.bytes)
    == @meaning_lines(entry)
  claim every line in result[@meaning_lines(entry).size..] { line.starts_with("Shared with: ") }

  matched = entry.meanings().filter(meaning => @is_met_by(meaning))
  lines = matched.map(meaning => "Meaning: {meaning.written}")
  :synonyms(starts, _) = self else return lines
  rows = Set.of(matched.map(meaning => meaning.row))
  sharing = starts.filter(start => start.rows.any(row => rows.has(row)))
  lines + sharing.map(start => "Shared with: {start.dictionary} {quote(start.headword)}")
}

pub spec fn Query.meaning_lines(self, entry: Entry) -> [List<u8>] {
  entry.meanings()
    .filter(meaning => @is_met_by(meaning))
    .map(meaning => "Meaning: ".bytes + meaning.written.bytes)
}

// A common word matches much of a dictionary, so a hit doesn't hold its whole entry.
pub data Hit { id: EntryId, headword: Text, key: Text, distance: Distance }

// Every entry that matches, with the closest first.
pub fn find(library: Library, dictionary: Str, query: Query) -> List<Hit> {
  claim every hit in result {
    query.distance(library.entry(dictionary, hit.id)) == hit.distance
  }

  claim every id in candidates(library, dictionary, query) {
    if query.distance(library.entry(dictionary, id)) is not none {
      any hit in result { hit.id == id }
    }
  }

  claim every later in 0..result.size {
    every earlier in 0..later { result[earlier].distance <= result[later].distance }
  }

  var hits = candidates(library, dictionary, query).filter_map(id => {
    entry = library.entry(dictionary, id)
    distance = try query.distance(entry)
    Hit { id, headword: entry.headword, key: words.key(entry.headword), distance }
  })

  hits.sort_by(hit => (hit.distance, hit.key[..], hit.id.position()))
  hits
}

fn candidates(library: Library, dictionary: Str, query: Query) -> List<EntryId> {
  found = match query {
    :phrase(row) => library.with_phrase(dictionary, row)
    :synonyms(_, rows) => rows.keys().flat_map(row => library.with_meaning(dictionary, row))
  }

  Set.of(found).keys()
}
