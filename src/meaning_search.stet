// Finds entries by what they mean.
import ./breakdowns { Rank }
import ./entries { Entry }
import ./library { EntryId, Library }
import ./meanings
import ./search { Match }
import ./words

pub table Strategy | description: Str {
  meaning          | "Headwords that have this meaning, or these words within one"
}

// What's looked for, which is the same in every dictionary.
pub type Query = phrase(row: Text)

pub fn query_for(strategy: Strategy, word: Str) -> Query {
  match strategy {
    :meaning => :phrase(meanings.row_of(word))
  }
}

// How close an entry is, if it matches. As with a breakdown, none is closer than `best_rank`.
fn Query.rank(self, entry: Entry) -> Rank? {
  match self {
    :phrase(row) => {
      fits = entry.meanings().filter_map(meaning => meaning.fit(row))
      (try fits.map(fit => Int(fit)).min(), 0)
    }
  }
}

// A common word matches much of a dictionary, so a hit doesn't hold its whole entry.
pub data Hit { id: EntryId, headword: Text, key: Text, rank: Rank }

// Every entry that matches, with the closest first.
pub fn find(library: Library, dictionary: Str, query: Query) -> List<Hit> {
  var hits = candidates(library, dictionary, query).filter_map(id => {
    entry = library.entry(id)
    rank = try query.rank(entry)
    Hit { id, headword: entry.headword, key: words.key(entry.headword), rank }
  })

  hits.sort_by(hit => (hit.rank, hit.key[..], hit.id.position()))
  hits
}

fn candidates(library: Library, dictionary: Str, query: Query) -> List<EntryId> {
  found = match query {
    :phrase(row) => library.with_phrase(dictionary, row)
  }

  Set.of(found).keys()
}

// The different headwords that match, with the closest first.
pub fn matches(library: Library, dictionary: Str, query: Query) -> List<Match> {
  hits = find(library, dictionary, query)
  search.distinct_matches(hits.map(hit => Match { headword: hit.headword, rank: hit.rank }))
}
