// The replies to lookups by meaning: XFIND, and MATCH by `meaning` and `synonym`.
import ./entries { Entry }
import ./lexicon { Dictionary }
import ./library { Library }
import ./meaning_search { Distance, max_entries, no_distance, Query, Strategy }
import ./reply { Part, Reply }
import ./results { ending, entry_part, Found, list_matches, match_line, search_in }

pub fn match_meaning(library: Library, database: Str, strategy: Strategy, word: Str) -> Reply {
  query = meaning_search.query_for(library, strategy, word)
  list_matches(search_in(library.lexicon, database, no_distance, dictionary => {
    hits = meaning_search.find(library, dictionary.name, query)
    headwords = Set.of(hits.map(hit => hit.headword[..])).keys()
    Found {
      items: headwords.map(headword => match_line(dictionary, headword)),
      closest: hits.first()?.distance,
    }
  }))
}

pub fn find_entries(library: Library, database: Str, strategy: Strategy, word: Str) -> Reply {
  // Each text that's sent is of an entry that the search found for this very word.
  claim if succeeds {
    every part in result {
      if part.text is not none {
        any dictionary in library.lexicon.dictionaries {
          is_hit_by_meaning(
            library,
            dictionary,
            meaning_search.query_for(library, strategy, word),
            part,
          )
        }
      }
    }
  }

  query = meaning_search.query_for(library, strategy, word)
  lists = search_in(
    library.lexicon,
    database,
    no_distance,
    dictionary => entries_in(library, dictionary, query),
  )
  kept = lists.map(list => copy list.first_items(max_entries))
  definitions = kept.flat_map(parts => parts)
  prove every list in lists { are_hits_by_meaning(library, query, list) }
  prove every list in kept { are_hits_by_meaning(library, query, list) }
  prove are_hits_by_meaning(library, query, definitions)

  if definitions.is_empty() { return reply.status("552 no match") }
  reply.status("150 {definitions.size} definitions retrieved")
    + definitions
    + [ending(lists, max_entries)]
}

// If there are over `max_entries`, the result has just one more than that.
fn entries_in(library: Library, dictionary: Dictionary, query: Query) -> Found<Part, Distance> {
  claim every part in result.items { is_hit_by_meaning(library, dictionary, query, part) }

  // These are the search's first hits, in its order, so none that's left out is closer.
  claim result.items.size == min(meaning_search.find(library, dictionary.name, query).size, 101)
  claim every at, part in result.items {
    hit = meaning_search.find(library, dictionary.name, query)[at]
    gives_entry(query, library.entry(dictionary.name, hit.id), part)
  }

  hits = meaning_search.find(library, dictionary.name, query)
  Found {
    items: hits.first_items(max_entries + 1).map(hit => {
      entry = library.entry(dictionary.name, hit.id)
      entry_part(dictionary, hit.id, entry, query.explain(entry))
    }),
    closest: hits.first()?.distance,
  }
}

// ## What a reader is given, as the claims state it

// The part has the entry, and says which of its meanings match.
spec fn gives_entry(query: Query, entry: Entry, part: Part) -> Bool {
  part.text is some(text)
    and results.lays_out(text, entry, query.explain(entry).map(line => line.bytes))
}

// The part gives one of this dictionary's entries that have a matching meaning.
spec fn is_hit_by_meaning(
  library: Library,
  dictionary: Dictionary,
  query: Query,
  part: Part,
) -> Bool {
  any hit in meaning_search.find(library, dictionary.name, query) {
    gives_entry(query, library.entry(dictionary.name, hit.id), part)
  }
}

spec fn are_hits_by_meaning(library: Library, query: Query, parts: [Part]) -> Bool {
  every part in parts {
    any dictionary in library.lexicon.dictionaries {
      is_hit_by_meaning(library, dictionary, query, part)
    }
  }
}
