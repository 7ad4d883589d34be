// The replies to the commands that only read. Nothing here waits.
import ./breakdowns { best_rank, Rank }
import ./command { Rejection }
import ./entries { Entry }
import ./explaining
import ./lexicon { Dictionary, Lexicon }
import ./library { EntryId, Library }
import ./meaning_search { max_entries, Query }
import ./reply { Part, Reply }
import ./search { Hit, Match, max_matches, Strategy }
import ./wire { quote }
import ./words

pub fn define(library: Library, database: Str, word: Str) -> Reply {
  // Each text that's sent is of an entry that the search found for this very word.
  claim if succeeds {
    every part in result {
      if part.text is some(text) {
        any dictionary in library.lexicon.dictionaries {
          any hit in search.find(library, dictionary.name, words.key(word)) {
            tells_of(library.lexicon, hit, text)
          }
        }
      }
    }
  }

  // Whatever match any dictionary has, `!` gives one that's at least as close.
  claim if succeeds and database == "!" {
    every dictionary in library.lexicon.dictionaries {
      every hit in search.find(library, dictionary.name, words.key(word)) {
        any chosen in library.lexicon.dictionaries {
          gives_match(library, chosen, words.key(word), result, hit.rank)
        }
      }
    }
  }

  key = words.key(word)
  lists =
    search_in(library.lexicon, database, dictionary => definitions_in(library, dictionary, key))
  definitions = lists.flat_map(parts => parts)
  prove every list in lists {
    every part in list {
      any dictionary in library.lexicon.dictionaries { is_found_in(library, dictionary, key, part) }
    }
  }

  prove every part in definitions {
    any dictionary in library.lexicon.dictionaries { is_found_in(library, dictionary, key, part) }
  }

  prove every dictionary in library.lexicon.dictionaries {
    every hit in search.find(library, dictionary.name, key) { best_rank <= hit.rank }
  }

  prove if database == "!" {
    every dictionary in library.lexicon.dictionaries {
      every hit in search.find(library, dictionary.name, key) {
        any chosen in library.lexicon.dictionaries {
          gives_match(library, chosen, key, lists[0], hit.rank)
        }
      }
    }
  }

  if definitions.is_empty() { return reply.status("552 no match") }
  reply.status("150 {definitions.size} definitions retrieved")
    + definitions
    + reply.status("250 ok")
}

fn definitions_in(library: Library, dictionary: Dictionary, key: Str) -> Found<Part> {
  claim every part in result.items { is_found_in(library, dictionary, key, part) }
  claim every hit in search.find(library, dictionary.name, key) {
    result.closest is some(rank) and best_rank <= rank <= hit.rank
  }

  claim if result.closest is some(rank) {
    gives_match(library, dictionary, key, result.items, rank)
  }

  hits = search.find(library, dictionary.name, key)
  Found {
    items: hits.map(hit => definition(library.lexicon, dictionary, hit)),
    closest: hits.map(hit => hit.rank).min(),
  }
}

pub fn match_word(library: Library, database: Str, strategy: Strategy, word: Str) -> Reply {
  key = words.key(word)
  list_matches(library.lexicon, database, name => search.matches(library, name, strategy, key))
}

pub fn match_meaning(
  library: Library,
  database: Str,
  strategy: meaning_search.Strategy,
  word: Str,
) -> Reply {
  query = meaning_search.query_for(library, strategy, word)
  list_matches(library.lexicon, database, name => meaning_search.matches(library, name, query))
}

fn list_matches(lexicon: Lexicon, database: Str, find: pure fn(Str) -> List<Match>) -> Reply {
  lists = search_in(lexicon, database, dictionary => {
    matches = find(dictionary.name)
    Found {
      items: matches.map(each => "{dictionary.name} {quote(each.headword)}"),
      closest: matches.map(each => each.rank).min(),
    }
  })

  lines = lists.flat_map(list => copy list.first_items(max_matches))
  if lines.is_empty() { return reply.status("552 no match") }
  [
    Part { status: "152 {lines.size} matches found", text: lines.join("\n") },
    ending(lists, max_matches),
  ]
}

pub fn find_entries(
  library: Library,
  database: Str,
  strategy: meaning_search.Strategy,
  word: Str,
) -> Reply {
  // Each text that's sent is of an entry that the search found for this very word.
  claim if succeeds {
    every part in result {
      if part.text is not none {
        any dictionary in library.lexicon.dictionaries {
          is_met_in(library, dictionary, meaning_search.query_for(library, strategy, word), part)
        }
      }
    }
  }

  query = meaning_search.query_for(library, strategy, word)
  lists = search_in(library.lexicon, database, dictionary => entries_in(library, dictionary, query))
  kept = lists.map(list => copy list.first_items(max_entries))
  definitions = kept.flat_map(parts => parts)
  prove every list in lists {
    every part in list {
      any dictionary in library.lexicon.dictionaries { is_met_in(library, dictionary, query, part) }
    }
  }

  prove every list in kept {
    every part in list {
      any dictionary in library.lexicon.dictionaries { is_met_in(library, dictionary, query, part) }
    }
  }

  prove every part in definitions {
    any dictionary in library.lexicon.dictionaries { is_met_in(library, dictionary, query, part) }
  }

  if definitions.is_empty() { return reply.status("552 no match") }
  reply.status("150 {definitions.size} definitions retrieved")
    + definitions
    + [ending(lists, max_entries)]
}

// If there are over `max_entries`, the result has just one more than that.
fn entries_in(library: Library, dictionary: Dictionary, query: Query) -> Found<Part> {
  claim every part in result.items { is_met_in(library, dictionary, query, part) }

  // These are the search's first hits, in its order, so none that's left out is closer.
  claim result.items.size == min(meaning_search.find(library, dictionary.name, query).size, 101)
  claim every at, part in result.items {
    hit = meaning_search.find(library, dictionary.name, query)[at]
    gives_entry(query, library.entry(dictionary.name, hit.id), part)
  }

  hits = meaning_search.find(library, dictionary.name, query)
  Found {
    items: hits.first_items(max_entries + 1).map(hit => {
      entry = library.entry(dictionary.name, hit.id)
      entry_part(dictionary, hit.id, entry, query.explain(entry))
    }),
    closest: hits.first()?.rank,
  }
}

// The last line of a reply that has up to `limit` items from each list.
fn ending<T>(lists: [List<T>], limit: Int) -> Part {
  is_cut = lists.any(list => list.size > limit)
  Part { status: if is_cut { "250 ok, but cut to {limit} for each dictionary" } else { "250 ok" } }
}

// What one dictionary has for a word, and the rank of its closest match, if it has any.
data Found<T> { items: List<T>, closest: Rank? }

// Returns a list for each dictionary that answers. `*` stands for every dictionary, and `!` for the
// first of those that have the closest match.
inline fn search_in<T: Copy + Owned>(
  lexicon: Lexicon,
  database: Str,
  find: pure fn(Dictionary) -> Found<T>,
) -> List<List<T>> {
  if database is not "*" | "!" {
    return [find(lexicon.dictionary(database) else fail Rejection.unknown_database).items]
  }

  if database == "*" {
    return lexicon.dictionaries.map(dictionary => find(dictionary).items)
  }

  var best = Found<T> { items: [], closest: none }
  for at, dictionary in lexicon.dictionaries {
    invariant (best.closest is none and best.items.is_empty())
      or any done in lexicon.dictionaries[..at] { identical(best, find(done)) }

    // Each search so far has returned, which the prover doesn't take for granted.
    invariant every done in lexicon.dictionaries[..at] {
      not (if find(done) returns _ { false })
    }

    invariant every done in lexicon.dictionaries[..at] {
      if find(done).closest is some(other) { best.closest is some(rank) and rank <= other }
    }

    found = find(dictionary)
    rank = found.closest else continue
    if best.closest is some(to_beat) and to_beat <= rank { continue }
    best = found
    if rank == best_rank { break }
  }

  [best.items]
}

fn definition(lexicon: Lexicon, dictionary: Dictionary, hit: Hit) -> Part {
  claim result.text is some(text) and tells_of(lexicon, hit, text)

  reasons = explaining.explain(lexicon.grammar.spellings, hit.entry.lexeme(), hit.breakdowns)
  entry_part(dictionary, hit.id, hit.entry, reasons)
}

// What the server adds comes after the last blank line, so a client can tell it from the text.
fn entry_part(dictionary: Dictionary, id: EntryId, entry: Entry, reasons: [Text]) -> Part {
  var text =
    "{entry.headword}\n{entry.text}\n\nSource: {entry.source}\nRegion: {dictionary.region}\n"
  if id is :added(number) { text.add("Added entry: {number}\n") }
  text.add(reasons.join("\n"))
  Part { status: "151 {quote(entry.headword)} {dictionary.name} {quote(dictionary.title)}", text }
}

// The text begins with the entry's own spelling, lines and source, and ends with the explanation.
spec fn tells_of(lexicon: Lexicon, hit: Hit, text: [u8]) -> Bool {
  entry = hit.entry
  explanation = explaining.explanation(lexicon.grammar.spellings, entry.lexeme(), hit.breakdowns)
  text.starts_with("{entry.headword}\n{entry.text}\n\nSource: {entry.source}\n")
    and text.ends_with("\n".bytes + explanation.join("\n"))
}

spec fn is_found_in(library: Library, dictionary: Dictionary, key: Str, part: Part) -> Bool {
  part.text is some(text) and any hit in search.find(library, dictionary.name, key) {
    tells_of(library.lexicon, hit, text)
  }
}

// The text begins with the entry's own spelling, lines and source, and ends with why it matched.
spec fn gives_entry(query: Query, entry: Entry, part: Part) -> Bool {
  part.text is some(text)
    and text.starts_with("{entry.headword}\n{entry.text}\n\nSource: {entry.source}\n")
    and text.ends_with("\n".bytes + query.explain(entry).map(line => line.bytes).join("\n"))
}

spec fn is_met_in(library: Library, dictionary: Dictionary, query: Query, part: Part) -> Bool {
  any hit in meaning_search.find(library, dictionary.name, query) {
    gives_entry(query, library.entry(dictionary.name, hit.id), part)
  }
}

// One of the parts defines a match of this dictionary's that's at least as close as `rank`.
spec fn gives_match(
  library: Library,
  dictionary: Dictionary,
  key: Str,
  parts: [Part],
  rank: Rank,
) -> Bool {
  any hit in search.find(library, dictionary.name, key) {
    hit.rank <= rank and any part in parts {
      part.text is some(text) and tells_of(library.lexicon, hit, text)
    }
  }
}

pub fn show_databases(lexicon: Lexicon) -> Reply {
  if lexicon.dictionaries.is_empty() { return reply.status("554 no databases present") }
  lines = lexicon.dictionaries.map(dictionary => "{dictionary.name} {quote(dictionary.title)}")
  reply.with_text("110 {lines.size} databases present", lines.join("\n"))
}

pub fn show_strategies() -> Reply {
  lines = Strategy.all.map(strategy => "{strategy.name} {quote(strategy.description)}")
    + meaning_search.Strategy.all.map(strategy => "{strategy.name} {quote(strategy.description)}")
  reply.with_text("111 {lines.size} strategies available", lines.join("\n"))
}

pub fn show_info(lexicon: Lexicon, name: Str) -> Reply {
  dictionary = lexicon.dictionary(name) else fail Rejection.unknown_database
  var text = "{dictionary.title}\nRegion: {dictionary.region}\nSource: {dictionary.source}"
  if not dictionary.about.is_empty() { text.add("\n\n{dictionary.about}") }
  reply.with_text("112 database information follows", text)
}

pub fn show_server() -> Reply {
  reply.with_text(
    "114 server information follows",
    """
      Quechua dictionary server

      Each entry is given in its own spelling, with its source. Dictionaries are
      in the order of their names, and no region's spelling is the standard.
      """,
  )
}
