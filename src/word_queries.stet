// The replies to lookups by word: DEFINE, and MATCH by spelling, by root and the like.
import ./breakdowns { best_rank, Rank }
import ./explaining
import ./lexicon { Dictionary, Lexicon }
import ./library { Library }
import ./reply { Part, Reply }
import ./results { entry_part, Found, list_matches, match_line, search_in }
import ./search { Hit, Strategy }
import ./words

pub fn define(library: Library, database: Str, word: Str) -> Reply {
  // Each text that's sent is of an entry that the search found for this very word.
  claim if succeeds {
    every part in result {
      if part.text is some(text) {
        any dictionary in library.lexicon.dictionaries {
          any hit in search.find(library, dictionary.name, words.key(word)) {
            defines(library.lexicon, hit, text)
          }
        }
      }
    }
  }

  // Whatever match any dictionary has, `!` gives one that's at least as close.
  claim if succeeds and database == "!" {
    every dictionary in library.lexicon.dictionaries {
      every hit in search.find(library, dictionary.name, words.key(word)) {
        any chosen in library.lexicon.dictionaries {
          gives_match(library, chosen, words.key(word), result, hit.rank)
        }
      }
    }
  }

  key = words.key(word)
  lists = search_in(
    library.lexicon,
    database,
    best_rank,
    dictionary => definitions_in(library, dictionary, key),
  )
  definitions = lists.flat_map(parts => parts)
  prove every list in lists { are_hits_by_word(library, key, list) }
  prove are_hits_by_word(library, key, definitions)
  prove every dictionary in library.lexicon.dictionaries {
    every hit in search.find(library, dictionary.name, key) { best_rank <= hit.rank }
  }

  prove if database == "!" {
    every dictionary in library.lexicon.dictionaries {
      every hit in search.find(library, dictionary.name, key) {
        any chosen in library.lexicon.dictionaries {
          gives_match(library, chosen, key, lists[0], hit.rank)
        }
      }
    }
  }

  if definitions.is_empty() { return reply.status("552 no match") }
  reply.status("150 {definitions.size} definitions retrieved")
    + definitions
    + reply.status("250 ok")
}

fn definitions_in(library: Library, dictionary: Dictionary, key: Str) -> Found<Part, Rank> {
  claim every part in result.items { is_hit_by_word(library, dictionary, key, part) }
  claim every hit in search.find(library, dictionary.name, key) {
    result.closest is some(rank) and best_rank <= rank <= hit.rank
  }

  claim if result.closest is some(rank) {
    gives_match(library, dictionary, key, result.items, rank)
  }

  hits = search.find(library, dictionary.name, key)
  Found {
    items: hits.map(hit => definition(library.lexicon, dictionary, hit)),
    closest: hits.map(hit => hit.rank).min(),
  }
}

fn definition(lexicon: Lexicon, dictionary: Dictionary, hit: Hit) -> Part {
  claim result.text is some(text) and defines(lexicon, hit, text)

  reasons = explaining.explain(lexicon.grammar.spellings, hit.entry.lexeme(), hit.breakdowns)
  entry_part(dictionary, hit.id, hit.entry, reasons)
}

pub fn match_word(library: Library, database: Str, strategy: Strategy, word: Str) -> Reply {
  key = words.key(word)
  list_matches(search_in(library.lexicon, database, best_rank, dictionary => {
    matches = search.matches(library, dictionary.name, strategy, key)
    Found {
      items: matches.map(each => match_line(dictionary, each.headword)),
      closest: matches.map(each => each.rank).min(),
    }
  }))
}

// ## What a reader is given, as the claims state it

// The text has the hit's entry, and explains its breakdowns.
spec fn defines(lexicon: Lexicon, hit: Hit, text: [u8]) -> Bool {
  explanation =
    explaining.explanation(lexicon.grammar.spellings, hit.entry.lexeme(), hit.breakdowns)
  results.lays_out(text, hit.entry, explanation)
}

// The part defines one of the entries that the word leads to in this dictionary.
spec fn is_hit_by_word(library: Library, dictionary: Dictionary, key: Str, part: Part) -> Bool {
  part.text is some(text) and any hit in search.find(library, dictionary.name, key) {
    defines(library.lexicon, hit, text)
  }
}

spec fn are_hits_by_word(library: Library, key: Str, parts: [Part]) -> Bool {
  every part in parts {
    any dictionary in library.lexicon.dictionaries {
      is_hit_by_word(library, dictionary, key, part)
    }
  }
}

// One of the parts defines a match of this dictionary's that's at least as close as `rank`.
spec fn gives_match(
  library: Library,
  dictionary: Dictionary,
  key: Str,
  parts: [Part],
  rank: Rank,
) -> Bool {
  any hit in search.find(library, dictionary.name, key) {
    hit.rank <= rank and any part in parts {
      part.text is some(text) and defines(library.lexicon, hit, text)
    }
  }
}
