// The replies to the commands that only read. Nothing here waits.
import ./command { Rejection }
import ./explaining
import ./lexicon { Dictionary, Lexicon }
import ./library { Library }
import ./reply { Part, Reply }
import ./search { Hit, max_matches, Strategy }
import ./wire { quote }
import ./words

pub fn define(library: Library, database: Str, word: Str) -> Reply {
  // Each text that's sent is of an entry that the search found for this very word.
  claim if succeeds {
    every part in result {
      if part.text is some(text) {
        any dictionary in library.lexicon.dictionaries {
          any hit in search.find(library, dictionary.name, words.key(word)) {
            tells_of(library.lexicon, hit, text)
          }
        }
      }
    }
  }

  // Whatever match any dictionary has, `!` gives one that's at least as close.
  claim if succeeds and database == "!" {
    every dictionary in library.lexicon.dictionaries {
      every hit in search.find(library, dictionary.name, words.key(word)) {
        any chosen in library.lexicon.dictionaries {
          any given in search.find(library, chosen.name, words.key(word)) {
            given.rank() <= hit.rank() and any part in result {
              part.text is some(text) and tells_of(library.lexicon, given, text)
            }
          }
        }
      }
    }
  }

  definitions = search_in(library.lexicon, database, dictionary => {
    search.find(library, dictionary.name, words.key(word))
      .map(hit => definition(library.lexicon, dictionary, hit))
  })

  if definitions.is_empty() { return reply.status("552 no match") }
  reply.status("150 {definitions.size} definitions retrieved")
    + definitions
    + reply.status("250 ok")
}

pub fn match_word(library: Library, database: Str, strategy: Strategy, word: Str) -> Reply {
  var is_cut_short = false
  lines = search_in(library.lexicon, database, dictionary => {
    headwords = search.headwords(library, dictionary.name, strategy, words.key(word))
    if headwords.size > max_matches { is_cut_short = true }
    headwords.first_items(max_matches).map(headword => "{dictionary.name} {quote(headword)}")
  })

  if lines.is_empty() { return reply.status("552 no match") }
  ending = if is_cut_short {
    "250 ok, but cut to {max_matches} for each dictionary"
  } else {
    "250 ok"
  }

  [
    Part { status: "152 {lines.size} matches found", text: lines.join("\n") },
    Part { status: ending },
  ]
}

// `*` stands for every dictionary, and `!` for the first in which anything is found.
inline fn search_in<T: Copy + Owned>(
  lexicon: Lexicon,
  database: Str,
  find: fn(Dictionary) -> List<T>,
) -> List<T> {
  if database is not "*" | "!" {
    return find(lexicon.dictionary(database) else fail Rejection.unknown_database)
  }

  var found = List<T>()
  for dictionary in lexicon.dictionaries {
    found.append(find(dictionary))
    if database == "!" and not found.is_empty() { break }
  }

  found
}

// What the server adds comes after the last blank line, so a client can tell it from the text.
fn definition(lexicon: Lexicon, dictionary: Dictionary, hit: Hit) -> Part {
  claim result.text is some(text) and tells_of(lexicon, hit, text)

  entry = hit.entry
  var text =
    "{entry.headword}\n{entry.text}\n\nSource: {entry.source}\nRegion: {dictionary.region}\n"
  if hit.id is :added(number) { text.add("Added entry: {number}\n") }
  text.add(explaining.explain(lexicon.grammar.spellings, entry.lexeme(), hit.breakdowns).join("\n"))
  Part { status: "151 {quote(entry.headword)} {dictionary.name} {quote(dictionary.title)}", text }
}

// The text begins with the entry's own spelling, lines and source, and ends with the explanation.
spec fn tells_of(lexicon: Lexicon, hit: Hit, text: [u8]) -> Bool {
  entry = hit.entry
  explanation = explaining.explanation(lexicon.grammar.spellings, entry.lexeme(), hit.breakdowns)
  text.starts_with("{entry.headword}\n{entry.text}\n\nSource: {entry.source}\n")
    and text.ends_with("\n".bytes + explanation.join("\n"))
}

pub fn show_databases(lexicon: Lexicon) -> Reply {
  if lexicon.dictionaries.is_empty() { return reply.status("554 no databases present") }
  lines = lexicon.dictionaries.map(dictionary => "{dictionary.name} {quote(dictionary.title)}")
  reply.with_text("110 {lines.size} databases present", lines.join("\n"))
}

pub fn show_strategies() -> Reply {
  lines = Strategy.all.map(strategy => "{strategy.name} {quote(strategy.description)}")
  reply.with_text("111 {lines.size} strategies available", lines.join("\n"))
}

pub fn show_info(lexicon: Lexicon, name: Str) -> Reply {
  dictionary = lexicon.dictionary(name) else fail Rejection.unknown_database
  var text = "{dictionary.title}\nRegion: {dictionary.region}\nSource: {dictionary.source}"
  if not dictionary.about.is_empty() { text.add("\n\n{dictionary.about}") }
  reply.with_text("112 database information follows", text)
}

pub fn show_server() -> Reply {
  reply.with_text(
    "114 server information follows",
    """
      Quechua dictionary server

      Each entry is given in its own spelling, with its source. Dictionaries are
      in the order of their names, and no region's spelling is the standard.
      """,
  )
}
