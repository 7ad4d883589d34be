// The replies to SHOW.
import ./command { Rejection }
import ./lexicon { Lexicon }
import ./meaning_search
import ./reply { Reply }
import ./search
import ./wire { quote }

pub fn show_databases(lexicon: Lexicon) -> Reply {
  if lexicon.dictionaries.is_empty() { return reply.status("554 no databases present") }
  lines = lexicon.dictionaries.map(dictionary => "{dictionary.name} {quote(dictionary.title)}")
  reply.with_text("110 {lines.size} databases present", lines.join("\n"))
}

pub fn show_strategies() -> Reply {
  lines = search.Strategy.all.map(strategy => "{strategy.name} {quote(strategy.description)}")
    + meaning_search.Strategy.all.map(strategy => "{strategy.name} {quote(strategy.description)}")
  reply.with_text("111 {lines.size} strategies available", lines.join("\n"))
}

pub fn show_info(lexicon: Lexicon, name: Str) -> Reply {
  dictionary = lexicon.dictionary(name) else fail Rejection.unknown_database
  var text = "{dictionary.title}\nRegion: {dictionary.region}\nSource: {dictionary.source}"
  if not dictionary.about.is_empty() { text.add("\n\n{dictionary.about}") }
  reply.with_text("112 database information follows", text)
}

pub fn show_server() -> Reply {
  reply.with_text(
    "114 server information follows",
    """
      Quechua dictionary server

      Each entry is given in its own spelling, with its source. Dictionaries are
      in the order of their names, and no region's spelling is the standard.
      """,
  )
}
