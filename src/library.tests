import ./drafts
import ./entry_parsing
import ./fixtures { invisibles, lexicon_of, without_invisibles, word_list }
import ./meaning_queries
import ./meaning_search
import ./record
import ./reply { Part }
import ./search { Strategy }
import ./shelf { Shelf }
import ./word_queries

// A text that was pasted with invisible characters in it. `^` marks each place where one might go.
data Paste { picks: [u8?; 7] }

fn Paste.of(self, template: Str) -> Text {
  var text = ""
  for at, piece in template.split('^').list() {
    if at > 0 and @picks[at % 7] is some(pick) { text.push_char(invisibles.char_list()[pick % 8]) }
    text.add(piece)
  }

  text
}

const typed = Paste { picks: [none; 7] }

const swap_rows = """
  letters | ^c^h^ ^ ^k^'^
  swap | ^i^ ^ ^e^ | vowels
  swap | ^k^ ^c^ ^k^'^ | stops
  """

const suffix_rows = """
  classes | ^no^un^ ^ verb^
  suffix | 1 | ^-^n^i^ ^ | ^ve^rb | no^un | ^ | I
  suffix | 2 | ^-^ku^na^ | noun^ ^ | ^noun | ^no^t^ ^ ^-^n^\u{303}^ | plural
  suffix | 3 | ^m^ | noun | noun | ^-^i^ ^a^ | known
  """

const heads: [Str] = [
  "^wo^rd^: ^ ^wa^si^ ^\n^class: ^no^un^\nroot: ^ ^",
  "word: ^pun^\u{303}^u^-^ ^\nclass: verb",
  "word: ^mi^kuy^\nroot: ^mi^ku^-^ ^\nclass: verb\n^mean^ings^: ^co^mer^ ^a^\u{301}^;^,^ ^Te^xt",
  "word: ^c^haka^ ^ ^pata^\nclass: noun\nmeanings: ^co^mer^,^comer",
  "word: ^k^’^an^\u{303}^\nclass: noun",
]

const asked: [Str] = [
  "^wa^se^ku^na^m^",
  "^ ^WA^SI^ ^",
  "^wa^",
  "^pu^ñu^ni^",
  "^mi^cu^ni^m",
  "^c^haca^ ^pata^",
  "^k^haka pata",
  "^kan^\u{303}^",
  "^kañ^kuna",
  "^co^mer^",
  "^co^mer^ ^ ^a^",
]

fn pasted_lexicon(tables: Paste, lists: Paste) -> Lexicon {
  var lexicon = lexicon_of(tables.of(swap_rows), tables.of(suffix_rows))
  records = heads.map(head => "{lists.of(head)}\nsource: {lists.of("^ ^")}\n\ntext\n.\n")
  lexicon.add_list("list", word_list(records))
  lexicon
}

// Every reply to a reader or an editor, less the invisible characters that it shows.
fn replies(tables: Paste, lists: Paste, client: Paste) -> List<Text> {
  lexicon = pasted_lexicon(tables, lists)
  added = Shelf()
  library = Library { lexicon, added }

  var parts = List<Part>()
  for word in asked.map(each => client.of(each)) {
    parts.append(word_queries.define(library, "*", word))
    for strategy in Strategy.all {
      parts.append(word_queries.match_word(library, "*", strategy, word))
    }

    for strategy in meaning_search.Strategy.all {
      parts.append(meaning_queries.find_entries(library, "*", strategy, word))
    }
  }

  for head in heads {
    sent = client.of("{head}\n\ntext")
    entry = entry_parsing.parse(record.parse(sent.lines(), 1), ["noun", "verb"], "list", "S")
    parts.append(drafts.preview(library, entry).1)
  }

  // Spaces go too, since a headword keeps one that an invisible character has shielded from
  // trimming.
  parts.map(part => without_invisibles("{part.status}\n{part.text else ""}").replace(" ", ""))
}

test "invisible characters change no reply, in a table, a list, a lookup or a new entry" (
  tables: Paste,
  lists: Paste,
  client: Paste,
) {
  expect replies(tables, lists, client) == replies(typed, typed, typed)
}

// These are as a build saved them when such characters were letters.
test "an entry that was saved with invisible characters is found without them" {
  (headword, root, class) = each(
    ("pu\u{ad}ñu", "pu\u{ad}ñu", "verb"),
    ("puñu-\u{200b}", "puñu-\u{200b}", "verb"),
    ("puñuy", "puñu- \u{200b}", "verb"),
    ("puñu-", "\u{200b}", "verb"),
    ("\u{200b}", "puñu", "verb"),
    ("puñu", "puñu", "ve\u{ad}rb"),
  )
  lexicon = pasted_lexicon(typed, typed)
  var added = Shelf()
  blank = Entry {
    dictionary: "list",
    headword: "\u{200b}",
    root: "\u{200b}",
    class,
    source: "S",
    text: "no word",
  }

  _ = added.add(blank)
  _ = added.add(Entry { ..blank, headword, root, text: "to sleep" })
  library = Library { lexicon, added }

  texts = word_queries.define(library, "list", "puñuni").filter_map(part => copy part.text)
  expect texts.size == 2 and texts.any(text => text.starts_with("{headword}\nto sleep\n"))
  new = Entry { ..blank, headword: "puñuni", root: "puñuni", class: "noun" }
  expect drafts.preview(library, new).1[0].status == "180 2 entries could be confused with it"
}
