// Generated word lists, for the tests that compare a search with trying every entry.
import ./breakdowns { Grammar }
import ./entries { Entry }
import ./lexicon { Lexicon }
import ./spellings
import ./suffixes

pub type Letter = a | b | c | h

pub fn spell(first: Letter, rest: [Letter], max_size: Size) -> Text {
  first.name + rest.first_items(max_size - 1).map(letter => letter.name).join("")
}

pub data Sketch { first: Letter, rest: List<Letter>, root: Letter? }

// A tiny alphabet, so that generated words often meet.
pub fn lexicon_of(sketches: [Sketch]) -> Lexicon {
  var lexicon = Lexicon(Grammar {
    spellings: spellings.parse("letters | ch\nswap | b c ch | one\nswap | a aa h | two"),
    suffixes: suffixes.parse(
      "classes | noun\nsuffix | 1 | a ba | noun | noun | | x\nsuffix | 2 | h c | noun | noun | | y"
    ),
  })

  var list = "title: T\nregion: R\nsource: S\n.\n"
  for at, sketch in sketches {
    root = sketch.root.map(letter => letter.name) else ""
    list.add("word: {spell(sketch.first, sketch.rest, 3)}\nroot: {root}\nclass: noun\n\n{at}\n.\n")
  }

  lexicon.add_list("list", list)
  lexicon.add_list("other", list)
  lexicon
}

pub fn all_entries(lexicon: Lexicon) -> List<Entry> {
  var found = List<Entry>()
  lexicon.listed.scan_prefix("list", "", (_, entry) => {
    found.push_unique(entry)
    true
  })

  found
}
