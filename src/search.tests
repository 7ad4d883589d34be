import ./breakdowns { Grammar }
import ./spellings
import ./suffixes

type Letter = a | b | c | h

fn spell(first: Letter, rest: [Letter], max_size: Size) -> Text {
  first.name + rest.first_items(max_size - 1).map(letter => letter.name).join("")
}

data Sketch { first: Letter, rest: List<Letter>, root: Letter? }

// A tiny alphabet, so that generated words often meet.
fn lexicon_of(sketches: [Sketch]) -> Lexicon {
  var lexicon = Lexicon(Grammar {
    spellings: spellings.parse("letters | ch\nswap | b c ch | one\nswap | a aa h | two"),
    suffixes: suffixes.parse(
      "classes | noun\nsuffix | 1 | a ba | noun | noun | | x\nsuffix | 2 | h c | noun | noun | | y"
    ),
  })

  var list = "title: T\nregion: R\nsource: S\n.\n"
  for at, sketch in sketches {
    root = sketch.root.map(letter => letter.name) else ""
    list.add("word: {spell(sketch.first, sketch.rest, 3)}\nroot: {root}\nclass: noun\n\n{at}\n.\n")
  }

  lexicon.add_list("list", list)
  lexicon.add_list("other", list)
  lexicon
}

fn all_entries(lexicon: Lexicon) -> List<Entry> {
  var found = List<Entry>()
  lexicon.listed.scan_prefix("list", "", entry => {
    found.push_unique(entry)
    true
  })

  found
}

test "the index finds just what trying every entry does" (
  sketches: List<Sketch>,
  first: Letter,
  rest: List<Letter>,
) {
  lexicon = lexicon_of(sketches.first_items(12))
  word = spell(first, rest, 5)
  all = all_entries(lexicon)
  expect all.size == min(sketches.size, 12)

  reachable =
    all.filter(entry => not peeling.breakdowns_of(lexicon.grammar, entry.lexeme(), word).is_empty())
  expect find(lexicon, "list", word).map(hit => hit.entry.text).sorted()
    == reachable.map(entry => entry.text).sorted()

  listed = Set.of(all.map(entry => entry.headword)).keys().sorted()
  expect headwords(lexicon, "list", :exact, word) == listed.filter(headword => headword == word)
  expect headwords(lexicon, "list", :prefix, word)
    == listed.filter(headword => headword.starts_with(word))
  expect headwords(lexicon, "list", :spelling, word).sorted()
    == listed.filter(headword => lexicon.grammar.spellings.relate(headword, word) is not none)
}
