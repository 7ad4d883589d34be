import ./tiny_lexicon { all_entries, Letter, lexicon_of, Sketch, spell }

test "the index finds just what trying every entry does" (
  sketches: List<Sketch>,
  first: Letter,
  rest: List<Letter>,
) {
  lexicon = lexicon_of(sketches.first_items(12))
  word = spell(first, rest, 5)
  all = all_entries(lexicon)
  expect all.size == min(sketches.size, 12)

  reachable =
    all.filter(entry => not peeling.breakdowns_of(lexicon.grammar, entry.lexeme(), word).is_empty())
  expect find(lexicon, "list", word).map(hit => hit.entry.text).sorted()
    == reachable.map(entry => entry.text).sorted()

  listed = Set.of(all.map(entry => entry.headword)).keys().sorted()
  expect headwords(lexicon, "list", :exact, word) == listed.filter(headword => headword == word)
  expect headwords(lexicon, "list", :prefix, word)
    == listed.filter(headword => headword.starts_with(word))
  expect headwords(lexicon, "list", :spelling, word).sorted()
    == listed.filter(headword => lexicon.grammar.spellings.relate(headword, word) is not none)
}
