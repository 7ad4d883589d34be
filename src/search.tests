import ./drawn_lexicon { trimmings }
import ./tiny_lexicon { Letter, Sketch, spell, tiny_of }

fn headwords(library: Library, dictionary: Str, strategy: Strategy, key: Str) -> List<Text> {
  matches(library, dictionary, strategy, key).map(found => found.headword)
}

test "the index finds just what trying every entry does" (
  sketches: List<Sketch>,
  first: Letter,
  rest: List<Letter>,
) {
  tiny = tiny_of(sketches.first_items(12))
  (library, grammar, all) = (tiny.library(), tiny.lexicon.grammar, tiny.all)
  word = spell(first, rest, 5)

  reachable =
    all.filter(entry => not peeling.breakdowns_of(grammar, entry.lexeme(), word).is_empty())
  expect find(library, "list", word).map(hit => hit.entry.text).sorted()
    == reachable.map(entry => entry.text).sorted()

  listed = Set.of(all.map(entry => entry.headword)).keys().sorted()
  expect headwords(library, "list", :exact, word) == listed.filter(headword => headword == word)
  expect headwords(library, "list", :prefix, word)
    == listed.filter(headword => headword.starts_with(word))
  expect headwords(library, "list", :spelling, word).sorted() == listed.filter(headword => {
    trimmings(headword).any(form => {
      trimmings(word).any(each => grammar.spellings.relate(form, each) is not none)
    })
  })
}
