import ./tiny_lexicon { all_entries, lexicon_of, Sketch }

fn lookup_finds(lexicon: Lexicon, word: Str, entry: Entry) -> Bool {
  search.find(lexicon, "list", word).any(hit => hit.entry == entry)
}

test "the preview has just the entries that lookups would mix up with the new one" (
  sketches: List<Sketch>,
  sketch: Sketch,
) {
  existing = sketches.first_items(12)
  before = lexicon_of(existing)
  after = lexicon_of(existing + [sketch])
  new = all_entries(after).first_where(entry => entry.text == "{existing.size}")
    else panic("it was added")
  mixed_up = all_entries(before).filter(entry => {
    lookup_finds(after, new.headword, entry) or lookup_finds(after, entry.headword, new)
  })

  expect find(before, "list", new.lexeme()).map(confusion => confusion.existing.text).sorted()
    == mixed_up.map(entry => entry.text).sorted()
  expect all_entries(before)
      .filter(entry => between(before.grammar, new.lexeme(), entry) is not none)
    == mixed_up
}
