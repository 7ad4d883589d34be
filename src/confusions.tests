import ./tiny_lexicon { Sketch, Tiny, tiny_of }

fn lookup_finds(tiny: Tiny, word: Str, entry: Entry) -> Bool {
  search.find(tiny.library(), "list", word).any(hit => hit.entry == entry)
}

test "the preview has just the entries that lookups would mix up with the new one" (
  sketches: List<Sketch>,
  sketch: Sketch,
) {
  existing = sketches.first_items(12)
  before = tiny_of(existing)
  after = tiny_of(existing + [sketch])
  new = after.all[existing.size]
  mixed_up = before.all.filter(entry => {
    lookup_finds(after, new.headword, entry) or lookup_finds(after, entry.headword, new)
  })

  expect find(before.library(), "list", new.lexeme())
      .map(confusion => confusion.existing.text)
      .sorted()
    == mixed_up.map(entry => entry.text).sorted()
  expect before.all.filter(
    entry => between(before.lexicon.grammar, new.lexeme(), entry) is not none
  ) == mixed_up
}
