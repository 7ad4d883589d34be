fn noun(word: Str, text: Str) -> Entry {
  Entry { dictionary: "cusco", headword: word, root: word, class: "noun", source: "The list", text }
}

test "a change may add or remove an entry, but not put one under a number that has been used" {
  (house, road) = (noun("wasi", "house"), noun("ñan", "road"))
  var before = Shelf()
  _ = before.add(house)
  _ = before.remove(before.add(road))

  var fair = copy before
  _ = fair.add(road)
  _ = fair.remove(1)
  expect fair.only_adds_after(before)

  var edited = copy before
  edited.entries.put(each(1, 2), road)
  expect not edited.only_adds_after(before)
}
