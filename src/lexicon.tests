import ./fixtures { description, lexicon_of }

fn add_to_empty(name: Str, contents: Str) {
  var lexicon = lexicon_of("", "")
  lexicon.add_list(name, contents)
}

fn empty_list(title: Str) -> Text { "{description(title)}.\n" }

// A name is sent without quotes, and `*` and `!` already have meanings.
test "a list's name is one plain word in lower case" {
  expect add_to_empty(each("a", "san-martin_2", "a".repeat(40)), empty_list("T")) succeeds
  for name in ["", "Cusco", "san martin", "*", "!", "2a", "a\"", "añ", "a".repeat(41)] {
    expect add_to_empty(name, empty_list("T")) fails Mistake { line: 1, .. }
  }
}

test "a list needs a description, whose title has up to 200 characters" {
  expect add_to_empty("a", empty_list("ñ".repeat(200))) succeeds
  expect add_to_empty("a", empty_list("ñ".repeat(201))) fails Mistake { line: 1, .. }
  expect add_to_empty("a", "# nothing yet\n") fails Mistake { line: 1, .. }
}
