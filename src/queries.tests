import ./breakdowns { Grammar }
import ./entries { Shelf }
import ./spellings
import ./suffixes

fn empty_lexicon() -> Lexicon {
  Lexicon(Grammar { spellings: spellings.parse(""), suffixes: suffixes.parse("classes | noun") })
}

fn add_numbered_words(edit lexicon: Lexicon, name: Str, count: Size) {
  records = List.filled_by(count, number => "word: a{number}\nclass: noun\n\ntext\n.\n")
  lexicon.add_list(name, "title: T\nregion: R\nsource: S\n.\n{records.join("")}")
}

test "a list of matches that's cut short says so, and still has every dictionary" {
  var lexicon = empty_lexicon()
  add_numbered_words(edit lexicon, "full", max_matches)
  add_numbered_words(edit lexicon, "full-too", max_matches + 1)
  add_numbered_words(edit lexicon, "small", 1)
  added = Shelf()
  library = Library { lexicon, added }
  expect match_word(library, "full", :prefix, "a").map(part => part.status)
    == ["152 2000 matches found", "250 ok"]
  expect match_word(library, "*", :prefix, "a").map(part => part.status)
    == ["152 4001 matches found", "250 ok, but cut to 2000 for each dictionary"]
}

expect show_databases(empty_lexicon()) == reply.status("554 no databases present")

test "five breakdowns are explained, and the reader is told if there are more" {
  count = each(5, 6)
  rows = List.filled_by(count, at => "suffix | 1 | n | noun | noun | | reading {at}")
  var lexicon = Lexicon(Grammar {
    spellings: spellings.parse(""),
    suffixes: suffixes.parse("classes | noun\n{rows.join("\n")}"),
  })

  add_numbered_words(edit lexicon, "list", 1)
  added = Shelf()
  text = define(Library { lexicon, added }, "list", "a0n")[1].text else panic("no definition")
  expect text.count("\nMatch: a0-n\n") == 5
  expect text.ends_with(
    if count == 5 { "-n: reading 4" } else { "\nThere are other breakdowns too." }
  )
}
