import ./breakdowns { Grammar }
import ./entries { Shelf }
import ./spellings
import ./suffixes

fn empty_lexicon() -> Lexicon {
  Lexicon(Grammar { spellings: spellings.parse(""), suffixes: suffixes.parse("classes | noun") })
}

fn add_numbered_words(edit lexicon: Lexicon, name: Str, count: Size) {
  records = List.filled_by(count, number => "word: a{number}\nclass: noun\n\ntext\n.\n")
  lexicon.add_list(name, "title: T\nregion: R\nsource: S\n.\n{records.join("")}")
}

test "a list of matches that's cut short says so, and still has every dictionary" {
  var lexicon = empty_lexicon()
  add_numbered_words(edit lexicon, "full", max_matches)
  add_numbered_words(edit lexicon, "full-too", max_matches + 1)
  add_numbered_words(edit lexicon, "small", 1)
  added = Shelf()
  library = Library { lexicon, added }
  expect match_word(library, "full", :prefix, "a").map(part => part.status)
    == ["152 2000 matches found", "250 ok"]
  expect match_word(library, "*", :prefix, "a").map(part => part.status)
    == ["152 4001 matches found", "250 ok, but cut to 2000 for each dictionary"]
}

expect show_databases(empty_lexicon()) == reply.status("554 no databases present")
