import ./fixtures { lexicon_of, noun_record, word_list }
import ./lexicon { Lexicon }
import ./shelf { Shelf }

fn flowers(headwords: [Text]) -> Lexicon {
  var lexicon = lexicon_of()
  records = headwords.map(word => noun_record(word, "flor de campo"))
  lexicon.add_list("puno", word_list(records + [noun_record("zz", "flor")]))
  lexicon
}

fn numbered(count: Size) -> List<Text> { List.filled_by(count, at => "w{at.zero_pad(4)}") }

test "a lookup by meaning that's cut keeps the closest, and says so just when there were more" {
  count = each(99, 100, 1_999, 2_000, 2_500)
  (lexicon, added) = (flowers(numbered(count)), Shelf())
  library = Library { lexicon, added }
  closest_first: List<Text> = ["zz"] + numbered(count)

  [listed, last] = match_meaning(library, "puno", :meaning, "flor") else panic("no list")
  expect listed.text == closest_first.first_items(2_000).map(word => "puno \"{word}\"").join("\n")
  expect last.status
    == if count < 2_000 { "250 ok" } else { "250 ok, but cut to 2000 for each dictionary" }

  statuses = find_entries(library, "puno", :meaning, "flor").map(part => part.status)
  expect statuses[0] == "150 100 definitions retrieved"
  expect statuses[1..=100] == closest_first[..100].map(word => "151 \"{word}\" puno \"T\"")
  expect statuses[101..]
    == [if count < 100 { "250 ok" } else { "250 ok, but cut to 100 for each dictionary" }]
}

test "entries that share a headword count once toward the limit of MATCH" {
  (lexicon, added) = (flowers(List.filled(2_500, "wayta")), Shelf())
  expect match_meaning(Library { lexicon, added }, "*", :meaning, "flor")
    == reply.with_text("152 2 matches found", "puno \"zz\"\npuno \"wayta\"")
}

test "a run of words as long as a word may be is found, and only where all of it is" {
  asked = "ñ".repeat(each(0, 1, 2)) + "a".repeat(each(0, 1)) + " año".repeat(39)
  records = [noun_record("in", "de {asked} ñu"), noun_record("out", "de {asked}ñ")]
  var lexicon = lexicon_of()
  lexicon.add_list("list", word_list(records))
  added = Shelf()
  expect match_meaning(Library { lexicon, added }, "*", :meaning, asked)[0].text == "list \"in\""
}
