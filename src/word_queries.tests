import ./drawn_lexicon {
  Form, has_a_word, Hyphens, Punctuation, Reading, Repeat, Slot, SuffixRow, SwapRow, Tables,
  trimmings, Word,
}
import ./entries { Entry }
import ./fixtures { lexicon_of, noun_record, word_list }
import ./search { max_matches }
import ./shelf { Shelf }

fn add_numbered_words(edit lexicon: Lexicon, name: Str, count: Size) {
  lexicon.add_list(
    name,
    word_list(List.filled_by(count, number => noun_record("a{number}", "text"))),
  )
}

test "a list of matches that's cut short says so, and still has every dictionary" {
  var lexicon = lexicon_of()
  add_numbered_words(edit lexicon, "full", max_matches)
  add_numbered_words(edit lexicon, "full-too", max_matches + 1)
  add_numbered_words(edit lexicon, "small", 1)
  added = Shelf()
  library = Library { lexicon, added }
  expect match_word(library, "full", :prefix, "a").map(part => part.status)
    == ["152 2000 matches found", "250 ok"]
  expect match_word(library, "*", :prefix, "a").map(part => part.status)
    == ["152 4001 matches found", "250 ok, but cut to 2000 for each dictionary"]
}

test "five breakdowns are explained, and the reader is told if there are more" {
  count = each(5, 6)
  rows = List.filled_by(count, at => "suffix | 1 | n | noun | noun | | reading {at}")
  var lexicon = lexicon_of("", "classes | noun\n{rows.join("\n")}")
  add_numbered_words(edit lexicon, "list", 1)
  added = Shelf()
  text = define(Library { lexicon, added }, "list", "a0n")[1].text else panic("no definition")
  expect text.count("\nMatch: a0-n\n") == 5
  expect text.ends_with(
    if count == 5 { "-n: reading 4" } else { "\nThere are other breakdowns too." }
  )
}

// ## Against the model, with drawn tables

// The two sides of "a ~ b", or one word twice.
fn sides(pair: Str) -> (Text, Text) {
  (left, right) = pair.cut_text(" ~ ")
  (left.trim_prefix("-"), (right else left).trim_prefix("-"))
}

fn position_in(note: Str) -> Size {
  Size.of((note.cut(' ').1 else "").to_int() else -1) else panic("the note names no row")
}

// Reads one breakdown's lines back as a reader would, from just after its "Match: ".
fn reading_in(tables: Tables, entry: Entry, block: Str) -> Reading {
  var parts = List<(Text, Text)>(), rows = List<Size>(), swaps = 0
  for explained in block.replace("\n    ", "\t").split_text("\n  ").list()[1..] {
    lines = explained.split('\t').list()
    (pair, some(meaning)) = lines[0].cut_text(": ") else panic("a part has no meaning")
    (asked, listed) = sides(pair)
    if parts.is_empty() {
      is_headword =
        listed == entry.headword or (listed != entry.root and trimmings(entry.headword).has(listed))
      expect meaning == if is_headword { "the headword" } else { "the root" }
    } else {
      rows.push(position_in(meaning))
    }

    // The swaps that are shown are in the rows that they name, and are enough to relate the two.
    var shown = Tables { ..tables, swaps: [] }
    for line in lines[1..] {
      (swap, some(note)) = line.cut_text(": ") else panic("a swap has no note")
      (left, right) = sides(swap)
      row = tables.swaps[position_in(note)]
      expect row.spellings().has(left) and row.spellings().has(right)
      expect left != right and asked.contains(left) and listed.contains(right)
      if not shown.swaps.has(row) { shown.swaps.push(row) }
    }

    swaps += shown.fewest_swaps(asked, listed) else panic("a swap isn't explained")
    parts.push((asked, listed))
  }

  expect block.cut('\n').0 == parts.map(part => part.0).join("-")
  Reading { parts, rows, swaps }
}

fn rank(reading: Reading) -> (Int, Int) { reading.rank() }

fn expect_model_answer(tables: Tables, library: Library, all: [Entry], word: Str) {
  texts = define(library, "list", word).filter_map(part => copy part.text)
  numbers = texts.map(text => "{text.lines()[1]}")
  expect numbers.sorted() == all.filter(entry => tables.finds(word, entry)).map(entry => entry.text)
  for at, text in texts {
    entry = all.first_where(each => each.text == numbers[at]) else panic("an unknown entry")
    expected = tables.readings(entry, word)
    blocks = text.trim_suffix("\nThere are other breakdowns too.").split_text("\nMatch: ").list()
    shown = blocks[1..].map(block => reading_in(tables, entry, block))
    expect shown.all(reading => expected.has(reading) and shown.count(each => each == reading) == 1)
    expect shown.map(rank) == expected.map(rank).sorted().first_items(5)
    expect text.ends_with("too.") == (expected.size > 5)
  }
}

type Words = List<(Word, Bool)> where 1 <= it.size <= 4

test "DEFINE gives every entry that the tables lead to, and explains its best breakdowns" (
  tables: Tables,
  drawn: Words,
  picks: [u8; 4],
  pasted: Punctuation,
) {
  var all = List<Entry>(), listed = List<Entry>(), added = Shelf()
  for at, (word, is_added) in drawn {
    entry = word.entry("list", "{at}")
    all.push(entry)
    if is_added { _ = added.add(entry) } else { listed.push(entry) }
  }

  lexicon = tables.lexicon(["list"], listed)
  library = Library { lexicon, added }

  words = [all[0].headword] + tables.family_of(all[0].root, picks)
  for each in Set.of(words + words.map(alone => pasted.around(alone))) {
    expect_model_answer(tables, library, all, each)
  }
}

// Tables of so few spellings that a word often has over five readings, and many copies of each.
type Short = a | aa | mark | a_mark

fn Short.form(self) -> Form {
  match self {
    :a => Form { first: :a, second: none }
    :aa => Form { first: :a, second: :a }
    :mark => Form { first: :question, second: none }
    :a_mark => Form { first: :a, second: :question }
  }
}

data Crowded { swaps: [(Short, Short); 2], rows: [(Slot, Short); 6], repeats: [(u8, Slot); 8] }

fn Crowded.tables(self) -> Tables {
  Tables {
    letters: [],
    swaps: @swaps.map(((one, other)) => SwapRow {
      one: one.form(),
      other: other.form(),
      third: none,
    }),
    suffixes: @rows.first_items(each(2, 6)).map(((slot, short)) => {
      SuffixRow { slot, form: short.form(), attaches_to: none, makes: :noun, ending: :free }
    }),
    repeats: @repeats.map(((of, slot)) => Repeat {
      of,
      slot,
      attaches_to: none,
      makes: :verb,
      ending: :free,
    }),
    hyphens: Hyphens { on_forms: false, on_endings: false, on_roots: false },
  }
}

test "I'm never shown a breakdown twice, and I'm shown all of five or fewer" (
  crowded: Crowded,
  root: Short,
  is_marked: Bool,
  rest: [Short; 3],
) {
  tables = crowded.tables()
  plain = Word { start: root.form(), end: none, headword: :bare, class: :noun }.entry("list", "0")
  marked = if is_marked { "¿{plain.root}¿" } else { copy plain.root }
  entry = Entry { ..plain, headword: marked, root: marked }
  (lexicon, added) = (tables.lexicon(["list"], [entry]), Shelf())
  var word = copy plain.root
  for short in rest {
    word.add(short.form().text())
    expect_model_answer(tables, Library { lexicon, added }, [entry], word)
  }
}

fn is_matched(library: Library, strategy: Strategy, word: Str, entry: Entry) -> Bool {
  listed = match_word(library, entry.dictionary, strategy, word)[0].text else ""
  listed.lines().has("{entry.dictionary} \"{entry.headword}\"")
}

test "if my spelling finds yours, yours finds mine, whatever the table" (
  tables: Tables,
  word: Word,
  picks: (u8, u8),
) {
  mine = word.entry("mine", "0")
  once = tables.respelled(mine.headword, picks.0)
  for headword in [once, tables.respelled(once, picks.1)] {
    yours = Entry { ..mine, dictionary: "yours", headword, root: headword }
    lexicon = tables.lexicon(["mine", "yours"], [mine, yours])
    added = Shelf()
    library = Library { lexicon, added }
    are_related = tables.fewest_swaps(mine.headword, yours.headword) is not none
    for (asked, entry) in [(mine.headword, yours), (yours.headword, mine)] {
      is_trimmed_to_it = tables.fewest_swaps_trimmed(asked, entry.headword) is not none
      expect is_matched(library, :spelling, asked, entry) == (are_related or is_trimmed_to_it)
      expect is_matched(library, :root, asked, entry) == (are_related or tables.finds(asked, entry))
    }
  }
}

// This reads only the replies, so it doesn't share the model's idea of punctuation.
test "if my headword finds yours by `spelling`, yours finds mine, whatever punctuation either has" (
  tables: Tables,
  words: (Word, Word),
  pick: u8,
  pasted: (Punctuation, Punctuation),
) {
  (one, other) = (words.0.entry("mine", "0"), words.1.entry("yours", "1"))
  mine = Entry { ..one, headword: pasted.0.around(one.headword).trim() }
  for alone in [one.headword, tables.respelled(one.headword, pick), other.headword] {
    yours = Entry { ..other, headword: pasted.1.around(alone).trim() }
    (lexicon, added) = (tables.lexicon(["mine", "yours"], [mine, yours]), Shelf())
    library = Library { lexicon, added }
    status = match_word(library, "yours", :spelling, mine.headword)[0].status
    expect status == match_word(library, "mine", :spelling, yours.headword)[0].status
    if alone == one.headword and has_a_word(alone) { expect status == "152 1 matches found" }
  }
}

// ## Choosing a dictionary with `!`

type Region = first | second | third

// `headword` and `root` pick from a family of words, so that the regions often compete.
data Relative { region: Region, headword: u8, root: u8?, is_added: Bool }

// The swaps and suffixes of each way in which the strategy matches the entry, by the model.
fn model_ranks(tables: Tables, strategy: Strategy, word: Str, entry: Entry) -> List<(Int, Int)> {
  match strategy {
    :exact => if entry.headword == word { [(0, 0)] } else { [] }
    :prefix => if entry.headword.starts_with(word) { [(0, 0)] } else { [] }
    :spelling => if tables.fewest_swaps_trimmed(word, entry.headword) is some(n) {
      [(n, 0)]
    } else {
      []
    }
    :root => tables.readings(entry, word).map(rank)
  }
}

// If nothing matches, any region will do.
fn model_choice(tables: Tables, strategy: Strategy, word: Str, all: [Entry]) -> Text {
  ranked = all.flat_map(entry => {
    model_ranks(tables, strategy, word, entry).map(each => (each, copy entry.dictionary))
  })

  ranked.min().map(best => copy best.1) else "first"
}

data Family { tables: Tables, base: Word, picks: [u8; 3], relatives: [Relative; 5] }

// Gives `check` the library, its entries and the family's words.
fn Family.with_library(self, check: fn(Library, [Entry], Set<Text>)) {
  model = @base.entry("", "")
  family = @tables.family_of(model.root, @picks)
  var all = List<Entry>(), listed = List<Entry>(), added = Shelf()
  for at, relative in @relatives {
    entry = Entry {
      ..model,
      dictionary: relative.region.name,
      headword: family[relative.headword % family.size],
      root: family[(relative.root else relative.headword) % family.size],
      text: "{at}",
    }

    all.push(entry)
    if relative.is_added { _ = added.add(entry) } else { listed.push(entry) }
  }

  lexicon = @tables.lexicon(["first", "second", "third"], listed)
  check(Library { lexicon, added }, all, Set.of(family))
}

test "`!` answers just as the dictionary with the closest match does, whatever the tables" (
  family: Family,
) {
  tables = family.tables
  family.with_library((library, all, asked_words) => {
    for asked in asked_words {
      expect define(library, "!", asked)
        == define(library, model_choice(tables, :root, asked, all), asked)
      for strategy in Strategy.all {
        expect match_word(library, "!", strategy, asked)
          == match_word(library, model_choice(tables, strategy, asked, all), strategy, asked)
      }
    }
  })
}

test "by every strategy, a dictionary's closest matches come first, and ties go by headword" (
  drawn: Family,
  row: SwapRow,
) {
  // The entries are all in one dictionary, and their root has other spellings.
  swaps = [SwapRow { ..row, one: drawn.base.start }] + drawn.tables.swaps.first_items(1)
  var family = Family { ..drawn, tables: Tables { ..drawn.tables, swaps } }
  for edit relative in family.relatives { relative.region = :first }

  family.with_library((library, all, asked_words) => {
    for asked in asked_words {
      for strategy in Strategy.all {
        ranked = all.flat_map(entry => {
          model_ranks(family.tables, strategy, asked, entry)
            .map(each => (each, copy entry.headword))
        })

        expected = Set.of(ranked.sorted().map(each => "first \"{each.1}\"")).keys()
        expect (match_word(library, "first", strategy, asked)[0].text else "")
          == expected.join("\n")
      }
    }
  })
}

// The records have no class or text yet.
fn lexicon_with(first: [Text], second: [Text]) -> Lexicon {
  var lexicon =
    lexicon_of("swap | i e | vowels", "classes | noun\nsuffix | 1 | n | noun | noun | | his")
  for (name, heads) in [("first", first), ("second", second)] {
    records = heads.map(head => "{head}\nclass: noun\n\ntext\n.\n")
    lexicon.add_list(name, word_list(records))
  }

  lexicon
}

test "a swap is further than a suffix, and by `spelling` only the headword's swaps count" {
  added = Shelf()
  lexicon = lexicon_with(["word: een\nroot: iin", "word: ei"], ["word: ein", "word: i"])
  library = Library { lexicon, added }
  expect match_word(library, "!", :root, "iin")[0].text == "first \"een\"\nfirst \"ei\""
  expect match_word(library, "!", :spelling, "iin")[0].text == "second \"ein\""

  other = lexicon_with(["word: en"], ["word: i"])
  expect match_word(Library { lexicon: other, added }, "!", :root, "in")[0].text == "second \"i\""
}

test "`!` only says that its list was cut if the chosen dictionary's was" {
  added = Shelf()
  lexicon = lexicon_with(List.filled_by(max_matches + 1, n => "word: a{n}\nroot: i"), ["word: e"])
  library = Library { lexicon, added }
  expect match_word(library, "!", :root, "e").map(part => part.status)
    == ["152 1 matches found", "250 ok"]
  expect match_word(library, "!", :root, "i").map(part => part.status)
    == ["152 2000 matches found", "250 ok, but cut to 2000 for each dictionary"]
}

// ## Punctuation, from the replies alone

test "punctuation that the editors don't use changes no reply, except by `exact` and `prefix`" (
  family: Family,
  pasted: Punctuation,
) {
  family.with_library((library, _, asked_words) => {
    for word in asked_words {
      if not has_a_word(word) { continue }
      sent = pasted.around("*").replace("¿", "¡").replace("*", word)
      for database in ["*", "!", "second"] {
        expect define(library, database, sent) == define(library, database, word)
        for strategy in Strategy.all {
          expect match_word(library, database, strategy, sent)
            == if strategy is :spelling | :root or sent.trim() == word {
              match_word(library, database, strategy, word)
            } else {
              reply.status("552 no match")
            }
        }
      }
    }
  })
}

// Each entry's text is its own number.
fn numbers_found(library: Library, word: Str) -> Set<Text> {
  texts = define(library, "*", word).filter_map(part => copy part.text)
  Set.of(texts.map(text => "{text.lines()[1]}"))
}

test "punctuation around my word never hides an entry, even if the editors use it" (
  family: Family,
  pasted: Punctuation,
) {
  family.with_library((library, _, asked_words) => {
    for word in asked_words {
      if not has_a_word(word) { continue }
      for sent in ["¿{word}", "{word}¿", "¿{word}¿", pasted.around(word)] {
        expect numbers_found(library, sent).has_all(numbers_found(library, word))
      }
    }
  })
}
