// Drawn tables and entries, and a slow model of what they allow. The model reads the drawn values
// themselves, and shares no code with the parsers or the search.
import ./entries { Entry }
import ./fixtures { lexicon_of, word_list }
import ./lexicon { Lexicon }

// With so few characters, the rows, letters and words often overlap. One is a mark that a
// lookup may drop.
pub table Character | text: Str {
  a                 | "a"
  c                 | "c"
  h                 | "h"
  enye              | "ñ"
  question          | "¿"
}

pub data Form { first: Character, second: Character? }

pub fn Form.text(self) -> Text { @first.text + (@second.map(second => second.text) else "") }

pub type Class = noun | verb
pub type Ending = free | after(Form) | not_after(Form)
pub type Slot = Int where 1 <= it <= 3

pub data SwapRow { one: Form, other: Form, third: Form? }
pub data SuffixRow { slot: Slot, form: Form, attaches_to: Class?, makes: Class, ending: Ending }

// A row that lists the form and the meaning of another again.
pub data Repeat { of: u8, slot: Slot, attaches_to: Class?, makes: Class, ending: Ending }

pub type Letters = List<(Character, Form)> where it.size <= 3
pub type SwapRows = List<SwapRow> where it.size <= 4
pub type SuffixRows = List<SuffixRow> where it.size <= 6
pub type Repeats = List<Repeat> where it.size <= 8

// Whether the editors write each of these with a hyphen, which the model knows nothing of.
pub data Hyphens { on_forms: Bool, on_endings: Bool, on_roots: Bool }

pub data Tables {
  letters: Letters,
  swaps: SwapRows,
  suffixes: SuffixRows,
  repeats: Repeats,
  hyphens: Hyphens,
}

// Every row of the table of suffixes, with the position of the first that has its meaning.
fn Tables.suffix_rows(self) -> List<(Size, SuffixRow)> {
  var rows = List<(Size, SuffixRow)>()
  for at, row in @suffixes {
    rows.push((at, row))
    for Repeat { of, slot, attaches_to, makes, ending } in @repeats {
      if of % @suffixes.size != at { continue }
      rows.push((at, SuffixRow { slot, form: row.form, attaches_to, makes, ending }))
    }
  }

  rows
}

// A headword may be its root, its root and a hyphen or an ending, or another word altogether.
pub type Headword = bare | hyphenated | ending_in(Character) | irregular(Form)

pub data Word { start: Form, end: Character?, headword: Headword, class: Class }

pub fn Word.entry(self, dictionary: Str, text: Str) -> Entry {
  root = @start.text() + (@end.map(end => end.text) else "")
  headword: Text = match @headword {
    :bare => root
    :hyphenated => root + "-"
    :ending_in(last) => root + last.text
    :irregular(form) => form.text()
  }

  Entry { dictionary, headword, root, class: @class.name, source: "S", text }
}

// The spaces are drawn too.
const pasted_marks = `. , ; : ! ? ¡ ¿ … ( ) [ ] « » " “ ” — –`

pub type Marks = List<u8> where it.size <= 3

// What a reader pastes with a word.
pub data Punctuation { before: Marks, after: Marks }

pub fn Punctuation.around(self, word: Str) -> Text { spelled(@before) + word + spelled(@after) }

fn spelled(picks: Marks) -> Text {
  letters = pasted_marks.char_list()
  picks.map(pick => "{letters[pick % letters.size]}").join("")
}

pub fn has_a_word(text: Str) -> Bool { text.chars.any(letter => not is_pasted(letter)) }

fn is_pasted(letter: Char) -> Bool { pasted_marks.chars.has(letter) }

// ## As the editors would write them

// Each row's note is its position, as in "swap 0" or "suffix 2".
pub fn Tables.lexicon(self, names: [Str], listed: [Entry]) -> Lexicon {
  var swap_file = "letters | {@letter_list().join(" ")}\n", suffix_file = "classes | noun verb\n"
  for at, row in @swaps {
    if row.spellings().size > 1 {
      swap_file.add("swap | {row.spellings().join(" ")} | swap {at}\n")
    }
  }

  for (at, row) in @suffix_rows() {
    classes = row.attaches_to.map(class => class.name) else "noun verb"
    after: Text = match row.ending {
      :free => ""
      :after(form) => hyphen(@hyphens.on_endings) + form.text()
      :not_after(form) => "not {hyphen(@hyphens.on_endings)}{form.text()}"
    }

    written = hyphen(@hyphens.on_forms) + row.form.text()
    suffix_file.add(
      "suffix | {row.slot} | {written} | {classes} | {row.makes.name} | {after} | suffix {at}\n"
    )
  }

  var lexicon = lexicon_of(swap_file, suffix_file)
  for name in names {
    records = listed.filter(entry => entry.dictionary == name).map(entry => {
      is_plain = entry.headword == entry.root or entry.headword == "{entry.root}-"
      root = if is_plain { "" } else { "root: {entry.root}{hyphen(@hyphens.on_roots)}\n" }
      meanings = entry.meanings_field.map(value => "meanings: {value}\n") else ""
      "word: {entry.headword}\n{root}{meanings}class: {entry.class}\n\n{entry.text}\n.\n"
    })

    lexicon.add_list(name, word_list(records))
  }

  lexicon
}

fn hyphen(is_written: Bool) -> Str {
  if is_written { "-" } else { "" }
}

fn Tables.letter_list(self) -> List<Text> {
  @letters.map(((first, rest)) => first.text + rest.text())
}

pub fn SwapRow.spellings(self) -> List<Text> {
  Set.of([@one, @other, @third else @one].map(form => form.text())).keys()
}

// Makes one swap that the table has, if the pick finds a place for it. It may split a letter.
pub fn Tables.respelled(self, word: Str, pick: u8) -> Text {
  var ways: List<Text> = []
  for row in @swaps {
    for from in row.spellings() {
      (before, some(after)) = word.cut_text(from) else continue
      for to in row.spellings() { ways.push("{before}{to}{after}") }
    }
  }

  if ways.is_empty() { word } else { ways[pick % ways.size] }
}

// A root and the longer words that come of adding one suffix after another, which may not fit. Each
// is followed by a respelling of it.
pub fn Tables.family_of(self, root: Str, picks: [u8]) -> List<Text> {
  // If the table has few suffixes, a word may also gain a stray letter, or nothing.
  forms = @suffixes.map(row => row.form.text()) + ["c", ""]
  choices = max(@suffixes.size, 2)
  var word: Text = root, family = List<Text>()
  for pick in picks {
    family.append([word, @respelled(word, pick)])
    word.add(forms[pick % choices])
  }

  family
}

// ## The model

// What's left of a word when any of its outer marks are dropped. The fewer it keeps before the
// word, and then after it, the earlier it comes.
pub fn trimmings(word: Str) -> List<Text> {
  letters = word.trim().char_list()
  first = letters.find_where(letter => not is_pasted(letter)) else return [word.trim()]
  last = letters.find_last_where(letter => not is_pasted(letter)) else first
  var found = List<Text>()
  for start in reverse 0..=first {
    for end in last..letters.size {
      found.push(letters[start..=end].map(letter => "{letter}").join(""))
    }
  }

  found
}

// How many marks a trimming has before its word, and after it.
fn marks_in(trimming: Str) -> (Int, Int) {
  letters = trimming.char_list()
  first = letters.find_where(letter => not is_pasted(letter)) else return (0, 0)
  (first, letters.reversed().find_where(letter => not is_pasted(letter)) else 0)
}

// Cuts off the longest letter each time.
fn Tables.letters_of(self, word: Str) -> List<Text> {
  if word.is_empty() { return [] }
  sizes = @letter_list().filter(letter => word.starts_with(letter)).map(letter => letter.size)
  size = sizes.max() else word.first_chars(1).size
  ["{word[..size]}"] + @letters_of(word[size..])
}

// Tries every way to cut both words into runs of whole letters.
fn Tables.fewest_swaps_in(self, left: [Text], right: [Text]) -> Int? {
  if left.is_empty() and right.is_empty() { return 0 }
  var counts = List<Int>()
  for i in 1..=left.size {
    for j in 1..=right.size {
      (a, b) = (left[..i].join(""), right[..j].join(""))
      is_allowed = a == b or @swaps.any(row => row.spellings().has(a) and row.spellings().has(b))
      if is_allowed and @fewest_swaps_in(left[i..], right[j..]) is some(rest) {
        counts.push(rest + if a == b { 0 } else { 1 })
      }
    }
  }

  counts.min()
}

pub fn Tables.fewest_swaps(self, left: Str, right: Str) -> Int? {
  // No spelling has over two characters, so this only saves time.
  if left.char_count() > 2 * right.char_count() { return none }
  @fewest_swaps_in(@letters_of(left), @letters_of(right))
}

pub fn Tables.fewest_swaps_trimmed(self, word: Str, form: Str) -> Int? {
  asked = trimmings(word)
  asked.filter_map(each => @fewest_swaps(each, form)).min()
    else trimmings(form)
      .flat_map(listed => asked.filter_map(each => @fewest_swaps(each, listed)))
      .min()
}

// A way to make a word. Each part is as it was asked for and as it's listed, and `rows` has the
// positions of its suffixes in the table.
pub data Reading { parts: List<(Text, Text)>, rows: List<Size>, swaps: Int }

pub fn Reading.rank(self) -> (Int, Int) { (@swaps, @rows.size) }

// The entry is only trimmed if it has no reading as it's written.
pub fn Tables.readings(self, entry: Entry, word: Str) -> List<Reading> {
  as_written =
    trimmings(word).map(each => @whole_readings([entry.root], [entry.headword], entry.class, each))
  if as_written.any(found => not found.is_empty()) { return chosen_from(as_written) }

  (roots, headwords) = (trimmings(entry.root), trimmings(entry.headword))
  chosen_from(Set.of((roots + headwords).map(marks_in)).keys().sorted().flat_map(marks => {
    trimmings(word).map(each => {
      @whole_readings(
        roots.filter(root => marks_in(root) == marks),
        headwords.filter(headword => marks_in(headword) == marks),
        entry.class,
        each,
      )
    })
  }))
}

// Each chain of suffixes, as it's read in the earliest of the trimmings in which it's closest.
fn chosen_from(all: [List<Reading>]) -> List<Reading> {
  chains = Set.of(all.flat_map(found => found.map(reading => copy reading.rows)))
  chains.keys().flat_map(chain => {
    alike = all.map(found => found.filter(reading => reading.rows == chain))
    closest = alike.flat_map(found => found.map(reading => reading.rank())).min()
    alike.first_where(found => found.any(reading => reading.rank() == closest)) else []
  })
}

// Every different way to make the word from these forms, found by trying each row at each cut.
fn Tables.whole_readings(
  self,
  roots: [Text],
  headwords: [Text],
  class: Str,
  word: Str,
) -> List<Reading> {
  var found = roots.flat_map(root => @readings_from(root, 0, class, word))
  for headword in headwords {
    swaps = @fewest_swaps(word, headword) else continue
    found.push_unique(Reading { parts: [(word, headword)], rows: [], swaps })
  }

  found
}

fn Tables.readings_from(self, form: Str, slot: Int, class: Str, word: Str) -> List<Reading> {
  var found = List<Reading>()
  for count in 1..=word.char_count() {
    start = word.first_chars(count)
    swaps = @fewest_swaps(start, form) else continue
    part: (Text, Text) = (start, form)
    if start == word { found.push(Reading { parts: [part], rows: [], swaps }) }
    for (at, row) in @suffix_rows() {
      fits = slot < row.slot
        and (row.attaches_to.map(each => each.name) else class) == class
        and match row.ending {
          :free => true
          :after(ending) => form.ends_with(ending.text())
          :not_after(ending) => not form.ends_with(ending.text())
        }

      if not fits { continue }
      for rest in @readings_from(row.form.text(), row.slot, row.makes.name, word[start.size..]) {
        found.push_unique(Reading {
          parts: [part] + rest.parts,
          rows: [at] + rest.rows,
          swaps: swaps + rest.swaps,
        })
      }
    }
  }

  found
}

pub fn Tables.finds(self, word: Str, entry: Entry) -> Bool { not @readings(entry, word).is_empty() }
