// What an entry means, and the form in which meanings are compared. That form is a row: the
// meaning's words, with a space between each two. The editors' tables never apply to it.
import unicode
import ./words

pub data Meaning { written: Text, row: Text }

// It's a piece of the line between its commas and semicolons, less the space around that.
spec fn Meaning.is_in(self, line: Str) -> Bool {
  any piece in line.split_in(separators) {
    @written == unicode.trim(piece) and @row == row_of(piece)
  }
}

pub spec fn Meaning.is_from(self, text: Str) -> Bool {
  any line in text.split('\n').list() { @is_in(line) }
}

// Cuts a line at its commas and semicolons. Each meaning has a word, and no two have the same row.
fn in_line(line: Str) -> List<Meaning> {
  claim every meaning in result { meaning.is_in(line) }

  var found = List<Meaning>(), seen = Set<Text>()
  for piece in line.split_in(separators) {
    row = row_of(piece)
    if not row.is_empty() and seen.add(row) {
      found.push(Meaning { written: unicode.trim(piece), row })
    }
  }

  found
}

const separators = ascii_set(",;")

// The meanings in the first line that has any.
pub fn in_text(text: Str) -> List<Meaning> {
  claim every meaning in result { meaning.is_from(text) }

  for line in text.split('\n').list() {
    found = in_line(line)
    if not found.is_empty() { return found }
  }

  []
}

// A word is a run of letters and digits, with their accents. All else only separates words.
pub fn row_of(text: Str) -> Text {
  var row = "", is_in_word = false
  for letter in words.key(text).chars {
    if unicode.is_letter(letter) or unicode.is_digit(letter) {
      if not is_in_word and not row.is_empty() { row.push(' ') }
      is_in_word = true
    } else if not is_accent(letter) {
      is_in_word = false
    }

    if is_in_word { row.push_char(letter) }
  }

  row
}

fn is_accent(letter: Char) -> Bool {
  unicode.category(letter) is :nonspacing_mark | :spacing_mark | :enclosing_mark
}

// The row without its acute accents and diaereses. Other marks stay, such as the tilde of ñ.
pub fn unaccented(row: Str) -> Text {
  if row.is_ascii() { return row }
  pieces = unicode.split_where(unicode.nfd(row), mark => mark is '\u{301}' | '\u{308}').join("")
  unicode.nfc(pieces)
}

// How well a row that was asked for fits a meaning, with the closest first.
pub type Fit = whole | but_for_accents | within

pub fn Meaning.fit(self, asked: Str) -> Fit? {
  if @row == asked { return :whole }
  (own, other) = (unaccented(@row), unaccented(asked))
  if own == other { return :but_for_accents }
  if " {own} ".contains(" {other} ") { :within } else { none }
}

// What an index needs to find this meaning by any run of its words: the rest of the row from each
// word on. However common those words are, a search then reads only the entries that have the run.
pub fn Meaning.tails(self) -> List<Text> {
  row = "{unaccented(@row)} "
  var tails = List<Text>(), at = 0
  while at < row.size {
    tails.push(row[at..].first_bytes(words.max_size))
    at += row[at..].find_or_end(' ') + 1
  }

  tails
}

// If a row fits a meaning, one of that meaning's tails begins with this.
pub fn start_of_tail(asked: Str) -> Text { "{unaccented(asked)} ".first_bytes(words.max_size) }
