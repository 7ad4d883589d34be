// The editors' tables are text files, with a row on each line and `|` between its cells.
import unicode
import ./record { Mistake }
import ./words

// A note or a meaning is shown on one line, beside two spellings.
const max_note_chars = 400

pub data Row { line: Int, cells: List<Text> }

// Skips blank lines and `#` comments.
pub fn parse(contents: Str) -> List<Row> {
  var rows = List<Row>()
  for at, text in contents.lines() {
    if text.is_blank() { continue }
    if text.trim_start().starts_with("#") {
      record.check_comment(at + 1, text)
      continue
    }

    record.check_line(at + 1, text)
    cells = text.split('|').map(cell => record.field_value(cell))
    rows.push(Row { line: at + 1, cells })
  }

  rows
}

pub fn Row.mistake(self, problem: Str) -> Mistake { Mistake { line: @line, problem } }

// The keys of a cell's spellings, which have spaces between them.
pub fn Row.spellings(self, cell: Str) -> List<Text> {
  claim if succeeds {
    every key in result { key.size > 0 }
  }

  var keys = List<Text>()
  for word in unicode.words(words.visible(cell)) {
    if not words.is_valid(word) { fail @mistake("a spelling has 1 to {words.max_size} bytes") }
    if word.has(',') { fail @mistake("put spaces between spellings, and no commas") }
    keys.push_unique(words.key(word))
  }

  keys
}

pub fn Row.note(self, cell: Str) -> Text {
  if not (1 <= cell.char_count() <= max_note_chars) {
    fail @mistake("the last cell needs an explanation of 1 to {max_note_chars} characters")
  }

  cell
}
