// A record is how editors write an entry, or a word list's description: `name: value` fields, a
// blank line, and then a text.
import unicode
import ./words

// With a doubled period or a field's label, a line still fits RFC 2229's 1,024 characters.
pub const max_line_chars = 1_000
pub const max_size = 64 << 10

// A mistake in something that an editor wrote. Lines are counted from 1.
pub data Mistake { line: Int, problem: Text }

pub data Field { line: Int, name: Text, value: Text }
pub data Record { line: Int, fields: List<Field>, text: Text }

// Fails if a line couldn't be sent to a client as it stands.
pub fn check_line(line: Int, text: Str) {
  if text.char_count() > max_line_chars {
    fail Mistake { line, problem: "the line has over {max_line_chars} characters" }
  }

  if has_controls(text) {
    fail Mistake { line, problem: "the line has a control character" }
  }
}

// Fails if a comment might run on over what its editor sees as later lines.
pub fn check_comment(line: Int, text: Str) {
  if has_controls(text) or text.contains("\u{2028}") or text.contains("\u{2029}") {
    problem = "the comment has a control character, or a line ending that isn't LF or CR LF"
    fail Mistake { line, problem }
  }
}

fn has_controls(text: Str) -> Bool { text.split('\t').any(part => part.has_controls()) }

// Reads one record, whose first line has the number `first`. Its text is kept exactly.
pub fn parse(lines: [Str], first: Int) -> Record {
  // The text is all that follows the first blank line.
  claim if succeeds {
    every gap in 0..lines.size {
      if lines[gap].is_blank() and not lines[..gap].any(line => line.is_blank()) {
        result.text.bytes == lines[gap + 1..].join("\n")
      }
    }
  }

  for at, line in lines { check_line(first + at, line) }
  if lines.sum(line => line.size + 1) > max_size {
    fail Mistake { line: first, problem: "the record has over {max_size} bytes" }
  }

  gap = lines.find_where(line => line.is_blank()) else lines.size
  var fields = List<Field>()
  for at, text in lines[..gap] {
    line = first + at
    (label, some(value)) = text.cut(':')
      else fail Mistake { line, problem: "expected `name: value`, or a blank line before the text" }
    name = field_name(label)
    if fields.any(field => field.name == name) {
      fail Mistake { line, problem: "the field is given twice" }
    }

    fields.push(Field { line, name, value: field_value(value) })
  }

  text = if gap < lines.size { lines[gap + 1..].join("\n") } else { "" }
  Record { line: first, fields, text }
}

fn field_name(label: Str) -> Text { words.visible(label).trim().lower_ascii() }

// What's kept of a field's value, or of a table's cell.
pub fn field_value(text: Str) -> Text {
  if words.is_empty(text) { "" } else { unicode.trim(text).replace("\t", " ") }
}

// Reads a file's records. Each ends at a line with only a period. Blank lines and `#` comments may
// come between them.
pub fn parse_file(contents: Str, add: fn(Record) fails Mistake) {
  var lines = List<Str>(), first = 1
  for at, line in contents.lines() {
    if line == "." {
      add(parse(lines, first))
      lines.clear()
      first = at + 2
    } else if lines.is_empty() and line.is_blank() {
      first = at + 2
    } else if lines.is_empty() and line.starts_with("#") {
      check_comment(at + 1, line)
      first = at + 2
    } else {
      lines.push(unescape(line))
    }
  }

  if not lines.is_empty() {
    fail Mistake {
      line: first,
      problem: "the record doesn't end with a line that has only a period",
    }
  }
}

// A line of periods is written with one more, so that it can't end its record. Unlike on the wire,
// no other line is.
fn unescape(line: Str) -> Str {
  if line.bytes.all(byte => byte == '.') { line.trim_prefix(".") } else { line }
}

// Fails if there's any other field, which is probably one of these misspelled.
pub fn Record.allow_only(self, names: [Str]) {
  if @fields.first_where(field => not names.has(field.name)) is some(field) {
    fail Mistake { line: field.line, problem: "the fields here are {names.join(", ")}" }
  }
}

// The lines of the text that look like fields, paragraph by paragraph.
pub fn Record.fields_in_text(self) -> List<List<Field>> {
  first = @line + @fields.size + 1
  var paragraphs: List<List<Field>> = [[]]
  for at, text in @text.split('\n').list() {
    if text.is_blank() { paragraphs.push([]) }
    (label, some(value)) = text.cut(':') else continue
    paragraphs[paragraphs.size - 1].push(Field { line: first + at, name: field_name(label), value })
  }

  paragraphs
}

// An empty field counts as missing.
pub fn Record.optional(self, name: Str) -> Field? {
  try @fields.first_where(field => field.name == name and not field.value.is_empty())
}

pub fn Record.required(self, name: Str) -> Field {
  @optional(name) else fail Mistake { line: @line, problem: "`{name}:` is missing" }
}

pub spec fn Record.gives(self, name: Str, value: Text) -> Bool {
  any field in @fields { field.name == name and field.value == value }
}
