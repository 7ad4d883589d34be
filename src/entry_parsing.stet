// Reads an entry from a record, whether that's in a word list or was sent by an editor.
import ./entries { Entry, root_of, without_hyphen }
import ./meanings
import ./record { Field, Mistake, Record }
import ./words

// The entry's own `source:` may be left out if there's a default.
pub fn parse(found: Record, classes: [Text], dictionary: Str, default_source: Str?) -> Entry {
  // The entry has the record's own text, spelling and source, with nothing tidied.
  claim if succeeds {
    result.text == found.text and found.gives("word", result.headword)
  }

  claim if succeeds {
    if found.fields.any(field => field.name == "source" and field.value.size > 0) {
      found.gives("source", result.source)
    } else {
      default_source is some(source) and result.source == source
    }
  }

  claim if succeeds {
    if result.meanings_field is some(value) {
      found.gives("meanings", value)
    } else {
      every field in found.fields { field.name != "meanings" }
    }
  }

  found.allow_only(["word", "root", "class", "source", "meanings"])
  headword = parse_headword(found.required("word"))
  root = if found.optional("root") is some(field) { parse_root(field) } else { root_of(headword) }
  class = parse_class(found.required("class"), classes)
  source: Text =
    found.optional("source")?.value else default_source else found.required("source").value
  meanings_field = parse_meanings(found)
  if found.text.is_blank() {
    fail Mistake { line: found.line, problem: "the definition is missing" }
  }

  check_no_entry_in_text(found)
  Entry { dictionary, headword, root, class, source, text: found.text, meanings_field }
}

// Fails if another entry seems to be inside this record's text, as one is when the period before it
// is missing.
pub fn check_no_entry_in_text(found: Record) {
  for fields in found.fields_in_text() {
    word = fields.last_where(field => field.name == "word") else continue
    if fields.any(field => field.name == "class") {
      problem = "this looks like an entry, but no period ends the text before it"
      fail Mistake { line: word.line, problem }
    }
  }
}

// A headword is sent as it was written, so its invisible characters count toward its size.
fn parse_headword(field: Field) -> Text {
  if field.value.size > words.max_size { fail bad_word(field) }
  parse_word(field)
}

fn parse_root(field: Field) -> Text {
  parse_word(Field { ..field, value: without_hyphen(field.value) })
}

fn parse_class(field: Field, classes: [Text]) -> Text {
  class = words.key(field.value)
  if not classes.has(class) {
    fail Mistake { line: field.line, problem: "the class isn't in the table of suffixes" }
  }

  class
}

// Unlike the other optional fields, this one is a mistake if it's empty.
fn parse_meanings(found: Record) -> Text? {
  field = try found.fields.first_where(each => each.name == "meanings")
  if meanings.in_text(field.value).is_empty() {
    fail Mistake { line: field.line, problem: "`meanings:` needs a letter or a digit" }
  }

  field.value
}

fn parse_word(field: Field) -> Text {
  if not words.is_valid(field.value) { fail bad_word(field) }
  field.value
}

fn bad_word(field: Field) -> Mistake {
  Mistake { line: field.line, problem: "a word has 1 to {words.max_size} bytes" }
}
