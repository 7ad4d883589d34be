// The editors' table of suffixes, and the rule for what each may follow.
import ./rows { Row }

// A condition on the end of the piece before, as the editors spell it.
pub type After = anything | one_of(List<Text>) | none_of(List<Text>)

// One form of a suffix. A row that lists several forms gives several of these.
pub data Suffix {
  slot: Int,
  form: Text,
  attaches_to: List<Text>,
  makes: Text,
  after: After,
  meaning: Text,
}

// What a suffix needs to know about the word so far. `form` is that of its last piece.
pub data Stem { class: Str, slot: Int, form: Str }

// A root comes before every suffix, whose slots start at 1.
pub fn Stem.of_root(class: Str, form: Str) -> Stem { Stem { class, slot: 0, form } }

pub fn Suffix.stem(self) -> Stem { Stem { class: @makes, slot: @slot, form: @form } }

pub fn Suffix.may_follow(self, stem: Stem) -> Bool {
  stem.slot < @slot and @attaches_to.has(stem.class) and match @after {
    :anything => true
    :one_of(endings) => endings.any(ending => stem.form.ends_with(ending))
    :none_of(endings) => not endings.any(ending => stem.form.ends_with(ending))
  }
}

pub type Suffixes {
  pub readonly classes: List<Text> = [],
  pub readonly all: List<Suffix> = [],
  // Has a key for every start of a form, and under a whole form, its positions in `all`.
  by_start: Map<Text, List<Size>> = Map(),
}

pub fn Suffixes.has_prefix(self, start: Str) -> Bool { @by_start.has(start) }

pub fn Suffixes.positions_of(self, form: Str) -> List<Size> { @by_start.get(form) else [] }

pub fn parse(contents: Str) -> Suffixes {
  var table = Suffixes {}
  for row in rows.parse(contents) {
    match row.cells[..] {
      ["classes", names] => table.classes.append(row.spellings(names))
      ["suffix", slot, forms, attaches_to, makes, after, meaning] => {
        if forms.is_empty() { fail row.mistake("the suffix has no form") }
        [made] = table.known_classes(row, makes) else fail row.mistake("a suffix makes one class")
        for form in row.spellings(forms) {
          table.add(Suffix {
            slot: parse_slot(row, slot),
            form: without_hyphen(row, form),
            attaches_to: table.known_classes(row, attaches_to),
            makes: made,
            after: parse_after(row, after),
            meaning: row.note(meaning),
          })
        }
      }
      else => fail row.mistake(
        "expected `classes | ...` or `suffix | slot | forms | attaches to | makes | after | meaning`"
      )
    }
  }

  table
}

fn Suffixes.add(edit self, take suffix: Suffix) {
  // A repeated row would only add to the work of a search.
  if @positions_of(suffix.form).any(at => @all[at] == suffix) { return }
  for count in 1..suffix.form.char_count() {
    _ = @by_start.get_or_insert(suffix.form.first_chars(count), [])
  }

  @by_start.get_or_insert(suffix.form, []).push(@all.size)
  @all.push(suffix)
}

fn Suffixes.known_classes(self, row: Row, cell: Str) -> List<Text> {
  names = row.spellings(cell)
  if names.is_empty() or not names.all(name => @classes.has(name)) {
    fail row.mistake("expected classes from an earlier `classes` row")
  }

  names
}

fn parse_slot(row: Row, cell: Str) -> Int {
  if cell.to_int() is some(slot) and slot >= 1 { return slot }
  fail row.mistake("a slot is a whole number, from 1 up")
}

// Grammars write a suffix or an ending with a hyphen, which isn't part of it.
fn without_hyphen(row: Row, form: Str) -> Text {
  if form == "-" { fail row.mistake("a hyphen needs letters after it") }
  form.trim_prefix("-")
}

fn parse_after(row: Row, cell: Str) -> After {
  written = row.spellings(cell)
  endings = written.map(ending => without_hyphen(row, ending))
  match written[..] {
    [] => :anything
    ["not"] => fail row.mistake("`not` needs the endings that are ruled out")
    ["not", ..] => :none_of(copy endings[1..])
    else => :one_of(endings)
  }
}
