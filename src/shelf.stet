// The entries that editors have added, as they're stored, and the indexes that find them.
import server/store
import ./entries { Entry }
import ./meanings

// Each key begins with the entry's dictionary.
data Indexes {
  forms: store.Index<(Text, Text)>,
  tails: store.Index<(Text, Text)>,
  rows: store.Index<(Text, Text)>,
}

Indexes is store.Indexes<Int, Entry> {
  fn add_keys(edit self, _number: Int, entry: Entry) {
    entry.each_key((kind, key) => match kind {
      :form => @forms.add((entry.dictionary, key))
      :row => @rows.add((entry.dictionary, key))
      :tail => @tails.add((entry.dictionary, key))
    })
  }
}

// Entries are numbered in the order in which they were added.
pub type Shelf {
  entries: store.Table<Int, Entry, store.InMemory, Indexes> = store.Table(),
  pub readonly last_number: Int = 0,
}

pub Shelf is store.Tables

pub fn Shelf.new() -> Shelf { Shelf {} }

pub spec fn Shelf.entry(self, number: Int) -> Entry? { @entries.row(number) }

pub fn Shelf.get(self, number: Int) -> Entry? { @entries.get(number) }

pub fn Shelf.add(edit self, take entry: Entry) -> Int {
  claim result == @last_number and result == old @last_number + 1 and @entry(result) == old entry
  claim every other: Int { other == result or @entry(other) == (old self).entry(other) }

  @last_number += 1
  @entries.insert(@last_number, entry)
  @last_number
}

// Returns false if there's no such entry. Its number is never used again.
pub fn Shelf.remove(edit self, number: Int) -> Bool {
  if not @entries.has(number) { return false }
  @entries.remove(number)
  true
}

// Whether each entry that this change has added or edited is under a number that's new.
pub fn Shelf.only_adds_after(self, before: Shelf) -> Bool {
  @entries.all_changes(
    before.entries,
    (number, _, now) => now is none or number > before.last_number,
  )
}

// Under a number that was used by the time of `earlier`, there's the same entry as then, or none.
pub spec fn Shelf.follows(self, earlier: Shelf) -> Bool {
  @last_number >= earlier.last_number and every number: Int {
    number > earlier.last_number
      or @entry(number) is none
      or @entry(number) == earlier.entry(number)
  }
}

// State's rules say that each change keeps this, so it holds after any number of changes.
pub proof fn still_follows(first: Shelf, second: Shelf, third: Shelf) {
  require second.follows(first), third.follows(second)
  claim third.follows(first)
}

pub fn Shelf.numbers_where(self, test: fn(Entry) -> Bool) -> List<Int> {
  var numbers = List<Int>()
  for row in @entries.all() {
    if test(row.value()) { numbers.push(row.key()) }
  }

  numbers
}

// Whether any entry whose number is over `number` passes a test.
pub fn Shelf.any_after(self, number: Int, test: fn(Entry) -> Bool) -> Bool {
  claim result == any later: Int {
    later > number and @entry(later) is some(entry) and test(entry)
  }

  for row in @entries.all().after(number) {
    prove row.key() > number and @entry(row.key()) == row.value()
    if test(row.value()) { return true }
  }

  false
}

pub fn Shelf.with_form(self, dictionary: Str, key: Str) -> List<(Int, Entry)> {
  @entries.all_with_key(it => it.forms, (dictionary, key)).to_list()
}

// Visits the entries in the order of their forms, for as long as `visit` returns true.
pub fn Shelf.scan_prefix(self, dictionary: Str, prefix: Str, visit: fn(Int, Entry) -> Bool) {
  for row in @entries.all_by(it => it.forms).with_prefix((dictionary, prefix)) {
    if not visit(row.key(), row.value()) { return }
  }
}

pub fn Shelf.has_prefix(self, dictionary: Str, prefix: Str) -> Bool {
  var rows = @entries.all_by(it => it.forms).with_prefix((dictionary, prefix))
  rows.next() is not none
}

// The number of each entry that has a meaning which this row fits, perhaps more than once. For a
// very long row, there may be others too.
pub fn Shelf.with_phrase(self, dictionary: Str, row: Str) -> List<Int> {
  @entries.all_by(it => it.tails).with_prefix((dictionary, meanings.start_of_tail(row))).keys()
}

pub fn Shelf.with_meaning(self, dictionary: Str, row: Str) -> List<Int> {
  @entries.all_with_key(it => it.rows, (dictionary, row)).keys()
}
