// One word list's entries, numbered by their position, and the indexes that find them.
//
// This does for a list what a Shelf does for added entries. A Shelf that isn't in the store gets
// slower with each key that it holds, and meanings have too many keys for that.
import ./entries { Entry, KeyKind }
import ./meanings

// `indexes` has one for each kind of key.
pub type Listing { pub readonly entries: List<Entry>, indexes: List<Index> }

pub fn Listing.new(take all: List<Entry>) -> Listing {
  var indexes = KeyKind.all.map(_ => Index {})
  for number, entry in all {
    entry.each_key((kind, key) => indexes[Int(kind)].add(key, number))
  }

  for edit index in indexes { index.sort() }
  Listing { entries: all, indexes }
}

fn Listing.index(self, kind: KeyKind) -> read Index { @indexes[Int(kind)] }

pub fn Listing.with_form(self, key: Str) -> List<Int> { @index(:form).with_key(key) }

// Visits the entries in the order of their forms, for as long as `visit` returns true.
pub fn Listing.scan_prefix(self, prefix: Str, visit: fn(Int, Entry) -> Bool) {
  for slot in @index(:form).with_prefix(prefix) {
    if not visit(slot.number, @entries[slot.number]) { return }
  }
}

pub fn Listing.has_prefix(self, prefix: Str) -> Bool {
  not @index(:form).with_prefix(prefix).is_empty()
}

pub fn Listing.with_phrase(self, row: Str) -> List<Int> {
  @index(:tail).with_prefix(meanings.start_of_tail(row)).map(slot => slot.number)
}

pub fn Listing.with_meaning(self, row: Str) -> List<Int> { @index(:row).with_key(row) }

// The keys are end to end in one buffer, which saves an allocation for each.
data Index { keys: List<u8> = [], slots: List<Slot> = [] }
data Slot { start: Size, end: Size, number: Int }

fn Index.add(edit self, key: Str, number: Int) {
  start = @keys.size
  @keys.extend(key)
  @slots.push(Slot { start, end: @keys.size, number })
}

fn Index.key(self, slot: Slot) -> [u8] { @keys[slot.start..slot.end] }

// The lookups need this order. Equal keys stay in the order of their numbers.
fn Index.sort(edit self) {
  keys = @keys
  @slots.sort_by(slot => keys[slot.start..slot.end])
}

fn Index.with_prefix(self, prefix: Str) -> [Slot] {
  rest = @from(prefix)
  rest[..rest.partition_point(slot => @key(slot).starts_with(prefix))]
}

fn Index.with_key(self, key: Str) -> List<Int> {
  rest = @from(key)
  rest[..rest.partition_point(slot => @key(slot) == key.bytes)].map(slot => slot.number)
}

fn Index.from(self, key: Str) -> [Slot] {
  @slots[@slots.partition_point(slot => @key(slot) < key.bytes)..]
}
