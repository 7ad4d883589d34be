// Everything that a search looks through: the word lists, and what editors have added to them.
import ./entries { Entry, Shelf }
import ./lexicon { Lexicon }

pub data Library { lexicon: read Lexicon, added: read Shelf }

pub type EntryId = listed(Int) | added(Int)

// A list's entries are in its order, and added ones come after them.
pub fn EntryId.position(self) -> (Int, Int) {
  match self {
    :listed(number) => (0, number)
    :added(number) => (1, number)
  }
}

pub fn Library.entry(self, id: EntryId) -> Entry {
  found = match id {
    :listed(number) => @lexicon.listed.get(number)
    :added(number) => @added.get(number)
  }

  found else panic("an id comes from this library's own index")
}

pub fn Library.has_prefix(self, dictionary: Str, prefix: Str) -> Bool {
  @lexicon.listed.has_prefix(dictionary, prefix) or @added.has_prefix(dictionary, prefix)
}

pub fn Library.with_form(self, dictionary: Str, form: Str) -> List<(EntryId, Entry)> {
  var found = List<(EntryId, Entry)>()
  for (number, entry) in take @lexicon.listed.with_form(dictionary, form) {
    found.push((:listed(number), entry))
  }

  for (number, entry) in take @added.with_form(dictionary, form) {
    found.push((:added(number), entry))
  }

  found
}

// Visits the entries that have a form with this prefix. Returning false skips the rest of a shelf.
pub fn Library.scan_prefix(self, dictionary: Str, prefix: Str, visit: fn(EntryId, Entry) -> Bool) {
  @lexicon.listed.scan_prefix(dictionary, prefix, (number, entry) => visit(:listed(number), entry))
  @added.scan_prefix(dictionary, prefix, (number, entry) => visit(:added(number), entry))
}

pub fn Library.with_phrase(self, dictionary: Str, row: Str) -> List<EntryId> {
  ids_of(@lexicon.listed.with_phrase(dictionary, row), @added.with_phrase(dictionary, row))
}

pub fn Library.with_meaning(self, dictionary: Str, row: Str) -> List<EntryId> {
  ids_of(@lexicon.listed.with_meaning(dictionary, row), @added.with_meaning(dictionary, row))
}

fn ids_of(listed: [Int], added: [Int]) -> List<EntryId> {
  listed.map(number => EntryId.listed(number)) + added.map(number => EntryId.added(number))
}
