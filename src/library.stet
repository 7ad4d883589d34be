// Everything that a search looks through: the word lists, and what editors have added to them.
import ./entries { Entry }
import ./lexicon { Lexicon }
import ./shelf { Shelf }

pub data Library { lexicon: read Lexicon, added: read Shelf }

// A listed entry's number only tells it from the others in its list.
pub type EntryId = listed(Int) | added(Int)

// A list's entries are in its order, and added ones come after them.
pub fn EntryId.position(self) -> (Int, Int) {
  match self {
    :listed(number) => (0, number)
    :added(number) => (1, number)
  }
}

pub fn Library.entry(self, dictionary: Str, id: EntryId) -> Entry {
  match id {
    :listed(number) => @lexicon.listing(dictionary).entries[number]
    :added(number) => @added.get(number) else panic("an id comes from this library's own index")
  }
}

pub fn Library.has_prefix(self, dictionary: Str, prefix: Str) -> Bool {
  @lexicon.listing(dictionary).has_prefix(prefix) or @added.has_prefix(dictionary, prefix)
}

pub fn Library.with_form(self, dictionary: Str, form: Str) -> List<(EntryId, Entry)> {
  var found = List<(EntryId, Entry)>()
  listing = @lexicon.listing(dictionary)
  for number in listing.with_form(form) { found.push((:listed(number), listing.entries[number])) }
  for (number, entry) in take @added.with_form(dictionary, form) {
    found.push((:added(number), entry))
  }

  found
}

// Visits the entries that have a form with this prefix. Returning false skips the rest of the
// list's, or of the added ones.
pub fn Library.scan_prefix(self, dictionary: Str, prefix: Str, visit: fn(EntryId, Entry) -> Bool) {
  @lexicon.listing(dictionary).scan_prefix(prefix, (number, entry) => visit(:listed(number), entry))
  @added.scan_prefix(dictionary, prefix, (number, entry) => visit(:added(number), entry))
}

pub fn Library.with_phrase(self, dictionary: Str, row: Str) -> List<EntryId> {
  ids_of(@lexicon.listing(dictionary).with_phrase(row), @added.with_phrase(dictionary, row))
}

pub fn Library.with_meaning(self, dictionary: Str, row: Str) -> List<EntryId> {
  ids_of(@lexicon.listing(dictionary).with_meaning(row), @added.with_meaning(dictionary, row))
}

fn ids_of(listed: [Int], added: [Int]) -> List<EntryId> {
  listed.map(number => EntryId.listed(number)) + added.map(number => EntryId.added(number))
}
