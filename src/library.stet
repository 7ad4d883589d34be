// Everything that a search looks through: the word lists, and what editors have added to them.
import ./entries { Entry, Shelf }
import ./lexicon { Lexicon }

pub data Library { lexicon: read Lexicon, added: read Shelf }

pub type EntryId = listed(Int) | added(Int)

pub fn Library.has_prefix(self, dictionary: Str, prefix: Str) -> Bool {
  @lexicon.listed.has_prefix(dictionary, prefix) or @added.has_prefix(dictionary, prefix)
}

pub fn Library.with_form(self, dictionary: Str, form: Str) -> List<(EntryId, Entry)> {
  var found = List<(EntryId, Entry)>()
  for (number, entry) in take @lexicon.listed.with_form(dictionary, form) {
    found.push((:listed(number), entry))
  }

  for (number, entry) in take @added.with_form(dictionary, form) {
    found.push((:added(number), entry))
  }

  found
}

// Visits the entries that have a form with this prefix. Returning false skips the rest of a shelf.
pub fn Library.scan_prefix(self, dictionary: Str, prefix: Str, visit: fn(EntryId, Entry) -> Bool) {
  @lexicon.listed.scan_prefix(dictionary, prefix, (number, entry) => visit(:listed(number), entry))
  @added.scan_prefix(dictionary, prefix, (number, entry) => visit(:added(number), entry))
}
