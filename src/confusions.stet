// Two entries could be confused if looking up either headword would also find the other.
import ./breakdowns { Breakdown, Grammar, Lexeme }
import ./entries { Entry }
import ./library { EntryId, Library }
import ./peeling
import ./punctuation
import ./search

pub type Direction = new_finds_existing | existing_finds_new

pub data Confusion { existing: Entry, direction: Direction, breakdown: Breakdown }

// Its breakdown makes one of the two headwords from the other entry.
pub spec fn Confusion.is_with(self, grammar: Grammar, new: Lexeme) -> Bool {
  other = @existing.lexeme()
  match @direction {
    :new_finds_existing => breakdowns.rebuilds(grammar, other, new.headword, @breakdown.parts)
    :existing_finds_new => breakdowns.rebuilds(grammar, new, other.headword, @breakdown.parts)
  }
}

pub fn between(grammar: Grammar, new: Lexeme, existing: Entry) -> Confusion? {
  claim (result is not none)
    == (peeling.breakdowns_of(grammar, existing.lexeme(), new.headword).size > 0
      or peeling.breakdowns_of(grammar, new, existing.lexeme().headword).size > 0)
  claim if result is some(confusion) {
    confusion.existing == existing and confusion.is_with(grammar, new)
  }

  other = existing.lexeme()
  if peeling.breakdowns_of(grammar, other, new.headword).first() is some(breakdown) {
    return Confusion { existing, direction: :new_finds_existing, breakdown }
  }

  breakdown = try peeling.breakdowns_of(grammar, new, other.headword).first()
  Confusion { existing, direction: :existing_finds_new, breakdown }
}

// Every entry in a dictionary that the new one could be confused with, with the closest first.
pub fn find(library: Library, dictionary: Str, new: Lexeme) -> List<Confusion> {
  claim every confusion in result { confusion.is_with(library.lexicon.grammar, new) }

  var found = List<Confusion>(), tried = Set<EntryId>()
  for hit in search.find(library, dictionary, new.headword) {
    // A hit's breakdowns make the new headword from the hit's entry.
    invariant every confusion in found { confusion.is_with(library.lexicon.grammar, new) }

    _ = tried.add(hit.id)
    found.push(Confusion {
      existing: hit.entry,
      direction: :new_finds_existing,
      breakdown: hit.breakdowns[0],
    })
  }

  for start in starts_of_finders(library, dictionary, new) {
    invariant every confusion in found { confusion.is_with(library.lexicon.grammar, new) }

    library.scan_prefix(dictionary, start, (id, entry) => {
      // `between` only gives a confusion that's with the new entry.
      invariant every confusion in found { confusion.is_with(library.lexicon.grammar, new) }

      if tried.add(id) and between(library.lexicon.grammar, new, entry) is some(confusion) {
        found.push(confusion)
      }

      true
    })
  }

  found.sort_by(confusion => (confusion.breakdown.parts.rank(), confusion.existing.headword[..]))
  found
}

// A headword that finds the new entry has a form that begins with a spelling of the new root or
// headword, less some of the punctuation around that.
fn starts_of_finders(library: Library, dictionary: Str, new: Lexeme) -> List<Text> {
  var starts = List<Text>()
  for form in Set.of([new.root[..], new.headword[..]]) {
    for opening in punctuation.openings(form) {
      for (end, start) in search.candidates(library, dictionary, opening.text) {
        if end >= opening.word_end { starts.push(start) }
      }
    }
  }

  starts
}
