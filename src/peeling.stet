// Searches for the ways that a word can be made from one entry.
import ./bases { Base, Taken }
import ./breakdowns { Breakdown, Grammar, Lexeme, max_breakdowns, Proposal }
import ./punctuation { Marks, Opening }
import ./shortlist { Shortlist }
import ./spellings { Spellings }
import ./suffix_search

// The best come first, and no two would be explained in the same words. If there are over
// `max_breakdowns`, the result has just one more than that.
//
// Those that have the same suffixes all drop the same punctuation from around the word. That's all
// of it, unless keeping some gives a closer breakdown with those suffixes. If the entry isn't found
// as it's written, the same goes for the punctuation around its headword and root.
pub fn breakdowns_of(grammar: Grammar, lexeme: Lexeme, word: Str) -> List<Breakdown> {
  claim every found in result { breakdowns.rebuilds(grammar, lexeme, word, found.parts) }

  best = as_written_or_else_trimmed(
    [lexeme.headword, lexeme.root],
    taken => best_ways(grammar, lexeme, word, taken),
  )
  best.first_items(max_breakdowns + 1).map(way => {
    breakdowns.verify(grammar, lexeme, word, way.parts)
      else panic("the search broke the tables' rules")
  })
}

// The fewest swaps by which the word spells a headword, with or without the punctuation around
// either.
pub fn fewest_swaps(table: Spellings, word: Str, headword: Str) -> Int? {
  counts = as_written_or_else_trimmed([headword], taken => {
    base = Base(headword, taken)
    punctuation.openings(word)
      .flat_map(opening => without_suffixes(table, opening, base).map(way => way.parts.swaps()))
  })

  counts.min()
}

// An entry's bases only lose their own marks if the search finds nothing with them as written.
fn as_written_or_else_trimmed<T: Owned>(keys: [Str], search: fn(Taken) -> List<T>) -> List<T> {
  found = search(:as_written)
  if not found.is_empty() { return found }
  if keys.any(key => punctuation.word_alone(key) != key) { search(:trimmed) } else { [] }
}

// A way to make the word, with some of the punctuation around it.
data Way { parts: Proposal, kept: KeptMarks }

// Of two ways that are equally close, the one that keeps fewer marks is better. The entry's marks
// are dropped before the word's.
data KeptMarks { of_entry: Marks, of_word: Marks }

KeptMarks is Ordered

fn best_ways(grammar: Grammar, lexeme: Lexeme, word: Str, taken: Taken) -> List<Way> {
  var best = List<Way>()
  for opening in punctuation.openings(word) {
    best.append(whole_ways(grammar, lexeme, opening, taken))
    best = best_few(best)
  }

  best
}

// The best come first, and each chain of suffixes only has those that keep the marks of its best.
fn best_few(take ways: List<Way>) -> List<Way> {
  ways.sort_by(way => (way.parts.rank(), way.kept))
  var few = List<Way>(), best = Shortlist()
  for way in ways {
    if best.is_full() { break }
    if few.any(better => way.yields_to(better)) { continue }
    if best.admit(way.parts) { few.push(way) }
  }

  few
}

fn Way.yields_to(self, better: Way) -> Bool {
  @kept != better.kept and @parts.has_suffixes_of(better.parts)
}

// The ways to make the word, with any of the punctuation after it.
fn whole_ways(grammar: Grammar, lexeme: Lexeme, opening: Opening, taken: Taken) -> List<Way> {
  var ways = List<Way>()
  if lexeme.headword != lexeme.root {
    ways = without_suffixes(grammar.spellings, opening, Base(lexeme.headword, taken))
  }

  heads = Base(lexeme.root, taken).heads_of(grammar.spellings, opening.text)
  for of_entry, roots in heads.group_by(head => head.kept) {
    for size, found in take suffix_search.on_root(grammar, lexeme.class, opening.text, roots) {
      of_word = opening.marks_in_first(size) else continue
      for parts in take found {
        ways.push(Way { parts, kept: KeptMarks { of_entry, of_word } })
      }
    }
  }

  ways
}

fn without_suffixes(table: Spellings, opening: Opening, base: Base) -> List<Way> {
  base.heads_of(table, opening.text).filter_map(head => {
    kept = KeptMarks { of_entry: head.kept, of_word: try opening.marks_in_first(head.size) }
    Way { parts: Proposal { base: head.steps }, kept }
  })
}
