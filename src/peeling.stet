// Searches for the ways that a word can be made from one entry.
import ./bases { Base, Head, Taken }
import ./breakdowns { Breakdown, Grammar, Lexeme, Piece, Proposal }
import ./punctuation { Marks, Opening }
import ./spellings { Spellings }

// A long word can have far too many breakdowns to list.
pub const max_breakdowns = 5

// The best come first, and no two would be explained in the same words. If there are over
// `max_breakdowns`, the result has just one more than that.
//
// Those that have the same suffixes all drop the same punctuation from around the word. That's all
// of it, unless keeping some gives a closer breakdown with those suffixes. If the entry isn't found
// as it's written, the same goes for the punctuation around its headword and root.
pub fn breakdowns_of(grammar: Grammar, lexeme: Lexeme, word: Str) -> List<Breakdown> {
  claim every found in result { breakdowns.rebuilds(grammar, lexeme, word, found.parts) }

  best = as_written_or_else_trimmed(
    [lexeme.headword, lexeme.root],
    taken => best_ways(grammar, lexeme, word, taken),
  )
  best.first_items(max_breakdowns + 1).map(way => {
    breakdowns.verify(grammar, lexeme, word, way.parts)
      else panic("the search broke the tables' rules")
  })
}

// The fewest swaps by which the word spells a headword, with or without the punctuation around
// either.
pub fn fewest_swaps(table: Spellings, word: Str, headword: Str) -> Int? {
  counts = as_written_or_else_trimmed([headword], taken => {
    base = Base(headword, taken)
    punctuation.openings(word)
      .flat_map(opening => without_suffixes(table, opening, base).map(way => way.parts.swaps()))
  })

  counts.min()
}

// An entry's bases only lose their own marks if the search finds nothing with them as written.
fn as_written_or_else_trimmed<T: Owned>(keys: [Str], search: fn(Taken) -> List<T>) -> List<T> {
  found = search(:as_written)
  if not found.is_empty() { return found }
  if keys.any(key => punctuation.word_alone(key) != key) { search(:trimmed) } else { [] }
}

// A way to make the word, with some of the punctuation around it.
data Way { parts: Proposal, kept: KeptMarks }

// Of two ways that are equally close, the one that keeps fewer marks is better. The entry's marks
// are dropped before the word's.
data KeptMarks { of_entry: Marks, of_word: Marks }

KeptMarks is Ordered

fn best_ways(grammar: Grammar, lexeme: Lexeme, word: Str, taken: Taken) -> List<Way> {
  var best = List<Way>()
  for opening in punctuation.openings(word) {
    best.append(whole_ways(grammar, lexeme, opening, taken))
    best.sort_by(way => (way.parts.rank(), way.kept))
    best = best_few(best, _ => true)
  }

  best
}

// The first ways that pass a test, less copies, and less those that have an earlier one's suffixes
// but keep other marks. It counts chains of suffixes, and stops at one more than can be shown,
// since all the ways of one chain may yet lose to one that keeps other marks.
fn best_few(sorted: [Way], test: fn(Way) -> Bool) -> List<Way> {
  var chains = List<List<Size>>()  // For each chain, the positions of its ways.
  for at, way in sorted {
    if not test(way) { continue }
    if edit chains.first_where(each => sorted[each[0]].parts.has_suffixes_of(way.parts))
        is some(chain) {
      is_wanted = chain.size <= max_breakdowns
        and sorted[chain[0]].kept == way.kept
        and not chain.any(earlier => sorted[earlier].parts.has_steps_of(way.parts))
      if is_wanted { chain.push(at) }
    } else {
      chains.push([at])
      if chains.size > max_breakdowns { break }
    }
  }

  chains.flat_map(chain => chain).sorted().map(at => sorted[at])
}

// The ways to make the word, with any of the punctuation after it.
fn whole_ways(grammar: Grammar, lexeme: Lexeme, opening: Opening, taken: Taken) -> List<Way> {
  var ways = List<Way>()
  if lexeme.headword != lexeme.root {
    ways = without_suffixes(grammar.spellings, opening, Base(lexeme.headword, taken))
  }

  heads = Base(lexeme.root, taken).heads_of(grammar.spellings, opening.text)
  for of_entry, roots in heads.group_by(head => head.kept) {
    for size, found in take on_root(grammar, lexeme.class, opening.text, roots) {
      of_word = opening.marks_in_first(size) else continue
      for way in take found {
        ways.push(Way { ..way, kept: KeptMarks { of_entry, of_word } })
      }
    }
  }

  ways
}

fn without_suffixes(table: Spellings, opening: Opening, base: Base) -> List<Way> {
  base.heads_of(table, opening.text).filter_map(head => {
    kept = KeptMarks { of_entry: head.kept, of_word: try opening.marks_in_first(head.size) }
    Way { parts: Proposal { base: head.steps }, kept }
  })
}

// Goes through the word from left to right. Item n of the result has the ways to make its first n
// bytes. `roots` all spell the same root.
fn on_root(grammar: Grammar, class: Str, word: Str, roots: [Head]) -> List<List<Way>> {
  root = spellings.listed(roots[0].steps)
  var ending_at = List.filled(word.size + 1, List<Way>())
  kept = KeptMarks { of_entry: Marks {}, of_word: Marks {} }
  for head in roots {
    ending_at[head.size].push(Way { parts: Proposal { base: head.steps }, kept })
  }

  for start in 1..word.size {
    if ending_at[start].is_empty() { continue }
    var stems = replace(edit ending_at[start], [])
    stems.sort_by(stem => stem.parts.rank())
    for (size, piece) in pieces_at_start(grammar, word[start..]) {
      // What may come later depends only on this piece, so only its best few stems can be among the
      // best in the end. Dropping the others keeps the work from growing exponentially.
      var ways = best_few(
        stems,
        stem => piece.suffix.may_follow(breakdowns.stem_after(class, root, stem.parts.pieces)),
      )
      for edit way in ways {
        way.parts.pieces.reserve_exact(1)  // A long word has many ways, so none has spare room.
        way.parts.pieces.push(piece)
      }

      ending_at[start + size].append(ways)
    }

    ending_at[start] = stems
  }

  ending_at
}

// Each suffix that `rest` could begin with, and how many of its bytes that takes.
fn pieces_at_start(grammar: Grammar, rest: Str) -> List<(Size, Frozen<Piece>)> {
  var pieces = List<(Size, Frozen<Piece>)>()
  for (size, form) in grammar.spellings.candidates(
    rest,
    start => grammar.suffixes.has_prefix(start),
  ) {
    positions = grammar.suffixes.positions_of(form)
    if positions.is_empty() { continue }
    steps = grammar.spellings.relate(rest[..size], form) else continue
    for at in positions {
      pieces.push((size, Frozen.of(Piece { suffix: grammar.suffixes.all[at], steps })))
    }
  }

  pieces
}
