// Searches for the ways that a word can be made from one entry.
import ./breakdowns { Breakdown, Grammar, Lexeme, Piece, Proposal }
import ./punctuation { Opening }
import ./spellings { Spellings, Step }

// A long word can have far too many breakdowns to list.
pub const max_breakdowns = 5

// The best come first, and no two would be explained in the same words. If there are over
// `max_breakdowns`, the result has just one more than that.
//
// Those that have the same suffixes all drop the same punctuation from around the word. That's all
// of it, unless keeping some gives a closer breakdown with those suffixes. If the entry isn't found
// as it's written, the same goes for the punctuation around its headword and root.
pub fn breakdowns_of(grammar: Grammar, lexeme: Lexeme, word: Str) -> List<Breakdown> {
  claim every found in result { breakdowns.rebuilds(grammar, lexeme, word, found.parts) }

  var best = best_ways(grammar, lexeme, word, :as_written)
  if best.is_empty() and (has_marks(lexeme.headword) or has_marks(lexeme.root)) {
    best = best_ways(grammar, lexeme, word, :trimmed)
  }

  best.first_items(max_breakdowns + 1).map(way => {
    breakdowns.verify(grammar, lexeme, word, way.parts)
      else panic("the search broke the tables' rules")
  })
}

// The fewest swaps by which the word spells a form, with or without the punctuation around it. The
// form only loses its own punctuation if the word doesn't spell it as it's written.
pub fn fewest_swaps(table: Spellings, word: Str, form: Str) -> Int? {
  for taken in [Taken.as_written, Taken.trimmed] {
    counts = punctuation.openings(word)
      .flat_map(opening => spelled(table, opening, form, taken).map(way => way.parts.swaps()))
    if not counts.is_empty() { return counts.min() }
  }

  none
}

// How a headword or a root is taken. If it's trimmed, it may lose any of its outer marks.
type Taken = as_written | trimmed

fn has_marks(form: Str) -> Bool { punctuation.word_alone(form) != form }

// A way to make a stretch of the word, which has `marks_before` bytes of the punctuation before the
// word, and `size` bytes in all. `form_marks` has the bytes of punctuation that a trimmed headword
// or root keeps, before it and after it.
data Way { parts: Proposal, form_marks: (Size, Size), marks_before: Size, size: Size }

// Lower keeps fewer marks.
fn Way.marks(self) -> ((Size, Size), Size, Size) { (@form_marks, @marks_before, @size) }

fn best_ways(grammar: Grammar, lexeme: Lexeme, word: Str, taken: Taken) -> List<Way> {
  var best = List<Way>()
  for opening in punctuation.openings(word) {
    best.append(whole_ways(grammar, lexeme, opening, taken))
    best.sort_by(way => (way.parts.rank(), way.marks()))
    best = best_few(best, _ => true)
  }

  best
}

// The first ways that pass a test, less copies, and less those that have an earlier one's suffixes
// but keep other marks. It counts chains of suffixes, and stops at one more than can be shown,
// since all the ways of one chain may yet lose to one that keeps other marks.
fn best_few(sorted: [Way], test: fn(Way) -> Bool) -> List<Way> {
  var chains = List<List<Size>>()  // For each chain, the positions of its ways.
  for at, way in sorted {
    if not test(way) { continue }
    if edit chains.first_where(each => sorted[each[0]].parts.has_suffixes_of(way.parts))
        is some(chain) {
      is_wanted = chain.size <= max_breakdowns
        and sorted[chain[0]].marks() == way.marks()
        and not chain.any(earlier => sorted[earlier].parts.has_steps_of(way.parts))
      if is_wanted { chain.push(at) }
    } else {
      chains.push([at])
      if chains.size > max_breakdowns { break }
    }
  }

  chains.flat_map(chain => chain).sorted().map(at => sorted[at])
}

// The ways to make the word, with any of the punctuation after it.
fn whole_ways(grammar: Grammar, lexeme: Lexeme, opening: Opening, taken: Taken) -> List<Way> {
  var ways = List<Way>()
  if lexeme.headword != lexeme.root {
    ways = spelled(grammar.spellings, opening, lexeme.headword, taken)
  }

  for _, roots in bases(grammar.spellings, opening, lexeme.root, taken)
      .group_by(way => way.form_marks) {
    ways.append(on_root(grammar, lexeme.class, opening, roots))
  }

  ways
}

// The ways in which the word is a spelling of the form, with no suffix.
fn spelled(table: Spellings, opening: Opening, form: Str, taken: Taken) -> List<Way> {
  bases(table, opening, form, taken).filter(way => way.size >= opening.word_end)
}

// Each start of the opening that's a spelling of the form.
fn bases(table: Spellings, opening: Opening, form: Str, taken: Taken) -> List<Way> {
  forms: List<Opening> = match taken {
    :as_written => [Opening { text: form, word_start: 0, word_end: form.size }]
    :trimmed => punctuation.openings(form)
  }

  table
    .candidates(opening.text, start => forms.any(each => each.text.starts_with(start)))
    .filter_map(((size, listed)) => {
      own = try forms.first_where(
        each => each.word_end <= listed.size and each.text.starts_with(listed)
      )
      Way {
        parts: Proposal { base: try table.relate(opening.text[..size], listed) },
        form_marks: (own.word_start, listed.size - own.word_end),
        marks_before: opening.word_start,
        size,
      }
    })
}

// Goes through the opening from left to right, and returns the ways that reach the word's end.
// `roots` all spell the same root.
fn on_root(grammar: Grammar, class: Str, opening: Opening, roots: [Way]) -> List<Way> {
  (word, root) = (opening.text, spellings.listed(roots[0].parts.base))
  var ending_at = List.filled(word.size + 1, List<Way>())
  for way in roots { ending_at[way.size].push(way) }
  for start in 1..word.size {
    if ending_at[start].is_empty() { continue }
    var stems = replace(edit ending_at[start], [])
    stems.sort_by(stem => stem.parts.rank())
    for (size, piece) in pieces_at_start(grammar, word[start..]) {
      // What may come later depends only on this piece, so only its best few stems can be among the
      // best in the end. Dropping the others keeps the work from growing exponentially.
      var ways = best_few(
        stems,
        stem => piece.suffix.may_follow(breakdowns.stem_after(class, root, stem.parts.pieces)),
      )
      for edit way in ways {
        way.parts.pieces.reserve_exact(1)  // A long word has many ways, so none has spare room.
        way.parts.pieces.push(piece)
        way.size += size
      }

      ending_at[start + size].append(ways)
    }

    ending_at[start] = stems
  }

  ending_at[opening.word_end..].flat_map(ways => ways)
}

// Each suffix that `rest` could begin with, and how many of its bytes that takes.
fn pieces_at_start(grammar: Grammar, rest: Str) -> List<(Size, Frozen<Piece>)> {
  var pieces = List<(Size, Frozen<Piece>)>()
  for (size, form) in grammar.spellings.candidates(
    rest,
    start => grammar.suffixes.has_prefix(start),
  ) {
    positions = grammar.suffixes.positions_of(form)
    if positions.is_empty() { continue }
    steps = grammar.spellings.relate(rest[..size], form) else continue
    for at in positions {
      pieces.push((size, Frozen.of(Piece { suffix: grammar.suffixes.all[at], steps })))
    }
  }

  pieces
}
