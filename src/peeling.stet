// Searches for the ways that a word can be made from one entry.
import ./breakdowns { Breakdown, Grammar, Lexeme, Piece, Proposal, Rank }
import ./punctuation { Opening }
import ./spellings { Spellings, Step }

// A long word can have far too many breakdowns to list.
pub const max_breakdowns = 5

// The best come first, and no two would be explained in the same words. If there are over
// `max_breakdowns`, the result has just one more than that.
//
// They all drop the same punctuation from around the word. That's all of it, unless keeping some
// gives a closer breakdown.
pub fn breakdowns_of(grammar: Grammar, lexeme: Lexeme, word: Str) -> List<Breakdown> {
  claim every found in result { breakdowns.rebuilds(grammar, lexeme, word, found.parts) }

  var best = List<Proposal>()
  for opening in punctuation.openings(word) {
    for proposals in take proposals_for(grammar, lexeme, opening) {
      if proposals.is_empty() { continue }
      if best.is_empty() or closest(proposals) < closest(best) { best = proposals }
    }
  }

  best.sort_by(proposal => proposal.rank())
  best_few(best, _ => true).map(proposal => {
    breakdowns.verify(grammar, lexeme, word, proposal)
      else panic("the search broke the tables' rules")
  })
}

// The fewest swaps by which the word spells a form, with or without the punctuation around it.
pub fn fewest_swaps(table: Spellings, word: Str, form: Str) -> Int? {
  var counts = List<Int>()
  for opening in punctuation.openings(word) {
    for (end, steps) in starts_that_spell(table, opening.text, form) {
      if end >= opening.word_end { counts.push(spellings.count_swaps(steps)) }
    }
  }

  counts.min()
}

// The first different proposals that pass a test, up to one more than are shown.
fn best_few(sorted: [Proposal], test: fn(Proposal) -> Bool) -> List<Proposal> {
  var kept = List<Proposal>()
  for proposal in sorted {
    if not test(proposal) or kept.any(earlier => proposal.is_copy_of(earlier)) { continue }
    kept.push(proposal)
    if kept.size > max_breakdowns { break }
  }

  kept
}

fn closest(proposals: [Proposal]) -> Rank {
  proposals.map(proposal => proposal.rank()).min() else panic("there's a proposal")
}

// Item n of the result has the ways to make the word with n bytes of the punctuation after it.
fn proposals_for(grammar: Grammar, lexeme: Lexeme, opening: Opening) -> List<List<Proposal>> {
  var ending_at = on_root(grammar, lexeme, opening.text)
  if lexeme.headword != lexeme.root {
    for (end, base) in starts_that_spell(grammar.spellings, opening.text, lexeme.headword) {
      ending_at[end].insert(0, Proposal { base })
    }
  }

  ending_at.split_off(opening.word_end)
}

// Each start of the word that's a spelling of the form, as its size and its steps.
fn starts_that_spell(table: Spellings, word: Str, form: Str) -> List<(Size, List<Step>)> {
  table.candidates(word, start => form.starts_with(start)).filter_map(((end, listed)) => {
    if listed == form { (end, try table.relate(word[..end], form)) } else { none }
  })
}

// Goes through the word from left to right. Item n of the result has the ways to make its first n
// bytes.
fn on_root(grammar: Grammar, lexeme: Lexeme, word: Str) -> List<List<Proposal>> {
  var ending_at = List.filled(word.size + 1, List<Proposal>())
  for (end, base) in take starts_that_spell(grammar.spellings, word, lexeme.root) {
    ending_at[end].push(Proposal { base })
  }

  for start in 1..word.size {
    if ending_at[start].is_empty() { continue }
    var stems = replace(edit ending_at[start], [])
    stems.sort_by(stem => stem.rank())
    for (size, piece) in pieces_at_start(grammar, word[start..]) {
      // What may come later depends only on this piece, so only its best few stems can be among the
      // best in the end. Dropping the others keeps the work from growing exponentially.
      kept =
        best_few(stems, stem => piece.suffix.may_follow(breakdowns.stem_after(lexeme, stem.pieces)))
      for stem in take kept {
        ending_at[start + size].push(Proposal {
          base: take stem.base,
          pieces: take stem.pieces + [piece],
        })
      }
    }

    ending_at[start] = stems
  }

  ending_at
}

// Each suffix that `rest` could begin with, and how many of its bytes that takes.
fn pieces_at_start(grammar: Grammar, rest: Str) -> List<(Size, Frozen<Piece>)> {
  var pieces = List<(Size, Frozen<Piece>)>()
  for (size, form) in grammar.spellings.candidates(
    rest,
    start => grammar.suffixes.has_prefix(start),
  ) {
    positions = grammar.suffixes.positions_of(form)
    if positions.is_empty() { continue }
    steps = grammar.spellings.relate(rest[..size], form) else continue
    for at in positions {
      pieces.push((size, Frozen.of(Piece { suffix: grammar.suffixes.all[at], steps })))
    }
  }

  pieces
}
