// Searches for the ways that a word can be made from one entry.
import ./breakdowns { Breakdown, Grammar, Lexeme, Piece, Proposal }

// A long word can have far too many breakdowns to list.
pub const max_breakdowns = 5

// The best come first. If there are over `max_breakdowns`, the result has just one more than that.
pub fn breakdowns_of(grammar: Grammar, lexeme: Lexeme, word: Str) -> List<Breakdown> {
  claim every found in result { breakdowns.rebuilds(grammar, lexeme, word, found.parts) }

  var proposals = on_root(grammar, lexeme, word)
  if lexeme.headword != lexeme.root
      and grammar.spellings.relate(word, lexeme.headword) is some(base) {
    proposals.insert(0, Proposal { base })
  }

  proposals.sort_by(proposal => proposal.rank())
  proposals.first_items(max_breakdowns + 1).map(proposal => {
    breakdowns.verify(grammar, lexeme, word, proposal)
      else panic("the search broke the tables' rules")
  })
}

// Goes through the word from left to right. Item n of `ending_at` has the ways to make its first n
// bytes.
fn on_root(grammar: Grammar, lexeme: Lexeme, word: Str) -> List<Proposal> {
  var ending_at = List.filled(word.size + 1, List<Proposal>())
  for (end, form) in grammar.spellings.candidates(word, start => lexeme.root.starts_with(start)) {
    if form == lexeme.root and grammar.spellings.relate(word[..end], form) is some(base) {
      ending_at[end].push(Proposal { base })
    }
  }

  for start in 1..word.size {
    if ending_at[start].is_empty() { continue }
    var stems = replace(edit ending_at[start], [])
    stems.sort_by(stem => stem.rank())
    for (size, piece) in pieces_at_start(grammar, word[start..]) {
      // What may come later depends only on this piece, so only its best few stems can be among the
      // best in the end. Dropping the others keeps the work from growing exponentially.
      var kept = 0
      for stem in stems {
        if not piece.suffix.may_follow(breakdowns.stem_after(lexeme, stem.pieces)) { continue }
        ending_at[start + size].push(Proposal { base: stem.base, pieces: stem.pieces + [piece] })
        kept += 1
        if kept > max_breakdowns { break }
      }
    }
  }

  ending_at[word.size]
}

// Each suffix that `rest` could begin with, and how many of its bytes that takes.
fn pieces_at_start(grammar: Grammar, rest: Str) -> List<(Size, Frozen<Piece>)> {
  var pieces = List<(Size, Frozen<Piece>)>()
  for (size, form) in grammar.spellings.candidates(
    rest,
    start => grammar.suffixes.has_prefix(start),
  ) {
    positions = grammar.suffixes.positions_of(form)
    if positions.is_empty() { continue }
    steps = grammar.spellings.relate(rest[..size], form) else continue
    for at in positions {
      pieces.push((size, Frozen.of(Piece { suffix: grammar.suffixes.all[at], steps })))
    }
  }

  pieces
}
