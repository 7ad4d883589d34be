// Finds the chains of suffixes that can follow a root in a word. A mark is like any other character
// here.
import ./bases { Head }
import ./breakdowns { Grammar, Piece, Proposal }
import ./shortlist { Shortlist }
import ./spellings

// Goes through the word from left to right. Item n of the result has the best ways to make its
// first n bytes. The heads all spell the same root.
pub fn on_root(grammar: Grammar, class: Str, word: Str, heads: [Head]) -> List<List<Proposal>> {
  root = spellings.listed(heads[0].steps)
  var ending_at = List.filled(word.size + 1, List<Proposal>())
  for head in heads { ending_at[head.size].push(Proposal { base: head.steps }) }
  for start in 1..word.size {
    if ending_at[start].is_empty() { continue }
    ending_at[start].sort_by(stem => stem.rank())
    for (size, piece) in pieces_at_start(grammar, word[start..]) {
      longer = with_piece(class, root, ending_at[start], piece)
      ending_at[start + size].append(longer)
    }
  }

  ending_at
}

// Adds a piece to the first few stems that it may follow. What may come later depends only on this
// piece, so no other stem can be among the best in the end. Dropping those keeps the work from
// growing exponentially.
fn with_piece(class: Str, root: Str, stems: [Proposal], piece: Frozen<Piece>) -> List<Proposal> {
  var longer = List<Proposal>(), best = Shortlist()
  for stem in stems {
    if best.is_full() { break }
    if not piece.suffix.may_follow(breakdowns.stem_after(class, root, stem.pieces)) { continue }
    if best.admit(stem) { longer.push(stem.followed_by(piece)) }
  }

  longer
}

// Each suffix that `rest` could begin with, and how many of its bytes that takes.
fn pieces_at_start(grammar: Grammar, rest: Str) -> List<(Size, Frozen<Piece>)> {
  var pieces = List<(Size, Frozen<Piece>)>()
  for (size, form) in grammar.spellings.candidates(
    rest,
    start => grammar.suffixes.has_prefix(start),
  ) {
    positions = grammar.suffixes.positions_of(form)
    if positions.is_empty() { continue }
    steps = grammar.spellings.relate(rest[..size], form) else continue
    for at in positions {
      pieces.push((size, Frozen.of(Piece { suffix: grammar.suffixes.all[at], steps })))
    }
  }

  pieces
}
