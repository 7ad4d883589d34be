// A breakdown says how a word is made from an entry. Only `verify` creates one, so whatever a
// search proposes, a caller is never offered one that's wrong.
import ./punctuation
import ./spellings { as_listed, as_written, listed, Spellings, Step, written }
import ./suffixes { Stem, Suffix, Suffixes }

// A long word can have far too many breakdowns to list.
pub const max_breakdowns = 5

pub data Grammar { spellings: Spellings, suffixes: Suffixes }

// An entry's class, and the keys of its headword and root.
pub data Lexeme { headword: Text, root: Text, class: Text }

// A suffix, and the stretch of the word that spells it.
pub data Piece { suffix: Suffix, steps: List<Step> }

// `base` spells the entry's root, or if there are no pieces, its root or its headword. That
// may have lost some of the punctuation around it.
pub data Proposal { base: List<Step>, pieces: List<Frozen<Piece>> = [] }

pub fn Proposal.followed_by(self, piece: Frozen<Piece>) -> Proposal {
  var pieces = List<Frozen<Piece>>()
  pieces.reserve_exact(@pieces.size + 1)  // A long word has many proposals, so none has spare room.
  pieces.extend(@pieces)
  pieces.push(piece)
  Proposal { base: @base, pieces }
}

pub fn Proposal.swaps(self) -> Int {
  spellings.count_swaps(@base) + @pieces.sum(piece => spellings.count_swaps(piece.steps))
}

// How close a match is: its swaps, and then its suffixes. Lower is better.
pub type Rank = (Int, Int)

pub const best_rank: Rank = (0, 0)

pub fn Proposal.rank(self) -> Rank {
  claim best_rank <= result

  (@swaps(), @pieces.size)
}

// A reader isn't shown slots or classes, so a suffix is known by its form and its meaning.
pub fn Proposal.has_suffixes_of(self, other: Proposal) -> Bool {
  if @pieces.size != other.pieces.size { return false }
  for at, piece in @pieces {
    (mine, theirs) = (piece.suffix, other.pieces[at].suffix)
    if mine.form != theirs.form or mine.meaning != theirs.meaning { return false }
  }

  true
}

// Two that have the same suffixes and the same steps would be explained in the same words.
pub fn Proposal.has_steps_of(self, other: Proposal) -> Bool {
  if @pieces.size != other.pieces.size or @base != other.base { return false }
  for at, piece in @pieces {
    if piece.steps != other.pieces[at].steps { return false }
  }

  true
}

pub type Breakdown { pub readonly parts: Proposal }

pub fn verify(grammar: Grammar, lexeme: Lexeme, word: Str, parts: Proposal) -> Breakdown? {
  // Every proposal that rebuilds the word under the editors' rules is accepted, and no other.
  claim (result is not none) == rebuilds(grammar, lexeme, word, parts)
  claim if result is some(breakdown) { breakdown.parts == parts }

  var rebuilt = written(parts.base)
  for piece in parts.pieces { rebuilt.add(written(piece.steps)) }
  if not punctuation.can_leave(word, rebuilt) { return none }

  base = listed(parts.base)
  is_on_entry = punctuation.can_trim(lexeme.root, base)
    or (parts.pieces.is_empty() and punctuation.can_trim(lexeme.headword, base))
  if not is_on_entry or not spells(grammar.spellings, parts.base, base) { return none }
  for at, piece in parts.pieces {
    is_allowed = grammar.suffixes.all.has(piece.suffix)
      and spells(grammar.spellings, piece.steps, piece.suffix.form)
      and piece.suffix.may_follow(stem_after(lexeme.class, base, parts.pieces[..at]))
    if not is_allowed { return none }
  }

  Breakdown { parts }
}

// The stem that the next suffix would attach to.
pub fn stem_after(class: Str, root: Str, pieces: [Frozen<Piece>]) -> Stem {
  last = pieces.last() else return Stem.of_root(class, root)
  last.suffix.stem()
}

fn spells(table: Spellings, steps: [Step], form: Str) -> Bool {
  claim result == is_spelling_of(table, steps, form)

  listed(steps) == form
    and steps.all(step => not step.is_swap() or table.group_for(step) is not none)
    and swaps_whole_letters(table, steps)
}

fn swaps_whole_letters(table: Spellings, steps: [Step]) -> Bool {
  claim result == splits_no_letter(table, steps)

  if not steps.any(step => step.is_swap()) { return true }
  written_edges = table.letter_edges(written(steps))
  listed_edges = table.letter_edges(listed(steps))
  var start = 0, listed_start = 0
  for at, step in steps {
    invariant start == as_written(steps[..at]).size and listed_start == as_listed(steps[..at]).size
    invariant every i in 0..at {
      if steps[i].written != steps[i].listed {
        is_between_letters(table, steps, i) and is_between_letters(table, steps, i + 1)
      }
    }

    (end, listed_end) = (start + step.written.size, listed_start + step.listed.size)
    is_whole = written_edges[start]
      and written_edges[end]
      and listed_edges[listed_start]
      and listed_edges[listed_end]
    if step.is_swap() and not is_whole { return false }
    (start, listed_start) = (end, listed_end)
  }

  true
}

// ## The editors' rules, as the claims state them

pub spec fn rebuilds(grammar: Grammar, lexeme: Lexeme, word: Str, parts: Proposal) -> Bool {
  // Put back together, the parts are the word that was asked for, less some punctuation around it.
  is_the_word = punctuation.leaves(word, parts.joined())

  // It starts with this entry, less some punctuation too, and goes on with suffixes from the table.
  base = as_listed(parts.base)
  starts_with_entry = is_spelling_of(grammar.spellings, parts.base, base)
    and (punctuation.trims_to(lexeme.root, base)
      or (parts.pieces.size == 0 and punctuation.trims_to(lexeme.headword, base)))
  has_listed_suffixes = every piece in parts.pieces {
    grammar.suffixes.all.has(piece.suffix)
      and is_spelling_of(grammar.spellings, piece.steps, piece.suffix.form)
  }

  // Each suffix fits what comes just before it.
  is_in_order = every i in 0..parts.pieces.size {
    if i == 0 {
      fits_after(parts.pieces[i].suffix, 0, lexeme.class, base)
    } else {
      before = parts.pieces[i - 1].suffix
      fits_after(parts.pieces[i].suffix, before.slot, before.makes, before.form)
    }
  }

  is_the_word and starts_with_entry and has_listed_suffixes and is_in_order
}

pub spec fn Proposal.joined(self) -> [u8] {
  as_written(@base) + @pieces.flat_map(piece => as_written(piece.steps))
}

// No suffix comes twice or out of order, on a class of word that it isn't for, or after an ending
// that it can't follow.
spec fn fits_after(suffix: Suffix, slot: Int, class: Text, form: [u8]) -> Bool {
  slot < suffix.slot and suffix.attaches_to.has(class) and match suffix.after {
    :anything => true
    :one_of(endings) => any ending in endings { form.ends_with(ending) }
    :none_of(endings) => every ending in endings { not form.ends_with(ending) }
  }
}

spec fn is_spelling_of(table: Spellings, steps: [Step], form: [u8]) -> Bool {
  as_listed(steps) == form and is_by_the_table(table, steps) and splits_no_letter(table, steps)
}

// Every difference in spelling is in one row of the table.
spec fn is_by_the_table(table: Spellings, steps: [Step]) -> Bool {
  every step in steps {
    step.written == step.listed or any row in table.groups {
      row.spellings.has(step.written) and row.spellings.has(step.listed)
    }
  }
}

// Every swap begins and ends between letters, in both spellings.
spec fn splits_no_letter(table: Spellings, steps: [Step]) -> Bool {
  every i in 0..steps.size {
    if steps[i].written != steps[i].listed {
      is_between_letters(table, steps, i) and is_between_letters(table, steps, i + 1)
    }
  }
}

spec fn is_between_letters(table: Spellings, steps: [Step], done: Int) -> Bool {
  require 0 <= done <= steps.size

  table.is_edge(as_written(steps), as_written(steps[..done]).size)
    and table.is_edge(as_listed(steps), as_listed(steps[..done]).size)
}
