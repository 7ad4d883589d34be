// A breakdown says how a word is made from an entry. Only `verify` creates one, so whatever a
// search proposes, a caller is never offered one that's wrong.
import ./spellings { Spellings, Step }
import ./suffixes { Stem, Suffix, Suffixes }

pub data Grammar { spellings: Spellings, suffixes: Suffixes }

// An entry's class, and the keys of its headword and root.
pub data Lexeme { headword: Text, root: Text, class: Text }

// A suffix, and the stretch of the word that spells it.
pub data Piece { suffix: Suffix, steps: List<Step> }

// `base` spells the entry's root, or if there are no pieces, its root or its headword.
pub data Proposal { base: List<Step>, pieces: List<Frozen<Piece>> = [] }

pub fn Proposal.swaps(self) -> Int {
  spellings.count_swaps(@base) + @pieces.sum(piece => spellings.count_swaps(piece.steps))
}

// Lower is better.
pub fn Proposal.rank(self) -> (Int, Int) { (@swaps(), @pieces.size) }

pub type Breakdown { pub readonly parts: Proposal }

pub fn verify(grammar: Grammar, lexeme: Lexeme, word: Str, parts: Proposal) -> Breakdown? {
  claim if result is some(breakdown) { breakdown.parts == parts }

  // Put back together, the parts are the word that was asked for.
  claim if result is not none {
    as_written(parts.base) + parts.pieces.flat_map(piece => as_written(piece.steps)) == word.bytes
  }

  // It starts with this entry, and goes on with suffixes from the table.
  claim if result is not none {
    as_listed(parts.base) == lexeme.root.bytes
      or (parts.pieces.size == 0 and as_listed(parts.base) == lexeme.headword.bytes)
  }

  claim if result is not none {
    every piece in parts.pieces {
      grammar.suffixes.all.has(piece.suffix) and as_listed(piece.steps) == piece.suffix.form.bytes
    }
  }

  // Every difference in spelling is in one row of the table.
  claim if result is not none {
    is_by_the_table(grammar.spellings, parts.base)
      and every piece in parts.pieces { is_by_the_table(grammar.spellings, piece.steps) }
  }

  // No suffix comes twice or out of order, or on a class of word that it isn't for.
  claim if result is not none {
    every i in 0..parts.pieces.size {
      parts.pieces[i].suffix.attaches_to.has(
        if i == 0 { lexeme.class } else { parts.pieces[i - 1].suffix.makes }
      ) and (i == 0 or parts.pieces[i - 1].suffix.slot < parts.pieces[i].suffix.slot)
    }
  }

  if written(parts.base) + parts.pieces.flat_map(piece => written(piece.steps)) != word.bytes {
    return none
  }

  is_on_entry = spells(grammar.spellings, parts.base, lexeme.root)
    or (parts.pieces.is_empty() and spells(grammar.spellings, parts.base, lexeme.headword))
  if not is_on_entry { return none }
  for at, piece in parts.pieces {
    is_allowed = grammar.suffixes.all.has(piece.suffix)
      and spells(grammar.spellings, piece.steps, piece.suffix.form)
      and piece.suffix.may_follow(stem_after(lexeme, parts.pieces[..at]))
    if not is_allowed { return none }
  }

  Breakdown { parts }
}

// The stem that the next suffix would attach to.
pub fn stem_after(lexeme: Lexeme, pieces: [Frozen<Piece>]) -> Stem {
  last = pieces.last() else return Stem.of_root(lexeme.class, lexeme.root)
  last.suffix.stem()
}

fn written(steps: [Step]) -> List<u8> { steps.flat_map(step => copy step.written.bytes) }

fn spells(table: Spellings, steps: [Step], form: Str) -> Bool {
  steps.flat_map(step => copy step.listed.bytes) == form.bytes
    and steps.all(step => not step.is_swap() or table.group_for(step) is not none)
}

spec fn as_written(steps: [Step]) -> [u8] { steps.flat_map(step => step.written.bytes) }

spec fn as_listed(steps: [Step]) -> [u8] { steps.flat_map(step => step.listed.bytes) }

spec fn is_by_the_table(table: Spellings, steps: [Step]) -> Bool {
  every step in steps {
    step.written == step.listed or any row in table.groups {
      row.spellings.has(step.written) and row.spellings.has(step.listed)
    }
  }
}
