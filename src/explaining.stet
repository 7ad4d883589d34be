// Says why a word led to an entry. The caller's spelling is on the left of each `~`, and the
// editors' is on the right.
import ./breakdowns { Breakdown, Grammar, Lexeme, max_breakdowns, Piece, Proposal }
import ./punctuation
import ./spellings { as_listed, as_written, listed, Spellings, Step, written }

pub fn explain(table: Spellings, lexeme: Lexeme, found: [Breakdown]) -> List<Text> {
  claim result.map(line => line.bytes) == explanation(table, lexeme, found)

  var lines = List<Text>()
  shown = found.first_items(max_breakdowns)
  for at, breakdown in shown {
    invariant lines.map(line => line.bytes)
      == shown[..at].flat_map(each => match_lines(table, lexeme, each.parts))

    lines.append(explain_match(table, lexeme, breakdown.parts))
  }

  if found.size > max_breakdowns { lines.push("There are other breakdowns too.") }
  lines
}

fn explain_match(table: Spellings, lexeme: Lexeme, parts: Proposal) -> List<Text> {
  claim result.map(line => line.bytes) == match_lines(table, lexeme, parts)

  var lines: List<Text> = ["Match: {hyphenated(parts)}"]
  base = listed(parts.base)
  is_headword =
    base == lexeme.headword or (base != lexeme.root and punctuation.can_trim(lexeme.headword, base))
  role = if is_headword { "the headword" } else { "the root" }
  lines.append(explain_part(table, "", parts.base, role))
  spec start = lines.map(line => line.bytes)
  for at, piece in parts.pieces {
    invariant lines.map(line => line.bytes)
      == start + parts.pieces[..at].flat_map(
        each => part_lines(table, "-", each.steps, each.suffix.meaning)
      )

    lines.append(explain_part(table, "-", piece.steps, piece.suffix.meaning))
  }

  lines
}

// The caller's word, with a hyphen before each suffix.
fn hyphenated(parts: Proposal) -> Text {
  claim result.bytes == with_hyphens(parts)

  var text = written(parts.base)
  for piece in parts.pieces { text.add("-{written(piece.steps)}") }
  text
}

fn explain_part(table: Spellings, hyphen: Str, steps: [Step], meaning: Str) -> List<Text> {
  claim result.map(line => line.bytes) == part_lines(table, hyphen, steps, meaning)

  var swaps = List<Text>()
  for at, step in steps {
    invariant swaps.map(line => line.bytes) == swap_lines(table, steps[..at])

    if not step.is_swap() { continue }
    group = table.group_for(step) else panic("a swap comes from a row of the table")
    swaps.push_unique("    {pair(step.written, step.listed)}: {group.note}")
  }

  ["  {pair(hyphen + written(steps), hyphen + listed(steps))}: {meaning}"] + swaps
}

fn pair(left: Str, right: Str) -> Text {
  if left == right { left } else { "{left} ~ {right}" }
}

// ## What a reader is told, as the claims state it

// Apart from its hyphens, a `Match:` line has the very word that was asked for, less some
// punctuation around it.
pub proof fn a_match_shows_the_word(grammar: Grammar, lexeme: Lexeme, word: Str, parts: Proposal) {
  require breakdowns.rebuilds(grammar, lexeme, word, parts)
  claim punctuation.leaves(word, parts.joined())
  claim with_hyphens(parts).filter(byte => byte != '-')
    == parts.joined().filter(byte => byte != '-')

  only_hyphens_are_added(as_written(parts.base), parts.pieces)
}

proof fn only_hyphens_are_added(base: [u8], pieces: [Frozen<Piece>]) {
  claim (base + pieces.flat_map(piece => "-".bytes + as_written(piece.steps))).filter(
    byte => byte != '-'
  ) == (base + pieces.flat_map(piece => as_written(piece.steps))).filter(byte => byte != '-')

  if pieces.size > 0 { only_hyphens_are_added(base, pieces[..pieces.size - 1]) }
}

// The first five breakdowns, in order, and a warning if there are more.
pub spec fn explanation(table: Spellings, lexeme: Lexeme, found: [Breakdown]) -> [List<u8>] {
  found[..min(found.size, 5)].flat_map(each => match_lines(table, lexeme, each.parts))
    + if found.size > 5 { ["There are other breakdowns too.".bytes] } else { [] }
}

spec fn match_lines(table: Spellings, lexeme: Lexeme, parts: Proposal) -> [List<u8>] {
  base = as_listed(parts.base)
  is_headword = base == lexeme.headword.bytes
    or (base != lexeme.root.bytes and punctuation.trims_to(lexeme.headword, base))
  role = if is_headword { "the headword" } else { "the root" }
  ["Match: ".bytes + with_hyphens(parts)]
    + part_lines(table, "", parts.base, role)
    + parts.pieces.flat_map(each => part_lines(table, "-", each.steps, each.suffix.meaning))
}

spec fn with_hyphens(parts: Proposal) -> [u8] {
  as_written(parts.base) + parts.pieces.flat_map(piece => "-".bytes + as_written(piece.steps))
}

spec fn part_lines(table: Spellings, hyphen: [u8], steps: [Step], meaning: [u8]) -> [List<u8>] {
  (left, right) = (hyphen + as_written(steps), hyphen + as_listed(steps))
  spelled = if left == right { left } else { left + " ~ ".bytes + right }
  ["  ".bytes + spelled + ": ".bytes + meaning] + swap_lines(table, steps)
}

// Each different swap, with the note of the first row that has both of its sides.
spec fn swap_lines(table: Spellings, steps: [Step]) -> [List<u8>] {
  last = steps.last() else return []
  earlier = swap_lines(table, steps[..steps.size - 1])
  if last.written == last.listed { return earlier }
  row = table.groups.first_where(
    group => group.spellings.has(last.written) and group.spellings.has(last.listed)
  ) else return earlier
  line = "    ".bytes
    + last.written.bytes
    + " ~ ".bytes
    + last.listed.bytes
    + ": ".bytes
    + row.note.bytes
  if earlier.has(line) { earlier } else { earlier + [line] }
}
