// Says why a word led to an entry. The caller's spelling is on the left of each `~`, and the
// editors' is on the right.
import ./breakdowns { Breakdown, Lexeme }
import ./peeling { max_breakdowns }
import ./spellings { listed, Spellings, Step, written }

pub fn explain(table: Spellings, lexeme: Lexeme, found: [Breakdown]) -> List<Text> {
  var lines = List<Text>()
  for breakdown in found.first_items(max_breakdowns) {
    parts = breakdown.parts
    lines.push("Match: {hyphenated(breakdown)}")
    role = if listed(parts.base) == lexeme.headword { "the headword" } else { "the root" }
    lines.append(explain_part(table, "", parts.base, role))
    for piece in parts.pieces {
      lines.append(explain_part(table, "-", piece.steps, piece.suffix.meaning))
    }
  }

  if found.size > max_breakdowns { lines.push("There are other breakdowns too.") }
  lines
}

// The caller's word, with a hyphen before each suffix.
pub fn hyphenated(breakdown: Breakdown) -> Text {
  parts = breakdown.parts
  written(parts.base) + parts.pieces.map(piece => "-{written(piece.steps)}").join("")
}

fn explain_part(table: Spellings, hyphen: Str, steps: [Step], meaning: Str) -> List<Text> {
  var lines: List<Text> = ["  {pair(hyphen + written(steps), hyphen + listed(steps))}: {meaning}"]
  for step in steps {
    if not step.is_swap() { continue }
    group = table.group_for(step) else panic("a swap comes from a row of the table")
    lines.push_unique("    {pair(step.written, step.listed)}: {group.note}")
  }

  lines
}

fn pair(left: Str, right: Str) -> Text {
  if left == right { left } else { "{left} ~ {right}" }
}
