// Says why a word led to an entry.
import ./spellings { Spellings, Step }

// The caller's spelling is on the left of each `~`, and the editors' is on the right.
pub fn explain(table: Spellings, steps: [Step]) -> List<Text> {
  written = steps.map(step => step.written).join("")
  listed = steps.map(step => step.listed).join("")
  var lines: List<Text> = ["Match: {written}", "  {pair(written, listed)}: the headword"]
  for step in steps {
    if not step.is_swap() { continue }
    group = table.group_for(step) else panic("a swap comes from a row of the table")
    lines.push_unique("    {pair(step.written, step.listed)}: {group.note}")
  }

  lines
}

fn pair(written: Str, listed: Str) -> Text {
  if written == listed { written } else { "{written} ~ {listed}" }
}
