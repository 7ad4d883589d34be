// What ends a line in one program or another. Only the first two do here.
const endings = [
  "\n",
  "\r\n",
  "\r",
  "\r\r\n",
  "\u{b}",
  "\u{c}",
  "\u{1e}",
  "\u{85}",
  "\u{2028}",
  "\u{2029}",
]

type Kind = comment | blank | content
type Lines = List<(Kind, u8?)> where it.size <= 5
type Format = table | list

// Everything that's read from a file.
fn Format.read(self, contents: Str) -> Text {
  if self is :table { return parse(contents).flat_map(row => row.cells).join("\n") }
  var kept = ""
  record.parse_file(contents, found => {
    kept.add("{found.fields.map(field => field.value).join("\n")}\n{found.text}\n")
  })

  kept
}

test "however a file's lines end, each is read or the file is refused" (
  format: Format,
  drawn: Lines,
) {
  var contents = ""
  for at, (kind, pick) in drawn {
    ending = endings[(pick else 0) % endings.size]
    lines: List<Text> = match kind {
      :comment => ["# a comment"]
      :blank => [""]
      :content if format is :table => ["letters | line{at}"]
      :content => ["word: line{at}", "."]
    }

    for line in lines { contents.add(line + ending) }
  }

  kept = format.read(contents) catch _ {
    expect drawn.any(((_, pick)) => (pick else 0) % endings.size >= 2)
    return
  }

  for at, (kind, _) in drawn {
    if kind is :content { expect kept.contains("line{at}") }
  }
}

test "a comment of any length may hold anything but a control character or a line's end" {
  format = each(Format.all)
  expect format.read("#{"a".repeat(100_000)}\r\n") == ""
  for code in 0..0x3000 {
    if code == '\n' { continue }
    is_refused = (code < 0x20 and code != '\t') or 0x7f <= code <= 0x9f or code is 0x2028 | 0x2029
    letter = Char.of(u32(code)) else continue
    for contents in ["\r\n#\n# a{letter}b\n", "\r\n#\n# a{letter}"] {
      if is_refused {
        expect format.read(contents) fails Mistake { line: 3, .. }
      } else {
        expect format.read(contents) == ""
      }
    }
  }
}
