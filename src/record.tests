fn records_in(contents: Str) -> List<Record> {
  var records = List<Record>()
  parse_file(contents, record => records.push(record))
  records
}

test "a file's records keep their texts and know their lines" {
  records = records_in("# A comment\n\nWord: a\n\n  one\n..\n# two\n\n.\r\n\r\nword:b\r\n.\r\n")
  expect records.map(record => record.text) == ["  one\n.\n# two\n", ""]
  expect records[0].required("word") == Field { line: 3, name: "word", value: "a" }
  expect records[1].required("word") == Field { line: 11, name: "word", value: "b" }
}

test "a file's line is kept as it's written, unless it's all periods" {
  var lines: List<Text> = [""]
  for _ in 0..5 {
    lines = lines.flat_map(line => [copy line, "{line}.", "{line} ", "{line}a"])
  }

  for line in Set.of(lines) {
    written = if line is "." | ".." | "..." | "...." | "....." { ".{line}" } else { copy line }
    expect records_in("a: b\n\nabove\n{written}\n.").map(each => each.text) == ["above\n{line}"]
  }
}

test "a mistake names its line" {
  expect records_in("\nword: a\n\ntext") fails Mistake { line: 2, .. }
  expect records_in("word: a\ntext\n.") fails Mistake { line: 2, .. }
  expect records_in("word: a\nWORD: b\n.") fails Mistake { line: 2, .. }
  expect records_in("word: a\n\none\r.\rtwo\n.") fails Mistake { line: 3, .. }
  expect records_in("word: a\nroot: b\n.")[0].allow_only(["word"]) fails Mistake { line: 2, .. }
  expect records_in("word:\n.")[0].required("word") fails Mistake { line: 1, .. }
}

test "lines are limited in characters, and records in bytes" {
  line = "ñ".repeat(max_line_chars)
  expect records_in("a: b\n\n{line}\n.")[0].text == line
  expect records_in("a: b\n\n{line}x\n.") fails Mistake { line: 3, .. }
  expect records_in("a: b\n\n{"{line}\n".repeat(33)}.") fails Mistake { line: 1, .. }
}
