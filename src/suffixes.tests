import ./record { Mistake }

fn only_suffix(row: Str) -> Suffix {
  [suffix] = parse("classes | noun verb\n{row}").all else panic("expected one suffix")
  suffix
}

test "a suffix follows only its classes, in a later slot" {
  suffix = only_suffix("suffix | 30 | -NA | verb | noun | | tool")
  expect suffix.form == "na"
  expect suffix.may_follow(Stem.of_root("verb", "miku"))
  expect not suffix.may_follow(Stem.of_root("noun", "wasi"))
  expect suffix.may_follow(Stem { class: "verb", slot: 29, form: "ku" })
  expect not suffix.may_follow(Stem { class: "verb", slot: 30, form: "ku" })
}

test "a suffix may need an ending, or rule it out" {
  short = only_suffix("suffix | 90 | m | noun | noun | a i u | witnessed")
  long = only_suffix("suffix | 90 | mi | noun | noun | not a i u | witnessed")
  (house, road) = (Stem.of_root("noun", "wasi"), Stem.of_root("noun", "ñan"))
  expect short.may_follow(house) and not short.may_follow(road)
  expect long.may_follow(road) and not long.may_follow(house)
}

test "each form is found from its start, and a repeated one counts once" {
  table = parse("classes | noun\nsuffix | 1 | -ña ña -ñataq | noun | noun | | already")
  expect table.has_prefix("ñ") and table.has_prefix("ñata") and not table.has_prefix("a")
  expect table.positions_of("ña") == [0] and table.positions_of("ñataq") == [1]
  expect table.positions_of("ñat") == []
}

test "a mistake in the table names its line" {
  row = each(
    "suffix | 0 | ta | noun | noun | | object",
    "suffix | 1 | | noun | noun | | object",
    "suffix | 1 | \u{200b} | noun | noun | | object",
    "suffix | 1 | -\u{ad} | noun | noun | | object",
    "suffix | 1 | - | noun | noun | | object",
    "suffix | 1 | ta | nuon | noun | | object",
    "suffix | 1 | ta | | noun | | object",
    "suffix | 1 | ta | noun | noun verb | | object",
    "suffix | 1 | ta | noun | noun | not | object",
    "suffix | 1 | ta | noun | noun | - | object",
    "suffix | 1 | ta | noun | noun | |",
    "suffix | 1 | ta | noun | noun | object",
  )
  expect parse("classes | noun verb\n{row}") fails Mistake { line: 2, .. }
}
