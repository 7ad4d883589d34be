import ./wire

fn word_in(line: Str) -> Text {
  :define(_, word) = parse(line) else panic("not a DEFINE")
  word
}

test "a word may be quoted or escaped" {
  for word in [`"allin punchaw"`, `'allin punchaw'`, `allin\ punchaw`, `allin" "punchaw`] {
    expect word_in(" define\t*  {word} ") == "allin punchaw"
  }
}

test "an apostrophe inside a word is a letter" {
  for word in [`ch'usaq'a`, `"ch'usaq'a"`, `ch\'usaq\'a`, `'ch\'usaq\'a'`] {
    expect word_in("DEFINE * {word}") == "ch'usaq'a"
  }
}

test "a missing, extra, empty or unfinished word is refused" {
  for rest in ["", "a b", `""`, `"a`, `'a`, `a\`, "a\rb", "a".repeat(201)] {
    expect parse("DEFINE * {rest}") fails :bad_parameters
  }

  expect parse(concat(["DEFINE * ", [0xf1]])) fails :bad_parameters
}

test "whatever the server quotes can be sent back to it" (first: Text, second: Text) {
  expect split_parameters("{wire.quote(first)} {wire.quote(second)}") == [first, second]
}

test "any line is parsed or refused" (verb: u8, rest: List<u8>) {
  _ = parse(concat([["DEFINE ", "SHOW ", ""][verb % 3], rest])) catch _ { return }
}
