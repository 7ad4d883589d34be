fn entry_of(lines: Str, default_source: Str? = "The list") -> Entry {
  parse(record.parse(lines.lines(), 1), ["noun", "verb"], "cusco", default_source)
}

test "an entry's root and source have defaults" {
  plain = entry_of("word: Wasi\nclass: Noun\n\nhouse")
  expect (plain.root, plain.class, plain.source) == ("Wasi", "noun", "The list")
  verb = entry_of("word: mikhuy\nroot: mikhu-\nclass: verb\nsource: Ana\n\nto eat")
  expect (verb.root, verb.source) == ("mikhu", "Ana")
  expect entry_of("word: puñu-\nclass: verb\n\nto sleep").root == "puñu"
  expect entry_of("word: -\nclass: noun\n\nthe hyphen").root == "-"
}

test "an entry needs a word, a known class, a source and a definition" {
  expect entry_of("class: noun\n\nhouse") fails Mistake { line: 1, .. }
  expect entry_of("word: wasi\nclass: nuon\n\nhouse") fails Mistake { line: 2, .. }
  expect entry_of("word: wasi\nclass: noun\nroot: -\n\nhouse") fails Mistake { line: 3, .. }
  expect entry_of("word: wasi\nclass: noun\n\nhouse", none) fails Mistake { line: 1, .. }
  expect entry_of("word: wasi\nclass: noun\n\n \n") fails Mistake { line: 1, .. }
}

test "invisible characters count toward a headword's size, and aren't a root" {
  (longest, rest) = ("a".repeat(198) + "\u{ad}", "\nclass: noun\n\ntext")
  expect entry_of("word: {longest}{rest}").headword == longest
  expect entry_of("word: a{longest}{rest}") fails Mistake { line: 1, .. }
  expect entry_of("word: a\nroot: -\u{200b}{rest}") fails Mistake { line: 2, .. }
  expect entry_of("word: -\u{200b}{rest}").root == "-"
}

test "`meanings:` is used in place of the definition's line, and needs a letter or a digit" {
  head = "word: chuklla\nclass: noun\n"
  plain = entry_of("{head}\nCasa pequeña, de paja.")
  expect plain.meanings().map(meaning => meaning.written) == ["Casa pequeña", "de paja."]
  given = entry_of("{head}Meanings: choza;  Hut ; hut\n\nCasa pequeña, de paja.")
  expect given.meanings().map(meaning => meaning.written) == ["choza", "Hut"]
  expect given.text == plain.text

  for value in ["", " ", ";", "¿?", "\u{200b}", "\u{301}"] {
    expect entry_of("{head}meanings:{value}\n\nhut") fails Mistake { line: 3, .. }
  }
}
