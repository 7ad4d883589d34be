fn written_in(text: Str) -> List<Text> { in_text(text).map(meaning => meaning.written) }

test "meanings come from the first line with a letter or digit, cut at commas and semicolons" {
  expect written_in("boca, lengua; mouth\nlanguage") == ["boca", "lengua", "mouth"]
  expect written_in("\n.\n¿…?;\n\u{ad}\u{301}\nʼꞌ\n10\nten") == ["10"]
  expect written_in("...") == []
}

test "a meaning is kept as first written, less the space around it, unless it has no words" {
  expect written_in("\u{a0}¡Ca\u{ad}sa!\t;; ? ;casa, a\tB ;A-b") == ["¡Ca\u{ad}sa!", "a\tB"]
  expect written_in("papá, papa, PAPA\u{301}") == ["papá", "papa"]
}

test row_of {
  " Build a  HOUSE!"          => "build a house"
  "one’s 2nd-best_son"        => "one s 2nd best son"
  "oneʼs"                     => "one s"
  "AN\u{200b}\u{303}O"        => "año"
  "q\u{301}\u{323}a"          => "q\u{323}\u{301}a"
  "\u{301}a \u{301} \u{301}b" => "a b"
  "घर, дом ٣"                 => "घर дом ٣"
  "पानी"                      => "पानी"
  "?"                         => ""
}

fn fit_of(asked: Str, meaning: Str) -> Fit? { in_line(meaning)[0].fit(row_of(asked)) }

test fit_of {
  "PAPÁ", "papá."                   => :whole
  "papa", "papá"                    => :but_for_accents
  "pingüíno", "pinguino"            => :but_for_accents
  "UNA cása", "hacer una casa aquí" => :within
  "ano", "año"                      => none
  "an", "añ o"                      => none
  "pere", "père"                    => none
  "cas", "una casa"                 => none
  "asa", "una casa"                 => none
  "casa una", "una casa"            => none
  "hacer casa", "hacer una casa"    => none
  "?", "una casa"                   => none
}
