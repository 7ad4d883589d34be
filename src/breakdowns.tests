fn small_grammar() -> Grammar {
  Grammar {
    spellings: spellings.parse(
      "letters | ch sh\nswap | i e | vowels\nswap | c k s | stops\nswap | h j | aitches\nswap | s sh | hisses"
    ),
    suffixes: suffixes.parse("""
      classes | noun verb
      suffix | 1 | kuna | noun | noun |       | plural
      suffix | 2 | pi   | noun | noun |       | in
      suffix | 3 | mi   | noun | noun | not i | witnessed
      suffix | 4 | nki  | verb | verb |       | you
      suffix | 5 | m    | noun | noun | a i   | witnessed
      suffix | 6 | cha  | noun | noun |       | little
      suffix | 7 | kha  | noun | noun |       | made up
      """),
  }
}

// Each part is written as "written=listed". The first is the base, and the others are suffixes.
fn is_accepted(word: Str, parts: [Str], root: Str = "wasi") -> Bool {
  grammar = small_grammar()
  pieces = parts[1..].map(part => {
    steps = steps_of(part)
    form = part.cut('=').1 else part
    made_up = Suffix { ..grammar.suffixes.all[0], form }
    Frozen.of(Piece {
      suffix: grammar.suffixes.all.first_where(each => each.form == form) else made_up,
      steps,
    })
  })

  lexeme = Lexeme { headword: "wasiy", root, class: "noun" }
  verify(grammar, lexeme, word, Proposal { base: steps_of(parts[0]), pieces }) is not none
}

fn steps_of(part: Str) -> List<Step> {
  (left, right) = (part.cut('=').0, part.cut('=').1 else part)
  List.filled_by(left.size, at => Step { written: left[at..at + 1], listed: right[at..at + 1] })
}

test "a right breakdown is accepted" {
  expect is_accepted("wasekunape", ["wase=wasi", "kuna", "pe=pi"])
  expect is_accepted("wasiy", ["wasiy"]) and is_accepted("wasi", ["wasi"])
}

test "a wrong breakdown is refused" {
  expect not is_accepted("wasikunapi", ["wasi", "kuna"])        // Part of the word is left over.
  expect not is_accepted("simipi", ["simi", "pi"])              // It's another entry.
  expect not is_accepted("wasiypi", ["wasiy", "pi"])            // The headword isn't the root.
  expect not is_accepted("wasipa", ["wasi", "pa=pi"])           // The swap isn't listed.
  expect not is_accepted("wasita", ["wasi", "ta"])              // The suffix isn't listed.
  expect not is_accepted("wasipikuna", ["wasi", "pi", "kuna"])  // They're out of order.
  expect not is_accepted("wasipipi", ["wasi", "pi", "pi"])      // One is repeated.
  expect not is_accepted("wasinki", ["wasi", "nki"])            // It's for verbs.
  expect not is_accepted("wasimi", ["wasi", "mi"])              // It doesn't follow an i.
}

test "a breakdown may leave out the punctuation around a word, and nothing else" {
  expect is_accepted("« ¿wasipi?»,", ["wasi", "pi"])
  for word in ["wasi,pi", "wasipi-", "'wasipi'", "wasipi, a", "a, wasipi", "¿wasip?"] {
    expect not is_accepted(word, ["wasi", "pi"])
  }
}

test "a breakdown may leave out the punctuation around a root that has a word, and nothing else" {
  expect is_accepted("wasim", ["wasi", "m"], "¿wasi?")
    and is_accepted("wasi?mi", ["wasi?", "mi"], "¿wasi?")
  expect not is_accepted("wasimi", ["wasi", "mi"], "¿wasi?")
  expect is_accepted("?!", ["?!"], "?!") and not is_accepted("?", ["?"], "?!")
  for root in ["wa,si", "'wasi'", "wasi, a"] { expect not is_accepted("wasi", ["wasi"], root) }
}

test "an ending is that of the piece just before, as the editors spell it" {
  expect is_accepted("wasem", ["wase=wasi", "m"]) and not is_accepted("wasemi", ["wase=wasi", "mi"])
  expect is_accepted("wasikunami", ["wasi", "kuna", "mi"])
}

test "a swap that takes part of a letter is refused, in either spelling" {
  expect is_accepted("wacikja", ["waci=wasi", "kja=kha"])
  expect not is_accepted("wasicha", ["wasi", "cha=kha"])
  expect not is_accepted("wasikha", ["wasi", "kha=cha"])
  expect not is_accepted("wasicja", ["wasi", "cja=cha"])
}
