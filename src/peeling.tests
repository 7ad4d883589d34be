import ./spellings { Step }
import ./suffixes

const sample_spellings: Str = embed "../sample/spellings.txt"
const sample_suffixes: Str = embed "../sample/suffixes.txt"

fn grammar_of(swaps: Str, rows: Str) -> Grammar {
  Grammar { spellings: spellings.parse(swaps), suffixes: suffixes.parse(rows) }
}

fn listed(steps: [Step]) -> Text { steps.map(step => step.listed).join("") }

// Each breakdown in the editors' spelling, by the sample tables.
fn peeled(word: Str, headword: Str, root: Str, class: Str) -> List<Text> {
  grammar = grammar_of(sample_spellings, sample_suffixes)
  breakdowns_of(grammar, Lexeme { headword, root, class }, word).map(found => {
    ([listed(found.parts.base)] + found.parts.pieces.map(piece => piece.suffix.form)).join("-")
  })
}

fn peeled_noun(word: Str, noun: Str) -> List<Text> { peeled(word, noun, noun, "noun") }

test "a chain of suffixes is peeled, in any spelling" {
  expect peeled_noun("wasichaykikunamantapas", "wasi") == ["wasi-cha-yki-kuna-manta-pas"]
  expect peeled_noun("huasiyquicunapi", "wasi") == ["wasi-yki-kuna-pi"]
  expect peeled_noun("ñanniykim", "ñan") == ["ñan-ni-yki-m"]
  expect peeled("mikuchkanki", "mikhuy", "mikhu", "verb") == ["mikhu-chka-nki"]
}

test "every reading is offered, with the fewest swaps and then the fewest suffixes first" {
  expect peeled_noun("wasimanta", "wasi") == ["wasi-manta"]
  expect peeled_noun("wasipita", "wasi") == ["wasi-pita"]
  expect peeled_noun("wasichan", "wasi") == ["wasi-cha-n", "wasi-cha-n"]
  expect peeled("mikuy", "mikuy", "miku", "verb") == ["mikuy", "miku-y"]
}

test "a word that breaks the order, a class or an ending has no breakdown" {
  for word in ["wasipikuna", "wasikunakuna", "wasinki", "wasimi", "wasikunax", "was"] {
    expect peeled_noun(word, "wasi") == []
  }
}

test "pieces may meet where two letters look like one" {
  grammar = grammar_of(sample_spellings, "classes | noun\nsuffix | 1 | hina | noun | noun | | like")
  lexeme = Lexeme { headword: "huk", root: "huk", class: "noun" }
  expect breakdowns_of(grammar, lexeme, "juchina").size == 1
}

fn as_asked(parts: Proposal) -> Text {
  ([parts.base] + parts.pieces.map(piece => piece.steps))
    .map(each => spellings.written(each))
    .join("-")
}

test "a mark that the tables use is kept if the entry needs it, is closer, or has other suffixes" {
  grammar = grammar_of(
    "swap | aa a: | long\nswap | a aa | doubled\nswap | u u: | long",
    "classes | noun\nsuffix | 1 | -: | noun | noun | | my\nsuffix | 2 | -ya: | noun | noun | | x",
  )
  (word, root, expected): (Str, Str, List<Text>) = each(
    ("«wayiya:»,", "wayi", ["wayi-ya:"]),
    ("(ku:)", "ku:", ["ku:", "ku-:"]),
    ("(kaa:)", "kaa", ["kaa", "kaa-:"]),
    ("(ka:)", "kaa", ["ka", "ka-:"]),
    ("wayi:", "wayi", ["wayi", "wayi-:"]),
  )
  found = breakdowns_of(grammar, Lexeme { headword: root, root, class: "noun" }, word)
  expect found.map(each => as_asked(each.parts)) == expected
}

// With its colon dropped, the word can be cut in six ways into the suffixes aaaaaa and b:.
test "breakdowns that give way to one that keeps a mark don't hide a looser reading" {
  grammar = grammar_of(
    """
      letters | b:
      swap | a aa aaa aaaa aaaaa aaaaaa       | one
      swap | b: b ab aab aaab aaaab aaaaab    | two
      swap | a x                              | three
      """,
    """
      classes | noun
      suffix | 1 | aaaaaa xx | noun | noun | | first
      suffix | 2 | b:        | noun | noun | | second
      """,
  )
  found = breakdowns_of(grammar, Lexeme { headword: "k", root: "k", class: "noun" }, "kaaaaaab:")
  expect found.map(each => as_asked(each.parts)) == ["k-aaaaaa-b:", "k-aa-aaaab"]
}

test "a word with millions of breakdowns gets the best few" {
  rows = List.filled_by(30, at => "suffix | {at + 1} | a aa | noun | noun | | number {at}")
  grammar = grammar_of("", "classes | noun\n{rows.join("\n")}")
  found = breakdowns_of(grammar, Lexeme { headword: "a", root: "a", class: "noun" }, "a".repeat(41))
  expect found.map(each => each.parts.rank()) == List.filled(max_breakdowns + 1, (0, 20))
}

test "millions of copies of one breakdown don't hide a looser one" {
  rows = List.filled_by(30, at => "suffix | {at + 2} | a | noun | noun | | again")
  grammar = grammar_of(
    "swap | i e | vowels",
    "classes | noun\nsuffix | 1 | i e | noun | noun | | first\n{rows.join("\n")}",
  )
  lexeme = Lexeme { headword: "k", root: "k", class: "noun" }
  found = breakdowns_of(grammar, lexeme, "ki" + "a".repeat(15))
  expect found.map(each => each.parts.rank()) == [(0, 16), (1, 16)]
}

// ## Against a slow model, with generated tables

type Form = a | b | c | ab | ba | aa
type Class = noun | verb
type Slot = Int where 1 <= it <= 4
type Ending = free | after_a | not_after_a
data SuffixRow { slot: Slot, form: Form, attaches_to: Class, makes: Class, ending: Ending }

fn SuffixRow.allows(self, slot: Int, class: Class, form: Form) -> Bool {
  ends_in_a = form is :a | :ba | :aa
  slot < @slot
    and class == @attaches_to
    and @ending != if ends_in_a { Ending.not_after_a } else { Ending.after_a }
}

// The rank of every way to finish the word, found by trying each row at each cut.
fn model_ranks(
  grammar: Grammar,
  rows: [SuffixRow],
  last: SuffixRow,
  slot: Int,
  rest: Str,
) -> List<(Int, Int)> {
  var ranks = List<(Int, Int)>()
  for cut in 1..=rest.size {
    steps = grammar.spellings.relate(rest[..cut], last.form.name) else continue
    swaps = steps.count(step => step.written != step.listed)
    if cut == rest.size { ranks.push((swaps, 0)) }
    for row in rows {
      if not row.allows(slot, last.makes, last.form) { continue }
      for (later_swaps, count) in model_ranks(grammar, rows, row, row.slot, rest[cut..]) {
        ranks.push((swaps + later_swaps, count + 1))
      }
    }
  }

  ranks
}

test "the search finds the same best breakdowns as the model" (
  root: Form,
  generated: List<SuffixRow>,
  picks: List<u8>,
) {
  // The fixed rows make long chains common.
  var rows = copy generated.first_items(8)
  for slot in 1..=4 {
    rows.push(SuffixRow {
      slot,
      form: [Form.a, Form.b][slot % 2],
      attaches_to: :noun,
      makes: :noun,
      ending: :free,
    })
  }

  var lines: List<Text> = ["classes | noun verb"]
  for at, row in rows {
    after = match row.ending {
      :free => ""
      :after_a => "a"
      :not_after_a => "not a"
    }

    lines.push(
      "suffix | {row.slot} | {row.form.name} | {row.attaches_to.name} | {row.makes.name} | {after} | row {at}"
    )
  }

  grammar = grammar_of("letters | aa\nswap | b c | one\nswap | a aa c | two", lines.join("\n"))
  word = root.name + picks.first_items(4).map(pick => rows[pick % rows.size].form.name).join("")
  as_row = SuffixRow { slot: 1, form: root, attaches_to: :noun, makes: :noun, ending: :free }
  expected = model_ranks(grammar, rows, as_row, 0, word).sorted()
  found =
    breakdowns_of(grammar, Lexeme { headword: root.name, root: root.name, class: "noun" }, word)
  expect found.map(each => each.parts.rank()) == expected.first_items(max_breakdowns + 1)
}
