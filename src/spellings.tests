import ./record { Mistake }

const sample: Str = embed "../sample/spellings.txt"

// The swaps that relate two words, as in "hu>w".
fn swaps(written: Str, listed: Str) -> List<Text>? {
  table = parse(sample) catch _ { panic("the sample has a mistake") }
  steps = try table.relate(written, listed)
  steps.filter(step => step.is_swap()).map(step => "{step.written}>{step.listed}")
}

test "spellings are related by the fewest swaps" {
  expect swaps("wasi", "wasi") == some([])
  expect swaps("huasi", "wasi") == some(["hu>w"])
  expect swaps("alcco", "allqu") == some(["l>ll", "cc>q", "o>u"])
  expect swaps("ñan", "ñaan") == some(["a>aa"])
  expect swaps("wasi", "was") is none and swaps("was", "wasi") is none
}

test "two rows aren't chained" {
  expect swaps("cilla", "killa") is not none and swaps("cilla", "qilla") is not none
  expect swaps("killa", "qilla") is none
}

test "a swap never takes part of a letter" {
  expect swaps("chaka", "khaka") is none
  expect swaps("chaka", "cjaka") is none
  expect swaps("lllu", "lllu") == some([])
}

test "a mistake in the table names its line" {
  for row in ["swap | a | note", "swap | a A | note", "swap | a b |", "swap | a, b | note", "a b"] {
    expect parse("# comment\n{row}") fails Mistake { line: 2, .. }
  }
}

// ## Against a slow model, on a tiny alphabet in which rows and letters overlap

type Character = c | h | k

fn spell(characters: [Character], max_size: Size) -> Text {
  characters.first_items(max_size).map(each => each.name).join("")
}

// Cuts off the longest letter each time.
fn model_letters(table: Spellings, word: Str) -> List<Text> {
  if word.is_empty() { return [] }
  size =
    table.letters.filter(letter => word.starts_with(letter)).map(letter => letter.size).max() else 1
  ["{word[..size]}"] + model_letters(table, word[size..])
}

// Tries every way to cut both words into runs of whole letters.
fn model_fewest_swaps(table: Spellings, left: [Text], right: [Text]) -> Int? {
  if left.is_empty() and right.is_empty() { return 0 }
  var counts = List<Int>()
  for i in 1..=left.size {
    for j in 1..=right.size {
      (a, b) = (left[..i].join(""), right[..j].join(""))
      if a != b and not table.groups.any(row => row.spellings.has(a) and row.spellings.has(b)) {
        continue
      }

      if model_fewest_swaps(table, left[i..], right[j..]) is some(rest) {
        counts.push(rest + if a == b { 0 } else { 1 })
      }
    }
  }

  counts.min()
}

test "relating agrees with the model, in both directions" (
  left: List<Character>,
  right: List<Character>,
  extra: List<Character>,
) {
  table = parse(
    "letters | ch kh {spell(extra, 3)}\nswap | c k kh | one\nswap | h hk c{spell(extra, 2)} | two"
  )
  (a, b) = (spell(left, 5), spell(right, 5))
  expected = model_fewest_swaps(table, model_letters(table, a), model_letters(table, b))
  for (written, listed) in [(a, b), (b, a)] {
    related = table.relate(written, listed)
    expect related.map(steps => steps.count(step => step.is_swap())) == expected
    if related is some(steps) {
      expect steps.map(step => step.written).join("") == written
      expect steps.map(step => step.listed).join("") == listed
    }
  }
}
