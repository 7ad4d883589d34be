// Relates two spellings by the editors' table. Neither is turned into a standard form: they're laid
// side by side, and wherever they differ, one row of the table has to have both sides.
import ./rows

// Spellings that may stand for each other.
pub data Group { spellings: List<Text>, note: Text }

pub type Spellings {
  // Letters of several characters, such as ch. A swap never takes part of one.
  pub readonly letters: List<Text> = [],
  pub readonly groups: List<Group> = [],
}

// A stretch of the word as the caller wrote it, and as the editors list it.
pub data Step { written: Text, listed: Text }

pub fn Step.is_swap(self) -> Bool { @written != @listed }

pub fn count_swaps(steps: [Step]) -> Int { steps.count(step => step.is_swap()) }

pub fn written(steps: [Step]) -> Text {
  claim result.bytes == as_written(steps)

  var text = ""
  for step in steps { text.add(step.written) }
  text
}

pub fn listed(steps: [Step]) -> Text {
  claim result.bytes == as_listed(steps)

  var text = ""
  for step in steps { text.add(step.listed) }
  text
}

pub spec fn as_written(steps: [Step]) -> [u8] { steps.flat_map(step => step.written.bytes) }

pub spec fn as_listed(steps: [Step]) -> [u8] { steps.flat_map(step => step.listed.bytes) }

pub fn parse(contents: Str) -> Spellings {
  var table = Spellings {}
  for row in rows.parse(contents) {
    match row.cells[..] {
      ["letters", letters] => table.letters.append(row.spellings(letters))
      ["swap", cell, note] => {
        spellings = row.spellings(cell)
        if spellings.size < 2 { fail row.mistake("a swap needs two spellings or more") }
        table.groups.push(Group { spellings, note: row.note(note) })
      }
      else => fail row.mistake("expected `letters | ...` or `swap | spellings | note`")
    }
  }

  table
}

// The row that allows a swap.
pub fn Spellings.group_for(self, step: Step) -> read Group? {
  from self

  @groups.first_where(
    group => group.spellings.has(step.written) and group.spellings.has(step.listed)
  )
}

// Lays two keys side by side with as few swaps as possible, or returns none if they aren't related.
pub fn Spellings.relate(self, written: Str, listed: Str) -> List<Step>? {
  written_edges = @letter_edges(written)
  listed_edges = @letter_edges(listed)
  reached = @explore(written, (end, start_of_listed) => {
    listed.starts_with(start_of_listed)
      and written_edges[end]
      and listed_edges[start_of_listed.size]
  })

  var steps = List<Step>(), end = written.size, listed_end = listed.size
  while end > 0 or listed_end > 0 {
    last = try (try reached.get(end)).get(listed[..listed_end])
    steps.push(Step {
      written: written[last.start..end],
      listed: listed[last.listed_start..listed_end],
    })

    end = last.start
    listed_end = last.listed_start
  }

  steps.reverse()
  steps
}

// Each start of the word, as its size, with each listed text that it might be related to.
// `is_listed` says whether anything that's listed begins with a text. This misses nothing, but it
// pays no attention to letters, so `relate` has the last word.
pub fn Spellings.candidates(self, word: Str, is_listed: fn(Str) -> Bool) -> List<(Size, Text)> {
  var found = List<(Size, Text)>()
  for end, arrivals in @explore(word, (_, respelled) => is_listed(respelled)) {
    if end == 0 { continue }
    for respelled, _ in arrivals { found.push((end, respelled)) }
  }

  found
}

// For each offset in a key, whether it's between letters. The longest letter that fits is taken.
pub fn Spellings.letter_edges(self, key: Str) -> List<Bool> {
  claim result.size == key.size + 1
  claim every at in 0..=key.size { result[at] == @is_edge(key, at) }

  var edges = List.filled(key.size + 1, false), at = 0
  edges[0] = true
  while at < key.size {
    invariant 0 <= at <= key.size and edges.size == key.size + 1
    invariant every i in 0..=key.size { edges[i] == (i <= at and @is_edge(key, i)) }
    invariant every i in at..=key.size { @is_edge(key, i) == @letters_lead(key, at, i) }

    at += @first_letter_size(key[at..])
    edges[at] = true
  }

  edges
}

fn Spellings.first_letter_size(self, rest: Str) -> Size {
  claim if rest.size > 0 { result == longest_fit(@letters, rest) }

  var size = first_char(rest).size
  for at, letter in @letters {
    invariant if rest.size > 0 { size == longest_fit(@letters[..at], rest) }

    if letter.size > size and rest.starts_with(letter) { size = letter.size }
  }

  size
}

fn first_char(text: Str) -> Str {
  claim if text.size > 0 { result.bytes == text.bytes[..char_size(text)] }

  text.first_chars(1)
}

// Whether reading a key letter by letter, from its start, stops at this offset.
pub spec fn Spellings.is_edge(self, key: [u8], at: Int) -> Bool { @letters_lead(key, 0, at) }

spec fn Spellings.letters_lead(self, key: [u8], start: Int, end: Int) -> Bool {
  decreases key.size - start

  if start < 0 or start >= end or start >= key.size { return start == end }
  @letters_lead(key, start + longest_fit(@letters, key[start..]), end)
}

// The size of the longest of these letters that a text begins with, or else of its first character.
spec fn longest_fit(letters: [Text], text: [u8]) -> Int {
  require text.size > 0
  claim char_size(text) <= result <= text.size
  claim every letter in letters {
    if text.starts_with(letter) { letter.size <= result }
  }

  claim result == char_size(text) or any letter in letters { letter.bytes == text[..result] }

  last = letters.last() else return char_size(text)
  max(
    longest_fit(letters[..letters.size - 1], text),
    if text.starts_with(last) { last.size } else { 0 },
  )
}

spec fn char_size(text: [u8]) -> Int {
  require text.size > 0
  decreases text.size
  claim 1 <= result <= text.size

  if text.is_boundary(1) { 1 } else { 1 + char_size(text[1..]) }
}

// The last step of the best way to some respelling, and how many swaps that way has in all.
data Arrival { start: Size, listed_start: Size, swaps: Int }

// Item n of the result has the respellings of the word's first n bytes. Only those that `keep`
// accepts at every step are followed, so the work depends on what's listed, and not on how many
// ways there are to spell the word.
fn Spellings.explore(self, word: Str, keep: fn(Size, Str) -> Bool) -> List<Map<Text, Arrival>> {
  var reached: List<Map<Text, Arrival>> = [
    Map.of_pairs([("", Arrival { start: 0, listed_start: 0, swaps: 0 })]),
  ]
  for start in 0..word.size {
    if start >= reached.size { break }
    if reached[start].is_empty() { continue }
    arrivals = copy reached[start]
    for (written, listed) in @next_steps(word[start..]) {
      end = start + written.size
      for so_far, before in arrivals {
        respelled = so_far + listed
        if not keep(end, respelled) { continue }
        swaps = before.swaps + if written == listed { 0 } else { 1 }
        reached.grow_to(end + 1, Map())
        if reached[end].get(respelled) is some(best) and best.swaps <= swaps { continue }
        reached[end][respelled] = Arrival { start, listed_start: so_far.size, swaps }
      }
    }
  }

  reached
}

// Each stretch that `rest` begins with, paired with a way that it could be listed.
fn Spellings.next_steps(self, rest: Str) -> List<(Str, Str)> {
  var steps: List<(Str, Str)> = [(rest.first_chars(1), rest.first_chars(1))]
  for letter in @letters {
    if rest.starts_with(letter) { steps.push((letter, letter)) }
  }

  for group in @groups {
    for written in group.spellings {
      if not rest.starts_with(written) { continue }
      for listed in group.spellings {
        if listed != written { steps.push_unique((written, listed)) }
      }
    }
  }

  steps
}
