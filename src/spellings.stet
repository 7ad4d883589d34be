// Relates two spellings by the editors' table. Neither is turned into a standard form: they're laid
// side by side, and wherever they differ, one row of the table has to have both sides.
import ./rows

// Spellings that may stand for each other.
pub data Group { spellings: List<Text>, note: Text }

pub type Spellings {
  // Letters of several characters, such as ch. A swap never takes part of one.
  pub readonly letters: List<Text> = [],
  pub readonly groups: List<Group> = [],
}

// A stretch of the word as the caller wrote it, and as the editors list it.
pub data Step { written: Text, listed: Text }

pub fn Step.is_swap(self) -> Bool { @written != @listed }

pub fn count_swaps(steps: [Step]) -> Int { steps.count(step => step.is_swap()) }

pub fn parse(contents: Str) -> Spellings {
  var table = Spellings {}
  for row in rows.parse(contents) {
    match row.cells[..] {
      ["letters", letters] => table.letters.append(row.spellings(letters))
      ["swap", cell, note] => {
        spellings = row.spellings(cell)
        if spellings.size < 2 { fail row.mistake("a swap needs two spellings or more") }
        table.groups.push(Group { spellings, note: row.note(note) })
      }
      else => fail row.mistake("expected `letters | ...` or `swap | spellings | note`")
    }
  }

  table
}

// The row that allows a swap.
pub fn Spellings.group_for(self, step: Step) -> read Group? {
  from self

  @groups.first_where(
    group => group.spellings.has(step.written) and group.spellings.has(step.listed)
  )
}

// Lays two keys side by side with as few swaps as possible, or returns none if they aren't related.
pub fn Spellings.relate(self, written: Str, listed: Str) -> List<Step>? {
  written_edges = @letter_edges(written)
  listed_edges = @letter_edges(listed)
  reached = @explore(written, (end, start_of_listed) => {
    listed.starts_with(start_of_listed)
      and written_edges[end]
      and listed_edges[start_of_listed.size]
  })

  var steps = List<Step>(), end = written.size, listed_end = listed.size
  while end > 0 or listed_end > 0 {
    last = try (try reached.get(end)).get(listed[..listed_end])
    steps.push(Step {
      written: written[last.start..end],
      listed: listed[last.listed_start..listed_end],
    })

    end = last.start
    listed_end = last.listed_start
  }

  steps.reverse()
  steps
}

// Each start of the word, as its size, with each listed text that it might be related to.
// `is_listed` says whether anything that's listed begins with a text. This misses nothing, but it
// pays no attention to letters, so `relate` has the last word.
pub fn Spellings.candidates(self, word: Str, is_listed: fn(Str) -> Bool) -> List<(Size, Text)> {
  var found = List<(Size, Text)>()
  for end, arrivals in @explore(word, (_, respelled) => is_listed(respelled)) {
    if end == 0 { continue }
    for respelled, _ in arrivals { found.push((end, respelled)) }
  }

  found
}

// For each offset in a key, whether it's between letters. The longest letter that fits is taken.
fn Spellings.letter_edges(self, key: Str) -> List<Bool> {
  var edges = List.filled(key.size + 1, false), at = 0
  edges[0] = true
  while at < key.size {
    var size = key[at..].first_chars(1).size
    for letter in @letters {
      if letter.size > size and key[at..].starts_with(letter) { size = letter.size }
    }

    at += size
    edges[at] = true
  }

  edges
}

// The last step of the best way to some respelling, and how many swaps that way has in all.
data Arrival { start: Size, listed_start: Size, swaps: Int }

// Item n of the result has the respellings of the word's first n bytes. Only those that `keep`
// accepts at every step are followed, so the work depends on what's listed, and not on how many
// ways there are to spell the word.
fn Spellings.explore(self, word: Str, keep: fn(Size, Str) -> Bool) -> List<Map<Text, Arrival>> {
  var reached: List<Map<Text, Arrival>> = [
    Map.of_pairs([("", Arrival { start: 0, listed_start: 0, swaps: 0 })]),
  ]
  for start in 0..word.size {
    if start >= reached.size { break }
    if reached[start].is_empty() { continue }
    arrivals = copy reached[start]
    for (written, listed) in @next_steps(word[start..]) {
      end = start + written.size
      for so_far, before in arrivals {
        respelled = so_far + listed
        if not keep(end, respelled) { continue }
        swaps = before.swaps + if written == listed { 0 } else { 1 }
        reached.grow_to(end + 1, Map())
        if reached[end].get(respelled) is some(best) and best.swaps <= swaps { continue }
        reached[end][respelled] = Arrival { start, listed_start: so_far.size, swaps }
      }
    }
  }

  reached
}

// Each stretch that `rest` begins with, paired with a way that it could be listed.
fn Spellings.next_steps(self, rest: Str) -> List<(Str, Str)> {
  var steps: List<(Str, Str)> = [(rest.first_chars(1), rest.first_chars(1))]
  for letter in @letters {
    if rest.starts_with(letter) { steps.push((letter, letter)) }
  }

  for group in @groups {
    for written in group.spellings {
      if not rest.starts_with(written) { continue }
      for listed in group.spellings {
        if listed != written { steps.push_unique((written, listed)) }
      }
    }
  }

  steps
}
