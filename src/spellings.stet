// Relates two spellings by the editors' table. Neither is turned into a standard form: they're laid
// side by side, and wherever they differ, one row of the table has to have both sides.
part proofs/spellings

import ./rows

// Spellings that may stand for each other.
pub data Group { spellings: List<Text>, note: Text }

pub type Spellings {
  // Letters of several characters, such as ch. A swap never takes part of one.
  pub readonly letters: List<Text> = [],
  pub readonly groups: List<Group> = [],
}
  claim every letter in @letters { letter.size > 0 }
  claim every group in @groups {
    every spelling in group.spellings { spelling.size > 0 }
  }

// A stretch of the word as the caller wrote it, and as the editors list it.
pub data Step { written: Text, listed: Text }

pub fn Step.is_swap(self) -> Bool { @written != @listed }

pub fn count_swaps(steps: [Step]) -> Int { steps.count(step => step.is_swap()) }

pub fn written(steps: [Step]) -> Text {
  claim result.bytes == as_written(steps)

  var text = ""
  for step in steps { text.add(step.written) }
  text
}

pub fn listed(steps: [Step]) -> Text {
  claim result.bytes == as_listed(steps)

  var text = ""
  for step in steps { text.add(step.listed) }
  text
}

pub spec fn as_written(steps: [Step]) -> [u8] { steps.flat_map(step => step.written.bytes) }

pub spec fn as_listed(steps: [Step]) -> [u8] { steps.flat_map(step => step.listed.bytes) }

pub fn parse(contents: Str) -> Spellings {
  var table = Spellings {}
  for row in rows.parse(contents) {
    match row.cells[..] {
      ["letters", letters] => table.letters.append(row.spellings(letters))
      ["swap", cell, note] => {
        spellings = row.spellings(cell)
        if spellings.size < 2 { fail row.mistake("a swap needs two spellings or more") }
        table.groups.push(Group { spellings, note: row.note(note) })
      }
      else => fail row.mistake("expected `letters | ...` or `swap | spellings | note`")
    }
  }

  table
}

// The row that allows a swap.
pub fn Spellings.group_for(self, step: Step) -> read Group? {
  from self

  @groups.first_where(
    group => group.spellings.has(step.written) and group.spellings.has(step.listed)
  )
}

// Lays two keys side by side with as few swaps as possible, or returns none if they aren't related.
pub fn Spellings.relate(self, written: Str, listed: Str) -> List<Step>? {
  claim (result is not none) == @lines_up(written, listed, written.size, listed.size)

  written_edges = @letter_edges(written)
  listed_edges = @letter_edges(listed)
  reached =
    @explore(written, (end, start) => is_on_edges(written_edges, end, listed_edges, listed, start))
  proof @reaches_what_lines_up(
    written,
    listed,
    (end, start) => is_on_edges(written_edges, end, listed_edges, listed, start),
    reached,
    written.size,
    listed.size,
  )

  var steps = List<Step>(), end = written.size, listed_end = listed.size
  while end > 0 or listed_end > 0 {
    invariant (end == written.size and listed_end == listed.size)
      or (has_reached(reached, end, listed.bytes[..listed_end])
        and has_reached(reached, written.size, listed))

    last = try (try reached.get(end)).get(listed[..listed_end])
    steps.push(Step {
      written: written[last.start..end],
      listed: listed[last.listed_start..listed_end],
    })

    end = last.start
    listed_end = last.listed_start
  }

  steps.reverse()
  steps
}

// Whether `start` begins `listed`, and both it and the written key's first `end` bytes are whole
// letters.
fn is_on_edges(
  written_edges: [Bool],
  end: Size,
  listed_edges: [Bool],
  listed: Str,
  start: Str,
) -> Bool {
  listed.starts_with(start)
    and written_edges.get(end) == true
    and listed_edges.get(start.size) == true
}

// Each start of the word, as its size, with each listed text that it might be related to.
// `is_listed` says whether anything that's listed begins with a text. This misses nothing, but it
// pays no attention to letters, so `relate` has the last word.
pub fn Spellings.candidates(self, word: Str, is_listed: fn(Str) -> Bool) -> List<(Size, Text)> {
  var found = List<(Size, Text)>()
  for end, arrivals in @explore(word, (_, respelled) => is_listed(respelled)) {
    if end == 0 { continue }
    for respelled, _ in arrivals { found.push((end, respelled)) }
  }

  found
}

// For each offset in a key, whether it's between letters. The longest letter that fits is taken.
pub fn Spellings.letter_edges(self, key: Str) -> List<Bool> {
  claim result.size == key.size + 1
  claim every at in 0..=key.size { result[at] == @is_edge(key, at) }

  var edges = List.filled(key.size + 1, false), at = 0
  edges[0] = true
  while at < key.size {
    invariant every i in 0..=key.size { edges[i] == (i <= at and @is_edge(key, i)) }
    invariant every i in at..=key.size { @is_edge(key, i) == @letters_lead(key, at, i) }

    at += @first_letter_size(key[at..])
    edges[at] = true
  }

  edges
}

fn Spellings.first_letter_size(self, rest: Str) -> Size {
  claim if rest.size > 0 { result == longest_fit(@letters, rest) }

  var size = first_char(rest).size
  for letter in @letters {
    if letter.size > size and rest.starts_with(letter) { size = letter.size }
  }

  size
}

fn first_char(text: Str) -> Str {
  claim if text.size > 0 { result.bytes == text.bytes[..char_size(text)] }

  text.first_chars(1)
}

// The last step of the best way to some respelling, and how many swaps that way has in all.
data Arrival { start: Size, listed_start: Size, swaps: Int }

// Item n of the result has the respellings of the word's first n bytes. Only those that `keep`
// accepts at every step are followed, so the work depends on what's listed, and not on how many
// ways there are to spell the word.
fn Spellings.explore(self, word: Str, keep: fn(Size, Str) -> Bool) -> List<Map<Text, Arrival>> {
  claim @is_traceable(word, keep, result)
  claim every start in 0..word.size { @has_gone_on(word, keep, result, start) }

  var reached: List<Map<Text, Arrival>> = [
    Map.of_pairs([("", Arrival { start: 0, listed_start: 0, swaps: 0 })]),
  ]
  for start in 0..word.size {
    // All that's been reached is allowed, and nothing that's allowed before `start` was missed.
    invariant @is_traceable(word, keep, reached)
    invariant every done in 0..start { @has_gone_on(word, keep, reached, done) }

    if start >= reached.size { break }
    if reached[start].is_empty() { continue }
    arrivals = copy reached[start]
    steps = @next_steps(word[start..])
    spec before = reached
    for at, (written, listed) in steps {
      invariant every step in steps[..at] {
        has_taken(keep, reached, arrivals, start + step.0.size, step.1)
      }

      @take_step(word, keep, edit reached, arrivals, start, written, listed)
    }

    proof @goes_on(word, keep, reached, start, steps)
    prove every done in 0..start { @has_gone_on(word, keep, reached, done) } by {
      @stays_gone_on(word, keep, before, reached, start, done)
    }
  }

  reached
}

// Extends each respelling of the word's first `start` bytes by one step.
fn Spellings.take_step(
  self,
  word: Str,
  keep: fn(Size, Str) -> Bool,
  edit reached: List<Map<Text, Arrival>>,
  arrivals: Map<Text, Arrival>,
  start: Size,
  written: Str,
  listed: Str,
) {
  proved require start < reached.size
    and identical(arrivals, reached[start])
    and @is_traceable(word, keep, reached)
  proved require written.size > 0 and listed.size > 0 and start + written.size <= word.size
  proved require word.bytes[start..start + written.size] == written.bytes
    and @may_stand_for(written, listed)
  claim @is_traceable(word, keep, reached)
  claim adds_after(old reached, reached, start)
  claim has_taken(keep, reached, arrivals, start + written.size, listed)

  end = start + written.size
  for so_far, before in arrivals {
    invariant @is_traceable(word, keep, reached)
    invariant adds_after(old reached, reached, start)
    invariant every done, _ in arrivals {
      every respelled: Text {
        if not _rest.has(done)
            and respelled.bytes == done.bytes + listed.bytes
            and is_kept(keep, end, respelled) {
          has_reached(reached, end, respelled)
        }
      }
    }

    respelled = so_far + listed
    if not keep(end, respelled) { continue }
    swaps = before.swaps + if written == listed { 0 } else { 1 }
    reached.grow_to(end + 1, Map())
    if reached[end].get(respelled) is some(best) and best.swaps <= swaps { continue }
    reached[end][respelled] = Arrival { start, listed_start: so_far.size, swaps }
  }
}

// Each stretch that `rest` begins with, paired with a way that it could be listed.
fn Spellings.next_steps(self, rest: Str) -> List<(Str, Str)> {
  proved require rest.size > 0
  claim every step in result {
    rest.starts_with(step.0)
      and step.0.size > 0
      and step.1.size > 0
      and @may_stand_for(step.0, step.1)
  }

  claim @has_every_step(rest, result)

  var steps: List<(Str, Str)> = [(first_char(rest), first_char(rest))]
  for letter in @letters {
    if rest.starts_with(letter) { steps.push((letter, letter)) }
  }

  for group in @groups {
    for w, written in group.spellings {
      // Each earlier spelling that `rest` begins with has been paired with the others in its row.
      invariant every one in group.spellings[..w] { has_swaps(steps, rest, one, group.spellings) }

      if not rest.starts_with(written) { continue }
      for listed in group.spellings {
        if listed != written { steps.push_unique((written, listed)) }
      }
    }
  }

  steps
}

// ## What it means for two spellings to be related, as the claims state it

// No region is the correct one: if my spelling is related to yours, yours is related to mine.
pub proof fn Spellings.relates_both_ways(self, mine: Str, yours: Str) {
  claim if @relate(mine, yours) returns there {
    if @relate(yours, mine) returns back { (there is none) == (back is none) }
  }

  @lines_up_both_ways(mine, yours, mine.size, yours.size)
}

// Whether the first `end` bytes of one key and the first `other_end` of another can be cut, between
// letters, into stretches that may stand for each other.
spec fn Spellings.lines_up(self, one: [u8], other: [u8], end: Int, other_end: Int) -> Bool {
  decreases end

  if end <= 0 or other_end <= 0 { return end == 0 and other_end == 0 }
  end <= one.size
    and other_end <= other.size
    and @is_edge(one, end)
    and @is_edge(other, other_end)
    and any start in 0..end {
      any other_start in 0..other_end {
        @lines_up(one, other, start, other_start)
          and @may_stand_for(one[start..end], other[other_start..other_end])
      }
    }
}

// A letter or a character stands for itself, and a spelling for any other in its row.
spec fn Spellings.may_stand_for(self, one: [u8], other: [u8]) -> Bool {
  if one == other {
    (one.size > 0 and char_size(one) == one.size) or any letter in @letters { letter.bytes == one }
  } else {
    any row in @groups {
      (any each in row.spellings { each.bytes == one })
        and any each in row.spellings { each.bytes == other }
    }
  }
}

// Whether reading a key letter by letter, from its start, stops at this offset.
pub spec fn Spellings.is_edge(self, key: [u8], at: Int) -> Bool { @letters_lead(key, 0, at) }

spec fn Spellings.letters_lead(self, key: [u8], start: Int, end: Int) -> Bool {
  decreases key.size - start

  if start < 0 or start >= end or start >= key.size { return start == end }
  @letters_lead(key, start + longest_fit(@letters, key[start..]), end)
}

// The size of the longest of these letters that a text begins with, or else of its first character.
spec fn longest_fit(letters: [Text], text: [u8]) -> Int {
  require text.size > 0
  claim char_size(text) <= result <= text.size
  claim every letter in letters {
    if text.starts_with(letter) { letter.size <= result }
  }

  claim result == char_size(text) or any letter in letters { letter.bytes == text[..result] }

  last = letters.last() else return char_size(text)
  max(
    longest_fit(letters[..letters.size - 1], text),
    if text.starts_with(last) { last.size } else { 0 },
  )
}

spec fn char_size(text: [u8]) -> Int {
  require text.size > 0
  decreases text.size
  claim 1 <= result <= text.size and text.is_boundary(result)
  claim every at in 1..result { not text.is_boundary(at) }

  if text.is_boundary(1) { 1 } else { 1 + char_size(text[1..]) }
}
