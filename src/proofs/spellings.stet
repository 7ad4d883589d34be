// Why `relate` finds a way to line two keys up just when there is one.
part of spellings

// ## What `explore` has worked out

spec fn has_reached(reached: [Map<Text, Arrival>], end: Int, respelled: [u8]) -> Bool {
  0 <= end < reached.size and any key, _ in reached[end] { key.bytes == respelled }
}

// A test that doesn't return keeps nothing.
spec fn is_kept(keep: fn(Size, Str) -> Bool, end: Size, respelled: Text) -> Bool {
  opaque
  not (if keep(end, respelled) returns answer { not answer })
}

// Each respelling was kept, and is one allowed step on from an earlier one.
spec fn Spellings.is_traceable(
  self,
  word: [u8],
  keep: fn(Size, Str) -> Bool,
  reached: [Map<Text, Arrival>],
) -> Bool {
  has_reached(reached, 0, "") and reached.size <= word.size + 1 and every end in 0..reached.size {
    every respelled, last in reached[end] {
      (end == 0 and respelled.size == 0)
        or (last.start < end
          and last.listed_start < respelled.size
          and is_kept(keep, end, respelled)
          and has_reached(reached, last.start, respelled.bytes[..last.listed_start])
          and @may_stand_for(word[last.start..end], respelled.bytes[last.listed_start..]))
    }
  }
}

// Every allowed step from `start` has been taken, unless `keep` refused where it leads.
spec fn Spellings.has_gone_on(
  self,
  word: [u8],
  keep: fn(Size, Str) -> Bool,
  reached: [Map<Text, Arrival>],
  start: Int,
) -> Bool {
  require 0 <= start

  every end in start + 1..=word.size {
    every respelled: Text {
      every cut in 0..respelled.size {
        if has_reached(reached, start, respelled.bytes[..cut])
            and word.is_boundary(end)
            and @may_stand_for(word[start..end], respelled.bytes[cut..])
            and is_kept(keep, end, respelled) {
          has_reached(reached, end, respelled)
        }
      }
    }
  }
}

// One step has been taken from each of these arrivals.
spec fn has_taken(
  keep: fn(Size, Str) -> Bool,
  reached: [Map<Text, Arrival>],
  arrivals: Map<Text, Arrival>,
  end: Size,
  listed: [u8],
) -> Bool {
  every so_far, _ in arrivals {
    every respelled: Text {
      if respelled.bytes == so_far.bytes + listed and is_kept(keep, end, respelled) {
        has_reached(reached, end, respelled)
      }
    }
  }
}

// Nothing is lost, and nothing up to `start` changes.
spec fn adds_after(before: [Map<Text, Arrival>], after: [Map<Text, Arrival>], start: Int) -> Bool {
  before.size <= after.size and every end in 0..before.size {
    (end > start or identical(after[end], before[end]))
      and every respelled, _ in before[end] { after[end].has(respelled) }
  }
}

spec fn Spellings.has_every_step(self, rest: [u8], steps: [(Str, Str)]) -> Bool {
  rest.size > 0
    and has_step(steps, rest[..char_size(rest)], rest[..char_size(rest)])
    and (every letter in @letters {
      if rest.starts_with(letter) { has_step(steps, letter, letter) }
    })
    and every group in @groups {
      every written in group.spellings { has_swaps(steps, rest, written, group.spellings) }
    }
}

spec fn has_step(steps: [(Str, Str)], written: [u8], listed: [u8]) -> Bool {
  any step in steps { step.0.bytes == written and step.1.bytes == listed }
}

spec fn has_swaps(steps: [(Str, Str)], rest: [u8], written: Text, others: [Text]) -> Bool {
  every other in others {
    if rest.starts_with(written) and other != written { has_step(steps, written, other) }
  }
}

proof fn Spellings.goes_on(
  self,
  word: Str,
  keep: fn(Size, Str) -> Bool,
  reached: [Map<Text, Arrival>],
  start: Size,
  steps: [(Str, Str)],
) {
  require start < reached.size, start < word.size
  require every step in steps {
    start + step.0.size <= word.size
      and has_taken(keep, reached, reached[start], start + step.0.size, step.1)
  }

  require @has_every_step(word.bytes[start..], steps)
  claim @has_gone_on(word, keep, reached, start)
}

proof fn Spellings.stays_gone_on(
  self,
  word: Str,
  keep: fn(Size, Str) -> Bool,
  before: [Map<Text, Arrival>],
  after: [Map<Text, Arrival>],
  start: Size,
  done: Size,
) {
  require done < start < before.size,
    adds_after(before, after, start),
    @has_gone_on(word, keep, before, done)
  claim @has_gone_on(word, keep, after, done)
}

// ## What that means for two keys

spec fn Spellings.keeps_edges(self, one: Str, other: Str, keep: fn(Size, Str) -> Bool) -> Bool {
  every end in 0..=one.size {
    every text: Text {
      is_kept(keep, end, text)
        == (other.starts_with(text) and @is_edge(one, end) and @is_edge(other, text.size))
    }
  }
}

proof fn Spellings.reaches_what_lines_up(
  self,
  one: Str,
  other: Str,
  keep: fn(Size, Str) -> Bool,
  reached: [Map<Text, Arrival>],
  end: Size,
  other_end: Size,
) {
  require end <= one.size,
    other_end <= other.size <= Size.max_items(),
    reached.size <= Size.max_items()
  require @is_traceable(one, keep, reached),
    every start in 0..one.size { @has_gone_on(one, keep, reached, start) }
  require @keeps_edges(one, other, keep)
  decreases end
  claim has_reached(reached, end, other.bytes[..other_end]) == @lines_up(one, other, end, other_end)

  prove every start in 0..end {
    every other_start in 0..other_end {
      has_reached(reached, start, other.bytes[..other_start])
        == @lines_up(one, other, start, other_start)
    }
  } by {
    @reaches_what_lines_up(one, other, keep, reached, start, other_start)
  }

  if end < reached.size {
    prove every respelled, last in reached[end] {
      if respelled.bytes == other.bytes[..other_end] { @lines_up(one, other, end, other_end) }
    } by {
      if end > 0 {
        prove is_kept(keep, end, respelled) and last.start < end and last.listed_start < other_end
        prove respelled.bytes[last.listed_start..] == other.bytes[last.listed_start..other_end]
      }
    }
  }

  if end > 0 and other_end > 0 and @lines_up(one, other, end, other_end) {
    @edge_is_boundary(one, 0, end)
    @edge_is_boundary(other, 0, other_end)
    respelled = other[..other_end]
    prove every start in 0..end {
      every cut in 0..other_end {
        if @lines_up(one, other, start, cut)
            and @may_stand_for(one.bytes[start..end], other.bytes[cut..other_end]) {
          has_reached(reached, end, respelled)
        }
      }
    }
  }
}

proof fn Spellings.edge_is_boundary(self, key: Str, start: Int, end: Int) {
  require key.is_boundary(start), @letters_lead(key, start, end)
  decreases key.size - start
  claim key.is_boundary(end)

  if 0 <= start < end and start < key.size {
    size = longest_fit(@letters, key.bytes[start..])
    @edge_is_boundary(key, start + size, end)
  }
}

proof fn Spellings.lines_up_both_ways(self, one: [u8], other: [u8], end: Int, other_end: Int) {
  decreases end
  claim @lines_up(one, other, end, other_end) == @lines_up(other, one, other_end, end)

  prove every start in 0..end {
    every other_start in 0..other_end {
      @lines_up(one, other, start, other_start) == @lines_up(other, one, other_start, start)
    }
  } by {
    @lines_up_both_ways(one, other, start, other_start)
  }
}
