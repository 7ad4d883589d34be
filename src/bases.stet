// A base is what a breakdown starts from, which is an entry's headword or its root.
import ./punctuation { Marks }
import ./spellings { Spellings, Step }

// A base that's trimmed may lose any of the marks around it.
pub type Taken = as_written | trimmed

pub type Base { key: Str, droppable: Marks }

pub fn Base.new(key: Str, taken: Taken) -> Base {
  match taken {
    :as_written => Base { key, droppable: Marks {} }
    :trimmed => Base { key, droppable: punctuation.marks_around(key) }
  }
}

// The first `size` bytes of a word, which spell a base. `kept` has those of the base's droppable
// marks that they spell too.
pub data Head { size: Size, steps: List<Step>, kept: Marks }

pub fn Base.heads_of(self, table: Spellings, word: Str) -> List<Head> {
  table.candidates(word, start => @may_begin_with(start)).filter_map(((size, listed)) => {
    kept = try @marks_kept_by(listed)
    Head { size, steps: try table.relate(word[..size], listed), kept }
  })
}

fn Base.may_begin_with(self, start: Str) -> Bool {
  for dropped in 0..=@droppable.before {
    if @key.bytes[dropped..].starts_with(start) { return true }
  }

  false
}

// Returns none unless `listed` is this base, less some of its droppable marks.
fn Base.marks_kept_by(self, listed: Str) -> Marks? {
  dropped_before = try @key.find_bytes(listed)
  dropped_after = @key.size - dropped_before - listed.size
  Marks {
    before: try Size.of(@droppable.before - dropped_before),
    after: try Size.of(@droppable.after - dropped_after),
  }
}
