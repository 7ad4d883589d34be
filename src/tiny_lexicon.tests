// Generated word lists, for the tests that compare a search with trying every entry.
import ./entries { Entry }
import ./fixtures { lexicon_of, word_list }
import ./lexicon { Lexicon }
import ./library { Library }
import ./shelf { Shelf }

// A suffix and a swap use the colon, and only headwords and roots use the other mark.
pub table Letter | text: Str {
  a              | "a"
  b              | "b"
  c              | "c"
  h              | "h"
  colon          | ":"
  opening        | "¡"
}

pub fn spell(first: Letter, rest: [Letter], max_size: Size) -> Text {
  first.text + rest.first_items(max_size - 1).map(letter => letter.text).join("")
}

pub data Sketch { first: Letter, rest: List<Letter>, root: Letter?, is_added: Bool }

pub data Tiny { lexicon: Lexicon, added: Shelf, all: List<Entry> }

pub fn Tiny.library(self) -> Library { Library { lexicon: @lexicon, added: @added } }

// A tiny alphabet, so that generated words often meet.
pub fn tiny_of(sketches: [Sketch]) -> Tiny {
  var lexicon = lexicon_of(
    "letters | ch\nswap | b c ch | one\nswap | a aa h a: | two",
    "classes | noun\nsuffix | 1 | a ba | noun | noun | | x\nsuffix | 2 | h c : | noun | noun | | y",
  )
  var records = List<Text>(), added = Shelf(), all = List<Entry>()
  for at, sketch in sketches {
    headword = spell(sketch.first, sketch.rest, 3)
    root: Text = sketch.root.map(letter => letter.text) else headword
    entry = Entry { dictionary: "list", headword, root, class: "noun", source: "S", text: "{at}" }
    all.push(entry)
    if sketch.is_added {
      _ = added.add(entry)
    } else {
      records.push("word: {headword}\nroot: {root}\nclass: noun\n\n{at}\n.\n")
    }
  }

  for name in ["list", "other"] { lexicon.add_list(name, word_list(records)) }
  Tiny { lexicon, added, all }
}
