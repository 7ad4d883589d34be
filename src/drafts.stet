// An editor's new entry, and the preview of what it could be confused with.
import ./breakdowns { Grammar }
import ./confusions { Confusion }
import ./entries { Entry }
import ./explaining
import ./library { Library }
import ./reply { Reply }
import ./shelf { Shelf }
import ./wire { quote }

// Enough of a definition to tell two entries with one headword apart.
const max_gloss_chars = 60

// Only `preview` creates one, so an entry can't be saved without a preview.
pub type Draft { pub readonly entry: Entry, last_number_seen: Int }

pub fn preview(library: Library, entry: Entry) -> (Draft, Reply) {
  claim result.0.entry == entry and result.0.last_number_seen == library.added.last_number

  // The reply leaves out nothing that was found, in any dictionary.
  claim every dictionary in library.lexicon.dictionaries {
    every confusion in confusions.find(library, dictionary.name, entry.lexeme()) {
      shows(result.1, library.lexicon.grammar, entry, confusion)
    }
  }

  (Draft { entry, last_number_seen: library.added.last_number }, list_confusions(library, entry))
}

// Returns the entry's number, or none if the preview lacks something that has been added since.
pub fn Draft.save(self, grammar: Grammar, edit added: Shelf) -> Int? {
  // It's refused just when an entry that it could be confused with is newer than its preview.
  claim (result is none) == any number: Int {
    number > @last_number_seen
      and (old added).entry(number) is some(later)
      and confusions.between(grammar, @entry.lexeme(), later) is not none
  }

  // So nothing that it could be confused with has slipped in since the shelf was previewed.
  claim every previewed: Shelf {
    if result is not none
        and previewed.last_number == @last_number_seen
        and (old added).follows(previewed) {
      every number: Int {
        if (old added).entry(number) is some(other)
            and confusions.between(grammar, @entry.lexeme(), other) is not none {
          previewed.entry(number) == other
        }
      }
    }
  }

  // What's saved is the entry that was previewed, and nothing else changes.
  claim if result is some(number) { added.entry(number) == @entry }
  claim every other: Int {
    result == other or added.entry(other) == (old added).entry(other)
  }

  lexeme = @entry.lexeme()
  is_stale = added.any_after(
    @last_number_seen,
    later => confusions.between(grammar, lexeme, later) is not none,
  )
  if is_stale { none } else { added.add(@entry) }
}

fn list_confusions(library: Library, entry: Entry) -> Reply {
  var blocks = List<Text>()
  for at, dictionary in library.lexicon.dictionaries {
    invariant every done in library.lexicon.dictionaries[..at] {
      every confusion in confusions.find(library, done.name, entry.lexeme()) {
        any block in blocks { warns_of(block, library.lexicon.grammar, entry, confusion) }
      }
    }

    for confusion in confusions.find(library, dictionary.name, entry.lexeme()) {
      blocks.push(describe(library, entry, confusion))
    }
  }

  proof are_in_joined(blocks)
  if blocks.is_empty() {
    return reply.status("280 no entry could be confused with it")
  }

  reply.with_text("180 {blocks.size} entries could be confused with it", blocks.join("\n"))
}

fn describe(library: Library, new: Entry, confusion: Confusion) -> Text {
  claim warns_of(result, library.lexicon.grammar, new, confusion)

  existing = confusion.existing
  gloss = existing.text.trim().cut('\n').0.first_chars(max_gloss_chars)
  (warning, found) = match confusion.direction {
    :new_finds_existing =>
      ("Looking up {new.headword} would also find this entry.", existing.lexeme())
    :existing_finds_new =>
      ("Looking up {existing.headword} would also find the new entry.", new.lexeme())
  }

  heading = "{existing.dictionary} {quote(existing.headword)} {quote(gloss)}"
  details = explaining.explain(library.lexicon.grammar.spellings, found, [confusion.breakdown])
  "{heading}\n  {warning}\n  {details.join("\n  ")}"
}

// ## What an editor is shown, as the claims state it

spec fn shows(answer: Reply, grammar: Grammar, new: Entry, confusion: Confusion) -> Bool {
  answer.first()?.text is some(text) and any block: Text {
    text.contains(block) and warns_of(block, grammar, new, confusion)
  }
}

// The block begins by naming the existing entry, and ends by explaining the breakdown.
spec fn warns_of(block: [u8], grammar: Grammar, new: Entry, confusion: Confusion) -> Bool {
  existing = confusion.existing
  found = if confusion.direction is :new_finds_existing { existing } else { new }
  explanation = explaining.explanation(grammar.spellings, found.lexeme(), [confusion.breakdown])
  block.starts_with("{existing.dictionary} {quote(existing.headword)} ")
    and block.ends_with(explanation.join("\n  "))
}

proof fn are_in_joined(blocks: [Text]) {
  claim every block in blocks { blocks.join("\n").contains(block) }

  if blocks.size > 0 { are_in_joined(blocks[..blocks.size - 1]) }
}
