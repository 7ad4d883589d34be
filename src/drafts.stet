// An editor's new entry, and the preview of what it could be confused with.
import ./confusions { Confusion }
import ./entries { Entry }
import ./explaining
import ./lexicon { Lexicon }
import ./reply { Reply }
import ./wire { quote }

// Enough of a definition to tell two entries with one headword apart.
const max_gloss_chars = 60

pub fn preview(lexicon: Lexicon, entry: Entry) -> Reply {
  var blocks = List<Text>()
  for dictionary in lexicon.dictionaries {
    for confusion in confusions.find(lexicon, dictionary.name, entry.lexeme()) {
      blocks.push(describe(lexicon, entry, confusion))
    }
  }

  if blocks.is_empty() {
    return reply.status("280 no entry could be confused with it")
  }

  reply.with_text("180 {blocks.size} entries could be confused with it", blocks.join("\n"))
}

fn describe(lexicon: Lexicon, new: Entry, confusion: Confusion) -> Text {
  existing = confusion.existing
  gloss = existing.text.trim().cut('\n').0.first_chars(max_gloss_chars)
  (warning, found) = match confusion.direction {
    :new_finds_existing =>
      ("Looking up {new.headword} would also find this entry.", existing.lexeme())
    :existing_finds_new =>
      ("Looking up {existing.headword} would also find the new entry.", new.lexeme())
  }

  details = [warning] + explaining.explain(lexicon.grammar.spellings, found, [confusion.breakdown])
  "{existing.dictionary} {quote(existing.headword)} {quote(gloss)}\n  {details.join("\n  ")}"
}
