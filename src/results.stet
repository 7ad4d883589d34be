// What the lookups by word and by meaning share: choosing dictionaries, and laying out replies.
import ./command { Rejection }
import ./entries { Entry }
import ./lexicon { Dictionary, Lexicon }
import ./library { EntryId }
import ./reply { Part, Reply }
import ./search { max_matches }
import ./wire { quote }

// What one dictionary has for a word, and how far its closest match is, if it has any. That's a
// `Rank` for a lookup by word, and a `Distance` for one by meaning.
pub data Found<T, D> { items: List<T>, closest: D? }

// Returns a list for each dictionary that answers. `*` stands for every dictionary, and `!` for the
// first of those that have the closest match. No match can be closer than `perfect`.
pub inline fn search_in<T: Copy + Owned, D: Ordered + Equal + Plain>(
  lexicon: Lexicon,
  database: Str,
  perfect: D,
  find: pure fn(Dictionary) -> Found<T, D>,
) -> List<List<T>> {
  if database is not "*" | "!" {
    return [find(lexicon.dictionary(database) else fail Rejection.unknown_database).items]
  }

  if database == "*" {
    return lexicon.dictionaries.map(dictionary => find(dictionary).items)
  }

  var best = Found<T, D> { items: [], closest: none }
  for at, dictionary in lexicon.dictionaries {
    invariant (best.closest is none and best.items.is_empty())
      or any done in lexicon.dictionaries[..at] { identical(best, find(done)) }

    // Each search so far has returned, which the prover doesn't take for granted.
    invariant every done in lexicon.dictionaries[..at] {
      not (if find(done) returns _ { false })
    }

    invariant every done in lexicon.dictionaries[..at] {
      if find(done).closest is some(other) { best.closest is some(own) and own <= other }
    }

    found = find(dictionary)
    closest = found.closest else continue
    if best.closest is some(to_beat) and to_beat <= closest { continue }
    best = found
    if closest == perfect { break }
  }

  [best.items]
}

pub fn match_line(dictionary: Dictionary, headword: Str) -> Text {
  "{dictionary.name} {quote(headword)}"
}

// The reply to MATCH, from each dictionary's lines.
pub fn list_matches(lists: [List<Text>]) -> Reply {
  lines = lists.flat_map(list => copy list.first_items(max_matches))
  if lines.is_empty() { return reply.status("552 no match") }
  [
    Part { status: "152 {lines.size} matches found", text: lines.join("\n") },
    ending(lists, max_matches),
  ]
}

// The last line of a reply that has up to `limit` items from each list.
pub fn ending<T>(lists: [List<T>], limit: Int) -> Part {
  is_cut = lists.any(list => list.size > limit)
  Part { status: if is_cut { "250 ok, but cut to {limit} for each dictionary" } else { "250 ok" } }
}

// What the server adds comes after the last blank line, so a client can tell it from the text.
pub fn entry_part(dictionary: Dictionary, id: EntryId, entry: Entry, reasons: [Text]) -> Part {
  var text =
    "{entry.headword}\n{entry.text}\n\nSource: {entry.source}\nRegion: {dictionary.region}\n"
  if id is :added(number) { text.add("Added entry: {number}\n") }
  text.add(reasons.join("\n"))
  Part { status: "151 {quote(entry.headword)} {dictionary.name} {quote(dictionary.title)}", text }
}

// The text begins with the entry's own spelling, lines and source, and ends with the reasons.
pub spec fn lays_out(text: [u8], entry: Entry, reasons: [List<u8>]) -> Bool {
  text.starts_with("{entry.headword}\n{entry.text}\n\nSource: {entry.source}\n")
    and text.ends_with("\n".bytes + reasons.join("\n"))
}
