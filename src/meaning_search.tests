// Drawn entries, and a slow model of lookups by meaning. The model reads the drawn words
// themselves, and shares no code with the parser, the index or the search.
import ./drawn_lexicon { Punctuation, Tables, trimmings, Word }
import ./meaning_queries
import ./reply { Part, Reply }
import ./shelf { Shelf }

// `same` ignores case and encoding, and `loose` also acute accents and diaereses.
table Term  | written: Str | same: Str | loose: Str {
  plain     | "ano"        | "ano"     | "ano"
  shouted   | "A\u{ad}NO"  | "ano"     | "ano"
  acute     | "anó"        | "anó"     | "ano"
  diaeresis | "a\u{308}no" | "äno"     | "ano"
  tilde     | "año"        | "año"     | "año"
  short     | "an"         | "an"      | "an"
  digit     | "7"          | "7"       | "7"
}

table Gap    | written: Str {
  space      | " "
  wide       | " \u{a0}"
  hyphen     | "-"
  apostrophe | "ʼ"
}

type Terms = List<Term> where it.size <= 3

data Phrase { terms: Terms, gap: Gap, is_exclaimed: Bool }

fn Phrase.written(self) -> Text {
  text = @terms.map(term => term.written).join(@gap.written)
  if @is_exclaimed or @terms.is_empty() { "¡{text}!" } else { text }
}

fn Phrase.same(self) -> List<Str> { @terms.map(term => term.same) }
fn Phrase.loose(self) -> List<Str> { @terms.map(term => term.loose) }

type Region = first | second | third
type Place = first_line | later_line | field
type Picks = List<u8> where it.size <= 3

// The headword, root and meanings are picked from a few, so that entries often meet.
data Sketch {
  region: Region,
  headword: u8,
  is_capital: Bool,
  root: u8?,
  meanings: Picks,
  place: Place,
  is_added: Bool,
}

// `number` is an added entry's.
data Known { entry: Entry, key: Text, meanings: List<Phrase>, number: Int? }

fn Sketch.known(self, base: Entry, family: [Text], phrases: [Phrase], number: Int?) -> Known {
  drawn = @meanings.map(pick => phrases[pick % phrases.size])
  var kept = List<Phrase>(), line = "…"
  for at, phrase in drawn {
    line.add((if at % 2 == 0 { ";" } else { " , " }) + phrase.written())
    is_new = kept.all(earlier => earlier.same() != phrase.same())
    if is_new and not phrase.terms.is_empty() { kept.push(phrase) }
  }

  // The other lines have a word that mustn't be found.
  (text, meanings_field): (Text, Text?) = match @place {
    _ if kept.is_empty() => (line, none)
    :first_line => ("{line}\nano", none)
    :later_line => ("¿?\n\n{line}\nano", none)
    :field => ("ano", line)
  }

  key = family[@headword % family.size]
  entry = Entry {
    ..base,
    dictionary: @region.name,
    headword: if @is_capital { key.upper_ascii() } else { key },
    root: family[(@root else @headword) % family.size],
    text,
    meanings_field,
  }

  Known { entry, key, meanings: kept, number }
}

// ## The model

// An entry that's given, and the lines that end it. Lower is closer.
data Given { known: Known, distance: Int, reasons: List<Text> }

fn distance(asked: Phrase, meaning: Phrase) -> Int? {
  if asked.terms.is_empty() { return none }
  if asked.same() == meaning.same() { return 1 }
  if asked.loose() == meaning.loose() { return 2 }
  for at in 0..meaning.terms.size {
    if meaning.loose()[at..].first_items(asked.terms.size) == asked.loose() { return 3 }
  }

  none
}

fn by_meaning(all: [Known], asked: Phrase) -> List<Given> {
  all.filter_map(known => {
    matched = known.meanings.filter(meaning => distance(asked, meaning) is not none)
    Given {
      known,
      distance: try matched.filter_map(meaning => distance(asked, meaning)).min(),
      reasons: matched.map(meaning => "Meaning: {meaning.written()}"),
    }
  })
}

fn Known.has(self, meaning: Phrase) -> Bool { @meanings.any(own => own.same() == meaning.same()) }

fn Known.name(self) -> Text { "{@entry.dictionary} \"{@entry.headword}\"" }

fn Known.rank(self, tables: Tables, word: Str) -> (Int, Int)? {
  readings = tables.readings(Entry { ..@entry, headword: @key }, word)
  readings.map(reading => (reading.swaps, reading.rows.size)).min()
}

// The positions of the closest entries.
fn closest_to(all: [Known], tables: Tables, word: Str) -> List<Int> {
  ranks = all.map(known => known.rank(tables, word))
  closest = ranks.filter_map(rank => rank).min() else return []
  List
    .filled_by(all.size, at => Int(at))
    .filter(at => ranks[at] == closest)
    .sorted_by(at => (all[at].entry.dictionary[..], all[at].entry.headword[..]))
}

fn by_synonym(all: [Known], tables: Tables, word: Str) -> List<Given> {
  positions = closest_to(all, tables, trimmings(word)[0]) + closest_to(all, tables, word)
  starts = Set.of(positions).keys().map(at => copy all[at])
  all.filter_map(known => {
    shared = known.meanings.filter(meaning => starts.any(start => start.has(meaning)))
    if shared.is_empty() { return none }
    sharing = starts.filter(start => shared.any(meaning => start.has(meaning)))
    reasons = shared.map(meaning => "Meaning: {meaning.written()}")
      + sharing.map(start => "Shared with: {start.name()}")
    Given { known, distance: -shared.size, reasons }
  })
}

// Keeps those of the named dictionary, in the order of the reply.
fn from(database: Str, given: [Given]) -> List<Given> {
  closest = given.map(each => (each.distance, copy each.known.entry.dictionary)).min()
  name: Text = if database == "!" and closest is some(best) { best.1 } else { database }
  given.filter(each => name == "*" or each.known.entry.dictionary == name).sorted_by(each => {
    (each.known.entry.dictionary[..], each.distance, each.known.key[..], each.known.number else 0)
  })
}

fn as_match(given: [Given]) -> Reply {
  if given.is_empty() { return reply.status("552 no match") }
  lines = Set.of(given.map(each => each.known.name())).keys()
  reply.with_text("152 {lines.size} matches found", lines.join("\n"))
}

fn as_xfind(given: [Given]) -> Reply {
  if given.is_empty() { return reply.status("552 no match") }
  parts = given.map(each => {
    entry = each.known.entry
    added = each.known.number.map(number => "Added entry: {number}\n") else ""
    Part {
      status: "151 \"{entry.headword}\" {entry.dictionary} \"T\"",
      text: "{entry.headword}\n{entry.text}\n\nSource: S\nRegion: R\n{added}"
        + each.reasons.join("\n"),
    }
  })

  reply.status("150 {parts.size} definitions retrieved") + parts + reply.status("250 ok")
}

// ## Against the server's own search

data World {
  tables: Tables,
  base: Word,
  picks: [u8; 2],
  phrases: [Phrase; 4],
  sketches: [Sketch; 7],
}

fn World.family(self) -> List<Text> { @tables.family_of(@base.entry("", "").root, @picks) }

fn World.known(self) -> List<Known> {
  var all = List<Known>()
  for at, sketch in @sketches {
    number = if sketch.is_added { @sketches[..=at].count(each => each.is_added) } else { none }
    all.push(sketch.known(@base.entry("", ""), @family(), @phrases, number))
  }

  all
}

fn World.with_library(self, check: fn(Library)) {
  var listed = List<Entry>(), added = Shelf()
  for known in @known() {
    if known.number is none { listed.push(known.entry) } else { _ = added.add(known.entry) }
  }

  lexicon = @tables.lexicon(["first", "second", "third"], listed)
  check(Library { lexicon, added })
}

fn expect_replies(library: Library, strategy: Strategy, word: Str, given: [Given]) {
  for database in ["*", "!", "second"] {
    expected = from(database, given)
    expect meaning_queries.match_meaning(library, database, strategy, word) == as_match(expected)
    expect meaning_queries.find_entries(library, database, strategy, word) == as_xfind(expected)
  }
}

test "a lookup by meaning gives just what the model does" (world: World) {
  all = world.known()
  singles = Term.all.map(term => Phrase { terms: [term], gap: :space, is_exclaimed: false })
  world.with_library(library => {
    for asked in singles + world.phrases {
      expect_replies(library, :meaning, asked.written(), by_meaning(all, asked))
    }
  })
}

test "a lookup of synonyms gives just what the model does, whatever the tables" (
  world: World,
  pasted: Punctuation,
) {
  all = world.known()
  world.with_library(library => {
    for word in Set.of(world.family() + world.family().map(alone => pasted.around(alone))) {
      expect_replies(library, :synonym, word, by_synonym(all, world.tables, word))
    }
  })
}

// This reads only the replies, so it doesn't share the model's idea of a synonym.
test "if my entry is given as a synonym of yours, yours is given as a synonym of mine" (
  world: World,
) {
  all = world.known()
  world.with_library(library => {
    for yours in all {
      for mine in all {
        expect is_given(library, mine, yours) == is_given(library, yours, mine)
      }
    }
  })
}

fn is_given(library: Library, synonym: Known, of: Known) -> Bool {
  parts =
    meaning_queries.find_entries(library, synonym.entry.dictionary, :synonym, of.entry.headword)
  parts.any(part => {
    lines = (part.text else "").lines()
    lines.first() == synonym.entry.headword and lines.has("Shared with: {of.name()}")
  })
}
