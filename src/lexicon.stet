// What the editors supply as files. It's read once, when the server starts.
import ./breakdowns { Grammar }
import ./entries { Entry }
import ./entry_parsing
import ./listing { Listing }
import ./record { Mistake, Record }

const max_name_size = 40
const max_title_chars = 200

// One region's word list. DICT calls it a database.
pub data Dictionary { name: Text, title: Text, region: Text, source: Text, about: Text }

pub type Lexicon {
  pub readonly grammar: Grammar,
  pub readonly dictionaries: List<Dictionary> = [],
  listings: Map<Text, Listing> = Map(),
}

pub fn Lexicon.new(take grammar: Grammar) -> Lexicon { Lexicon { grammar } }

pub fn Lexicon.dictionary(self, name: Str) -> Dictionary? {
  try @dictionaries.first_where(dictionary => dictionary.name.equals_no_case_ascii(name))
}

pub fn Lexicon.listing(self, dictionary: Str) -> read Listing {
  @listings.get(dictionary) else panic("a search is given the name of one of the dictionaries")
}

// Adds a word list, whose first record describes it, and whose others are entries.
pub fn Lexicon.add_list(edit self, name: Str, contents: Str) {
  if not is_valid_name(name) {
    problem =
      "a list's name has up to {max_name_size} of a-z, 0-9, - and _, and starts with a letter"
    fail Mistake { line: 1, problem }
  }

  var described: Dictionary? = none, listed = List<Entry>()
  record.parse_file(contents, found => {
    if described is some(dictionary) {
      listed.push(entry_parsing.parse(found, @grammar.suffixes.classes, name, dictionary.source))
    } else {
      described = parse_description(name, found)
      entry_parsing.check_no_entry_in_text(found)
    }
  })

  @dictionaries.push(described
    else fail Mistake { line: 1, problem: "the list has no description" })
  @listings[name] = Listing(listed)
}

fn is_valid_name(name: Str) -> Bool {
  name.size <= max_name_size
    and name.get(0) is some('a'..='z')
    and name.bytes.all(byte => byte is 'a'..='z' | '0'..='9' | '-' | '_')
}

fn parse_description(name: Str, found: Record) -> Dictionary {
  found.allow_only(["title", "region", "source"])
  title = found.required("title")
  if title.value.char_count() > max_title_chars {
    fail Mistake { line: title.line, problem: "the title has over {max_title_chars} characters" }
  }

  Dictionary {
    name,
    title: title.value,
    region: found.required("region").value,
    source: found.required("source").value,
    about: found.text,
  }
}
