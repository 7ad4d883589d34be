// Reads the lexicon's folder.
import io
import server/config
import ./breakdowns { Grammar }
import ./lexicon { Lexicon }
import ./record { Mistake }
import ./shelf { Shelf }
import ./spellings
import ./suffixes

// Fails, with exit code 2, at the first file that's missing or has a mistake.
pub fn load(folder: Path) -> Lexicon {
  var loaded = Lexicon(Grammar {
    spellings: parse_file("{folder}/spellings.txt", spellings.parse),
    suffixes: parse_file("{folder}/suffixes.txt", suffixes.parse),
  })

  lists: Path = "{folder}/lists"
  files = io.list_names(lists) catch e { fail config.exit_error(2, "{e}") }

  // Dictionaries are in the order of their names, so that no region is put first by choice.
  names = files.filter_map(file => file.strip_suffix(".txt")).sorted()
  for name in names {
    if name.starts_with(".") { continue }
    parse_file("{lists}/{name}.txt", contents => loaded.add_list(name, contents))
  }

  loaded
}

// The files may have changed since these entries were added. The entries are kept either way, so
// putting a list or a class back restores them.
pub fn warn_of_stranded_entries(loaded: Lexicon, added: Shelf) {
  for number in added.numbers_where(entry => loaded.dictionary(entry.dictionary) is none) {
    Log.line("added entry {number} can't be found, since its word list is gone")
  }

  classes = loaded.grammar.suffixes.classes
  for number in added.numbers_where(entry => not classes.has(entry.lexeme().class)) {
    Log.line("added entry {number} takes no suffixes, since its class is gone")
  }
}

fn parse_file<T: Owned>(file: Path, parse: fn(Str) -> T fails Mistake) -> T {
  contents = io.read(file) catch e { fail config.exit_error(2, "{e}") }
  parse(decode(contents)) catch mistake {
    fail config.exit_error(2, "{file}, line {mistake.line}: {mistake.problem}")
  }
}

fn decode(contents: [u8]) -> Str {
  if contents.utf8() is some(text) { return text.trim_prefix("\u{feff}") }
  at = contents.find_invalid_utf8() else panic("what isn't UTF-8 has a first bad byte")
  line = contents[..at].count(byte => byte == '\n') + 1
  fail Mistake { line, problem: "the line isn't UTF-8" }
}
