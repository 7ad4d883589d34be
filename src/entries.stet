// An entry of a dictionary, and the keys by which it's found.
import unicode
import ./breakdowns { Lexeme }
import ./meanings { Meaning }
import ./punctuation
import ./words

// The headword, source and text are as the editor wrote them. So is the root, less its hyphen and
// any invisible characters.
pub data Entry {
  dictionary: Text,
  headword: Text,
  root: Text,  // What suffixes attach to. A verb's headword is usually its root and -y.
  class: Text,
  source: Text,
  text: Text,
  meanings_field: Text? = none,  // If it's given, the meanings come from here and not the text.
}

pub fn Entry.meanings(self) -> List<Meaning> {
  claim every meaning in result { meaning.is_from(@meanings_field else @text) }

  meanings.in_text(@meanings_field else @text)
}

pub fn Entry.lexeme(self) -> Lexeme {
  Lexeme {
    headword: words.key(@headword),
    root: words.key(@visible_root()),
    class: words.key(@class),
  }
}

// The kinds of key that find an entry: its forms, and the rows and the tails of its meanings. A
// word list and the shelf each have an index for each kind.
pub type KeyKind = form | row | tail

pub fn Entry.each_key(self, add: fn(KeyKind, Str)) {
  for form in @forms() { add(:form, form) }
  for meaning in @meanings() {
    add(:row, meaning.row)
    for tail in meaning.tails() { add(:tail, tail) }
  }
}

// The keys of the headword and the root. One that has punctuation is also here as its word alone,
// by which a lookup finds it, and less each run of its first marks, so that whatever is left of it
// begins a form.
fn Entry.forms(self) -> List<Text> {
  Lexeme { headword, root, .. } = @lexeme()
  var forms = List<Text>()
  for key in [headword, root] {
    forms.push_unique(punctuation.word_alone(key))
    for opening in punctuation.openings(key) { forms.push_unique(opening.text) }
  }

  forms
}

// Older builds saved invisible characters in a class, and in a root, where they may hide its hyphen
// or be all that it has.
fn Entry.visible_root(self) -> Text {
  if words.visible(@root) == @root { return @root }
  root_of(if words.is_empty(@root) { @headword } else { @root })
}

// A headword may be written as a root is, unless it's just a hyphen.
pub fn root_of(headword: Str) -> Text {
  root = without_hyphen(headword)
  if root.is_empty() { words.visible(headword) } else { root }
}

// Grammars write a root with a hyphen, which isn't part of it.
pub fn without_hyphen(root: Str) -> Text { unicode.trim(words.visible(root)).trim_suffix("-") }
