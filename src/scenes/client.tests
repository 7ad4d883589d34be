// What a reader or an editor does in a scene. A connection is known by its name.
import server/scenarios { write_bytes }
import ../main { token }

// Sends lines on the named connection, which stays open, and returns the replies without the
// greeting. Both are written with LF here, and with CR LF on the wire.
pub fn send(connection: Str, lines: [u8]) -> Text {
  request = concat([lines, "\n"]).replace("\n", "\r\n")
  received =
    write_bytes(connection, request, 10s).bytes().into_text() else panic("the reply isn't UTF-8")
  expect received.count("\n") == received.count("\r\n")
  received.lines().filter(line => not line.starts_with("220 ")).join("\n")
}

// Here %C3 stands for one byte, in hexadecimal.
pub fn raw(text: Str) -> List<u8> { text.bytes.percent_decode() else panic("not hexadecimal") }

const fragments: [Str] = ["a", "ñ", "%C3", "%B1", "%E2%80", "%FF", `\`, `"`, "'", " "]

// Some of those, for `raw` to turn into bytes.
pub fn junk_of(picks: [u8]) -> Text { picks.map(pick => fragments[pick % fragments.size]).join("") }

// For replies that have no text.
pub fn codes_in(answers: Str) -> List<Text> { answers.lines().map(line => "{line.first_bytes(3)}") }

// ## A reader

// The first line of each definition in a reply, without its title.
pub fn headwords_in(answer: Str) -> List<Text> {
  headers = answer.lines().filter_map(line => line.strip_prefix("151 "))
  headers.map(header => header.cut_text(" \"").0)
}

pub fn defined(request: Str) -> List<Text> { headwords_in(send("reader", "DEFINE {request}")) }

// The lines of MATCH's list.
pub fn matched(request: Str) -> List<Text> {
  lines = send("reader", "MATCH {request}").lines().map(line => "{line}")
  if lines == ["552 no match"] { return [] }
  expect lines[0] == "152 {lines.size - 3} matches found" and lines.last_items(2) == [".", "250 ok"]
  copy lines[1..lines.size - 2]
}

// The explanation of the one entry that DEFINE finds.
pub fn explained(request: Str) -> Text {
  answer = send("reader", "DEFINE {request}")
  expect answer.starts_with("150 1 ")
  "Match: {answer.cut_text("\nMatch: ").1 else ""}".trim_suffix("\n.\n250 ok")
}

// ## An editor

pub fn sign_in(connection: Str) {
  expect send(connection, "XEDIT {token}") == "230 editor mode"
}

// An entry's lines as an editor sends them, with the closing period. `fields` follow its source.
pub fn entry_of(
  word: Str,
  text: Str = "a meaning",
  class: Str = "noun",
  source: Str = "Ana's notebook",
  fields: [Str] = [],
) -> Text {
  others = fields.map(field => "{field}\n").join("")
  "word: {word}\nclass: {class}\nsource: {source}\n{others}\n{text}\n."
}

// Sends XENTRY and the lines behind it, and returns what follows the 380, such as a preview.
pub fn enter(connection: Str, lines: [u8], list: [u8] = "cusco") -> Text {
  answers = send(connection, concat(["XENTRY ", list, "\n", lines]))
  (first, rest) = answers.cut('\n')
  expect first == "380 send the entry, and end with a line that has only a period"
  rest else ""
}

// Expects XSAVE to succeed, and returns the entry's number.
pub fn save(connection: Str) -> Int {
  answer = send(connection, "XSAVE")
  answer.strip_prefix("281 saved as entry ")?.to_int() else panic("XSAVE got {answer}")
}

// Enters and saves an entry on the connection "ana", which has signed in, and returns its number.
pub fn add(list: Str, entry: Str) -> Int {
  _ = enter("ana", entry, list)
  save("ana")
}
