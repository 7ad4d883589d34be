// A definition reaches the reader as it was written, from a file or from an editor.
import unicode
import server/scenarios { close, kill, power_loss, send_sigterm, start, write_bytes }
import ../fixtures { noun_record, without_invisibles, word_list }
import ../main { sample, with_server }
import ./client { add, enter, entry_of, matched, save, send, sign_in }

with scenarios

test "a definition keeps its spelling, names its source, and can have a line with only a period" {
  with_server(() => {
    expect send("reader", "DEFINE * CHIKU") == """
      150 1 definitions retrieved
      151 "chiku" ayacucho "Ayacucho Quechua, in three-vowel spelling"
      chiku
      punto; the period, which is written
      ..
      and ends a sentence

      Source: Example of a line with only a period
      Region: Ayacucho
      Match: chiku
        chiku: the headword
      .
      250 ok
      """
    expect send("reader", "DEFINE * qosqo")
      .contains("\nQosqo\nCusco\n\nSource: Cusco sample list\n")
  })
}

test "a saved entry is found like any other, as it was written, even after a power failure" {
  with_server(() => {
    sign_in("ana")
    expect enter("ana", entry_of("Q’ente", "  picaflor\n..\n...\n\n.5 g\t")).starts_with("280 ")
    expect save("ana") == 1
    expect send("ana", "XSAVE").starts_with("581 ")

    power_loss()
    start([])
    expect matched("* prefix q'e") == [`cusco "Q’ente"`]
    expect send("reader", "DEFINE * qintikuna").contains("""
      Q’ente
        picaflor
      ..
      ...

      ..5 g\t

      Source: Ana's notebook
      Region: Cusco
      Added entry: 1
      Match: qinti-kuna
      """)
  })
}

test "an entry with a control character is refused, and not altered" {
  with_server(() => {
    sign_in("ana")
    for control in ["\r", "\u{0}", "\u{b}", "\u{c}", "\u{1b}", "\u{7f}", "\u{85}"] {
      for line in ["{control}a", "a{control}", ".{control}"] {
        expect enter("ana", entry_of("inti", line))
          == "580 line 5: the line has a control character"
      }
    }
  })
}

// ## Drawn definitions

// What a file, the protocol or Unicode's tidying might take for something else.
const awkward: [Str] = [
  ".",
  "..",
  " ",
  "\t",
  "#",
  "word: x",
  "Source: x",
  "250 ok",
  `\`,
  `"`,
  "-",
  "’",
  "Ñ",
  "n\u{303}",
  "\u{a0}",
  "\u{ad}",
  "\u{feff}",
  "\u{2028}",
]

type Scrap = awkward(u8) | other(Text)
type Scraps = List<Scrap> where it.size <= 3
type Lines = List<Scraps> where it.size <= 6
type Restart = after_kill | after_power_loss | after_shutdown

// Control characters are left out, since an entry that has one is refused.
fn line_of(scraps: [Scrap]) -> Text {
  var line = ""
  for scrap in scraps {
    match scrap {
      :awkward(pick) => line.add(awkward[pick % awkward.size])
      :other(text) => for letter in text.first_chars(12).chars {
        if not "{letter}".has_controls() { line.push_char(letter) }
      }
    }
  }

  line
}

// A paragraph that has both `word:` and `class:` is refused, so `class:` gets one of its own.
fn without_entry(line: Str) -> List<Text> {
  if without_invisibles(line).lower_ascii().contains("class") { ["", line, ""] } else { [line] }
}

// A field's value is one line, with no space around it, and has something visible.
fn value_of(scraps: [Scrap]) -> Text {
  value = line_of(scraps).replace("\t", " ")
  if without_invisibles(value).is_blank() { "." } else { unicode.trim(value) }
}

fn is_periods(line: Str) -> Bool { not line.is_empty() and line.replace(".", "").is_empty() }

// Reads the texts of DEFINE's reply as RFC 2229 tells a client to.
fn texts_for(word: Str) -> List<List<Text>> {
  request = "DEFINE * \"{word.replace(`\`, `\\`).replace(`"`, `\"`)}\"\r\nQUIT\r\n"
  received = write_bytes("client", request, 10s).bytes().into_text() else panic("not UTF-8")
  close("client")
  var texts = List<List<Text>>(), statuses = List<Text>(), is_in_text = false
  for line in received.split_text("\r\n") {
    if not is_in_text {
      statuses.push(line.first_bytes(3))
      is_in_text = line.starts_with("151 ")
      if is_in_text { texts.push([]) }
    } else if line == "." {
      is_in_text = false
    } else {
      texts[texts.size - 1].push(if line.starts_with("..") { line[1..] } else { line })
    }
  }

  expect statuses.join(" ") == "220 150 {"151 ".repeat(texts.size)}250 221 "
  texts
}

test "any definition reaches the reader as it was written, from a file or through a save" (
  headword: Scraps,
  source: Scraps,
  drawn: Lines,
  has_crlf: Bool,
  restart: Restart,
) {
  (word, credit) = (value_of(headword), value_of(source))
  var lines = drawn.flat_map(scraps => without_entry(line_of(scraps)))
  if lines.all(line => line.is_blank()) { lines.insert(lines.size / 2, ".") }

  head: List<Text> = ["word: {word}", "class: noun", "source: {credit}", ""]
  in_file = lines.map(line => if is_periods(line) { ".{line}" } else { copy line })
  on_wire = lines.map(line => if line.starts_with(".") { ".{line}" } else { copy line })
  line_end = if has_crlf { "\r\n" } else { "\n" }
  list = word_list([(head + in_file + ["."]).join(line_end)])
  record = head + on_wire + ["."]
  sample().without("lists/").with_file("lists/drawn.txt", list).serve(() => {
    sign_in("ana")
    request = "XENTRY drawn{line_end}{record.join(line_end)}{line_end}XSAVE{line_end}"
    expect write_bytes("ana", request, 10s).bytes().ends_with("\r\n281 saved as entry 1\r\n")
    before = texts_for(word)
    expect before.size == 2  // One is from the file, and the other was just saved.
    for text in before {
      // What the server adds comes after the last blank line.
      gap = text.find_last_where(line => line.is_blank()) else panic("no blank line")
      expect text[..gap] == [word] + lines
      expect text[gap..gap + 3] == ["", "Source: {credit}", "Region: R"]
    }

    match restart {
      :after_kill => kill()
      :after_power_loss => power_loss()
      :after_shutdown => send_sigterm()
    }

    start([])
    expect texts_for(word) == before
  })
}

test "a list's line only loses a period if it has nothing else, and the wire still doubles them" {
  list = word_list([noun_record("kaykama", "...hasta aquí\n..5 kg\n.5 kg\n..\n....\n.. ")])
  sample().with_file("lists/puno.txt", list).serve(() => {
    expect texts_for("kaykama")[0][1..7] == ["...hasta aquí", "..5 kg", ".5 kg", ".", "...", ".. "]

    sign_in("ana")
    expect add("cusco", entry_of("inti", "....hasta aquí")) == 1
    expect texts_for("inti")[0][1] == "...hasta aquí"
  })
}
