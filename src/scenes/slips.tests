// Entries that are sent or closed badly. None of their lines is run, and no wrong entry is saved.
import server/scenarios { checkpoint, start }
import ../fixtures { description }
import ../main { arguments, sample, with_server }
import ./client {
  add, codes_in, defined, enter, entry_of, headwords_in, junk_of, matched, raw, save, send, sign_in,
}

with scenarios

// ## In sending an entry

test "a bad entry is refused at its end, and none of its lines is run as a command" {
  with_server(() => {
    sign_in("ana")
    expect enter("ana", "word: a\nclass: noun\n\nQUIT\n.") == "580 line 1: `source:` is missing"
    for name in ["lima", "*", "", "a b", "\"a"] {
      expect enter("ana", "QUIT\n.", name) == "550 invalid database, use \"SHOW DB\" for a list"
    }

    expect enter("ana", entry_of("a", "{"x".repeat(7_000)}\nQUIT"))
      == "580 line 5: the line is too long, or isn't UTF-8"
    expect enter("ana", entry_of("a", "{"x".repeat(1_001)}\nQUIT"))
      == "580 line 5: the line has over 1000 characters"
    expect enter("ana", entry_of("a", "{"x".repeat(999)}\n".repeat(70) + "QUIT"))
      == "580 line 70: the entry has over 65536 bytes"
    expect enter("ana", raw("%F1\nQUIT\n.")) == "580 line 1: the line is too long, or isn't UTF-8"
    expect send("ana", "STATUS") == "210 up"
  })
}

test "an XSAVE after a refused XENTRY doesn't save the entry before it" {
  with_server(() => {
    sign_in("ana")
    expect enter("ana", entry_of("kella")).starts_with("180 ")

    // This is áncash, from a terminal that's set to Latin-1.
    expect codes_in(enter("ana", entry_of("inti"), raw("%E1ncash"))) == ["501"]
    expect send("ana", "XSAVE").starts_with("581 ")
    expect matched("* exact kella") == []
  })
}

test "an entry whose list's name isn't UTF-8 is read, and none of its lines is run" {
  with_server(() => {
    sign_in("ana")
    expect add("cusco", entry_of("inti")) == 1

    lines = "{entry_of("nina", "XREMOVE 1")}\nXSAVE"
    expect codes_in(enter("ana", lines, raw("%E1ncash"))) == ["501", "581"]
    expect defined("* inti") == [`"inti" cusco`]

    // Outside editor mode, no entry is read.
    expect codes_in(send("reader", raw("XENTRY %E1ncash\nXENTRY cusco\nSTATUS")))
      == ["501", "530", "210"]
  })
}

test "an entry that's cut short by a period that wasn't doubled isn't saved" {
  with_server(() => {
    sign_in("ana")
    _ = enter("ana", entry_of("inti", "the period is written\n.\nand ends a sentence"))
    expect send("ana", "XSAVE").starts_with("581 ")
    expect matched("* exact inti") == []
  })
}

test "a stray period is an unknown command, and only discards an entry if it's alone on its line" {
  unknown = "500 syntax error, command not recognized"
  with_server(() => {
    expect send("reader", ".") == unknown

    sign_in("ana")
    _ = enter("ana", entry_of("inti"))
    for line in [" .", ". ", ".."] { expect send("ana", line) == unknown }
    expect send("ana", "XPREVIEW").starts_with("280 ")
    expect send("ana", ".") == unknown
    expect send("ana", "XPREVIEW").starts_with("581 ")
  })
}

type Slip = junk_in_command(at: u8, picks: [u8; 2]) | long_command | undoubled_period(at: u8)

test "whatever slip an entry is sent with, XSAVE saves all of that entry or nothing" (slip: Slip) {
  var first = copy "XENTRY cusco".bytes, text: List<Text> = ["one", "two"]
  match slip {
    :junk_in_command(at, picks) => {
      junk = raw(junk_of(picks))
      cut = at % (first.size + 1)
      first = concat([first[..cut], junk, first[cut..]])
    }
    :long_command => first.extend(" ".repeat(7_000))
    :undoubled_period(at) => text.insert(at % (text.size + 1), ".")
  }

  with_server(() => {
    sign_in("ana")
    expect enter("ana", entry_of("nina", "abandoned")).starts_with("280 ")

    _ = send("ana", first)
    _ = send("ana", entry_of("inti", text.join("\n")))

    answer = send("ana", "XSAVE")
    expect matched("* exact nina") == []
    if answer.starts_with("281 ") {
      expect send("reader", "DEFINE cusco inti").contains("\ninti\n{text.join("\n")}\n\nSource: ")
    } else {
      expect answer.starts_with("581 ") and matched("* exact inti") == []
    }
  })
}

// Each would get a reply if it were run as a command, and some spoil an entry.
table EntryLine | text: Str {
  removal       | "XREMOVE 1"
  save          | "XSAVE"
  quit          | "QUIT"
  another_entry | "XENTRY cusco"
  periods       | ".."
  latin1        | "%F1an"
  control       | "%00"
}

type EntryLines = List<EntryLine> where it.size <= 4
type Excess = nothing | long_line | large_entry
type Picks = List<u8> where it.size <= 4

test "whatever follows XENTRY, an editor gets 380, and then one reply for the whole entry" (
  is_shouted: Bool,
  names_list: Bool,
  picks: Picks,
  drawn: EntryLines,
  excess: Excess,
  waits_for_380: Bool,
) {
  junk = junk_of(picks)
  first = raw(
    (if is_shouted { "XENTRY " } else { " xentry\t" })
      + (if names_list { "cusco" } else { "" })
      + junk
  )
  filler: Text = match excess {
    :nothing => "fire\n"
    :long_line => "{"x".repeat(7_000)}\n"
    :large_entry => "{"x".repeat(999)}\n".repeat(70)
  }

  text = filler + drawn.map(line => "{line.text}\n").join("")
  entry = raw(entry_of("nina", text.trim_suffix("\n")))
  with_server(() => {
    sign_in("ana")
    expect add("cusco", entry_of("inti")) == 1

    answers = if waits_for_380 {
      "{send("ana", first)}\n{send("ana", entry)}"
    } else {
      send("ana", concat([first, "\n", entry]))
    }

    codes = codes_in(answers)
    expect codes.size == 2 and codes[0] == "380"
    if first.replace(`\`, "").replace(`"`, "").replace("'", "").utf8() is none {
      expect codes[1] == "501"
    }

    expect headwords_in(send("ana", "DEFINE * inti\nDEFINE * nina")) == [`"inti" cusco`]
  })
}

// ## In closing a record

test "two entries with no period between them are refused, and neither is saved" {
  with_server(() => {
    sign_in("ana")
    unclosed = entry_of("nina", "fuego").trim_suffix(".")
    expect enter("ana", "{unclosed}\n{entry_of("rumi", "piedra")}").starts_with("580 line 7: ")
    expect send("ana", "XSAVE").starts_with("581 ")
    expect send("ana", "DEFINE * nina") == "552 no match"

    expect enter("ana", entry_of("nina", "word: from Aymara")).starts_with("280 ")
    expect enter("ana", entry_of("nina", "word: from Aymara\n\nclass: of fire")).starts_with("280 ")
    expect save("ana") == 1
  })
}

table Closing  | line: Str {
  period       | ".\n"
  forgotten    | ""
  space_after  | ". \n"
  space_before | " .\n"
  doubled      | "..\n"
}

// `before` closes the record before this one.
data Layout { before: Closing, has_gap: Bool, is_class_first: Bool, is_shouted: Bool }

// Adds an entry, and returns the line that has its word.
fn Layout.write(self, edit lines: Text, word: Str) -> Int {
  lines.add(@before.line)
  if @has_gap { lines.add("\n") }
  if @is_class_first { lines.add("class: noun\n") }
  lines.add(if @is_shouted { " WORD :{word}\n" } else { "word: {word}\n" })
  word_line = lines.count("\n")
  if not @is_class_first { lines.add("class: noun\n") }
  lines.add("\nword: this line is just a part of the definition\n")
  word_line
}

test "however a list's records are closed, each entry is found, or the first slip stops the server" (
  layouts: [Layout; 3],
) {
  // Leaving out the later entries makes a sound list likelier.
  drawn = layouts[..each(1, 2, 3)]
  var list = "{description()}\nAbout it\n", slips = List<Int>()
  for at, layout in drawn {
    line = layout.write(edit list, "z{at}")
    if layout.before is not :period { slips.push(line) }
  }

  list.add(".\n")
  folder = sample().with_file("lists/puno.txt", list)
  if slips.first() is some(line) {
    folder.expect_refusal(["puno.txt", "line {line}: "])
    return
  }

  folder.install(() => {
    since = checkpoint()
    start(arguments)
    expect matched("puno prefix z") == List.filled_by(drawn.size, at => "puno \"z{at}\"")
    expect not since.was_logged("puno.txt")
  })
}

test "however an editor fails to close an entry, the next one is named, and nothing is saved" (
  layouts: [Layout; 2],
) {
  var entry: Text = entry_of("inti").trim_suffix("."), slips = List<Int>()
  for layout in layouts {
    before = if layout.before is :period { Closing.forgotten } else { layout.before }
    slips.push(Layout { ..layout, before }.write(edit entry, "rumi"))
  }

  with_server(() => {
    sign_in("ana")
    expect enter("ana", entry_of("nina", "abandoned")).starts_with("280 ")
    expect enter("ana", "{entry}.").starts_with("580 line {slips[0]}: ")
    expect send("ana", "XSAVE").starts_with("581 ")
  })
}
