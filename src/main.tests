// These tests run the real main on a simulated network and clock.
import tasks
import server/scenarios {
  checkpoint, close, power_loss, send_sigterm, set_disk_fault, start, write_bytes,
}
import ./fixtures { description }
import ./scenes/client {
  add, codes_in, defined, enter, entry_of, headwords_in, junk_of, matched, raw, save, send, sign_in,
}

with scenarios

pub const spellings: Str = embed "../sample/spellings.txt"
pub const suffixes: Str = embed "../sample/suffixes.txt"
const ancash: Str = embed "../sample/lists/ancash.txt"
const ayacucho: Str = embed "../sample/lists/ayacucho.txt"
pub const cusco: Str = embed "../sample/lists/cusco.txt"

// A lexicon's files, by their names within its folder.
pub data Folder { files: Map<Text, List<u8>> = Map() }

pub fn sample() -> Folder {
  Folder {}
    .with_file("spellings.txt", spellings)
    .with_file("suffixes.txt", suffixes)
    .with_file("lists/cusco.txt", cusco)
    .with_file("lists/ancash.txt", ancash)
    .with_file("lists/ayacucho.txt", ayacucho)
}

// The sample, with more rows in its tables.
pub fn sample_with_rows(swap_rows: Str = "", suffix_rows: Str = "") -> Folder {
  sample()
    .with_file("spellings.txt", spellings + swap_rows)
    .with_file("suffixes.txt", suffixes + suffix_rows)
}

// Adds a file, or replaces one.
pub fn Folder.with_file(take self, name: Str, contents: [u8]) -> Folder {
  @files[name] = contents
  self
}

// Leaves out each file whose name begins with `start`.
pub fn Folder.without(take self, start: Str) -> Folder {
  @files.retain((name, _) => not name.starts_with(start))
  self
}

pub const token = "0123456789abcdef"

pub const arguments: List<Text> = [
  "--listen",
  "127.0.0.1:8090",
  "--lexicon",
  "sample",
  "EDITORS=ana:{token},beto:{token}-2",
]

// Runs a scene in which the server has started on these files.
pub fn Folder.serve(self, scene: fn()) { @run(autostart: true, arguments, scene) }

// Runs a scene in which the files are on the disk, and the scene starts the server itself.
pub fn Folder.install(self, scene: fn()) { @run(autostart: false, [], scene) }

fn Folder.run(self, autostart: Bool, settings: [Text], scene: fn()) {
  files = @files.map((name, contents) => ("sample/{name}", copy contents))
  scenarios.run(
    main,
    autostart: autostart,
    settings: settings.map(each => each[..]),
    files: files.map(file => (file.0[..], file.1[..])),
    scene,
  )
}

pub fn with_server(scene: fn()) { sample().serve(scene) }

// Expects these files to stop the server from starting, and its log to have each of the texts.
pub fn Folder.expect_refusal(self, logged: [Str]) {
  @install(() => {
    since = checkpoint()
    start(arguments)
    expect since.exit_codes() == [2]
    for text in logged { expect since.was_logged(text) }
  })
}

test "a shutdown tells an idle client, and doesn't wait for it" {
  with_server(() => {
    expect send("reader", "STATUS") == "210 up"
    since = checkpoint()
    send_sigterm()
    expect since.exit_codes() == [0]
    expect checkpoint().at - since.at < 1000
    expect write_bytes("reader", "", 1s).bytes().starts_with("421 ")
  })
}

// ## Editor mode

test "editor mode takes a token, and is for that connection alone" {
  with_server(() => {
    sign_in("ana")
    expect send("reader", "XENTRY cusco").starts_with("530 ")
    refusal = write_bytes("reader", "XEDIT guess\r\nSTATUS\r\n", 1s)
    expect refusal.bytes() == "531 access denied\r\n" and refusal.is_closed()
  })
}

test "with no editors set, nobody can edit" {
  sample().install(() => {
    start(arguments.filter(argument => not argument.starts_with("EDITORS=")))
    expect send("ana", "XEDIT {token}") == "531 access denied"
  })
}

test "a preview says which entries a new one could be confused with, and why" {
  with_server(() => {
    sign_in("ana")
    expect enter("ana", entry_of("inti")) == "280 no entry could be confused with it"
    expect enter("ana", entry_of("cha")).starts_with("280 ")
    expect enter("ana", entry_of("kella")) == """
      180 1 entries could be confused with it
      ayacucho "killa" "luna, mes; moon, month"
        Looking up kella would also find this entry.
        Match: kella
          kella ~ killa: the headword
            e ~ i: three- and five-vowel conventions
      .
      250 ok
      """
    expect enter("ana", entry_of("t'an")).contains("""
      cusco "t'anta" "pan; bread"
        Looking up t'anta would also find the new entry.
        Match: t'an-ta
          t'an: the headword
          -ta: object
      """)
    expect matched("* exact kella") == []
  })
}

test "a bad entry is refused at its end, and none of its lines is run as a command" {
  with_server(() => {
    sign_in("ana")
    expect enter("ana", "word: a\nclass: noun\n\nQUIT\n.") == "580 line 1: `source:` is missing"
    for name in ["lima", "*", "", "a b", "\"a"] {
      expect enter("ana", "QUIT\n.", name) == "550 invalid database, use \"SHOW DB\" for a list"
    }

    expect enter("ana", entry_of("a", "{"x".repeat(7_000)}\nQUIT"))
      == "580 line 5: the line is too long, or isn't UTF-8"
    expect enter("ana", entry_of("a", "{"x".repeat(1_001)}\nQUIT"))
      == "580 line 5: the line has over 1000 characters"
    expect enter("ana", entry_of("a", "{"x".repeat(999)}\n".repeat(70) + "QUIT"))
      == "580 line 70: the entry has over 65536 bytes"
    expect enter("ana", raw("%F1\nQUIT\n.")) == "580 line 1: the line is too long, or isn't UTF-8"
    expect send("ana", "STATUS") == "210 up"
  })
}

test "only an editor's latest whole entry can be saved" {
  with_server(() => {
    sign_in("ana")
    expect send("ana", "XSAVE").starts_with("581 ") and send("ana", "XPREVIEW").starts_with("581 ")
    expect enter("ana", entry_of("inti")).starts_with("280 ")
    expect send("reader", "XSAVE").starts_with("530 ")
    expect enter("ana", entry_of("inti", "")).starts_with("580 ")
    expect send("ana", "XSAVE").starts_with("581 ")

    _ = enter("ana", entry_of("inti").trim_suffix("\n."))
    close("ana")
    expect matched("* exact inti") == []
  })
}

test "an XSAVE after a refused XENTRY doesn't save the entry before it" {
  with_server(() => {
    sign_in("ana")
    expect enter("ana", entry_of("kella")).starts_with("180 ")

    // This is áncash, from a terminal that's set to Latin-1.
    expect codes_in(enter("ana", entry_of("inti"), raw("%E1ncash"))) == ["501"]
    expect send("ana", "XSAVE").starts_with("581 ")
    expect matched("* exact kella") == []
  })
}

test "an entry whose list's name isn't UTF-8 is read, and none of its lines is run" {
  with_server(() => {
    sign_in("ana")
    expect add("cusco", entry_of("inti")) == 1

    lines = "{entry_of("nina", "XREMOVE 1")}\nXSAVE"
    expect codes_in(enter("ana", lines, raw("%E1ncash"))) == ["501", "581"]
    expect defined("* inti") == [`"inti" cusco`]

    // Outside editor mode, no entry is read.
    expect codes_in(send("reader", raw("XENTRY %E1ncash\nXENTRY cusco\nSTATUS")))
      == ["501", "530", "210"]
  })
}

test "an entry that's cut short by a period that wasn't doubled isn't saved" {
  with_server(() => {
    sign_in("ana")
    _ = enter("ana", entry_of("inti", "the period is written\n.\nand ends a sentence"))
    expect send("ana", "XSAVE").starts_with("581 ")
    expect matched("* exact inti") == []
  })
}

test "two entries with no period between them are refused, and neither is saved" {
  with_server(() => {
    sign_in("ana")
    unclosed = entry_of("nina", "fuego").trim_suffix(".")
    expect enter("ana", "{unclosed}\n{entry_of("rumi", "piedra")}").starts_with("580 line 7: ")
    expect send("ana", "XSAVE").starts_with("581 ")
    expect send("ana", "DEFINE * nina") == "552 no match"

    expect enter("ana", entry_of("nina", "word: from Aymara")).starts_with("280 ")
    expect enter("ana", entry_of("nina", "word: from Aymara\n\nclass: of fire")).starts_with("280 ")
    expect save("ana") == 1
  })
}

test "of editors who save similar words at once, the later has to see the earlier first" {
  with_server(() => {
    simulate(only: [], () => {
      words = ["inti", "ente", "nina"]
      for word in words {
        sign_in(word)
        expect enter(word, entry_of(word)).starts_with("280 ")
      }

      codes = tasks.map(words, word => "{send(word, "XSAVE").first_bytes(3)}")
      expect codes[..2].sorted() == ["281", "582"] and codes[2] == "281"

      (earlier, later) = if codes[0] == "281" { ("inti", "ente") } else { ("ente", "inti") }
      expect send(later, "XSAVE").starts_with("582 ")
      expect send(later, "XPREVIEW").contains("\ncusco \"{earlier}\" ")
      expect save(later) == 3
    })
  })
}

test "an entry that can't be saved isn't shown, and its draft is kept" {
  with_server(() => {
    sign_in("ana")
    _ = enter("ana", entry_of("inti"))
    set_disk_fault(:full)
    expect send("ana", "XSAVE").starts_with("480 ")
    expect matched("* exact inti") == []

    set_disk_fault(:ok)
    expect save("ana") == 1
  })
}

// This runs many times, with a crash, a power loss or a disk fault at each step of the save.
test "whatever fails, the reply to XSAVE tells the truth" {
  with_server(() => {
    sign_in("ana")
    _ = enter("ana", entry_of("inti"))
    answer = simulate(() => send("ana", "XSAVE"))

    power_loss()
    start([])
    found = defined("* inti")
    expect found == [`"inti" cusco`] or (found == [] and not answer.starts_with("281 "))
    if answer.starts_with("480 ") { expect found == [] }
  })
}

test "whatever fails, trying XSAVE again doesn't save an entry twice, or lose an earlier one" {
  with_server(() => {
    sign_in("ana")
    expect add("cusco", entry_of("nina")) == 1
    _ = enter("ana", entry_of("inti"))
    answers = simulate(() => send("ana", "XSAVE\nXSAVE"))

    power_loss()
    start([])
    expect defined("* nina") == [`"nina" cusco`]
    found = defined("* inti")
    expect found == [`"inti" cusco`] or (found == [] and not answers.contains("281 "))
  })
}

test "whatever fails, the reply to XREMOVE tells the truth" {
  with_server(() => {
    sign_in("ana")
    expect add("cusco", entry_of("inti")) == 1
    answer = simulate(() => send("ana", "XREMOVE 1"))

    power_loss()
    start([])
    found = defined("* inti")
    expect found == [] or (found == [`"inti" cusco`] and not answer.starts_with("282 "))
    if answer.starts_with("480 ") { expect found != [] }
  })
}

// The server holds replies back while it has more commands to read.
test "an editor who doesn't wait for the preview is still sent it before the entry is saved" {
  with_server(() => {
    sign_in("ana")
    set_disk_fault(:slow(20s))
    early = enter("ana", "{entry_of("kella")}\nXSAVE")
    expect early.contains("\nayacucho \"killa\" ") and early.ends_with("\n.\n250 ok")
  })
}

test "an editor can remove an added entry, and its number isn't used again" {
  with_server(() => {
    sign_in("ana")
    expect add("cusco", entry_of("inti")) == 1
    expect send("reader", "XREMOVE 1").starts_with("530 ")
    expect send("ana", "XREMOVE one").starts_with("501 ")
    expect send("ana", "XREMOVE 2").starts_with("583 ")
    expect send("ana", "XREMOVE 1") == "282 removed entry 1"

    close("reader")
    power_loss()
    start([])
    expect matched("* root intita") == []
    sign_in("beto")
    expect enter("beto", entry_of("inti")).starts_with("280 ")
    expect save("beto") == 2
  })
}

// ## Several editors, against a plain list

// inti and ente are spellings of one word, and intita is that word with a suffix.
type NewWord = inti | ente | intita | nina
type Who = ana | beto | carmen
type Move = enter(NewWord) | enter_badly | preview | save | remove_oldest | hang_up | crash
type Moves = List<(Who, Move)> where it.size <= 20

fn are_confusable(one: NewWord, other: NewWord) -> Bool { (one == :nina) == (other == :nina) }

// An entry's text is the number of the move that entered it, which tells it from any other.
data ModelEntry { word: NewWord, text: Text }
data ModelDraft { entry: ModelEntry, shown: List<ModelEntry> }

// Expects a preview to list just the saved entries that are confusable, and returns the draft.
fn previewed(preview: Str, entry: ModelEntry, saved: [(Int, ModelEntry)]) -> ModelDraft {
  shown = saved.map(row => row.1).filter(other => are_confusable(entry.word, other.word))
  expect preview.starts_with(if shown.is_empty() { "280 " } else { "180 {shown.size} entries " })
  expect shown.all(other => preview.lines().has("cusco \"{other.word.name}\" \"{other.text}\""))
  ModelDraft { entry, shown }
}

test "an entry is saved just when its editor has been shown all that it could be confused with" (
  first_words: [NewWord; 3],
  moves: Moves,
) {
  with_server(() => {
    var saved = List<(Int, ModelEntry)>(), drafts = Map<Who, ModelDraft>(), last_number = 0
    for who in Who.all { sign_in(who.name) }

    // Everyone starts with a draft and ends by saving, so that previews are often stale.
    opening = Who.all.map(who => (who, Move.enter(first_words[Int(who)])))
    for at, (who, move) in opening + moves + Who.all.map(who => (who, Move.save)) {
      match move {
        :enter(word) => {
          entry = ModelEntry { word, text: "{at}" }
          drafts[who] = previewed(enter(who.name, entry_of(word.name, entry.text)), entry, saved)
        }
        :enter_badly => {
          expect enter(who.name, entry_of("inti", "")).starts_with("580 ")
          _ = drafts.swap_remove(who)
        }
        :preview | :save if not drafts.has(who) => expect send(
          who.name,
          if move is :save { "XSAVE" } else { "XPREVIEW" },
        ).starts_with("581 ")
        :preview => drafts[who] = previewed(send(who.name, "XPREVIEW"), drafts[who].entry, saved)
        :save => {
          draft = copy drafts[who]
          answer = send(who.name, "XSAVE")
          if saved.any(
            ((_, other)) => are_confusable(draft.entry.word, other.word)
              and not draft.shown.has(other)
          ) {
            expect answer.starts_with("582 ")
            continue
          }

          last_number += 1
          expect answer == "281 saved as entry {last_number}"
          saved.push((last_number, draft.entry))
          _ = drafts.swap_remove(who)
        }
        :remove_oldest => if not saved.is_empty() {
          expect send(who.name, "XREMOVE {saved.remove(0).0}").starts_with("282 ")
        }
        :hang_up => {
          close(who.name)
          sign_in(who.name)
          _ = drafts.swap_remove(who)
        }
        :crash => {
          for each in Who.all { close(each.name) }
          power_loss()
          start([])
          for each in Who.all { sign_in(each.name) }
          drafts.clear()
        }
      }
    }

    found = send("reader", "DEFINE cusco intita\nDEFINE cusco nina")
    expect headwords_in(found).size == saved.size
    expect saved.all(((_, entry)) => found.contains("\n{entry.word.name}\n{entry.text}\n\n"))
  })
}

// ## Slips in sending an entry

type Slip = junk_in_command(at: u8, picks: [u8; 2]) | long_command | undoubled_period(at: u8)

test "whatever slip an entry is sent with, XSAVE saves all of that entry or nothing" (slip: Slip) {
  var first = copy "XENTRY cusco".bytes, text: List<Text> = ["one", "two"]
  match slip {
    :junk_in_command(at, picks) => {
      junk = raw(junk_of(picks))
      cut = at % (first.size + 1)
      first = concat([first[..cut], junk, first[cut..]])
    }
    :long_command => first.extend(" ".repeat(7_000))
    :undoubled_period(at) => text.insert(at % (text.size + 1), ".")
  }

  with_server(() => {
    sign_in("ana")
    expect enter("ana", entry_of("nina", "abandoned")).starts_with("280 ")

    _ = send("ana", first)
    _ = send("ana", entry_of("inti", text.join("\n")))

    answer = send("ana", "XSAVE")
    expect matched("* exact nina") == []
    if answer.starts_with("281 ") {
      expect send("reader", "DEFINE cusco inti").contains("\ninti\n{text.join("\n")}\n\nSource: ")
    } else {
      expect answer.starts_with("581 ") and matched("* exact inti") == []
    }
  })
}

// Each would get a reply if it were run as a command, and some spoil an entry.
table EntryLine | text: Str {
  removal       | "XREMOVE 1"
  save          | "XSAVE"
  quit          | "QUIT"
  another_entry | "XENTRY cusco"
  periods       | ".."
  latin1        | "%F1an"
  control       | "%00"
}

type EntryLines = List<EntryLine> where it.size <= 4
type Excess = nothing | long_line | large_entry
type Picks = List<u8> where it.size <= 4

test "whatever follows XENTRY, an editor gets 380, and then one reply for the whole entry" (
  is_shouted: Bool,
  names_list: Bool,
  picks: Picks,
  drawn: EntryLines,
  excess: Excess,
  waits_for_380: Bool,
) {
  junk = junk_of(picks)
  first = raw(
    (if is_shouted { "XENTRY " } else { " xentry\t" })
      + (if names_list { "cusco" } else { "" })
      + junk
  )
  filler: Text = match excess {
    :nothing => "fire\n"
    :long_line => "{"x".repeat(7_000)}\n"
    :large_entry => "{"x".repeat(999)}\n".repeat(70)
  }

  text = filler + drawn.map(line => "{line.text}\n").join("")
  entry = raw(entry_of("nina", text.trim_suffix("\n")))
  with_server(() => {
    sign_in("ana")
    expect add("cusco", entry_of("inti")) == 1

    answers = if waits_for_380 {
      "{send("ana", first)}\n{send("ana", entry)}"
    } else {
      send("ana", concat([first, "\n", entry]))
    }

    codes = codes_in(answers)
    expect codes.size == 2 and codes[0] == "380"
    if first.replace(`\`, "").replace(`"`, "").replace("'", "").utf8() is none {
      expect codes[1] == "501"
    }

    expect headwords_in(send("ana", "DEFINE * inti\nDEFINE * nina")) == [`"inti" cusco`]
  })
}

// ## Slips in closing a record

table Closing  | line: Str {
  period       | ".\n"
  forgotten    | ""
  space_after  | ". \n"
  space_before | " .\n"
  doubled      | "..\n"
}

// `before` closes the record before this one.
data Layout { before: Closing, has_gap: Bool, is_class_first: Bool, is_shouted: Bool }

// Adds an entry, and returns the line that has its word.
fn Layout.write(self, edit lines: Text, word: Str) -> Int {
  lines.add(@before.line)
  if @has_gap { lines.add("\n") }
  if @is_class_first { lines.add("class: noun\n") }
  lines.add(if @is_shouted { " WORD :{word}\n" } else { "word: {word}\n" })
  word_line = lines.count("\n")
  if not @is_class_first { lines.add("class: noun\n") }
  lines.add("\nword: this line is just a part of the definition\n")
  word_line
}

test "however a list's records are closed, each entry is found, or the first slip stops the server" (
  layouts: [Layout; 3],
) {
  // Leaving out the later entries makes a sound list likelier.
  drawn = layouts[..each(1, 2, 3)]
  var list = "{description()}\nAbout it\n", slips = List<Int>()
  for at, layout in drawn {
    line = layout.write(edit list, "z{at}")
    if layout.before is not :period { slips.push(line) }
  }

  list.add(".\n")
  folder = sample().with_file("lists/puno.txt", list)
  if slips.first() is some(line) {
    folder.expect_refusal(["puno.txt", "line {line}: "])
    return
  }

  folder.install(() => {
    since = checkpoint()
    start(arguments)
    expect matched("puno prefix z") == List.filled_by(drawn.size, at => "puno \"z{at}\"")
    expect not since.was_logged("puno.txt")
  })
}

test "however an editor fails to close an entry, the next one is named, and nothing is saved" (
  layouts: [Layout; 2],
) {
  var entry: Text = entry_of("inti").trim_suffix("."), slips = List<Int>()
  for layout in layouts {
    before = if layout.before is :period { Closing.forgotten } else { layout.before }
    slips.push(Layout { ..layout, before }.write(edit entry, "rumi"))
  }

  with_server(() => {
    sign_in("ana")
    expect enter("ana", entry_of("nina", "abandoned")).starts_with("280 ")
    expect enter("ana", "{entry}.").starts_with("580 line {slips[0]}: ")
    expect send("ana", "XSAVE").starts_with("581 ")
  })
}
