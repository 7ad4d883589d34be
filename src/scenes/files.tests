// Reading the editors' files at startup.
import server/scenarios { checkpoint, close, start }
import ../fixtures { word_list }
import ../main { arguments, cusco, sample, sample_with_rows, spellings, suffixes, with_server }
import ./client { add, defined, entry_of, matched, raw, send, sign_in }

with scenarios

test "a mistake in a word list stops the server from starting, and the log says where it is" {
  sample()
    .with_file("lists/puno.txt", "title: Puno\nregoin: Puno\n.\n")
    .expect_refusal(["puno.txt", "line 2"])
}

test "a file that isn't UTF-8 stops the server, and the log names the line" {
  name = each("spellings.txt", "suffixes.txt", "lists/cusco.txt")
  latin1 = raw("# ñan\r\n\r\n# %F1an\r\n# %F1awi\r\n")
  sample().with_file(name, latin1).expect_refusal([name, "line 3: "])
}

test "an entry that would be taken for part of the one before it stops the server" {
  // The period after the first entry is missing, or has a space after it.
  list = cusco.replace("casa; house\n.\n", each("casa; house\n", "casa; house\n. \n"))
  line = list.cut_text("word: simi").0.count("\n") + 1
  sample()
    .with_file("lists/cusco.txt", list)
    .expect_refusal(["cusco.txt", "line {line}: \"this looks like an entry"])
}

test "lines that don't end with LF stop the server, even behind a comment" {
  (name, contents, line): (Str, Text, Int) = each(
    ("spellings.txt", spellings.replace("\n", "\r"), 1),
    ("spellings.txt", spellings.replace("\n", "\u{2028}"), 1),
    ("lists/cusco.txt", cusco + "# New words\rword: rumi\rclass: noun\r\rpiedra\r.\r", 74),
  )
  sample().with_file(name, contents).expect_refusal([name, "line {line}: "])
}

test "files whose lines end with CR LF are read" {
  var folder = sample()
  for _, edit contents in folder.files { contents = contents.replace("\n", "\r\n") }
  folder.serve(() => {
    expect matched("* . huasipi") == [`ayacucho "wasi"`, `cusco "wasi"`]
  })
}

test "a byte order mark is ignored, and so is any other file in lists/, or a hidden one" {
  var folder = sample()
  for _, edit contents in folder.files { contents = concat(["\u{feff}", contents]) }
  folder.with_file("lists/notes.md", "junk").with_file("lists/.draft.txt", "junk").serve(() => {
    expect send("reader", "SHOW DB").lines().map(line => line.cut(' ').0)
      == ["110", "ancash", "ayacucho", "cusco", ".", "250"]

    // This is the Greek question mark, which is another encoding of the semicolon.
    expect matched("* . huasipi\u{37e}") == [`ayacucho "wasi"`, `cusco "wasi"`]
  })
}

test "the server starts with no word lists, and finds nothing" {
  sample().install(() => {
    for name in ["ancash", "ayacucho", "cusco"] { scenarios.remove_file("sample/lists/{name}.txt") }
    start(arguments)
    expect send("reader", "SHOW DB").starts_with("554 ")
    for request in ["DEFINE * wasi", "DEFINE ! wasi", "XFIND ! synonym wasi"] {
      expect send("reader", request) == "552 no match"
    }
  })
}

test "a missing table stops the server, and the log names its file" {
  sample().without("suffixes.txt").expect_refusal(["suffixes.txt"])
}

test "an ending and a headword may be written with a hyphen, as a suffix and a root may" {
  rows = """
    suffix | 95 | -ri  | noun | noun | not -kuna | and
    suffix | 95 | -taq | noun | noun | -kuna     | but
    """
  list = word_list(["word: puñu-\nclass: verb\n\nto sleep\n.\n"])
  (word, expected) = each(
    ("wasikunari", List<Text>()),
    ("wasikunataq", [`"wasi" ayacucho`, `"wasi" cusco`]),
    ("puñuni", [`"puñu-" puno`]),
    ("puñu-", [`"puñu-" puno`]),
  )
  sample_with_rows(suffix_rows: rows)
    .with_file("lists/puno.txt", list)
    .serve(() => { expect defined("* {word}") == expected })
}

test "an added entry follows new tables, and outlasts its word list" {
  with_server(() => {
    sign_in("ana")
    expect add("cusco", entry_of("inti")) == 1

    scenarios.remove_file("sample/lists/cusco.txt")
    scenarios.write_file("sample/suffixes.txt", "classes | noun verb")
    since = checkpoint()
    start([])
    expect since.was_logged("added entry 1 can't be found")
    expect send("before", "DEFINE * inti") == "552 no match"

    scenarios.write_file("sample/lists/cusco.txt", cusco)
    scenarios.write_file("sample/spellings.txt", "swap | nt nd | voiced after n in the north")
    start([])
    expect defined("* indi") == [`"inti" cusco`]
  })
}

test "an added entry takes no suffixes while its class is gone" {
  rows = "classes | adjective\nsuffix | 95 | -ña | adjective | adjective | | already"
  sample_with_rows(suffix_rows: rows).serve(() => {
    sign_in("ana")
    expect add("cusco", entry_of("sumaq", class: "adjective")) == 1
    expect matched("cusco . sumaqña") == [`cusco "sumaq"`]

    close("reader")
    scenarios.write_file("sample/suffixes.txt", suffixes)
    since = checkpoint()
    start([])
    expect since.was_logged("added entry 1 takes no suffixes, since its class is gone")
    expect matched("cusco . somaq") == [`cusco "sumaq"`] and matched("cusco . sumaqña") == []

    close("reader")
    scenarios.write_file("sample/suffixes.txt", suffixes + rows)
    start([])
    expect matched("cusco . sumaqña") == [`cusco "sumaq"`]
  })
}
