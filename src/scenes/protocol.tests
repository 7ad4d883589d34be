// Commands, their parameters, and the framing of replies.
import server/scenarios { write_bytes }
import ../main { with_server }
import ./client { add, enter, entry_of, headwords_in, junk_of, raw, send, sign_in }

with scenarios

test "the server greets a client, and closes the connection after QUIT" {
  with_server(() => {
    greeting = write_bytes("reader", "", 1s).bytes()
    expect greeting.starts_with("220 Quechua dictionary server <mime.xedit> <")
    expect greeting.ends_with("@quechua-dict>\r\n")

    farewell = write_bytes("reader", "client Ana's program\r\nQuit\r\nSTATUS\r\n", 1s)
    expect farewell.bytes() == "250 ok\r\n221 bye\r\n"
    expect farewell.is_closed()
  })
}

test "a bad command gets its code, and the connection carries on" {
  with_server(() => {
    expect send("reader", "HELLO") == "500 syntax error, command not recognized"
    expect send("reader", "") == "500 syntax error, command not recognized"
    expect send("reader", "QUIT now") == "501 syntax error, illegal parameters"
    expect send("reader", "AUTH ana 00") == "502 command not implemented"
    expect send("reader", "OPTION COLOR") == "503 command parameter not implemented"
    expect send("reader", "{"a".repeat(7_000)}\nSTATUS") == "500 line too long\n210 up"
  })
}

test "OPTION MIME puts a header before each text, for that client alone" {
  with_server(() => {
    expect send("reader", "OPTION MIME") == "250 ok - using MIME headers"
    expect send("reader", "HELP").starts_with("""
      113 help text follows
      Content-Type: text/plain; charset=utf-8
      Content-Transfer-Encoding: 8bit


      """)

    plain = send("other", "HELP")
    expect plain.ends_with("\n.\n250 ok") and not plain.contains("Content-Type")
  })
}

test "after OPTION MIME, each text of XFIND has the header, and so does a preview" {
  header = "Content-Type: text/plain; charset=utf-8\nContent-Transfer-Encoding: 8bit\n\n"
  with_server(() => {
    _ = send("ana", "OPTION MIME")
    definitions = send("ana", "XFIND * meaning agua").split_text("\n151 ").list()[1..]
    expect definitions.size == 3
    expect definitions.all(each => (each.cut('\n').1 else "").starts_with(header))

    sign_in("ana")
    expect enter("ana", entry_of("kella"))
      .starts_with("180 1 entries could be confused with it\n{header}")
  })
}

test "dictionaries are listed by name, and each describes itself" {
  with_server(() => {
    expect send("reader", "SHOW DB") == """
      110 3 databases present
      ancash "Ancash Quechua, with long vowels doubled"
      ayacucho "Ayacucho Quechua, in three-vowel spelling"
      cusco "Cusco Quechua, in five-vowel spelling"
      .
      250 ok
      """
    expect send("reader", "show info Cusco") == """
      112 database information follows
      Cusco Quechua, in five-vowel spelling
      Region: Cusco
      Source: Cusco sample list

      A few words that show how the server works. Not for citation.
      .
      250 ok
      """
    expect send("reader", "SHOW INFO lima").starts_with("550 ")
    expect send("reader", "SHOW INFO").starts_with("501 ")
    expect send("reader", "SHOW SERVER").starts_with("114 ")
  })
}

// ## Quotes and escapes

test "a word is found when its bytes are escaped one by one, as curl sends them" {
  with_server(() => {
    plain = send("reader", "DEFINE cusco ñan")
    expect plain.starts_with("150 1 definitions retrieved\n") and plain.contains("\ncamino; road\n")
    for word in [`\%C3\%B1an`, `"\%C3\%B1an"`, `%C3\%B1an`, `\ñan`] {
      expect send("reader", raw("DEFINE cusco {word}")) == plain
    }

    expect send("reader", raw(`MATCH cusco prefix \%C3\%B1`))
      == "152 1 matches found\ncusco \"ñan\"\n.\n250 ok"

    bread = send("reader", raw(`DEFINE cusco t\%E2\%80\%99anta`))
    expect bread.starts_with("150 3 definitions retrieved\n")
    expect headwords_in(bread) == [`"t'anta" cusco`, `"tanta" cusco`, `"thanta" cusco`]

    road = send("reader", raw(`DEFINE cusco \%C3\%91anniykim`))
    expect headwords_in(road) == [`"ñan" cusco`] and road.contains("\nMatch: ñan-ni-yki-m\n")
  })
}

test "a word's size and encoding are checked without its backslashes" {
  with_server(() => {
    expect send("reader", raw("DEFINE cusco " + `\%C3\%B1`.repeat(100))) == "552 no match"
    for word in [`\%C3\%B1`.repeat(101), `\%C3an`, `\%FF`, `%C3\\%B1an`] {
      expect send("reader", raw("DEFINE cusco {word}")) == "501 syntax error, illegal parameters"
    }

    expect send("reader", "STATUS") == "210 up"
  })
}

test "a line may end with an escaped space" {
  with_server(() => {
    quoted = send("reader", `DEFINE cusco "wasi "`)
    expect headwords_in(quoted) == [`"wasi" cusco`]
    expect send("reader", `DEFINE cusco wasi\ `) == quoted
  })
}

test "the lines of an entry keep their backslashes" {
  with_server(() => {
    sign_in("ana")
    expect add("cusco", entry_of("ñawi", `ojo \ eye`)) == 1
    eye = send("ana", raw(`DEFINE cusco \%C3\%B1awi`))
    expect headwords_in(eye) == [`"ñawi" cusco`] and eye.lines().has(`ojo \ eye`)
    expect enter("ana", raw(entry_of("ñawi", `ojo \%C3\%B1 eye`)))
      == "580 line 5: the line is too long, or isn't UTF-8"
  })
}

// `send` fails on a reply that isn't.
test "every reply is UTF-8, whatever is sent" (picks: List<u8>) {
  junk = junk_of(picks.first_items(8))
  with_server(() => {
    sign_in("ana")
    for start in [
      "", "DEFINE * ", "MATCH * prefix ", "XFIND * meaning ", "SHOW INFO ", "CLIENT ", "XREMOVE ",
    ] {
      expect send("ana", raw("{start}{junk}\nSTATUS")).ends_with("\n210 up")
    }

    _ = enter("ana", raw(entry_of("inti", junk)))
    expect send("ana", "XSAVE\nDEFINE cusco inti\nSTATUS").ends_with("\n210 up")
  })
}
