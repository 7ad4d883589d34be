// Lookups by word: DEFINE, and MATCH by `exact`, `prefix`, `spelling` and `root`.
import server/scenarios
import ../main { sample_with_rows, with_server }
import ./client {
  add, defined, enter, entry_of, explained, headwords_in, matched, save, send, sign_in,
}

with scenarios

test "DEFINE looks in one dictionary, in all, or in just one that has the word" {
  with_server(() => {
    expect defined("cusco yaku") == []
    expect defined("ayacucho yaku") == [`"yaku" ayacucho`]
    expect defined("* yaku") == [`"yaku" ancash`, `"yaku" ayacucho`]
    expect defined("! yaku") == [`"yaku" ancash`]
    expect defined("! N\u{303}AN") == [`"ñan" cusco`]
    expect send("reader", "DEFINE * xyz") == "552 no match"
    expect send("reader", "DEFINE lima yaku").starts_with("550 ")
  })
}

test "MATCH finds headwords exactly or by prefix" {
  with_server(() => {
    expect matched("* exact TANTA") == [`ayacucho "tanta"`, `cusco "tanta"`]
    expect matched("* exact t’anta") == [`cusco "t'anta"`]
    expect matched("cusco PREFIX t") == [`cusco "t'anta"`, `cusco "tanta"`, `cusco "thanta"`]
    expect matched("! prefix was") == [`ayacucho "wasi"`, `ayacucho "wasichay"`]
    expect matched("* exact was") == []
    expect send("reader", "MATCH * soundex wasi").starts_with("551 ")
    expect send("reader", "MATCH lima exact wasi").starts_with("550 ")
    expect send("reader", "SHOW STRAT").lines().map(line => line.cut(' ').0)
      == ["111", "exact", "prefix", "spelling", "root", "meaning", "synonym", ".", "250"]
  })
}

test "`!` chooses the dictionary with the closest match, and the first of those that tie" {
  with_server(() => {
    expect defined("! thanta") == [`"thanta" cusco`, `"t'anta" cusco`, `"tanta" cusco`]
    expect matched("! . mikhuni") == [`cusco "mikhuy"`]
    expect matched("! spelling simi") == [`ayacucho "simi"`]
    expect defined("! yaku") == [`"yaku" ancash`]
    expect defined("! allqo") == [`"allqu" ancash`]
    expect matched("! prefix t") == [`ancash "tsaki"`]
  })
}

test "an ejective is found in capitals, and with any shape of apostrophe" {
  with_server(() => {
    for word in ["tꞌanta", "TꞋANTA", "t＇anta", "t′anta", "t‛anta"] {
      expect matched("cusco exact {word}") == [`cusco "t'anta"`]
    }
  })
}

test "a word is found across spellings, the closest first, and each swap is explained" {
  with_server(() => {
    expect matched("* spelling alqo") == [`ancash "allqu"`, `ayacucho "allqu"`, `cusco "alqo"`]
    expect matched("* spelling allqu") == matched("* spelling alqo")
    expect matched("cusco . thanta") == [`cusco "thanta"`, `cusco "t'anta"`, `cusco "tanta"`]
    expect matched("* spelling killa") == [`ayacucho "killa"`]
    expect send("reader", "DEFINE cusco Ccusccu") == """
      150 1 definitions retrieved
      151 "Qosqo" cusco "Cusco Quechua, in five-vowel spelling"
      Qosqo
      Cusco

      Source: Cusco sample list
      Region: Cusco
      Match: ccusccu
        ccusccu ~ qosqo: the headword
          cc ~ q: plain, aspirated or ejective q, or its Spanish-based spelling
          u ~ o: three- and five-vowel conventions
      .
      250 ok
      """
  })
}

test "by `spelling`, an entry's root doesn't bring its headword closer" {
  with_server(() => {
    sign_in("ana")
    _ = add("ancash", entry_of("rika", "ver", class: "verb", fields: ["root: rikaa"]))
    _ = add("ancash", entry_of("rikaa", "vista"))
    expect matched("ancash spelling rikaa") == [`ancash "rikaa"`, `ancash "rika"`]
    expect matched("ancash spelling rika") == [`ancash "rika"`, `ancash "rikaa"`]

    // Nor does it break a tie.
    _ = add("ancash", entry_of("rekaa", "vista"))
    expect matched("ancash spelling rikaa") == [`ancash "rikaa"`, `ancash "rekaa"`, `ancash "rika"`]
  })
}

test "a root is found beneath its suffixes in every region, and each piece is explained" {
  with_server(() => {
    expect matched("* root mikuchkanki") == [`ancash "mikuy"`, `ayacucho "mikuy"`, `cusco "mikhuy"`]
    expect matched("* . mikhushanki") == matched("* root mikuchkanki")
    expect matched("* spelling mikuchkanki") == []
    expect matched("ayacucho root wasichay") == [`ayacucho "wasichay"`, `ayacucho "wasi"`]
    expect matched("cusco exact mikhu") == [] and matched("cusco root mikhu") == [`cusco "mikhuy"`]
    expect send("reader", "DEFINE cusco huasiykicunapi").ends_with("""
      Match: huasi-yki-cuna-pi
        huasi ~ wasi: the headword
          hu ~ w: Spanish-based spelling of w
        -yki: your
        -cuna ~ -kuna: plural
          c ~ k: plain, aspirated or ejective k, or its Spanish-based spelling
        -pi: in, at
      .
      250 ok
      """)
    expect send("reader", "DEFINE cusco mikuni").contains("\n  miku ~ mikhu: the root\n")
  })
}

test "a suffix that's in several slots is explained once, and leaves room for other readings" {
  rows = """
    suffix | 48 | -lla | noun | noun     | | only
    suffix | 65 | -lla | noun | noun     | | only
    suffix | 78 | -lla | noun | noun     | | only
    suffix | 90 | -s   | noun | particle | | they say
    """
  sample_with_rows(suffix_rows: rows).serve(() => {
    expect explained("cusco wasilla") == "Match: wasi-lla\n  wasi: the headword\n  -lla: only"

    var expected = List<Text>()
    for (end, last) in [("pis", "-pis: also"), ("pi-s", "-pi: in, at\n  -s: they say")] {
      for (cha, y) in [("to make", "infinitive"), ("little", "my")] {
        expected.push("Match: wasi-cha-y-lla-{end}\n  wasi: the headword")
        expected.push("  -cha: {cha}\n  -y: {y}\n  -lla: only\n  {last}")
      }
    }

    expect explained("cusco wasichayllapis") == expected.join("\n")
  })
}

// ## Invisible characters

test "a soft hyphen doesn't hide a word from a lookup or a preview, and reaches the reader" {
  with_server(() => {
    expect send("reader", "DEFINE * wa\u{ad}sikuna") == send("reader", "DEFINE * wasikuna")

    sign_in("ana")
    preview = enter("ana", entry_of("wa\u{ad}si", "ca\u{ad}sa"))
    expect preview.starts_with("180 3 entries ")
    for heading in [`ayacucho "wasi" `, `ayacucho "wasichay" `, `cusco "wasi" `] {
      expect preview.contains("\n{heading}")
    }

    expect save("ana") == 1
    found = send("ana", "DEFINE cusco wasi")
    expect headwords_in(found) == [`"wasi" cusco`, "\"wa\u{ad}si\" cusco"]
    expect found.contains("\nwa\u{ad}si\nca\u{ad}sa\n")
  })
}

test "a word or a source that has only invisible characters and spaces is empty" {
  nothing = each("\u{200b}", "\u{ad}", "\u{200e} \u{feff}")
  with_server(() => {
    expect send("reader", "DEFINE * \"{nothing}\"") == "501 syntax error, illegal parameters"
    sign_in("ana")
    expect enter("ana", entry_of(nothing)) == "580 line 1: `word:` is missing"
    expect enter("ana", entry_of("inti", source: nothing)) == "580 line 1: `source:` is missing"
  })
}
