// The marks that a lookup may drop.
import server/scenarios { close, power_loss, start }
import ../main { sample_with_rows, with_server }
import ./client {
  add, defined, enter, entry_of, explained, headwords_in, matched, save, send, sign_in,
}

with scenarios

// ## Around the word

test "a word with punctuation around it is defined just as the word alone is" {
  with_server(() => {
    expect send("reader", "DEFINE cusco wasipi,") == """
      150 1 definitions retrieved
      151 "wasi" cusco "Cusco Quechua, in five-vowel spelling"
      wasi
      casa; house

      Source: Cusco sample list
      Region: Cusco
      Match: wasi-pi
        wasi: the headword
        -pi: in, at
      .
      250 ok
      """
    expect send("reader", "DEFINE * ¿Huasiykicunapichu?")
      == send("reader", "DEFINE * huasiykicunapichu")
    expect defined("* ¿Huasiykicunapichu?") == [`"wasi" ayacucho`, `"wasi" cusco`]
    expect send("reader", "DEFINE ! t'anta.") == send("reader", "DEFINE ! t'anta")
    expect defined("! t'anta.") == [`"t'anta" cusco`, `"tanta" cusco`, `"thanta" cusco`]
    expect matched(`* . "( yakuta… )"`) == [`ancash "yaku"`, `ayacucho "yaku"`]
    expect matched("! root \"\u{200b}¡\u{a0}\u{ad}yakuta\u{200b}!\u{feff}\"") == [`ancash "yaku"`]
  })
}

test "a spelling is found through punctuation, which isn't a swap" {
  with_server(() => {
    expect matched("* spelling «alqo»,") == [`ancash "allqu"`, `ayacucho "allqu"`, `cusco "alqo"`]
    expect matched("! spelling «alqo»,") == [`cusco "alqo"`]
    expect matched("* spelling alqota,") == []
  })
}

test "a word with punctuation around it has the synonyms of the word alone" {
  with_server(() => {
    expect matched("cusco synonym —Yakuta!") == [`cusco "unu"`]
    found = send("reader", `XFIND ancash synonym \"wasi\";`)
    expect found == send("reader", "XFIND ancash synonym wasi")
    expect headwords_in(found) == [`"wayi" ancash`]
  })
}

test "other characters, and a mark in the middle, are part of a word" {
  with_server(() => {
    for word in ["wasi,pi", `"wasi, unu"`, "wasi-", "‘wasi’", "wasi*", "¿?"] {
      expect send("reader", "DEFINE * {word}") == "552 no match"
    }

    expect matched("* exact wasi,") == [] and matched("* prefix ¿wa") == []
  })
}

test "an added entry is found through punctuation, until it's removed" {
  with_server(() => {
    sign_in("ana")
    _ = add("cusco", entry_of("chuklla", "choza; hut"))
    found = send("reader", "DEFINE cusco [chukllapi]:")
    expect headwords_in(found) == [`"chuklla" cusco`] and found.contains("\nMatch: chuklla-pi\n")
    expect send("ana", "XREMOVE 1").starts_with("282 ")
    expect send("reader", "DEFINE cusco [chukllapi]:") == "552 no match"
  })
}

test "punctuation counts toward a word's size" {
  with_server(() => {
    expect defined("cusco wasi{".".repeat(196)}") == [`"wasi" cusco`]
    expect send("reader", "DEFINE cusco wasi{".".repeat(197)}").starts_with("501 ")
  })
}

// ## In the tables

test "a suffix that's written as a mark is explained at the end of a word" {
  rows = "suffix | 50 | -: | noun | noun | | my\nsuffix | 30 | -: | verb | clause | | I"
  sample_with_rows(suffix_rows: rows).serve(() => {
    for word in ["wayi:", "¿wayi:?"] {
      expect explained("ancash {word}") == """
        Match: wayi
          wayi: the headword
        Match: wayi-:
          wayi: the headword
          -:: my
        """
    }

    expect explained("ancash miku:")
      == "Match: miku\n  miku: the root\nMatch: miku-:\n  miku: the root\n  -:: I"
    expect explained("ancash wayi,") == "Match: wayi\n  wayi: the headword"
  })
}

test "a mark that's part of a spelling gives one breakdown, kept or dropped" {
  sample_with_rows(swap_rows: "swap | a a: | long vowel").serve(() => {
    sign_in("ana")
    _ = add("ancash", entry_of("wata:", "año"))
    _ = add("cusco", entry_of("wata", "año"))
    expect defined("! wata") == [`"wata" cusco`] and matched("! spelling wata") == [`cusco "wata"`]
    expect explained("ancash wata")
      == "Match: wata\n  wata ~ wata:: the headword\n    a ~ a:: long vowel"
    expect explained("ancash wata:") == "Match: wata:\n  wata:: the headword"
    expect explained("cusco wasita:") == "Match: wasi-ta\n  wasi: the headword\n  -ta: object"
  })
}

test "a headword that's closer with a mark doesn't hide the synonyms of the word alone" {
  sample_with_rows(swap_rows: "swap | a a: | long vowel").serve(() => {
    sign_in("ana")
    _ = add("cusco", entry_of("yakuta:", "socorro"))
    _ = add("cusco", entry_of("yanapay", "socorro"))
    expect matched("cusco synonym yanapay") == [`cusco "yakuta:"`, `cusco "yanapay"`]
    expect matched("cusco synonym yakuta:") == [`cusco "unu"`, `cusco "yakuta:"`, `cusco "yanapay"`]
    expect matched("cusco synonym yakuta") == [`cusco "unu"`]
  })
}

// ## Around a headword or a root

test "a headword's own punctuation doesn't hide it, except by `exact` and `prefix`" {
  with_server(() => {
    sign_in("ana")
    _ = add("ancash", entry_of("¡achachaw!", "¡qué calor!"))
    _ = add("cusco", entry_of("achachaw", "¡qué calor!"))
    for word in ["achachaw", "achachaw!", "¡achachaw!"] {
      expect matched("* spelling {word}") == [`ancash "¡achachaw!"`, `cusco "achachaw"`]
    }

    expect defined("ancash achachaw!") == [`"¡achachaw!" ancash`]
    expect explained("ancash achachaw!") == "Match: achachaw\n  achachaw: the headword"
    expect matched("ancash exact achachaw") == [] and matched("ancash prefix achach") == []

    preview = enter("ana", entry_of("¿achachaw?"))
    expect preview.starts_with("180 2 entries ")
    expect preview.contains("\nancash \"¡achachaw!\" ")
      and preview.contains("\ncusco \"achachaw\" ")
  })
}

test "a headword keeps its marks if its root is found, except by `spelling`, which has no roots" {
  with_server(() => {
    sign_in("ana")
    _ = add("cusco", entry_of("¡tusuy!", class: "verb", fields: ["root: tusu"]))
    by_root = "Match: tusu-y\n  tusu: the root\n  -y: infinitive"
    expect explained("cusco tusuy") == by_root
    expect explained("cusco ¡tusuy!") == "Match: ¡tusuy!\n  ¡tusuy!: the headword\n{by_root}"
    expect matched("cusco spelling tusuy") == [`cusco "¡tusuy!"`]
    expect matched("cusco exact tusuy") == []
  })
}

test "a root takes suffixes without its punctuation, after a restart too, until it's removed" {
  with_server(() => {
    sign_in("ana")
    _ = add("cusco", entry_of("¿ima?", "qué"))
    for _ in 0..2 {
      for word in ["ima", "¿imata?", "imam"] { expect defined("cusco {word}") == [`"¿ima?" cusco`] }
      expect explained("cusco ¿imata?") == "Match: ima-ta\n  ima: the headword\n  -ta: object"
      expect send("reader", "DEFINE cusco imami") == "552 no match"

      close("reader")
      power_loss()
      start([])
    }

    sign_in("beto")
    expect send("beto", "XREMOVE 1") == "282 removed entry 1"
    expect send("reader", "DEFINE cusco ima") == "552 no match"
  })
}

test "a headword that has punctuation is still found, and doesn't hide the word alone" {
  with_server(() => {
    sign_in("ana")
    for word in ["¡wasi!", "wasipi!", "?"] { _ = add("cusco", entry_of(word, "an exclamation")) }
    for word in ["¡wasi!", "«¡huasi!»,", "wasi", "wasi!"] {
      expect defined("cusco {word}") == [`"wasi" cusco`, `"¡wasi!" cusco`]
      expect matched("cusco spelling {word}") == [`cusco "wasi"`, `cusco "¡wasi!"`]
    }

    expect send("reader", "DEFINE cusco «¡wasi!»").contains("\nMatch: ¡wasi!\n")
    expect defined("cusco (wasipi!)") == [`"wasipi!" cusco`, `"wasi" cusco`, `"¡wasi!" cusco`]
    expect defined("cusco ?") == [`"?" cusco`] and defined("cusco ¿?") == []

    // A headword that has only marks stays whole.
    _ = add("ancash", entry_of("¿?", "a question"))
    expect defined("ancash ¿?") == [`"¿?" ancash`] and defined("ancash ?") == []
  })
}

test "a headword that has punctuation has its own synonyms, with that punctuation or without" {
  with_server(() => {
    sign_in("ana")
    _ = add("cusco", entry_of("¡yakuta!", "socorro"))
    _ = add("cusco", entry_of("yanapay", "socorro"))
    for word in ["yanapay", "¡yakuta!", "yakuta"] {
      expect matched("cusco synonym {word}") == [`cusco "yanapay"`, `cusco "¡yakuta!"`]
    }
  })
}

test "an editor is warned of a headword that differs by its punctuation, whichever of them has it" {
  with_server(() => {
    sign_in("ana")
    sign_in("beto")
    expect enter("ana", entry_of("¡unu!"))
      .contains("\n  Looking up ¡unu! would also find this entry.\n")

    expect enter("beto", entry_of("inti")).starts_with("280 ")
    expect enter("ana", entry_of("« ¡intita!»", "to the sun")).starts_with("280 ")
    expect save("ana") == 1
    expect send("beto", "XSAVE").starts_with("582 ")
    expect send("beto", "XPREVIEW").contains("""
      cusco "« ¡intita!»" "to the sun"
        Looking up « ¡intita!» would also find the new entry.
        Match: inti-ta
      """)

    // Neither root leads to the other entry.
    _ = add("cusco", entry_of("nina!", "fire!", fields: ["root: rawra"]))
    expect enter("ana", entry_of("nena", "ember", fields: ["root: sansa"]))
      .starts_with("180 1 entries ")
    expect save("ana") == 3
  })
}
