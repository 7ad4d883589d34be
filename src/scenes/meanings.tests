// Lookups by meaning: MATCH and XFIND, by `meaning` and `synonym`.
import server/scenarios { power_loss, start }
import ../main { with_server }
import ./client { add, codes_in, enter, entry_of, headwords_in, matched, save, send, sign_in }

with scenarios

test "a word is found by a whole meaning, and then by words that are side by side in one" {
  with_server(() => {
    expect matched("* meaning casa")
      == [`ancash "wayi"`, `ayacucho "wasi"`, `ayacucho "wasichay"`, `cusco "wasi"`]
    expect matched(`* MEANING "Build a  HOUSE!"`) == [`ayacucho "wasichay"`]
    for asked in ["cas", "kasa", `"boca lengua"`, "sentence", `"?"`] {
      expect matched("* meaning {asked}") == []
    }

    expect matched("* meaning {"a".repeat(200)}") == []
    expect send("reader", "MATCH * meaning {"a".repeat(201)}").starts_with("501 ")
    expect send("reader", `MATCH lima meaning "?"`).starts_with("550 ")
    expect send("reader", "DEFINE * casa") == "552 no match"
  })
}

test "a meaning is found without its acute accents, though less closely, and ñ is never n" {
  with_server(() => {
    sign_in("ana")
    _ = add("ancash", entry_of("tayta", "papá; father"))
    _ = add("cusco", entry_of("papa", "papa; potato"))
    _ = add("ayacucho", entry_of("wata", "año; year"))
    expect matched("* meaning papa") == [`ancash "tayta"`, `cusco "papa"`]
    expect matched("! meaning papa") == [`cusco "papa"`]
    expect matched("* synonym tayta") == [`ancash "tayta"`]
    expect matched("* meaning ano") == []
    expect matched("* meaning reunion") == [`cusco "tanta"`]
  })
}

test "an entry that has a run of words twice is found once, and not at all once it's removed" {
  with_server(() => {
    sign_in("ana")
    _ = add("cusco", entry_of("wayta", "flor, una flor, una flór, flor y flor"))
    expect matched("* meaning flor") == [`cusco "wayta"`]
    expect send("ana", "XREMOVE 1") == "282 removed entry 1"
    expect matched("* meaning flor") == []
  })
}

// ## Synonyms

test "a synonym starts from the closest entries, in any dictionary" {
  with_server(() => {
    expect matched("cusco synonym yakuta") == [`cusco "unu"`]
    expect matched("* synonym unu") == [`ancash "yaku"`, `ayacucho "yaku"`, `cusco "unu"`]
    expect matched("ayacucho synonym t'anta") == [`ayacucho "tanta"`]
    expect matched("ayacucho synonym thanta") == []
    expect matched("* synonym casa") == []
  })
}

test "the more meanings a synonym shares, the closer it is, until it's removed" {
  with_server(() => {
    sign_in("ana")
    expect enter("ana", entry_of("qallu", "lengua; tongue"), "ancash").starts_with("280 ")
    expect save("ana") == 1
    expect matched("ancash synonym simi") == [`ancash "shimi"`, `ancash "qallu"`]
    expect matched("cusco synonym qallu") == [`cusco "simi"`]

    expect send("ana", "XREMOVE 1") == "282 removed entry 1"
    expect matched("ancash synonym simi") == [`ancash "shimi"`]
    expect matched("cusco synonym qallu") == []
  })
}

test "synonyms aren't chained, and `!` chooses the dictionary whose entry shares the most" {
  with_server(() => {
    sign_in("ana")
    _ = add("cusco", entry_of("mayu", "río, agua, water"))
    _ = add("ancash", entry_of("raqra", "río, quebrada"))
    expect matched("! synonym mayu") == [`cusco "mayu"`, `cusco "unu"`]
    expect matched("! synonym unu") == [`ancash "yaku"`]
    expect matched("* synonym raqra") == [`ancash "raqra"`, `cusco "mayu"`]
  })
}

// Each of these letters takes more bytes in one of Unicode's normal forms than as it's written.
test "a meaning as long as a line can be saved, and is only shared whole" {
  long = each("한", "\u{fb2c}", "\u{2f803}").repeat(999)
  with_server(() => {
    sign_in("ana")
    _ = add("ancash", entry_of("huk", "{long}a"))
    _ = add("cusco", entry_of("iskay", "{long}a"))
    _ = add("cusco", entry_of("kimsa", "{long}b"))
    expect matched("* synonym huk") == [`ancash "huk"`, `cusco "iskay"`]
  })
}

test "ties go by the headword as it's written, except that a lookup by meaning ignores its case" {
  with_server(() => {
    sign_in("ana")
    for word in ["cuca", "Kuka"] { _ = add("cusco", entry_of(word, "coca")) }
    for request in ["spelling khukha", "root khukhata"] {
      expect matched("cusco {request}") == [`cusco "Kuka"`, `cusco "cuca"`]
    }

    for request in ["meaning coca", "synonym kuka"] {
      expect matched("cusco {request}") == [`cusco "cuca"`, `cusco "Kuka"`]
    }
  })
}

// ## XFIND

test "anyone may ask for the entries themselves, and is told what each shares, and with what" {
  with_server(() => {
    expect send("reader", "XFIND ancash synonym huasiykicunapi") == """
      150 1 definitions retrieved
      151 "wayi" ancash "Ancash Quechua, with long vowels doubled"
      wayi
      casa; house

      Source: Ancash sample list
      Region: Ancash
      Meaning: casa
      Meaning: house
      Shared with: ayacucho "wasi"
      Shared with: cusco "wasi"
      .
      250 ok
      """
  })
}

test "XFIND keeps a line with only a period, and only takes the strategies for meanings" {
  with_server(() => {
    expect send("reader", "xfind * Meaning period") == """
      150 1 definitions retrieved
      151 "chiku" ayacucho "Ayacucho Quechua, in three-vowel spelling"
      chiku
      punto; the period, which is written
      ..
      and ends a sentence

      Source: Example of a line with only a period
      Region: Ayacucho
      Meaning: the period
      .
      250 ok
      """
    for (rest, code) in [
      ("* root wasi", "551"),
      ("* . wasi", "551"),
      ("lima meaning casa", "550"),
      ("* meaning", "501"),
      ("* synonym {"a".repeat(201)}", "501"),
      ("* meaning kasa", "552"),
    ] {
      expect codes_in(send("reader", "XFIND {rest}")) == [code]
    }

    help = send("reader", "HELP")
    expect ["\nXFIND ", " meaning ", " synonym "].all(name => help.contains(name))
  })
}

test "an editor's `meanings:` are found once they're saved, and after a restart" {
  with_server(() => {
    sign_in("ana")
    expect enter("ana", entry_of("chuklla", "choza", fields: ["meanings: ;"]))
      .starts_with("580 line 4: ")
    field = "meanings: choza;  Hut ; hut"
    _ = enter("ana", entry_of("chuklla", "Casa pequeña de paja.", fields: [field]))
    expect send("ana", "XFIND cusco meaning hut") == "552 no match"
    expect save("ana") == 1
    found = send("ana", "XFIND cusco meaning hut")
    expect headwords_in(found) == [`"chuklla" cusco`]
    expect found.ends_with("\nRegion: Cusco\nAdded entry: 1\nMeaning: Hut\n.\n250 ok")

    power_loss()
    start([])
    expect send("reader", "XFIND cusco meaning hut") == found
    expect matched("cusco meaning paja") == []
  })
}
