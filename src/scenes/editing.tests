// Editor mode: signing in, previewing an entry, saving it and removing it.
import tasks
import server/scenarios { close, power_loss, set_disk_fault, start, write_bytes }
import ../main { with_server }
import ./client { add, defined, enter, entry_of, headwords_in, matched, save, send, sign_in }

with scenarios

test "editor mode takes a token, and is for that connection alone" {
  with_server(() => {
    sign_in("ana")
    expect send("reader", "XENTRY cusco").starts_with("530 ")
    refusal = write_bytes("reader", "XEDIT guess\r\nSTATUS\r\n", 1s)
    expect refusal.bytes() == "531 access denied\r\n" and refusal.is_closed()
  })
}

test "a preview says which entries a new one could be confused with, and why" {
  with_server(() => {
    sign_in("ana")
    expect enter("ana", entry_of("inti")) == "280 no entry could be confused with it"
    expect enter("ana", entry_of("cha")).starts_with("280 ")
    expect enter("ana", entry_of("kella")) == """
      180 1 entries could be confused with it
      ayacucho "killa" "luna, mes; moon, month"
        Looking up kella would also find this entry.
        Match: kella
          kella ~ killa: the headword
            e ~ i: three- and five-vowel conventions
      .
      250 ok
      """
    expect enter("ana", entry_of("t'an")).contains("""
      cusco "t'anta" "pan; bread"
        Looking up t'anta would also find the new entry.
        Match: t'an-ta
          t'an: the headword
          -ta: object
      """)
    expect matched("* exact kella") == []
  })
}

test "a preview shows the first 60 characters of a definition's first line, in quotes" {
  with_server(() => {
    sign_in("ana")
    _ = add("cusco", entry_of("inti", `el "sol" ` + "a".repeat(70) + "\nsun"))
    preview = enter("ana", entry_of("ente"))
    expect preview.starts_with("180 1 entries ")
    expect preview.lines()[1] == `cusco "inti" "el \"sol\" ` + "a".repeat(51) + `"`
  })
}

test "signing in again discards the entry that hasn't been saved" {
  with_server(() => {
    sign_in("ana")
    expect enter("ana", entry_of("inti")).starts_with("280 ")
    sign_in("ana")
    expect send("ana", "XSAVE").starts_with("581 ")
    expect send("ana", "DEFINE cusco inti") == "552 no match"
  })
}

test "only an editor's latest whole entry can be saved" {
  with_server(() => {
    sign_in("ana")
    expect send("ana", "XSAVE").starts_with("581 ") and send("ana", "XPREVIEW").starts_with("581 ")
    expect enter("ana", entry_of("inti")).starts_with("280 ")
    expect send("reader", "XSAVE").starts_with("530 ")
    expect enter("ana", entry_of("inti", "")).starts_with("580 ")
    expect send("ana", "XSAVE").starts_with("581 ")

    _ = enter("ana", entry_of("inti").trim_suffix("\n."))
    close("ana")
    expect matched("* exact inti") == []
  })
}

// The server holds replies back while it has more commands to read.
test "an editor who doesn't wait for the preview is still sent it before the entry is saved" {
  with_server(() => {
    sign_in("ana")
    set_disk_fault(:slow(20s))
    early = enter("ana", "{entry_of("kella")}\nXSAVE")
    expect early.contains("\nayacucho \"killa\" ") and early.ends_with("\n.\n250 ok")
  })
}

test "an editor can remove an added entry, and its number isn't used again" {
  with_server(() => {
    sign_in("ana")
    expect add("cusco", entry_of("inti")) == 1
    expect send("reader", "XREMOVE 1").starts_with("530 ")
    expect send("ana", "XREMOVE one").starts_with("501 ")
    expect send("ana", "XREMOVE 2").starts_with("583 ")
    expect send("ana", "XREMOVE 1") == "282 removed entry 1"

    close("reader")
    power_loss()
    start([])
    expect matched("* root intita") == []
    sign_in("beto")
    expect enter("beto", entry_of("inti")).starts_with("280 ")
    expect save("beto") == 2
  })
}

// ## When the disk or the server fails

test "an entry that can't be saved isn't shown, and its draft is kept" {
  with_server(() => {
    sign_in("ana")
    _ = enter("ana", entry_of("inti"))
    set_disk_fault(:full)
    expect send("ana", "XSAVE").starts_with("480 ")
    expect matched("* exact inti") == []

    set_disk_fault(:ok)
    expect save("ana") == 1
  })
}

// This runs many times, with a crash, a power loss or a disk fault at each step of the save.
test "whatever fails, the reply to XSAVE tells the truth" {
  with_server(() => {
    sign_in("ana")
    _ = enter("ana", entry_of("inti"))
    answer = simulate(() => send("ana", "XSAVE"))

    power_loss()
    start([])
    found = defined("* inti")
    expect found == [`"inti" cusco`] or (found == [] and not answer.starts_with("281 "))
    if answer.starts_with("480 ") { expect found == [] }
  })
}

test "whatever fails, trying XSAVE again doesn't save an entry twice, or lose an earlier one" {
  with_server(() => {
    sign_in("ana")
    expect add("cusco", entry_of("nina")) == 1
    _ = enter("ana", entry_of("inti"))
    answers = simulate(() => send("ana", "XSAVE\nXSAVE"))

    power_loss()
    start([])
    expect defined("* nina") == [`"nina" cusco`]
    found = defined("* inti")
    expect found == [`"inti" cusco`] or (found == [] and not answers.contains("281 "))
  })
}

test "whatever fails, the reply to XREMOVE tells the truth" {
  with_server(() => {
    sign_in("ana")
    expect add("cusco", entry_of("inti")) == 1
    answer = simulate(() => send("ana", "XREMOVE 1"))

    power_loss()
    start([])
    found = defined("* inti")
    expect found == [] or (found == [`"inti" cusco`] and not answer.starts_with("282 "))
    if answer.starts_with("480 ") { expect found != [] }
  })
}

// ## Several editors

test "of editors who save similar words at once, the later has to see the earlier first" {
  with_server(() => {
    simulate(only: [], () => {
      words = ["inti", "ente", "nina"]
      for word in words {
        sign_in(word)
        expect enter(word, entry_of(word)).starts_with("280 ")
      }

      codes = tasks.map(words, word => "{send(word, "XSAVE").first_bytes(3)}")
      expect codes[..2].sorted() == ["281", "582"] and codes[2] == "281"

      (earlier, later) = if codes[0] == "281" { ("inti", "ente") } else { ("ente", "inti") }
      expect send(later, "XSAVE").starts_with("582 ")
      expect send(later, "XPREVIEW").contains("\ncusco \"{earlier}\" ")
      expect save(later) == 3
    })
  })
}

// inti and ente are spellings of one word, and intita is that word with a suffix.
type NewWord = inti | ente | intita | nina
type Who = ana | beto | carmen
type Move = enter(NewWord) | enter_badly | preview | save | remove_oldest | hang_up | crash
type Moves = List<(Who, Move)> where it.size <= 20

fn are_confusable(one: NewWord, other: NewWord) -> Bool { (one == :nina) == (other == :nina) }

// An entry's text is the number of the move that entered it, which tells it from any other.
data ModelEntry { word: NewWord, text: Text }
data ModelDraft { entry: ModelEntry, shown: List<ModelEntry> }

// Expects a preview to list just the saved entries that are confusable, and returns the draft.
fn previewed(preview: Str, entry: ModelEntry, saved: [(Int, ModelEntry)]) -> ModelDraft {
  shown = saved.map(row => row.1).filter(other => are_confusable(entry.word, other.word))
  expect preview.starts_with(if shown.is_empty() { "280 " } else { "180 {shown.size} entries " })
  expect shown.all(other => preview.lines().has("cusco \"{other.word.name}\" \"{other.text}\""))
  ModelDraft { entry, shown }
}

test "an entry is saved just when its editor has been shown all that it could be confused with" (
  first_words: [NewWord; 3],
  moves: Moves,
) {
  with_server(() => {
    var saved = List<(Int, ModelEntry)>(), drafts = Map<Who, ModelDraft>(), last_number = 0
    for who in Who.all { sign_in(who.name) }

    // Everyone starts with a draft and ends by saving, so that previews are often stale.
    opening = Who.all.map(who => (who, Move.enter(first_words[Int(who)])))
    for at, (who, move) in opening + moves + Who.all.map(who => (who, Move.save)) {
      match move {
        :enter(word) => {
          entry = ModelEntry { word, text: "{at}" }
          drafts[who] = previewed(enter(who.name, entry_of(word.name, entry.text)), entry, saved)
        }
        :enter_badly => {
          expect enter(who.name, entry_of("inti", "")).starts_with("580 ")
          _ = drafts.swap_remove(who)
        }
        :preview | :save if not drafts.has(who) => expect send(
          who.name,
          if move is :save { "XSAVE" } else { "XPREVIEW" },
        ).starts_with("581 ")
        :preview => drafts[who] = previewed(send(who.name, "XPREVIEW"), drafts[who].entry, saved)
        :save => {
          draft = copy drafts[who]
          answer = send(who.name, "XSAVE")
          if saved.any(
            ((_, other)) => are_confusable(draft.entry.word, other.word)
              and not draft.shown.has(other)
          ) {
            expect answer.starts_with("582 ")
            continue
          }

          last_number += 1
          expect answer == "281 saved as entry {last_number}"
          saved.push((last_number, draft.entry))
          _ = drafts.swap_remove(who)
        }
        :remove_oldest => if not saved.is_empty() {
          expect send(who.name, "XREMOVE {saved.remove(0).0}").starts_with("282 ")
        }
        :hang_up => {
          close(who.name)
          sign_in(who.name)
          _ = drafts.swap_remove(who)
        }
        :crash => {
          for each in Who.all { close(each.name) }
          power_loss()
          start([])
          for each in Who.all { sign_in(each.name) }
          drafts.clear()
        }
      }
    }

    found = send("reader", "DEFINE cusco intita\nDEFINE cusco nina")
    expect headwords_in(found).size == saved.size
    expect saved.all(((_, entry)) => found.contains("\n{entry.word.name}\n{entry.text}\n\n"))
  })
}
