# Quechua dictionary server

A DICT server (RFC 2229) that finds Quechua entries across regional spellings and beneath chains of suffixes, and explains each match. It also finds a word by its meaning, and another region's word for it. Editors supply the tables and word lists as text files, and can add entries over the same connection.

    stet build
    EDITORS=ana:replace-with-a-random-token tmp/main --listen 127.0.0.1:2628 --lexicon sample --data data

`--lexicon` is the editors' folder, and `--data` is where added entries are saved. Without `EDITORS` (`name:token,name:token`), nobody can edit. DICT isn't encrypted, so editors should connect through a tunnel. The words and tables in sample/ only show the formats, and no linguist has reviewed them.

## Looking up a word
Any DICT client works:

    $ curl -s dict://127.0.0.1:2628/d:huasiykicunapi:cusco
    ...
    151 "wasi" cusco "Cusco Quechua, in five-vowel spelling"
    wasi
    casa; house

    Source: Cusco sample list
    Region: Cusco
    Match: huasi-yki-cuna-pi
      huasi ~ wasi: the headword
        hu ~ w: Spanish-based spelling of w
      -yki: your
      -cuna ~ -kuna: plural
        c ~ k: plain, aspirated or ejective k, or its Spanish-based spelling
      -pi: in, at
    .

`DEFINE` looks across spellings and beneath suffixes, and gives each entry's five best breakdowns. Those that would be explained in the same words count as one. `MATCH` lists just the headwords, by the strategy `exact`, `prefix`, `spelling` or `root`, or by `meaning` or `synonym` (below). The default, `.`, is `root`, which finds what `DEFINE` does. `HELP` lists the other commands.

In place of a dictionary's name, `*` asks all of them. `!`, which is curl's default, gives all the matches of the one dictionary that has the closest match: the fewest swaps, and then the fewest suffixes, with a tie going to the first name. By `spelling`, only the swaps between the word and the headword count. This differs from RFC 2229, where `!` stops at the first dictionary with any match, so that a region would win by its name. `exact` and `prefix` still do that.

### Pasted punctuation
A word such as `wasipi,` or `¿wasipichu?` finds what the word alone does, with the same breakdowns, in the same order, unless the editors use its marks (below). Any number of these marks may come before it or after it, with or without spaces, and they needn't pair up:

    . , ; : ! ? ¡ ¿ … ( ) [ ] « » " “ ” — –

That goes for `DEFINE`, and for the strategies `spelling`, `root`, `.` and `synonym`, but not for `exact` or `prefix`. Dropping marks isn't a swap, and isn't explained. Apostrophes, hyphens, all other characters and a mark in the middle are part of the word. The marks count toward its 200 bytes. DICT's own quoting comes first, so send `"` as `\"`, and put quotes around a word that has spaces.

If your word doesn't find an entry as it's written, these marks may be dropped from around its headword or root too. So `achachaw` finds `¡achachaw!`, and `imata` finds `¿ima?`, and an editor's preview warns of such pairs. They're all dropped, unless keeping one makes the match closer. A headword that has only marks stays whole, and every headword is shown as it's written.

If a headword or a table uses one of these marks, it still counts there. With a swap of `a` for `a:`, `wata` finds `wata:` as it's written, and so is one swap away from it. Where keeping a mark and dropping it lead to different suffixes, both breakdowns are given, so with a suffix `-:`, `wayi:` is explained as `wayi` and as `wayi-:`. Where they lead to the same suffixes, just the closer is given.

## Looking up a meaning
    MATCH * meaning casa
    MATCH * meaning "build a house"
    MATCH cusco synonym yakuta
    XFIND ancash synonym huasiykicunapi

An entry's meanings are the first line of its definition that has a letter or digit, cut at commas and semicolons. If the entry has a `meanings:` field, that's used in place of the line. A meaning is compared as a row of words, so case and punctuation don't count, and the Quechua tables never apply. Meanings have no language, so Spanish `pan` is English `pan`.

- **`meaning`** first gives the entries that have what you asked as a whole meaning. Next come those that have it but for acute accents and diaereses, though ñ is never n. Last come those that have its words side by side and in order within one meaning, with those marks ignored too.
- **`synonym`** takes a Quechua word, and starts from the closest entries that `DEFINE *` finds for it, whichever dictionary you name, and always from the closest for the word without its punctuation. It gives the entries that share a whole meaning with one of those, accents included, and first the ones that share the most. A starting entry shares its own meanings, and synonyms aren't chained.

Entries that are equally close go by headword, and then in the list's order, with added entries last. `!` chooses the dictionary with the closest result, and a tie goes to the first name.

`MATCH` lists up to 2,000 headwords from each dictionary. `XFIND`, which anyone may use, takes just these two strategies, and gives up to 100 whole entries from each, framed as `DEFINE` does. The 250 line says if there were more. In place of breakdowns, an entry ends with each of its meanings that matched, and for `synonym` with each starting entry that has one of those:

    Meaning: casa
    Meaning: house
    Shared with: ayacucho "wasi"
    Shared with: cusco "wasi"

## Editor mode
Send these lines, for instance by `curl -s telnet://127.0.0.1:2628`:

    XEDIT replace-with-a-random-token
    XENTRY cusco
    word: k'illa
    class: noun
    source: Ana's notebook

    cicatriz; scar
    .
    XSAVE
    QUIT

| Command | Replies |
|-|-|
| `XEDIT token` | 230, or 531 and the connection closes |
| `XENTRY database` | 380, and after the entry, its preview: 280 if it can't be confused with anything, or 180 with the entries and the reasons, and then 250. 580 names a line with a mistake |
| `XPREVIEW` | The preview again, as it is now. 581 if there's no entry |
| `XSAVE` | 281 with the entry's number. 582 if a similar entry was added after the preview, so see `XPREVIEW` first |
| `XREMOVE number` | 282, or 583 if no added entry has that number |

An `XSAVE` that's sent ahead of its preview, as above, saves the entry even if the preview has warnings. The preview is still sent first. To act on its warnings, wait for it.

Double a period that begins a line of an entry, since a line with only a period ends it. Outside editor mode these commands get 530. If the disk fails, 480 means that nothing changed, and 481 that it may have.

In editor mode, every `XENTRY` line gets 380 and has its entry read, and only then is a bad name refused: with 550, or 501 if it isn't UTF-8. But a line that's over 6,144 bytes, a misspelled command and an `XENTRY` outside editor mode are refused at once, and the lines behind them are run as commands. Wait for 380 to be safe from that.

## The editors' files
They're in UTF-8, and are read at startup. A mistake stops the server, with its file and line. Lines end with LF or CR LF, and are counted by LF. A `#` comment is a mistake if it holds U+2028, U+2029, a CR alone or any other control character but tab. Each file is best learned from its sample.

- **[spellings.txt](sample/spellings.txt)** has rows of spellings that may stand for each other, and the letters, such as ch, that a swap mustn't split. Rows work in both directions and aren't chained, so `c k` and `c q` don't relate k to q.
- **[suffixes.txt](sample/suffixes.txt)** gives each suffix a slot, its forms, the classes it attaches to, the class it makes, and optionally how the piece before must end, as the editors spell it. An ending is compared by characters, and not by letters, so a suffix that needs `h` is also offered after `ch`. Slots have to rise along a word, so list a suffix twice if it can come in two places.
- **[lists/NAME.txt](sample/lists/ayacucho.txt)** is one dictionary. It has records like the entry above. The first gives the list's `title`, `region` and `source`. Each of the others has a `word` and a `class`, a `root` if suffixes attach to something other than the word, a `source` if that isn't the list's, and `meanings` if the definition's first line doesn't list them, as in `meanings: choza; hut`. That field needs a letter or a digit.

In a file, as on the wire, a line with only a period ends a record, so write `..` for a line of the text that is only a period. Any line that is two or more periods and nothing else loses one, so write `....` for a line that is just `...`. Every other line stays as written, such as `...hasta aquí`.

No paragraph of a text may have both a `word:` line and a `class:` line, since that's how the next entry looks when a period is missing, or has a space beside it. In a file that's a mistake, and an editor gets 580. Both name the `word:` line. If a text really needs the two, put a blank line between them.

## What's proved, checked and tested
These limits apply to all the proofs:
- They start from the tables, entries and word as the server has read them. Reading the tables, working out an entry's root, and ignoring case and the like, as NOTES.md says, are only tested.
- They're about what a search has found. That it finds every entry, breakdown, meaning and confusion, and that a result is from the dictionary that you asked for, are only tested.
- They take Stet's store and listener on trust. They don't rule out a panic, or that a sound command or entry is refused.

**Checked for every breakdown, before it's offered.** The check is proved to pass every breakdown that keeps these rules, and no other:
- It starts from the entry's root or headword, and its pieces join up to your word. Only the listed marks and spaces may be left out, and only at the two ends of your word, or of a root or headword that has more than marks.
- Its swaps and suffixes are in the tables.
- No swap takes part of a letter, in either spelling. Letters are read within each piece, so the c and h of `atuc-huan` aren't the letter ch.
- Each suffix is in slot order, and fits the class and the ending before it.

**Proved:**
- **Explanations.** A definition from `DEFINE` ends by explaining one to five breakdowns, which passed that check for that entry and your word. Without its hyphens, a `Match:` line is your word, less any punctuation that was dropped. A preview's breakdowns passed the check too.
  - Only tested: that the best breakdowns come first, that none is shown twice, and that the right region is named.
- **Meanings.** Each entry from `XFIND` has a meaning that matches. Its `Meaning:` lines are just its matching meanings, in order. Each is taken as written from the entry's own `meanings:` field, or else from its definition. In each dictionary, the search puts the closest entries first, and `XFIND` takes its entries from the top.
  - Only tested: which parts of a definition are its meanings, what counts as a match and how close it is, which entries `synonym` starts from, and that synonyms go both ways. So are the order of ties, the last step of cutting a reply to 100, the `Shared with:` lines, and `!` and `MATCH` for these two strategies.
- **`!`.** `DEFINE !` gives a match that's at least as close as any that was found in any dictionary.
  - Only tested: that closeness is the fewest swaps and then the fewest suffixes, that the reply has all of one dictionary's matches and no others, that a tie goes to the first name, and all of `MATCH !`.
- **Spellings.** Under any table, two spellings are related exactly when its rows line them up, letter by letter. So if mine is related to yours, yours is related to mine.
  - Only tested: that `MATCH` by `spelling` goes both ways, whatever punctuation either headword has.
- **Definitions.** An entry's text is all the lines after its record's first blank line. Its headword and source are the record's, and if that names no source, it gets the default. A definition begins with that headword, text and source. No line of a text is sent so that it looks like the text's end, and undoing a doubled period gives each line back.
  - Only tested: cutting a file or an editor's input into records and fields, storing an entry on disk, and that nothing changes between one of these steps and the next.
- **Previews.** A preview names and explains every confusable entry that was found, in every dictionary. An entry is only saved after its whole preview has been sent, though the server can't know that the editor has read it. What's saved is the entry that was previewed. A preview is too old to save from exactly when an entry that was added after it is still there, and is found to be confusable.
  - Only tested: that the saved entry is the last one that the editor sent, and is whole.
- **Entries.** After 380, the server runs no command until it has read a line with only a period, whatever is wrong with the entry or its list's name.
  - Only tested: that every `XENTRY` line in editor mode gets 380, and that reading stops at the first such period.
- **Editors.** A connection changes nothing until a token has been accepted, and nothing else in the server makes a change.
  - Only tested: that it's the client's token that is checked, and against `EDITORS`.

**Only tested:** everything else.
- Which entries `DEFINE` finds, its explanations, `MATCH` in both directions, the order of its matches, and which dictionary `!` chooses are compared with a separate slow model, on generated tables and words. The index and the preview are compared with trying every entry.
- Generated punctuation around a word mustn't change a reply to `DEFINE`, or to `MATCH` by `spelling` or `root`, unless the editors use that mark. Even then it mustn't hide an entry from `DEFINE *`. Which marks a breakdown keeps, of the word's and the entry's, and the synonyms of such a word, are compared with the slow models.
- `MATCH` by `meaning` and `synonym`, and `XFIND`, are compared with another slow model, on generated tables, meanings and regions. That synonyms go both ways is also tested from the replies alone. Replies that are cut are tested by examples.
- Generated definitions, headwords and sources go from a file, and from an editor through a save and a restart, to a reader who has to get them back unchanged.
- Three editors make generated moves, which are compared with a plain list. Saving and removing are tested with simulated crashes and disk faults, and saving with editors who act at once.
- That a parameter means the same however it's quoted or escaped, and that replies are UTF-8, are tested on generated bytes.
- Invisible characters are drawn in the tables, a list, a lookup and a new entry, and mustn't change what's found or warned of.
- Generated slips in sending an entry mustn't save the wrong one, and generated slips in closing a record, in a list or by an editor, have to be refused by their line.
- In generated tables and lists with every kind of line ending, each line has to be read, or the file refused.
- Other mistakes in the files, the rest of reading commands, and the wording of other replies are tested by examples.

With 100,000 entries, the server starts in under a second, takes about 60 MB, and looks up a long word, a rare meaning or a word's synonyms in about a millisecond or less. Memory grows with the meanings, and with four of about three words in each entry it's 140 MB. A word that every entry has in a meaning takes 0.1 s. A million entries take about ten times as much of each.
