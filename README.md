# Quechua dictionary server

Quechua is spelled differently from region to region, and a word in a text usually carries a chain of suffixes, so it's often hard to find in a word list. This server looks such a word up in the lists of several regions at once. Ask it for `huasiykicunapi`, and it finds `wasi`, "house", and explains each piece of your word. Every definition keeps its own spelling and names its source, and no region is treated as the correct one.

It speaks DICT (RFC 2229), so any DICT client works, including curl. It can also find a word by its meaning, or find another region's word for the same thing. Editors supply the word lists, and the tables of spellings and suffixes, as text files. They can add entries while the server runs.

## Start it and look up a word
Build the server, and start it on the sample:

    stet build
    tmp/main --listen 127.0.0.1:2628 --lexicon sample

In another terminal, look up a word in the Cusco dictionary:

    curl -s dict://127.0.0.1:2628/d:huasiykicunapi:cusco

After a line of greeting, it prints this. Your spelling is on the left of each `~`, and the editors' is on the right.

    250 ok
    150 1 definitions retrieved
    151 "wasi" cusco "Cusco Quechua, in five-vowel spelling"
    wasi
    casa; house

    Source: Cusco sample list
    Region: Cusco
    Match: huasi-yki-cuna-pi
      huasi ~ wasi: the headword
        hu ~ w: Spanish-based spelling of w
      -yki: your
      -cuna ~ -kuna: plural
        c ~ k: plain, aspirated or ejective k, or its Spanish-based spelling
      -pi: in, at
    .
    250 ok
    221 bye

Each `Match:` line begins a *breakdown*, which is one way to make your word from the entry. Each difference in spelling, such as `hu ~ w`, is a *swap*.

The option `--lexicon` names the folder of the editors' files. The words and tables in sample/ only show the formats, and no linguist has reviewed them. The option `--data` names the folder in which added entries are saved, which is `data` by default.

## Looking up words
To type commands yourself, connect with `curl -s telnet://127.0.0.1:2628`. Anyone may read, and `HELP` lists all the commands.

    DEFINE cusco huasiykicunapi
    MATCH * spelling alqo

`DEFINE` looks across spellings and beneath suffixes, and gives each entry with its five best breakdowns. Breakdowns that would be explained in the same words count as one. `MATCH` lists just the headwords, up to 2,000 from each dictionary, and its 250 line says if there were more. It takes one of these strategies:

| Strategy | What it finds |
|-|-|
| `exact` | The headword as it's written, in any case |
| `prefix` | The headwords that begin with your word |
| `spelling` | The headwords that are another spelling of your word, or the same one |
| `root` or `.` | The headwords of the entries that `DEFINE` finds |
| `meaning` and `synonym` | See [Looking up meanings](#looking-up-meanings) |

The closest matches come first. They're the ones with the fewest swaps, and then the fewest suffixes. By `spelling`, only the swaps between your word and the headword count.

In place of a dictionary's name, `*` asks all of them. `!`, which is curl's default, gives all the matches of the one dictionary that has the closest match, and a tie goes to the first name. In RFC 2229, `!` stops at the first dictionary with any match, so a region would win by its name. Here only `exact` and `prefix` do that.

### Pasted punctuation
A word such as `wasipi,` or `¿wasipichu?` finds what the word alone does, with the same breakdowns in the same order, unless the editors use its marks. Any number of these marks may come before it or after it, with or without spaces, and they needn't pair up:

    . , ; : ! ? ¡ ¿ … ( ) [ ] « » " “ ” — –

That goes for `DEFINE`, and for the strategies `spelling`, `root`, `.` and `synonym`, but not for `exact` or `prefix`. Dropping a mark isn't a swap, and isn't explained. Apostrophes, hyphens, all other characters and a mark in the middle are part of the word. The marks count toward a word's limit of 200 bytes. DICT's own quoting comes first, so send `"` as `\"`, and put quotes around a word that has spaces.

If your word doesn't find an entry as it's written, these marks may be dropped from around its headword or root too. So `achachaw` finds `¡achachaw!`, and `imata` finds `¿ima?`, and an editor's preview warns of such pairs. A headword that has only marks stays whole, and every headword is shown as it's written.

If a headword or a table uses one of these marks, it still counts there. With a swap of `a` for `a:`, `wata` finds `wata:` as it's written, and so is one swap away from it. With a suffix `-:`, `wayi:` is explained both as `wayi` and as `wayi-:`, since those have different suffixes. Where keeping a mark and dropping it lead to the same suffixes, it's dropped unless keeping it makes the match closer.

## Looking up meanings
    MATCH * meaning casa
    MATCH * meaning "build a house"
    MATCH cusco synonym yakuta
    XFIND ancash synonym huasiykicunapi

An entry's meanings are the first line of its definition that has a letter or digit, cut at commas and semicolons. If the entry has a `meanings:` field, that's used in place of the line. A meaning is compared as a row of words, so case and punctuation don't count, and the Quechua tables never apply. Meanings have no language, so Spanish `pan` is English `pan`.

- **`meaning`** first gives the entries that have what you asked as a whole meaning. Next come those that have it but for acute accents and diaereses, though ñ is never n. Last come those that have its words side by side and in order within one meaning, with those marks ignored too.
- **`synonym`** takes a Quechua word, and starts from the closest entries that `DEFINE *` finds for it, whichever dictionary you name. It always starts from the closest for the word without its punctuation too. It gives the entries that share a whole meaning with one of those, accents included, and first the ones that share the most. A starting entry shares its own meanings, and synonyms aren't chained.

Entries that are equally close go by headword, and then in the list's order, with added entries last. `!` chooses the dictionary with the closest result, and a tie goes to the first name.

`XFIND` takes just these two strategies, and anyone may use it. It gives up to 100 whole entries from each dictionary, framed as `DEFINE` does, and its 250 line says if there were more. In place of breakdowns, an entry ends with each of its meanings that matched, and for `synonym` with each starting entry that has one of those:

    Meaning: casa
    Meaning: house
    Shared with: ayacucho "wasi"
    Shared with: cusco "wasi"

## Adding an entry
The operator gives each editor a token, and lists them in `EDITORS` as `name:token,name:token`. Without that setting, nobody can edit. DICT isn't encrypted, so editors should connect through a tunnel. Stop the server, and start it again with an editor:

    EDITORS=ana:replace-with-a-random-token tmp/main --listen 127.0.0.1:2628 --lexicon sample

Then connect with `curl -s telnet://127.0.0.1:2628`, and send these lines:

    XEDIT replace-with-a-random-token
    XENTRY cusco
    word: k'illa
    class: noun
    source: Ana's notebook

    cicatriz; scar
    .
    XSAVE
    QUIT

The server answers the entry with a *preview* of the entries that it could be confused with, which here is Ayacucho's `killa`, and then saves it. Two entries could be confused if looking up either headword would also find the other, in any dictionary.

| Command | Replies |
|-|-|
| `XEDIT token` | 230, or 531 and the connection closes |
| `XENTRY database` | 380, and after the entry, its preview: 280 if it can't be confused with anything, or 180 with the entries and the reasons, and then 250. 580 names a line with a mistake |
| `XPREVIEW` | The preview again, as it is now. 581 if there's no entry |
| `XSAVE` | 281 with the entry's number. 582 if a similar entry was added after the preview, so see `XPREVIEW` first |
| `XREMOVE number` | 282, or 583 if no added entry has that number |

A preview only warns. An `XSAVE` that's sent ahead of it, as above, saves the entry even if there are warnings, though the preview is still sent first. To act on its warnings, wait for it.

Double a period that begins a line of an entry, since a line with only a period ends it. Outside editor mode these commands get 530. If the disk fails, 480 means that nothing changed, and 481 that it may have.

In editor mode, every `XENTRY` line gets 380 and has its entry read. Only then is a bad name refused, with 550, or with 501 if it isn't UTF-8. But a line that's over 6,144 bytes, a misspelled command and an `XENTRY` outside editor mode are refused at once, and the lines behind them are run as commands. Wait for 380 to be safe from that.

## The editors' files
The files are in UTF-8, and are read at startup. A mistake stops the server, which names the file and the line. Lines end with LF or CR LF, and are counted by LF. A `#` comment is a mistake if it holds U+2028, U+2029, a CR alone or any other control character but tab. Each file is best learned from its sample.

- **[spellings.txt](sample/spellings.txt)** has rows of spellings that may stand for each other, and the letters, such as ch, that a swap mustn't split. Rows work in both directions and aren't chained, so `c k` and `c q` don't relate k to q.
- **[suffixes.txt](sample/suffixes.txt)** gives each suffix a slot, its forms, the classes it attaches to, the class it makes, and optionally how the piece before must end, as the editors spell it. An ending is compared by characters, and not by letters, so a suffix that needs `h` is also offered after `ch`. Slots have to rise along a word, so list a suffix twice if it can come in two places.
- **[lists/NAME.txt](sample/lists/ayacucho.txt)** is one dictionary, made of records like the entry above. The first gives the list's `title`, `region` and `source`. Each of the others has a `word` and a `class`. It also has a `root` if suffixes attach to something other than the word, and a `source` if that isn't the list's. If the definition's first line doesn't list the meanings, add a field such as `meanings: choza; hut`, which needs a letter or a digit.

In a file, as on the wire, a line with only a period ends a record, so write `..` for a line of the text that is only a period. Any line that is two or more periods and nothing else loses one, so write `....` for a line that is just `...`. Every other line stays as written, such as `...hasta aquí`.

No paragraph of a text may have both a `word:` line and a `class:` line, since that's how the next entry looks when a period is missing, or has a space beside it. In a file that's a mistake, and an editor gets 580. Both name the `word:` line. If a text really needs the two, put a blank line between them.

## Limits
- A comment needs a line of its own. A suffix written `-ri-` or `–ri` is taken as written, so write `-ri`.
- A verb needs its `root:`, or `tusuni` won't find `tusuy`. A preview looks up headwords, and not roots.
- Labels, numbers and commas inside brackets on a definition's first line make false synonyms. A `meanings:` field avoids that.
- A missing period goes unnoticed if the next record has no `class:` line.
- The only invisible characters that are ignored are U+00AD, U+200B to U+200F, U+2060 and U+FEFF. U+202A, U+202C, U+2068 and U+2069 aren't among them.
- Outside comments, U+2028 and U+2029 are ordinary text, so an entry that's pasted with those endings can become part of the one before.
- A removal can't be undone. Stop the server before you restore its data.

### Speed and memory
With 100,000 entries, the server starts in under a second and takes about 60 MB. It looks up a long word, a rare meaning or a word's synonyms in about a millisecond or less, and a word that every entry has in a meaning in 0.1 s. Memory grows with the meanings, and with four of about three words in each entry it's 140 MB. A million entries take about ten times as much of each.

These figures are for short definitions and ordinary tables. Long definitions take several times the memory, and very large tables can make a long word take seconds.

## What's proved and what's only tested
The proofs are about what the server does with the things that a search has found. That a search finds all that it should is only tested. `stet prove` runs the proofs, and `stet test --scripts` runs the tests.

### Checked for every breakdown
Before the server offers a breakdown, it checks these four rules. The check is proved to pass every breakdown that keeps them, and no other.

1. The breakdown starts from the entry's root or headword, and its pieces join up to your word. Only the listed marks and spaces may be left out, and only at the two ends of your word, or of a root or headword that has more than marks.
2. Its swaps and suffixes are in the tables.
3. No swap takes part of a letter, in either spelling. Letters are read within each piece, so the c and h of `atuc-huan` aren't the letter ch.
4. Each suffix is in slot order, and fits the class and the ending before it.

### Proved
- **Explanations.** A definition from `DEFINE` ends by explaining one to five breakdowns, which passed that check for that entry and your word. Without its hyphens, a `Match:` line is your word, less any punctuation that was dropped. A preview's breakdowns passed the check too.
- **Spellings.** Under any table, two spellings are related exactly when its rows line them up, letter by letter. So if mine is related to yours, yours is related to mine.
- **The choice of `!`.** `DEFINE !` gives a match that's at least as close as any that was found in any dictionary.
- **Definitions.** An entry's text is all the lines after its record's first blank line. Its headword and source are the record's, and if that names no source, it gets the default. A definition begins with that headword, text and source. No line of a text is sent so that it looks like the text's end, and undoing a doubled period gives each line back.
- **Meanings.** Each entry from `XFIND` has a meaning that matches. Its `Meaning:` lines are just its matching meanings, in order, as they're written in its own `meanings:` field, or else in its definition. In each dictionary, the search puts the closest entries first, and `XFIND` takes its entries from the top.
- **Editors.** A connection changes nothing until a token has been accepted, and nothing else in the server makes a change.
- **Entries.** After 380, the server runs no command until it has read a line with only a period, whatever is wrong with the entry or its list's name.
- **Previews.** A preview names and explains every confusable entry that was found, in every dictionary. An entry is only saved after its whole preview has been sent, though the server can't know that the editor has read it. What's saved is the entry that was previewed. A preview is too old to save from exactly when an entry that was added after it is still there, and is found to be confusable.

The proofs start from the tables, the entries and the word as the server has read them. They take Stet's store and listener on trust. They don't rule out a panic, or that a sound command or entry is refused.

### Only tested
Everything else is only tested, including these things, which are close to what's proved.

| Subject | What's only tested |
|-|-|
| Reading | The tables are read correctly, an entry's root is worked out correctly, and case and the like are ignored as [NOTES.md](NOTES.md) says. |
| Searching | A search finds every entry, breakdown, meaning and confusion, and a result is from the dictionary that you asked for. |
| Explanations | The best breakdowns come first, none is shown twice, and the right region is named. |
| Spellings | `MATCH` by `spelling` goes both ways, whatever punctuation either headword has. |
| The choice of `!` | Closeness is the fewest swaps and then the fewest suffixes. The reply has all of one dictionary's matches and no others, and a tie goes to the first name. Nothing is proved of `MATCH !`. |
| Definitions | A file or an editor's input is cut into the right records and fields, an entry is stored whole on disk, and nothing changes between one step and the next. |
| Meanings | The right parts of a definition are taken as its meanings, and matches and their closeness are judged correctly. `synonym` starts from the right entries, and goes both ways. Nothing is proved of ties, the last step of cutting a reply to 100, the `Shared with:` lines, or `!` and `MATCH` for these two strategies. |
| Editors | It's the client's token that is checked, and it's checked against `EDITORS`. |
| Entries | Every `XENTRY` line in editor mode gets 380, and reading stops at the first line with only a period. |
| Previews | The saved entry is the last one that the editor sent, and is whole. |

The tests work in these ways:
- **They compare lookups with slow models,** on generated tables, words, meanings and regions. That covers which entries are found, their order, their explanations, which marks a breakdown keeps, and which dictionary `!` chooses. The index and the preview are compared with trying every entry.
- **They compare replies with each other.** Spellings and synonyms have to go both ways. Generated punctuation mustn't change a reply to `DEFINE`, or to `MATCH` by `spelling` or `root`, unless the editors use that mark, and even then it mustn't hide an entry. Invisible characters mustn't change what's found or warned of.
- **They follow generated definitions** from a file, and from an editor through a save and a restart, to a reader who has to get them back unchanged.
- **They have editors act at once, and simulate crashes and disk faults.** Three editors also make generated moves, which are compared with a plain list.
- **They generate awkward input.** A parameter has to mean the same however it's quoted or escaped, and every reply has to be UTF-8. A slip in sending an entry mustn't save the wrong one, and a slip in closing a record has to be refused by its line. However a file's lines end, each has to be read, or the file refused.
- **They use examples** for replies that are cut, other mistakes in the files, the rest of reading commands, and the wording of other replies.
