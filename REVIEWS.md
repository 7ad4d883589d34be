# Reviews

## 2027-01-09, at 73853b5
One small bug was found, in reading the editors' files. None was found in lookups, punctuation, previews or saving.

### What was tried
All of it was against the built server.
- A separate model, on 1,000 generated lexicons and 60,000 words, with marks in the words, the headwords and the tables. It agreed on `DEFINE *`, `DEFINE !`, `spelling`, `prefix`, `meaning`, `synonym` and 8,000 previews.
- Odd quoting, spaces, accents and headwords, the limits on a word and a line, lines of periods, and curl by `dict://` and `telnet://`.
- A stranger, wrong tokens, a repeated `XSAVE`, 20 editors saving similar words at once, lookups during 6,000 removals, a half-closed connection, a kill and restart with 20,000 added entries, and data saved by an older build.
- Files that are cut short, joined, linked, or have other line endings or a byte order mark. Damaged data, and two servers on one data folder.
- Up to a million entries, with long Spanish-like definitions.

### Bug
**1. A file whose lines end with CR alone is silently skipped from its first comment on.** Few editors still write such files, but nothing warns the one who does.
- **Input:** a copy of the sample, with `tr '\n' '\r' < sample/spellings.txt > copy/spellings.txt`. Or else append `# New words\rword: rumi\rclass: noun\r\rpiedra\r.\r` to its lists/cusco.txt.
- **Right answer:** the server stops and names the file and line, or reads those lines. README.md says that a mistake stops the server, and NOTES.md that tab is the only control character allowed. Without the comment, such lines do stop it.
- **What it did:** it started, and logged nothing about the file. With the first input it has no spellings at all, so `DEFINE * huasi` gets 552, and a new noun `huasi` gets 280, where the sample warns of three entries. With the second, `DEFINE cusco rumi` gets 552.

### For the owner to decide
Each was seen, and none breaks a stated rule.
1. **Should a table's likely slips be refused?** These are accepted without a word, and then lookups get 552:
   - A comment at the end of the `letters` row. With `# as in the alphabet` there, `as` becomes a letter, and `washi` no longer finds wasi.
   - A suffix written `-ri-`, as grammars write one that can't end a word, or `–ri`, with a word processor's dash. `mikurini` is only found with `-ri`. Likewise, a verb saved as `tusu–` isn't found by `tusuni`.
2. **Should a headword's own marks have to be typed?** This is NOTES.md's open question, and it goes further than its example. With the noun `¿ima?` saved, neither `ima` nor `¿imata?` finds it. With `¡achachaw!` saved, `achachaw!` doesn't find it, and a new `¿achachaw?` gets 280.
3. **Should a removal be possible to undo?** Any editor can remove another's entry by its number, and neither the reply nor the log says which word it was. A line of text can do it too: `XREMOVE 1` was run from an entry behind a misspelled `XENTRY`, which README.md warns of, and from one in which it followed a period that wasn't doubled.
4. **Should more signs of a missing period be refused?** If the next entry also lacks its `class:` line, or if what follows is another list's `title:` record, it silently becomes part of the definition before it. In the second case, that list's entries are then credited to the first list's source and region.
5. **Are README.md's figures meant for long definitions?** With 100,000 entries of 20 words each, the server took 1.9 s to start and 230 MB, and `MATCH * meaning de` took 0.9 s, where README.md has 0.1 s. With a million of 26 words, those were 32 s, 4 GB at the peak, and 14 s. Another reader was still answered at once.

## 2027-01-09, a second look, at ef1fd08
Two small bugs were found, in how matches are explained and ordered. The code hasn't changed since the review above, so its bug and questions are still open.

### What was tried
All of it was against the built server.
- Tables and entries as a grammar would have them: a suffix in several slots, `-:` for a long vowel, roots with a hyphen or a long vowel, and definitions with labels, numbers and brackets.
- Tables of 1,000 suffix forms and 2,000 swaps, 500 lists, and `XSAVE` after 120,000 entries had been added behind its preview. A lookup took under a second, unless the list also had thousands of one-syllable words. With those and the largest tables, a made-up word of 200 bytes took 51 s.
- SIGTERM while eight editors were saving, and a disk that refused writes and then took them again. No entry that got 281 was lost.
- A data folder inside the lexicon, and one that's removed, moved or replaced while in use.
- A full server, 100 heavy lookups at once under a memory limit, 3,000 replies left unread, and a reply sent back as commands. A silent reader was dropped at ten minutes, and editors kept their work after twelve, even in the middle of an entry.

### Bugs
**1. A suffix that's listed in several slots repeats its breakdown, and the copies crowd out other readings.** README.md tells editors to "list a suffix twice if it can come in two places".
- **Input:** append these rows to the sample's suffixes.txt, and send `DEFINE cusco wasilla` and `DEFINE cusco wasichayllapis`.

      suffix | 48 | -lla | noun | noun     | | only
      suffix | 65 | -lla | noun | noun     | | only
      suffix | 78 | -lla | noun | noun     | | only
      suffix | 90 | -s   | noun | particle | | they say

- **Right answer:** one breakdown for the first word, and four for the second: `wasi-cha-y-lla-pis` and `wasi-cha-y-lla-pi-s`, each with `-cha` as "to make" and as "little". README.md promises the five best breakdowns, and a reader can't see slots, so copies tell them nothing. With slot 65 as the only row for `-lla`, all four are given.
- **What it did:** it explained `wasi-lla` more than once, word for word, which takes only two rows for `-lla`. For the second word, it filled all five places with the two `-pis` readings, and said "There are other breakdowns too." Neither `-pi-s` reading was shown, and no command can ask for them.

**2. `MATCH` by `spelling` can put a looser headword before the exact one.** It takes an entry whose root is another spelling of its headword, so it's rare.
- **Input:** add the verb `rika` with `root: rikaa`, and the noun `rikaa`, to lists/ancash.txt. Send `MATCH ancash spelling rikaa`.
- **Right answer:** `rikaa`, and then `rika`, which is one swap away. NOTES.md puts the fewest swaps first, and README.md says that by `spelling` only the swaps between the word and the headword count. When the two are in different lists, `!` does choose `rikaa`.
- **What it did:** it gave `rika`, and then `rikaa`.

### For the owner to decide
Each was seen, and none breaks a stated rule.
1. **Should a final mark that's a suffix be explained too?** With `-:` listed as "my" and as "I", `wayi:` is explained only as `wayi`, and `miku:` only as the root `miku`, with no hint of another reading. `wayi:chaw` does show the suffix. This follows from NOTES.md's rule that only the closest way of dropping marks is explained.
2. **Should a preview compare roots too?** A new verb `allqucha-` gets 280, though `allquchan` then finds both it and three entries for "dog". Sent as `allquchay` with `root: allqucha`, the same verb is warned of all three.
3. **Should a verb with no `root:` be queried?** `tusuy` is saved without a warning. Then `tusuni` gets 552, and `tusuyni` is explained as `tusuy-ni`, "I".
4. **Should labels, numbers and brackets make synonyms?** Entries whose first line is the label `s.` are synonyms of each other. So are `uno; 1` and `mil; 1,000`, and `maíz` and `chicha (de jora, maíz, o molle)`. `meanings:` avoids it, but nothing shows an editor which meanings were taken.
5. **Should more invisible characters be ignored?** The direction marks U+202A, U+202C, U+2068 and U+2069, which can come with pasted text, aren't in NOTES.md's list. `wasi` between them gets 552, and a new `wasi` between the first two gets 280.
6. **Should README.md say to stop the server before restoring its data?** Just after the folder was swapped for a copy, an `XSAVE` got 281, but its entry went to the old folder, and was missing after a restart. Five seconds later the store had noticed, and saves got 480.
