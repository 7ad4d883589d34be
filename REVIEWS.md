# Reviews

## 2027-01-09, at 73853b5
One small bug was found, in reading the editors' files. None was found in lookups, punctuation, previews or saving.

### What was tried
All of it was against the built server.
- A separate model, on 1,000 generated lexicons and 60,000 words, with marks in the words, the headwords and the tables. It agreed on `DEFINE *`, `DEFINE !`, `spelling`, `prefix`, `meaning`, `synonym` and 8,000 previews.
- Odd quoting, spaces, accents and headwords, the limits on a word and a line, lines of periods, and curl by `dict://` and `telnet://`.
- A stranger, wrong tokens, a repeated `XSAVE`, 20 editors saving similar words at once, lookups during 6,000 removals, a half-closed connection, a kill and restart with 20,000 added entries, and data saved by an older build.
- Files that are cut short, joined, linked, or have other line endings or a byte order mark. Damaged data, and two servers on one data folder.
- Up to a million entries, with long Spanish-like definitions.

### Bug
**1. A file whose lines end with CR alone is silently skipped from its first comment on.** Few editors still write such files, but nothing warns the one who does.
- **Input:** a copy of the sample, with `tr '\n' '\r' < sample/spellings.txt > copy/spellings.txt`. Or else append `# New words\rword: rumi\rclass: noun\r\rpiedra\r.\r` to its lists/cusco.txt.
- **Right answer:** the server stops and names the file and line, or reads those lines. README.md says that a mistake stops the server, and NOTES.md that tab is the only control character allowed. Without the comment, such lines do stop it.
- **What it did:** it started, and logged nothing about the file. With the first input it has no spellings at all, so `DEFINE * huasi` gets 552, and a new noun `huasi` gets 280, where the sample warns of three entries. With the second, `DEFINE cusco rumi` gets 552.

### For the owner to decide
Each was seen, and none breaks a stated rule.
1. **Should a table's likely slips be refused?** These are accepted without a word, and then lookups get 552:
   - A comment at the end of the `letters` row. With `# as in the alphabet` there, `as` becomes a letter, and `washi` no longer finds wasi.
   - A suffix written `-ri-`, as grammars write one that can't end a word, or `–ri`, with a word processor's dash. `mikurini` is only found with `-ri`. Likewise, a verb saved as `tusu–` isn't found by `tusuni`.
2. **Should a headword's own marks have to be typed?** This is NOTES.md's open question, and it goes further than its example. With the noun `¿ima?` saved, neither `ima` nor `¿imata?` finds it. With `¡achachaw!` saved, `achachaw!` doesn't find it, and a new `¿achachaw?` gets 280.
3. **Should a removal be possible to undo?** Any editor can remove another's entry by its number, and neither the reply nor the log says which word it was. A line of text can do it too: `XREMOVE 1` was run from an entry behind a misspelled `XENTRY`, which README.md warns of, and from one in which it followed a period that wasn't doubled.
4. **Should more signs of a missing period be refused?** If the next entry also lacks its `class:` line, or if what follows is another list's `title:` record, it silently becomes part of the definition before it. In the second case, that list's entries are then credited to the first list's source and region.
5. **Are README.md's figures meant for long definitions?** With 100,000 entries of 20 words each, the server took 1.9 s to start and 230 MB, and `MATCH * meaning de` took 0.9 s, where README.md has 0.1 s. With a million of 26 words, those were 32 s, 4 GB at the peak, and 14 s. Another reader was still answered at once.
