# Notes

## Rules that always hold
1. Every breakdown that I'm offered rebuilds the word that I asked for, less any punctuation that was dropped from around it, using only the editors' spellings and suffixes, in their order.
2. If the editors' tables lead from my word to an entry, I find that entry.
3. A definition reaches me as it was written, in its own spelling and with its source, even if one of its lines is only a period.
4. No region is the correct one: if my spelling finds yours, yours finds mine. By `spelling`, that holds whatever punctuation either headword has.
5. Only an editor can change a dictionary.
6. My entry isn't saved until I've been shown every word that it could be confused with.
7. An entry that I was told is saved is still there after a crash.
8. I get the same answer for a word however my client quotes or escapes it.
9. Every reply is UTF-8, whatever I send.
10. `XSAVE` saves the whole of the last entry that I sent, or nothing.
11. `!` never gives me one region's looser match when another region has a closer one.
12. An invisible character never changes which entries I find, or which I'm warned of.
13. Once I've been told 380, no line of my entry is run as a command.
14. If my entry is given as a synonym of yours, yours is given as a synonym of mine, whatever our regions, unless the reply says that it was cut.
15. Every meaning that I'm shown is the entry's own, as it was written, and matches what I asked.
16. A lookup by meaning finds every entry that has it, and a cut never drops a closer one to keep a looser one.
17. Punctuation around my word never hides an entry that `DEFINE *` finds for the word alone.
18. No line of the editors' files is skipped without a word because of how it ends.
19. I'm never shown the same breakdown twice for one entry, and if the tables give five or fewer different readings of my word, I'm shown them all.

## Other rules
- Editors sign in with a token that the operator issues, and anyone may read.
- Two entries could be confused when looking up either headword would also find the other, by spelling, by suffixes or by dropping punctuation, in any dictionary. Typing mistakes that the tables don't describe aren't counted.
- An apostrophe inside an unquoted word is a letter, as in `t'anta`, though RFC 2229 makes it a quote.
- In every command, a backslash may come before any byte of a parameter, inside quotes or not. A parameter that isn't UTF-8 without its quotes and backslashes gets 501, and the connection stays open. The lines of an entry aren't parameters, so their backslashes stay as written.
- A command's line has up to 6,144 bytes as it's sent, and a longer one gets 500. A word's limit doesn't count the quotes and backslashes that it's sent with.
- Words are compared without regard to case, how an accent is encoded, the shape of an apostrophe or extra spaces. The shapes are ``' ’ ‘ ‛ ʼ ʻ ´ ` ꞌ ′ ＇``. A breakdown shows the word in that form. Accents count, unless the table relates them.
- Where a headword, a root or a table has one of the marks that are dropped, as with `a:` for a long vowel, a word is tried with any number of its outer marks dropped. Each chain of suffixes is explained by just one of those: the one that has the closest breakdown with that chain, and in a tie the one that keeps the fewest marks before the word, and then after it. Two suffixes are the same if they have the same form and meaning, so a row's forms `-ta` and `-ta:` are both explained.
- Where marks are dropped from a headword or a root, each chain of suffixes is again explained once, and in a tie the entry's marks are dropped before the word's. A suffix's ending is that of what's left of the root. By `spelling`, an entry is only found as it's written if its headword is.
- `synonym` starts from the closest entries for the word alone, and also from the closest for the word as it was sent, if keeping a mark makes those differ. So with the headword `¡yakuta!`, `yakuta` starts from that entry, and not from `yaku`.
- Punctuation with no word is looked up whole, so it only finds an entry that's spelled that way.
- The Greek question mark, U+037E, is another encoding of the semicolon, and is dropped as one.
- The invisible characters are U+00AD, U+200B to U+200F, U+2060 and U+FEFF. They're ignored in words, headwords, roots, meanings, classes and the names of fields, and in the tables' spellings, forms and endings, even in an entry that was saved earlier. A word, a field or a table's cell that has only these and spaces is empty. Headwords, sources, definitions and meanings reach the reader with them.
- Outside comments, U+2028 and U+2029 are ordinary text, so an entry that's pasted with those endings can become part of the one before.
- A definition is missing if it's blank. One that has only a soft hyphen or a direction mark is accepted, though one with only a zero-width space is refused.
- Letters are read within each piece of a word, so a root and a suffix may meet in what looks like one letter, as in `juc-hina`.
- A hyphen before a suffix or an ending, or after a root, isn't part of it. A headword such as `puñu-` keeps its hyphen, and its root is `puñu` unless another is given.
- A field, such as a headword or a source, loses the space around it, and a tab inside it becomes a space. A definition's lines keep both.
- Dictionaries are always in the order of their names. Within one, a lookup by root gives the fewest swaps first, and then the fewest suffixes. By `spelling`, only the swaps between the word and the headword count, so a root doesn't even break a tie. Ties go by the headword, as it's written.
- In a meaning, a letter is one of any script, a digit is a decimal digit, and an accent is any combining mark that follows one of those. An apostrophe of any shape only separates words, so a line of apostrophes has no letter.
- A meaning is a repeat if it has the same words with the same accents, so `papa; papá` is two meanings.
- An entry whose definition has no letter or digit has no meanings, so it isn't even its own synonym.
- An entry that an older build saved with a headword and a root that are all invisible is found by its meanings, and as a synonym, though no word can ask for its own synonyms.
- Unlike other optional fields, an empty `meanings:` doesn't count as missing, and is a mistake.
- `XFIND` shows every meaning of an entry that matched, and not only the closest. A starting entry has a `Shared with:` line for itself.
- Sharing a meaning isn't a confusion.
- What the server adds to a definition comes after its last blank line.
- A root is found on its own too, so `mikhu` finds `mikhuy`. The tables can't say that a word is incomplete.
- `MATCH` lists up to 2,000 headwords from each dictionary, and `XFIND` gives up to 100 entries. The 250 line says if there were more.
- A word has up to 200 bytes, with its punctuation, a line of a file or an entry 1,000 characters, and an entry 64 KB. A title has up to 200 characters, and a table's note or meaning 400. Invisible characters don't count toward a word's size, except in a headword, which is sent as it was written. Tab is the only control character allowed.
- A list's name is its file's, without `.txt`, and has to be in lower case. Other files in lists/ are ignored.
- An added entry has to name its own source. A preview only warns, so an editor may save an entry that could be confused, or a second one with the same headword.
- A connection has one unsaved entry. It's discarded by the next `XENTRY` that gets 380, even if its entry is refused, by signing in again, and by the end of the connection. A lone period where a command was expected discards it too, since that shows that an entry wasn't read whole.
- Any editor can remove any added entry. An entry from a file is changed by editing the file and restarting.
- If an added entry's list or class is taken out of the files, the entry is kept, and the log warns of it at startup.
- An unknown command gets 500 and the connection stays open, as DICT clients expect. `AUTH` and `SASLAUTH` get 502.
- A silent reader is disconnected after ten minutes, or sooner if the server is full, and a silent editor after an hour.
