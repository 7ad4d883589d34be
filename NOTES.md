# Notes

## Rules that always hold
1. Every breakdown that I'm offered rebuilds the word that I asked for, less any punctuation that was dropped from around it, using only the editors' spellings and suffixes, in their order.
2. If the editors' tables lead from my word to an entry, I find that entry. Punctuation around my word never hides one that `DEFINE *` finds for the word alone.
3. I'm never shown the same breakdown twice for one entry, and if the tables give five or fewer different readings of my word, I'm shown them all.
4. No region is the correct one. If my spelling finds yours, yours finds mine, and by `spelling` that holds whatever punctuation either headword has. If my entry is given as a synonym of yours, yours is given as a synonym of mine, unless the reply says that it was cut.
5. `!` never gives me one region's looser match when another region has a closer one.
6. A definition reaches me as it was written, in its own spelling and with its source, even if one of its lines is only a period.
7. A lookup by meaning finds every entry that has it, and a cut never drops a closer one to keep a looser one. Every meaning that I'm shown is the entry's own, as it was written, and matches what I asked.
8. An invisible character never changes which entries I find, or which I'm warned of.
9. I get the same answer for a word however my client quotes or escapes it.
10. Every reply is UTF-8, whatever I send.
11. Only an editor can change a dictionary.
12. Once I've been told 380, no line of my entry is run as a command.
13. My entry isn't saved until I've been shown every word that it could be confused with.
14. `XSAVE` saves the whole of the last entry that I sent, or nothing.
15. An entry that I was told is saved is still there after a crash.
16. No line of the editors' files is skipped without a word because of how it ends.

## Other rules

### Commands
- A backslash may come before any byte of a parameter, inside quotes or not. An apostrophe inside an unquoted word is a letter, as in `t'anta`, though RFC 2229 makes it a quote.
- A parameter that isn't UTF-8 without its quotes and backslashes gets 501. An unknown command or a line that's too long gets 500, and `AUTH` and `SASLAUTH` get 502. The connection stays open after each.
- A silent reader is disconnected after ten minutes, or sooner if the server is full, and a silent editor after an hour.

### Words
- Words are compared without regard to case, how a character is encoded, the shape of an apostrophe or extra spaces. The shapes are ``' ’ ‘ ‛ ʼ ʻ ´ ` ꞌ ′ ＇``, and the Greek question mark, U+037E, is a semicolon. A breakdown shows the word in that form. Accents count, unless the table relates them.
- The invisible characters that README.md lists are ignored in words, headwords, roots, meanings, classes and the names of fields, and in the tables' spellings, forms and endings, even in an entry that was saved earlier. A word, a field or a table's cell that has only these and spaces is empty. Headwords, sources, definitions and meanings reach the reader with them.
- Any number of the outer marks may be dropped, but punctuation with no word is looked up whole. Each chain of suffixes is explained with the one choice of marks that gives its closest breakdown. A tie goes to the choice that keeps the fewest of the entry's marks and then of the word's, counting those before it first. A suffix's ending is that of what's left of the root. By `spelling`, a headword may lose its marks even if the root is found as it's written.
- Two suffixes are the same if they have the same form and meaning, so a row's forms `-ta` and `-ta:` are both explained.
- A root is found on its own too, so `mikhu` finds `mikhuy`. The tables can't say that a word is incomplete.
- Dictionaries are in the order of their names. Within one, equally close matches by spelling or by root go by the headword as it's written, so capitals come first. A lookup by meaning ignores case there.
- What the server adds to a definition comes after its last blank line.

### Meanings
- In a meaning, a letter is one of any script, a digit is a decimal digit, and an accent is any combining mark that follows one of those. An apostrophe of any shape only separates words.
- A meaning is a repeat if it has the same words with the same accents, so `papa; papá` is two meanings.
- An entry that has no meanings isn't even its own synonym. One that an older build saved with a headword and a root that are all invisible is found by its meanings, and as a synonym, though no word can ask for its own synonyms.

### Entries and files
- A hyphen before a suffix or an ending, or after a root, isn't part of it. A headword such as `puñu-` keeps its hyphen, and its root is `puñu` unless another is given.
- A field, such as a headword or a source, loses the space around it, and a tab inside it becomes a space. An empty field counts as missing, except that an empty `meanings:` is a mistake.
- A definition is missing if it's blank. One that has only a soft hyphen or a direction mark is accepted, though one with only a zero-width space is refused.
- A line of a file or an entry has up to 1,000 characters, an entry 64 KB, a title 200 characters, and a table's note or meaning 400. Tab is the only control character allowed. A word's 200 bytes don't count the quotes and backslashes that it's sent with. Nor do they count invisible characters, except in a headword.
- A list's name is its file's, without `.txt`, and has to be in lower case. Other files in lists/ are ignored, and so are hidden ones and a file's byte order mark.

### Editing
- An added entry has to name its own source, and may have the same headword as another.
- A connection has one unsaved entry. It's discarded by the next `XENTRY` that gets 380, even if its entry is refused, by signing in again, and by the end of the connection. A lone period where a command was expected discards it too, since that shows that an entry wasn't read whole.
- Any editor can remove any added entry. An entry from a file is changed by editing the file and restarting.
- If an added entry's list or class is taken out of the files, the entry is kept, and the log warns of it at startup.
