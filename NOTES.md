# Notes

## Open questions
- **Who may edit?** The spec doesn't say. Editor mode takes a token that the operator issues, and reading is open to anyone.
- **What makes two words confusable?** Here, that looking up either headword would also find the other entry, by spelling or by suffixes, in any dictionary. Typing mistakes that the tables don't describe aren't counted.
- **Is an apostrophe a quote?** RFC 2229 says so, but `t'anta` is how Quechua is written. Here an apostrophe inside an unquoted word is a letter.

## Rules that always hold
1. Every breakdown that I'm offered rebuilds the word that I asked for, using only the editors' spellings and suffixes, in their order.
2. If the editors' tables lead from my word to an entry, I find that entry.
3. A definition reaches me as it was written, in its own spelling and with its source, even if one of its lines is only a period.
4. No region is the correct one: if my spelling finds yours, yours finds mine.
5. Only an editor can change a dictionary.
6. My entry isn't saved until I've been shown every word that it could be confused with.
7. An entry that I was told is saved is still there after a crash.
