# A sample, to show the format. Editors should replace it with their own table.

# Letters of several characters. A swap never takes part of one, so c ~ k doesn't turn ch into kh.
letters | ch chh ch' kh k' ph p' qh q' th t' ll sh ts cc

# Any spelling in a row may stand for any other in that row.
swap | i e             | three- and five-vowel conventions
swap | u o             | three- and five-vowel conventions
swap | a aa            | long vowels are doubled in central varieties
swap | k kh k' c qu    | plain, aspirated or ejective k, or its Spanish-based spelling
swap | q qh q' cc c j  | plain, aspirated or ejective q, or its Spanish-based spelling
swap | p ph p'         | only some regions have aspirates and ejectives
swap | t th t'         | only some regions have aspirates and ejectives
swap | ch chh ch' ts   | regional forms of ch
swap | s sh            | central varieties keep sh
swap | ll l            | ll is often said and written l before q
swap | w hu            | Spanish-based spelling of w
swap | h j             | Spanish-based spelling of h
