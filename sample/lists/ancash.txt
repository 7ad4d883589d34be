title: Ancash Quechua, with long vowels doubled
region: Ancash
source: Ancash sample list

A few words that show how the server works. Not for citation.
.

word: wayi
class: noun

casa; house
.

word: shimi
class: noun

boca, lengua; mouth, language
.

word: yaku
class: noun

agua; water
.

word: allqu
class: noun

perro; dog
.

word: mikuy
root: miku
class: verb

comer; to eat
.

word: tsaki
class: noun

seco; dry
.
