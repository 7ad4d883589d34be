title: Ancash Quechua, with long vowels doubled
region: Ancash
source: Ancash sample list

A few words that show how the server works. Not for citation.
.

word: wayi

casa; house
.

word: shimi

boca, lengua; mouth, language
.

word: yaku

agua; water
.

word: allqu

perro; dog
.

word: mikuy

comer; to eat
.

word: tsaki

seco; dry
.
