title: Ayacucho Quechua, in three-vowel spelling
region: Ayacucho
source: Ayacucho sample list

A few words that show how the server works. Not for citation.
.

word: wasi

casa; house
.

word: simi

boca, lengua; mouth, language
.

word: yaku

agua; water
.

word: allqu

perro; dog
.

word: mikuy

comer; to eat
.

word: tanta

pan; bread
.

word: killa

luna, mes; moon, month
.

word: qilla

perezoso; lazy
.

word: chaka

puente; bridge
.

word: wasichay

construir una casa; to build a house
.

word: chiku
source: Example of a line with only a period

punto; the period, which is written
..
and ends a sentence
.
