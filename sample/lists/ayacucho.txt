title: Ayacucho Quechua, in three-vowel spelling
region: Ayacucho
source: Ayacucho sample list

A few words that show how the server works. Not for citation.
.

word: wasi
class: noun

casa; house
.

word: simi
class: noun

boca, lengua; mouth, language
.

word: yaku
class: noun

agua; water
.

word: allqu
class: noun

perro; dog
.

word: mikuy
root: miku
class: verb

comer; to eat
.

word: tanta
class: noun

pan; bread
.

word: killa
class: noun

luna, mes; moon, month
.

word: qilla
class: noun

perezoso; lazy
.

word: chaka
class: noun

puente; bridge
.

word: wasichay
root: wasicha
class: verb

construir una casa; to build a house
.

word: chiku
class: noun
source: Example of a line with only a period

punto; the period, which is written
..
and ends a sentence
.
