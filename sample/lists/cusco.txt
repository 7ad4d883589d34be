title: Cusco Quechua, in five-vowel spelling
region: Cusco
source: Cusco sample list

A few words that show how the server works. Not for citation.
.

word: wasi
class: noun

casa; house
.

word: simi
class: noun

boca, lengua; mouth, language
.

word: unu
class: noun

agua; water
.

word: alqo
class: noun

perro; dog
.

word: mikhuy
root: mikhu
class: verb

comer; to eat
.

word: t'anta
class: noun

pan; bread
.

word: tanta
class: noun

reunión; gathering
.

word: thanta
class: noun

viejo, gastado; worn out
.

word: qella
class: noun

perezoso; lazy
.

word: Qosqo
class: noun

Cusco
.

word: ñan
class: noun

camino; road
.
