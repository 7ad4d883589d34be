title: Cusco Quechua, in five-vowel spelling
region: Cusco
source: Cusco sample list

A few words that show how the server works. Not for citation.
.

word: wasi

casa; house
.

word: simi

boca, lengua; mouth, language
.

word: unu

agua; water
.

word: alqo

perro; dog
.

word: mikhuy

comer; to eat
.

word: t'anta

pan; bread
.

word: tanta

reunión; gathering
.

word: thanta

viejo, gastado; worn out
.

word: qella

perezoso; lazy
.

word: Qosqo

Cusco
.

word: ñan

camino; road
.
