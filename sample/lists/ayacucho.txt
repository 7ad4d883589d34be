title: Ayacucho Quechua, in three-vowel spelling
region: Ayacucho
source: Ayacucho sample list

A few words that show how the server works. Not for citation.
.
