title: Cusco Quechua, in five-vowel spelling
region: Cusco
source: Cusco sample list

A few words that show how the server works. Not for citation.
.
