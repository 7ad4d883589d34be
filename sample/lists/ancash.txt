title: Ancash Quechua, with long vowels doubled
region: Ancash
source: Ancash sample list

A few words that show how the server works. Not for citation.
.
