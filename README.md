# Quechua dictionary server

A DICT server (RFC 2229) that finds Quechua entries across regional spellings and beneath chains of suffixes.
