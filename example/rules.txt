# Each of these rules once fixed a complaint.

[ignore]
the, hotels in, flights to
cheap, nice

[rewrite]  # Abbreviations
la => los angeles
st => saint
mt => mount
rio => rio de janeiro
the big apple => new york
saint => st
bombay => mumbai

[rewrite]  # Match the spelling of a partner's feed
mount => mt

[synonyms]
rome <=> roma
georgia <=> ga
gabon <=> ga
