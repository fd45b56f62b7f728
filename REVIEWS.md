# Reviews

## 2027-01-08, at 045be5f
Tried on the built program:
- About 105,000 random sites with exceptions, each with one edit. `trace` agreed with a model written
  for this review, no query fired a one-way rule that's called dead, and nothing panicked.
- Bad lists of exceptions, odd and broken CSV, odd marks and case, pipes and links. Bad files were refused.
- 200,000 places with many namesakes and as many samples (7 s), 5,000 stages (1 s), and 20,000 exceptions
  or dead rules (3 s at most).

### Bugs, worst first
The first three break rule 9 of NOTES.md: "Nothing is called fixed while it's still there". In each,
`check` no longer reports the finding. But the owner has already ruled, for a cancellation, that this
doesn't make it fixed. Each is run as `compare old new places`.

**1. A loop is called fixed, though an exception still lets queries into it.**

    old:          new:                              places:
    [rewrite]     [rewrite]                         id,name
    st => saint   st => street [except st regis]    rom,Rome
    saint => st   st => saint
                  saint => st

- Right: the loop isn't fixed. Both of its rules are still there, and `trace` of "st regis rome" goes
  around them forever, with either file.
- Got: `Fixed: 1 loop.`, `Not fixed: nothing.` and exit code 0. `check new places` finds no problems.
  With that query as a sample, it's rightly not fixed.

**2. A wrong place is called fixed when a change sends the query to a second one as well.**

    old:          new:                places:
    [rewrite]     [rewrite]           id,name
    ga => gabon   ga => gabon         lgc,La Grange GA
                  la => los angeles   lax,Los Angeles
                                      gab,Gabon

- Right: Los Angeles is new, and Gabon isn't fixed. The report's own steps show `ga => gabon` firing,
  and end at "los angeles grange gabon".
- Got: Los Angeles as `NEW`, and under `Fixed`, `asking for La Grange GA [lgc] leads to Gabon [gab]`.
  `check new places` doesn't mention Gabon as a wrong place either.
- If the old file has just the `la` rule instead, adding the `ga` rule gives `New or worse: nothing.`
  and exit code 0, though it's what sends La Grange to Gabon.

**3. Dead rules are called fixed by an exception that can't save them.** `places` is just its header.

    old:                         new:
    [rewrite]                    [rewrite]
    hotel => inn                 hotel => inn [except hotel california]
    [rewrite]                    [rewrite]
    hotel ritz => ritz hotel     hotel ritz => ritz hotel
    hotel savoy => savoy hotel   hotel savoy => savoy hotel

- Right: both rules are still dead, since every "hotel" that leaves the first stage is followed by
  "california". None of the 21,844 queries of up to seven of these four words fires either.
- Got: `Fixed: 2 dead rules.`, and `check new places` finds no problems. Without the last line of each
  file, it's rightly not fixed. NOTES.md lets `check` give up on a dead rule, but its open question is
  about an exception that can never apply or is repeated, and this one is neither.

**4. The apostrophe ʼ (U+02BC, usual in Ukrainian) doesn't count as one.** Check the rewrite
`o'hare => midway` against the places `ord,OʼHare` and `mdw,Midway`.
- Right: a wrong place and a collapse, as with `O’Hare`. NOTES.md says that a mark that's typed for an
  apostrophe counts as one.
- Got: `Found no problems.` Also, `oʼhare => o'hare` is blamed for confusing `a,OʼHare` with `b,O’Hare`,
  which share a name (rule 3). The ʻokina (U+02BB) does the same, in Hawaiʻi and Hawai‘i.

### For the owner to decide
Each was tried. They're known or may be deliberate, but could hurt a user.
- **Only names, samples and the rules' two sides are run.** `new york => new jersey` with
  `jersey city => york city` loops on "new york city", and `check` finds no problems unless that's listed.
  Should exceptions, and phrases that overlap, be run too?
- **A useless exception hides a dead rule,** and `compare` calls it fixed (the second open question in
  NOTES.md). A second `la => … [except la paz]` never fires, and isn't reported either.
- **A name may become nonsense.** `london => xyzzy` passes, even with the sample `london hotels => lon`,
  since the site is taken to index London as "xyzzy".
- **Any place keeps a sample that has no id.** With "nice hotels" ignored and the town of Best listed,
  "best nice hotels" loses Nice unreported. The larger the directory, the more samples pass like this.
- **Namesakes are excused even against an id.** `paris texas => paris france` passes with the sample
  `paris texas => ptx`, if both places are also listed as "Paris".
- **`[except la paz; la rochelle]` is read as one phrase,** with no warning, so it spares neither. So is a
  list with a full-width comma.
- **A false alarm:** with St Louis also listed as Saint Louis, `st => saint` is said to send St Louis Park
  there. Each such name needs its other spelling listed.
- **An edited cancellation is both fixed and new.** After `mt => mount`, change a later stage's
  `mount => mt` to `mount isa => mt isa`. The old one is called fixed, though Mt Isa still goes there and back.
- **Turkish capitals:** a rule about DİYARBAKIR doesn't match Diyarbakır, though case isn't meant to count.
