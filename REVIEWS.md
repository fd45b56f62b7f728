# Reviews

Bugs 1 to 5 and 7 have since been mended, and exceptions are now run as queries. Bugs 6, 8 and 9 are open.

## 2027-01-08, at 045be5f
Tried on the built program:
- About 105,000 random sites with exceptions, each with one edit. `trace` agreed with a model written
  for this review, no query fired a one-way rule that's called dead, and nothing panicked.
- Bad lists of exceptions, odd and broken CSV, odd marks and case, pipes and links. Bad files were refused.
- 200,000 places with many namesakes and as many samples (7 s), 5,000 stages (1 s), and 20,000 exceptions
  or dead rules (3 s at most).

### Bugs, worst first
The first three break rule 9 of NOTES.md: "Nothing is called fixed while it's still there". In each,
`check` no longer reports the finding. But the owner has already ruled, for a cancellation, that this
doesn't make it fixed. Each is run as `compare old new places`.

**1. A loop is called fixed, though an exception still lets queries into it.**

    old:          new:                              places:
    [rewrite]     [rewrite]                         id,name
    st => saint   st => street [except st regis]    rom,Rome
    saint => st   st => saint
                  saint => st

- Right: the loop isn't fixed. Both of its rules are still there, and `trace` of "st regis rome" goes
  around them forever, with either file.
- Got: `Fixed: 1 loop.`, `Not fixed: nothing.` and exit code 0. `check new places` finds no problems.
  With that query as a sample, it's rightly not fixed.

**2. A wrong place is called fixed when a change sends the query to a second one as well.**

    old:          new:                places:
    [rewrite]     [rewrite]           id,name
    ga => gabon   ga => gabon         lgc,La Grange GA
                  la => los angeles   lax,Los Angeles
                                      gab,Gabon

- Right: Los Angeles is new, and Gabon isn't fixed. The report's own steps show `ga => gabon` firing,
  and end at "los angeles grange gabon".
- Got: Los Angeles as `NEW`, and under `Fixed`, `asking for La Grange GA [lgc] leads to Gabon [gab]`.
  `check new places` doesn't mention Gabon as a wrong place either.
- If the old file has just the `la` rule instead, adding the `ga` rule gives `New or worse: nothing.`
  and exit code 0, though it's what sends La Grange to Gabon.

**3. Dead rules are called fixed by an exception that can't save them.** `places` is just its header.

    old:                         new:
    [rewrite]                    [rewrite]
    hotel => inn                 hotel => inn [except hotel california]
    [rewrite]                    [rewrite]
    hotel ritz => ritz hotel     hotel ritz => ritz hotel
    hotel savoy => savoy hotel   hotel savoy => savoy hotel

- Right: both rules are still dead, since every "hotel" that leaves the first stage is followed by
  "california". None of the 21,844 queries of up to seven of these four words fires either.
- Got: `Fixed: 2 dead rules.`, and `check new places` finds no problems. Without the last line of each
  file, it's rightly not fixed. NOTES.md lets `check` give up on a dead rule, but its open question is
  about an exception that can never apply or is repeated, and this one is neither.

**4. The apostrophe ʼ (U+02BC, usual in Ukrainian) doesn't count as one.** Check the rewrite
`o'hare => midway` against the places `ord,OʼHare` and `mdw,Midway`.
- Right: a wrong place and a collapse, as with `O’Hare`. NOTES.md says that a mark that's typed for an
  apostrophe counts as one.
- Got: `Found no problems.` Also, `oʼhare => o'hare` is blamed for confusing `a,OʼHare` with `b,O’Hare`,
  which share a name (rule 3). The ʻokina (U+02BB) does the same, in Hawaiʻi and Hawai‘i.

### For the owner to decide
Each was tried. They're known or may be deliberate, but could hurt a user.
- **Only names, samples and the rules' two sides are run.** `new york => new jersey` with
  `jersey city => york city` loops on "new york city", and `check` finds no problems unless that's listed.
  Should exceptions, and phrases that overlap, be run too?
- **A useless exception hides a dead rule,** and `compare` calls it fixed (the second open question in
  NOTES.md). A second `la => … [except la paz]` never fires, and isn't reported either.
- **A name may become nonsense.** `london => xyzzy` passes, even with the sample `london hotels => lon`,
  since the site is taken to index London as "xyzzy".
- **Any place keeps a sample that has no id.** With "nice hotels" ignored and the town of Best listed,
  "best nice hotels" loses Nice unreported. The larger the directory, the more samples pass like this.
- **Namesakes are excused even against an id.** `paris texas => paris france` passes with the sample
  `paris texas => ptx`, if both places are also listed as "Paris".
- **`[except la paz; la rochelle]` is read as one phrase,** with no warning, so it spares neither. So is a
  list with a full-width comma.
- **A false alarm:** with St Louis also listed as Saint Louis, `st => saint` is said to send St Louis Park
  there. Each such name needs its other spelling listed.
- **An edited cancellation is both fixed and new.** After `mt => mount`, change a later stage's
  `mount => mt` to `mount isa => mt isa`. The old one is called fixed, though Mt Isa still goes there and back.
- **Turkish capitals:** a rule about DİYARBAKIR doesn't match Diyarbakır, though case isn't meant to count.

## 2027-01-08, second review, at bd5a5ef
The code is as the first review saw it, so its bugs stand. Tried on the built program:
- 20,000 random sites, with their synonyms reordered or an unrelated stage added. 40,000 more, with a rule
  added or removed, and with the directory's rows reversed. Nothing panicked, and the order of the rows
  never changed which places are harmed.
- Repeated rules, places with many names, 50,000 rules that share a word, the options at their limits,
  line numbers under each line ending, and a full or closed output.

### Bugs, worst first
**5. `compare` passes a change that kills a working rule, if that rule is written twice.** The directory is
`nyc,New York`, and the sample is `the big apple => nyc`. The new file adds the first two lines:

    [ignore]
    the
    [rewrite]
    the big apple => new york
    the big apple => new york

- Right: a new dead rule and exit code 1, as there is without the repeat. The old rules search for
  "new york", and the new ones for "big apple", so the old rules didn't already do that harm (rule 8).
- Got: `New or worse: nothing.`, `Not fixed: 1 dead rule.` and exit code 0, though `check` now finds two.
  NOTES.md does call alike dead rules the same, but here that hides a copy that used to fire.

**6. Samples with ids take minutes if places have many names,** as when they're listed in every language.
The rules only ignore `cheap`. There are 1,000 places with 200 names each (`p7,City7x0` to `p7,City7x199`),
and 200,000 samples such as `cheap flights from city7x0 to city8x0 => p8`.
- Right: a few seconds. README.md gives 1.5 for as many names and samples, and doesn't list this as slow.
- Got: 182 s, against 4 s without the ids. With just `cheap <=> budget <=> low cost` and
  `flights <=> flight <=> airfare <=> plane tickets`, 50,000 samples take 310 s, against 7 s. Twice the
  names for each place take nearly four times as long.

The rest break rule 9, "Nothing is called fixed while it's still there, or may only be hidden", in ways that
bugs 1 to 3 don't show. In each, the new file adds the line that's marked `+`.

**7. A dead rule is called fixed by an unrelated rule.** Unlike bug 3, this needs no exception. The directory
is just its header.

      [ignore]
      the
      [rewrite]
      den haag => the hague
      the big apple => new york
    + apple store => apple

- Right: not fixed. Every "the" in the second stage is still followed by "hague". In a model, none of the
  960,799 queries of up to seven of these rules' words ("new york" aside) fires line 5.
- Got: `Fixed: 1 dead rule.`, `Not fixed: nothing.` and exit code 0. `check` finds no problems in the new
  file. Adding an `[ignore]` stage of `cheap` between the two rewrites does the same.

**8. A wrong place is called fixed when it's only hidden, because the other place's name now runs away.**
The places are `hag,The Hague` and `obb,Haag Oberbayern`.

    + [rewrite]
    + the hague => the hague nl
      [ignore]
      the
      [rewrite]
      haag => hague

- Right: a new runaway, and the wrong place isn't fixed. Haag Oberbayern is still searched as
  "hague oberbayern", by the same step.
- Got: the runaway, and `Fixed: 1 wrong place.` Taking the runaway out again shows it as `NEW`. NOTES.md's
  list of ways to be hidden leaves this one out.

**9. A cancellation is called fixed when a third rule fires between its two.** The place is `isa,Mt Isa`.

      [rewrite]
      mt => mount
    + isa => isa qld [except isa qld]
      [rewrite]
      mount isa => mt isa

- Right: not fixed. `trace` of Mt Isa still shows "mt" become "mount" and then "mt" again, and
  "mt isa qld" comes back to just what it was. With that as a sample, it's rightly not fixed.
- Got: `Fixed: 1 cancellation.` and exit code 0. `check` finds no problems in the new file.

### For the owner to decide
Each was tried, and isn't in the first review's list.
- **A nickname can stop working unreported.** Delete `big apple => new york`, with the sample
  `big apple => nyc`. `compare` says `New or worse: nothing.`, since a sample can only lose a place that it
  names. Should one with an id be reported if the old rules found its place and the new ones don't?
- **A lost place is "fixed" by a change to another place's name.** With "nice hotels" ignored, "Nice hotels
  with lake view" loses Nice. Ignore "city" too, and Lake City becomes "lake", so the same search now keeps
  a place: `Fixed: 1 lost place.`
- **Sorting synonyms can fail `compare`.** Write six words each for "cheap", "hotel" and "near", and five
  for "beach", as pairs like `hotel <=> inn`. The sample "cheap hotel near beach" has too many variants.
  Sort the lines, and other rules are blamed: `NEW RUNAWAY`, with `Before: ran away.` and exit code 1.
- **A lower-case İ isn't matched.** Python lowers İzmir to "i̇zmir", with U+0307, so a log of queries may
  have it that way. A rule about İzmir doesn't fire on it.
- **Ignored phrases split only at ASCII commas.** `the，cheap` is read as one phrase, with no warning.
- **Dead rules that share a common word are slow.** Ignore "the", and then have `den haag => the hague`,
  45,000 rules like `code1 => brand1 hotel` and 5,000 like `the inn1 hotel => inn1`. That takes 33 s.
