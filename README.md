# Search Synonym Rule Checker

A travel site's search team adds ignored words, rewrites and synonyms for years, and each of those rules
fixes one complaint. Together they can loop, cancel each other, or send a traveler who asks for one place
to another. This command-line program finds such faults, by running the site's place names and sample
queries through its rules. It shows each fault with the exact steps that lead to it.

## Checking a set of rules
Run these commands from the top of the project. The first builds the program, and the second checks the
rules in example/, which have faults on purpose.

    stet build -o tmp/synonyms
    tmp/synonyms check example/rules.txt example/destinations.csv example/samples.txt

The report lists each fault, or *finding*, with the queries that it harms. This excerpt has only its first
four lines and its last two:

    WRONG PLACE: asking for La Paz [lpb] leads to Los Angeles [lax]
      La Paz (destinations, line 3)
        0.  "la paz"
        1.  "los angeles paz"  word 1, line 8: la => los angeles
    …
    Ran 12 place names and 4 sample queries, which fired 14 of 16 rules.
    Found 4 wrong places, 2 collapses, 1 erased place, 1 loop, 1 runaway, 1 cancellation, 1 dead rule.

Step 0 is the query as it was typed. In step 1, the rule on line 8 *fires* on the first word. Add `--brief`
to see just the first query for each finding, or `--fired` to see how many queries set off each rule.

After the names and samples, `check` runs the phrases on both sides of each rule, and then all the
exceptions, in the order written. Those are only checked for loops, runaways and cancellations.

Every command exits with 0 if all is well, 1 if it found problems, 2 for bad input and 3 if its output was
lost. For `trace`, a problem is a loop or a runaway, and for `compare`, it's a new or worse finding.

## Following one query
`trace` shows the steps of one query, and of each variant that synonyms make of it.

    tmp/synonyms trace example/rules.txt "flights to Roma"

It prints:

    0.  "flights to roma"
    1.  "roma"             word 1, line 4: ignore flights to

    0.  "flights to roma"
    1.  "roma"             word 1, line 4: ignore flights to
    2.  "rome"             word 1, line 20: roma <=> rome

    Searched as "roma" or "rome".

## Comparing two versions
`compare` checks the old rules and the new ones, and shows just what the change does. This change mends a
loop, and ignores one phrase too many:

    sed '/saint => st/d; s/cheap, nice/&, new york/' example/rules.txt > tmp/new.txt
    tmp/synonyms compare example/rules.txt tmp/new.txt example/destinations.csv example/samples.txt

It prints:

    NEW ERASED: nothing is left of a name of New York [nyc]
      New York (destinations, line 4)
        0.  "new york"
        1.  ""          word 1, line 5: ignore new york
        Before: searched as "new york".

    Line 5 (ignore new york) is new, and fires in 1 finding above.

    Fixed, with the old line numbers:
      LOOP: a query goes around lines 9 and 13 forever

    Ran 12 place names and 4 sample queries, and the searches changed for 2.
    New or worse: 1 erased place.
    Fixed: 1 loop.
    Not fixed: 4 wrong places, 2 collapses, 1 erased place, 1 runaway, 1 cancellation, 1 dead rule.

- A finding is `NEW` if the old rules don't have it. It's `WORSE` if it harms more names or samples, and
  then only those are shown. Lines, stages and steps don't count, so a comment changes nothing.
- If a rule is written more than once, and the change leaves every copy dead where one wasn't, the first
  copy is `NEW`.
- `Before:` says what the old rules did with the query.
- A finding isn't fixed if it may only be hidden. That's so if a sample that lost its place is now sent to
  a wrong one, or, for any finding but a dead rule, if one of its queries now loops or runs away.
- A dead rule that's still in the new file is only fixed if a query is seen to fire it (for a synonym,
  from the dead phrase, before it has changed the query). The queries that are tried are the names, the
  samples, and the new rules' phrases and exceptions.
- `--brief` and the limits work as in `check`. NOTES.md says just when two findings are the same.

## The files
**Rules** are in stages, which run from top to bottom. There may be any number of each kind, in any
order, and `#` starts a comment.

    [ignore]
    the, hotels in

    [rewrite]
    nyc => new york
    la => los angeles [except la paz, la rochelle]

    [synonyms]
    rome <=> roma <=> rom

- An `[ignore]` or `[rewrite]` stage fires its first rule that matches, at the leftmost match, and
  starts over until none matches. So `new york => new york city` runs away.
- A rewrite may end with exceptions, each a longer phrase that contains its left side. That rule doesn't
  match inside one of them, in the query as it is at that step, so "la paz to la" becomes
  "la paz to los angeles". Reports print the rule without its list.
- A `[synonyms]` stage keeps the query, and adds every variant that swaps lead to, so synonyms chain.
  A phrase isn't swapped where it's inside a longer phrase of the same stage.

**Destinations** are a CSV file with the columns `id` and `name`. Repeat an id to give a place another
name. Places that share a name are *namesakes*, and no rule is blamed for confusing them.

**Samples** are optional, with one query on each line. A sample asks for the places that it names,
unless it ends with the id of the place that's meant, as in `big apple => nyc`.

## What it reports
A query's *searches* are what it ends as, once it has been through all the stages.

| Finding | Meaning |
|-|-|
| WRONG PLACE | The words that asked for one place end up naming only others, each of which is a finding. |
| COLLAPSE | The names of two places become the same query. |
| ERASED | No word is left of a place's name. |
| LOST PLACE | A sample names a place, and none of its searches keeps a name of that place or of a namesake, as listed or as the rules make it. If the sample has no id, keeping any place is enough. |
| LOOP | A stage brings a query back to what it was, and so never ends. |
| RUNAWAY | A query gains over 16 words, is rewritten over 1,000 times in a stage, or gets over 1,000 variants. `--max-growth`, `--max-steps` and `--max-variants` change these. |
| CANCELLATION | A later stage changes a query back to what it was before an earlier one. |
| DEAD RULE | An earlier stage, or a rule above it, always removes the rule's words. For a synonym this is about one phrase, which it never starts from unless it has already changed the query. A line with exceptions only counts if none of them could spare the words. |

## What's proved, and what's only tested
In short, it's proved that the recorded steps follow the rules exactly, that the check ends, and that each
finding comes with such steps. It's also proved that `compare` leaves out no new harm that `check` finds,
and calls nothing fixed that `check` still finds. That `check` misses nothing is mostly only tested, and so
are reading the files, printing the report and deciding when two findings are the same.

The proofs begin once the files have been read and split into words, and end before the findings are
printed. They hold for all rules, places and queries, but don't rule out a crash, as when memory runs
out. `stet prove` checks the proofs, and `stet test --scripts` runs the tests.

### Proved of the steps
- A step replaces a run of whole words, in a way that its rule allows, and changes nothing else. A
  one-way rule only ever replaces its left side with its right.
- A rule never fires inside one of its exceptions. Anywhere else, its left side counts as a match.
- The recorded steps start from the original query, and each starts from just what the last one left.
- They take the stages in order. An ignore or rewrite stage fires its first rule that matches, at the
  leftmost match, and a query leaves it only when none matches.
- A query either gets through every stage, or is halted because it came back to an earlier form or
  reached a limit.
- The check ends, and every name or sample that's halted is shown under a loop or a runaway. That each
  name in the directory is run is only tested. A query that isn't run may still loop.

### Proved of the findings
These hold for each finding that's reported. That no wrong place, collapse, erased name, cancellation or
dead rule is missed is only tested. So is collecting what the rules make of each name.
- Each finding has at least one query to show it, with steps that start from that query.
- No wrong place or collapse is about two places that the directory lists under a common name.
- **Wrong place:** the query names or means the first place. It ends as a different query, which has a
  name of the second, or what the rules make of one. That it's the words for the first place which
  became the second is only tested.
- **Collapse:** in each pair, a name of each place ends as the same query, which isn't empty.
- **Erased:** a name of the place ends with no words.
- **Lost place:** the sample names or means the place, and is shown with the steps of its first
  search. If it has an id, no search keeps that place or a namesake. If it has none, no search keeps any
  place. That a name inside a longer one can't be lost is only tested.
- **No lost place is missed** in a sample that's checked for one. That every sample is checked, unless
  it's a wrong place, is only tested.
- **Loop, cancellation:** the query comes back to what it was, and the blamed rules are just those
  that fired in between.
- **Runaway:** every blamed rule fired in the steps shown.
- **Dead rule:** no query, however long, sets the rule off with that phrase, unless the rule is a
  synonym that has already changed the query. The rule that's blamed comes earlier, and matches every
  query that has the phrase, despite any exceptions.

### Proved of `compare`
These are about how it picks from what `check` finds in the two versions. Deciding when two findings are
the same is only tested, and so is checking each version with the right files.
- A finding of the new rules is listed as new, with all its queries and their steps, unless `check` found
  it for the old rules too, or it's a collapse of two places that already collapsed.
- A dead rule is also listed as new if it's the first copy of that rule, `check` reports every copy for
  that phrase, and there was an old copy that it didn't report.
- If it isn't new, a name or sample is only left out if the old rules did it that harm, and a pair of
  names only if they already ended as the same query.
- A finding isn't called fixed if `check` still finds it, or if it's a collapse whose two places still
  end as the same query.
- Nor is it called fixed if one of its queries now loops or runs away (unless it's a dead rule), or if
  it's a lost place and one of its samples is now a wrong place.
- A dead rule isn't called fixed unless, for each copy of it in the new rules, there's a query whose run
  first fires that copy from the dead phrase. For a synonym, another copy in the same stage will do. That
  all the names, samples, phrases and exceptions are tried is only tested.

It isn't proved that any other finding that's called fixed is really gone. The known limits below
include some that aren't.

### Only tested
- The printed reports of generated sites are compared with plain models. The wrong places, collapses,
  erased names, lost places, loops, runaways and cancellations of the names and samples have to be just
  those that the models find, with wrong and lost places in order. The rules' own phrases and exceptions
  have to be checked too, and every printed step is replayed from the rules file.
- The whole report of `compare` is compared with a plain model's, on generated edits. That covers leaving
  out old harms, listing all that's fixed, the `Before:` lines, where to look first and the totals.
  Changing the comments, spacing and case of generated rules has to show nothing.
- A plain model of the stages checks, on generated rules, that synonyms make every variant that they should
  and no other, and that a query is halted at exactly the limit.
- Planted faults check that a wrong place is found however the rules respell it, and that one never hides
  another. They also check that the rules which need a removed phrase are all found to be dead, if no
  others can bring it back.
- Generated rules check that the printed steps of short queries contradict no DEAD RULE headline, and that
  a dead rule isn't blamed on another. Within one stage, it has to be blamed on the rule that goes first,
  of those whose exceptions can't spare its words.
- The rest is mostly tested by examples: reading the files, splitting text into words, which rules a
  runaway is blamed on, finding other dead rules, the options and the exit codes.

## Known limits
### What `check` gets wrong
- It passes a rule that turns a name into nonsense, such as `london => xyzzy`, since it takes the site to
  list London as "xyzzy" too.
- It only runs the names, the samples, and the rules' own phrases and exceptions, so it misses a loop that
  none of them enters. That can be a loop of phrases that only overlap: `new york => new jersey` and
  `jersey city => york city` loop on "new york city", which is only found if it's a name or a sample.
- It may miss a dead rule if the line that removes its words has exceptions, or if other rules write some
  of those words.
- A wrong place can be a false alarm, as when "nueva york" is taken for York. To stop that, list the
  missing name in the directory.

### What `compare` gets wrong
It can miss whatever `check` misses, and it has these faults of its own:
- It wrongly calls a wrong place fixed once the other place's name runs away.
- It wrongly calls a cancellation fixed once a third rule fires between its two. If one of the two is
  reworded and they still cancel, it lists the cancellation as both fixed and `NEW`.
- It calls a lost place fixed if a change to another place's name makes the search keep that one. Ignoring
  "city" turns Lake City into "lake", and then "Nice hotels with lake view" no longer seems to lose Nice.
- It passes deleting `big apple => new york`, despite the sample `big apple => nyc`, since a sample can only
  lose a place that it names.
- It passes ignoring "the" above `the uk <=> britain`, if that synonym is written twice.
- Sorting synonyms can make an old runaway `NEW`, since other lines are then blamed for it.
- It doesn't call a dead rule fixed if none of the queries that it tries fires the rule, even where `check`
  is silent and some other query would fire it. Add that query as a sample.

### Reading text
- Only an ASCII comma splits a list. So `the，cheap` and `[except la paz; la rochelle]` are each read as one
  phrase, with no warning.
- The Turkish ı doesn't match I, and an i with a combining dot doesn't match İ.

### Time and memory
test/large.py checks 200,000 places, as many samples and 50,000 rules, which takes about 1.5 seconds and
450 MB. Comparing two versions of those rules takes about 3.5 seconds and 850 MB. `compare` keeps every
query's searches, so it needs about 250 MB for each million of them.

A few unusual inputs cost `check` much more than their size suggests:

| Input | Takes | If it's doubled |
|-|-|-|
| 400 synonyms in one rule | 6 seconds | 8 times that |
| 5,000 synonyms that each have the same ignored word on one side | 3 seconds | 4 times that |
| 5,000 namesakes, whose other names all become the one they share | 2 seconds | 4 times that |
| 2,000 samples that each lose the same 2,000 namesakes | 3 seconds and 2 GB, with `--brief` | 4 times that |
| 1,000 samples that are each sent to the same 1,000 places, whose names collapse | 1.5 seconds and 370 MB, with `--brief` | 4 times that |
| 1,000 exceptions to a rule that matches in 200,000 names | 4 seconds | up to 4 times that |
| 20,000 exceptions to one rule | 2 seconds | 4 times that |
| 200,000 samples with ids, on 1,000 places of 200 names each | about 2 minutes | 4 times that, for twice the names |
| 5,000 dead rules that share a word with 45,000 others | about 20 seconds | 4 times that |
| One sample of 8,000 words, of which half are ignored | 2 GB | 4 times that |
