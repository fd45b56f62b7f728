# Notes

## Open questions
- **Does the site's search repeat a stage?** The spec speaks of loops and chains, so here every stage
  runs until it has nothing more to do. `new york => new york city` therefore runs away. A search
  that makes one pass over each stage would not suffer all that is reported.
- **Are namesakes excused under their other names too?** The spec says "never", so they are. If two
  places are both listed as "Paris", even `paris texas => paris france` isn't reported. To have it
  reported, list them under their full names alone.
- **Is it harm if a sample just loses its place, or two of its places trade positions?** Here neither is
  reported. Ignoring "nice hotels" leaves only "france" of `nice hotels france => nce`, and rules may
  turn "paris to rome" into "rome to paris". No place appears that the traveler didn't type. Reporting
  the first would also flag harmless rules, such as one that drops "france" from "paris france".
- **Does the site put its own place names through the rules?** Here it's taken to, so where "the" is
  ignored, a query that gains "hague" is sent to The Hague, and one that gains "valley" to The Valley.
  If the site only knows names as they're listed, those are false alarms.

## Rules that must always hold
1. A rule matches whole words only: a rule about "york" never touches "yorkshire".
2. A one-way rule is never followed backward.
3. Places that already shared a name are never blamed on a rule.
4. Every harmful rewrite is shown as the exact steps from the original query, with none left out.
5. No DEAD RULE headline is contradicted by the steps of any query. A one-way rule that's reported
   never fires. A synonym never starts from the reported phrase unless it has already changed the
   query.
6. The check ends whatever the rules do, and no query that it runs loops or runs away unreported.

## Other rules
- Case, punctuation and invisible characters don't count, and accents do. "&" and an apostrophe
  inside a word are part of it. So `St. => st` rewrites a word to itself, and is a loop.
- A mark that's typed for an apostrophe, such as ‘ or ´, counts as one. The dot of a Catalan "l·l" and
  a Hebrew gershayim are part of a word too.
- Two places share a name if any name of one has the same words as any name of the other. It
  isn't enough that each shares one with a third.
- A stray `,`, `<`, `=`, `>`, `[` or `]` in a rule is refused, and so is a phrase or a name with no
  words. Reading stops at the first mistake.
- In the samples, only a whole line can be a comment. The directory's other columns are skipped.
- The phrases of the rules are run too, to find loops, runaways and cancellations that no name or
  sample shows. They don't count toward `--fired`.
- In `--fired`, a synonym only counts for a query if it makes a variant that no other has made yet.
- A query that loops or runs away is checked for nothing else, so mending that may show more.
- A query names a place wherever it has the place's name, except inside a longer name. It's also sent
  to a place if it gains what the rules make of that place's name, unless those words came from that
  place as the traveler typed it, in either form. A name that ends as just what the rules make of
  another is a collapse.
- A search that ends just as it was typed is never a wrong place, whatever happened on the way.
- One harmful variant is enough for a finding, even if the original query is searched for too.
- Where several chains of steps lead to one variant, only the first that's found is followed further.
  Synonyms try the fewest swaps first, from left to right.
- One fault may be several findings, such as a wrong place and a collapse.
- When many places collapse together, each is listed with one of the others, and not with all. A
  wrong place whose name is shared is shown as the first place that has that name.
- A rule isn't dead if others might bring its words back, even for an unlikely query. Where a short
  search can't settle that, it isn't reported. Words that a synonym wrote itself don't count.
- A dead rule is never blamed on another dead one.
- If one line ignores a phrase twice, the headline says that "a repeat on" that line never fires.
