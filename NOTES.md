# Notes

## Open questions
- **If the rules make the same words of two different names, is that a shared name?** With "new" ignored,
  a query that gains "york" leads to York and to New York. They don't share a name in the directory, and
  one wrong place mustn't hide another, so each gets a finding.
- **Is a dead rule fixed if only one of its copies is seen to fire?** With `la => lax` written twice, giving
  both the same exception silences `check`, though the second still never fires. So it isn't fixed: every
  copy that's left has to fire. Copies of a synonym in one stage fire together.

## Rules that must always hold
1. A rule matches whole words only: a rule about "york" never touches "yorkshire".
2. A one-way rule is never followed backward.
3. Places that already shared a name are never blamed on a rule, under any of their names.
4. Every harmful rewrite is shown as the exact steps from the original query, with none left out.
5. No DEAD RULE headline is contradicted by the steps of any query. A one-way rule that's reported
   never fires. A synonym never starts from the reported phrase unless it has already changed the
   query.
6. The check ends whatever the rules do, and no query that it runs loops or runs away unreported.
7. A sample that loses its place is always reported, with its exact steps. One whose search keeps the
   place, or a namesake, is never reported as losing it.
8. `compare` shows whatever `check` reports for the new rules, with its exact steps, unless the old
   rules already did that harm. Changing only comments, spacing or case shows nothing.
9. Nothing is called fixed while it's still there, or may only be hidden.
10. A rule never fires inside one of its exceptions.
11. Allowing exceptions changes no answer for a rules file that has none, and doesn't slow it.
12. One wrong place never hides another.
13. A change that kills the last working copy of a rule fails `compare`, if `check` reports every copy.
14. A dead rule that's still in the file is never called fixed unless some query fires it.

## Exceptions
- A rewrite doesn't match where all the words of its left side stand inside one of its own exceptions,
  in the query as it is at that step. It fires at its leftmost other match, and other rules may still
  take those words.
- A match that's passed over is no step, and doesn't count for `--fired` or the limits. A rule is
  always printed without its list.
- Each exception has to contain the left side, as whole words, and be longer. A list that's empty,
  unclosed or followed by anything but a comment is refused. `except` is in lower case and has a space
  after it. Other spacing doesn't count, and an exception may be listed twice.
- A line with exceptions only makes a rule dead if it matches that rule's phrase whatever words stand
  around it. That's judged without asking whether other rules take the exception's words, or whether the
  later rule has the same exception. So a second `la => … [except la paz]` isn't reported, nor is a rule
  that only a useless exception could save.
- A DEAD RULE headline that blames a line with exceptions quotes the dead rule's whole phrase.

## Lost places
- A search *keeps* a place if it contains, as whole words, a name of that place or of a namesake,
  either as listed or as the rules make it. An erased name's empty result keeps nothing.
- A sample with an id loses that place if it names it as typed, and none of its searches keeps it.
- A sample without an id loses each place that it names, if none of its searches keeps any place at
  all. So shortening "paris france" to "paris" passes.
- A name inside a longer one is kept, though it isn't named: "new york" keeps York, and can't lose it.
- A sample that's reported as a wrong place, a loop or a runaway isn't also reported as lost.
- Each lost place is one finding. Its samples follow in order, once each, with the steps of the first
  search that `trace` lists.
- These findings follow ERASED, in the order of their first samples, then from left to right, then as
  in the directory, where a place stands at its first row.

## Comparing two versions
- Rules are *alike* if they have the same kind and phrases, in whatever stage. A synonym's phrases may
  be in any order, and a rewrite's exceptions don't count.
- Two findings of one kind are the same if they're about the same places in the same roles, or each
  rule that either blames is like one that the other blames. Two dead rules are the same if they're
  alike and have the same dead phrase, whatever blocks them.
- A file *has* each finding that `check` reports, and the collapse of any two places whose names end as
  the same nonempty query.
- A finding is NEW if the old rules don't have it. Otherwise it's WORSE, with just the names and samples
  that it didn't harm, or the pairs of names that didn't meet. A rule's own phrase makes nothing worse.
- Alike rules are *copies* of each other. If the old rules had a copy that wasn't reported dead for a
  phrase, and every copy now is, the first is NEW even though the old rules have that finding.
- A finding may only be hidden if a query that `check` shows for it now loops or runs away (a dead
  rule's aside), or if a sample of a lost place is now a wrong place.
- A dead rule is still in the file if a rule there is like it. A query fires it even if that query then
  loops or runs away.
- A cancellation whose query still goes there and back isn't fixed, even if `check` no longer finds it.
- A new rule "fires in" a finding if it's in the steps that are shown for the first query or pair. The
  query's other variants don't count.
- A query's searches have changed if their set has. One that loops or runs away has none.
- As in `check`, the "and 2 more" of `--brief` counts queries, so a pair of names is two.

## Other rules
- Stages repeat: each runs until it has nothing more to do, so `new york => new york city` runs away.
- Namesakes are excused under all their names. If two places are both listed as "Paris", even
  `paris texas => paris france` isn't reported.
- The site puts its own place names through the rules. Where "the" is ignored, a query that gains
  "hague" is sent to The Hague.
- Two places that trade positions are no harm, as when "paris to rome" becomes "rome to paris".
- Case, punctuation and invisible characters don't count, and accents do. "&" and an apostrophe
  inside a word are part of it. So `St. => st` rewrites a word to itself, and is a loop.
- A mark that's typed for an apostrophe, such as ‘, ´, ʼ (U+02BC) or ʻ (U+02BB), counts as one. The dot of
  a Catalan "l·l" and a Hebrew gershayim are part of a word too.
- Two places share a name if any name of one has the same words as any name of the other. It
  isn't enough that each shares one with a third.
- A stray `,`, `<`, `=`, `>`, `[` or `]` in a rule is refused, and so is a phrase or a name with no
  words. Reading stops at the first mistake.
- In the samples, only a whole line can be a comment. The directory's other columns are skipped.
- A rule's phrase or exception is only shown for a finding that has no other query. It's run once,
  under the line where it first comes up, with the exceptions last. It counts toward neither `--fired` nor
  the totals of queries.
- In `--fired`, a synonym only counts for a query if it makes a variant that no other has made yet.
- A query that loops or runs away is checked for nothing else, so mending that may show more.
- A query names a place wherever it has the place's name, except inside a longer name. It's also sent
  to a place if it gains what the rules make of that place's name, unless those words came from that
  place as the traveler typed it, in either form. A name that ends as just what the rules make of
  another is a collapse.
- Each wrong place that a query's words lead to is a finding. Those that it names outright come first, and
  then those that it has as the rules make them. Both are in the order of its searches, and then of the
  places asked for, and then from left to right.
- A search that ends just as it was typed is never a wrong place, whatever happened on the way.
- One harmful variant is enough for a finding, even if the original query is searched for too.
- Where several chains of steps lead to one variant, only the first that's found is followed further.
  Synonyms try the fewest swaps first, from left to right.
- One fault may be several findings, such as a wrong place and a collapse.
- When many places collapse together, each is listed with one of the others, and not with all. A
  wrong place whose name is shared is shown as the first place that has that name.
- A rule isn't dead if others might bring its words back, even for an unlikely query. Where a short
  search can't settle that, it isn't reported. Words that a synonym wrote itself don't count.
- A line "always removes" some words if no query gets past it with them. Another rule may take them
  sooner, and a line such as `rio => rio grande` writes them again until it's reported as a runaway.
- A dead rule is never blamed on another dead one.
- If one line ignores a phrase twice, the headline says that "a repeat on" that line never fires.
