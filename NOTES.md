# Notes

## Rules that must always hold
1. A rule matches whole words only: a rule about "york" never touches "yorkshire".
2. A one-way rule is never followed backward.
3. Places that already shared a name are never blamed on a rule, under any of their names. If two places
   are both listed as "Paris", even `paris texas => paris france` isn't reported.
4. Every harmful rewrite is shown as the exact steps from the original query, with none left out.
5. No DEAD RULE headline is contradicted by the steps of any query. A one-way rule that's reported
   never fires. A synonym never starts from the reported phrase unless it has already changed the
   query.
6. The check ends whatever the rules do, and no query that it runs loops or runs away unreported.
7. A sample that loses its place is always reported, with its exact steps. One whose search keeps the
   place, or a namesake, is never reported as losing it.
8. `compare` shows whatever `check` reports for the new rules, with its exact steps, unless the old
   rules already did that harm. Killing the last working copy of a rule is a new harm, and fails
   `compare`, if `check` reports every copy. Changing only comments, spacing or case shows nothing.
9. Nothing is called fixed while it's still there, or may only be hidden. So a dead rule that's still in
   the file is only fixed if every copy of it is seen to fire. README.md's
   [known limits](README.md#known-limits) list the cases in which `compare` still breaks this rule.
10. A rule never fires inside one of its exceptions.
11. One wrong place never hides another.

The rest are the rules that neither SPEC.md nor README.md gives.

## Reading the files
- Case, punctuation and invisible characters don't count, and accents do. So `St. => st` rewrites a word
  to itself, and is a loop.
- "&", an apostrophe inside a word, the dot of a Catalan "l·l" and a Hebrew gershayim are part of a word.
  A mark that's typed for an apostrophe, such as ‘, ´, ʼ (U+02BC) or ʻ (U+02BB), counts as one.
- A stray `,`, `<`, `=`, `>`, `[` or `]` in a rule is refused, and so is a phrase or a name with no
  words. Reading stops at the first mistake.
- An exception is refused unless it has the left side as whole words, and is longer. So is a list of them
  that's empty, unclosed or followed by anything but a comment. `except` is in lower case and has a space
  after it. Other spacing doesn't count, and an exception may be listed twice.
- In the samples, only a whole line can be a comment. The directory's other columns are skipped.

## Running a query
- An exception only holds back a match whose words all stand inside it. The rule fires at its leftmost
  other match, and other rules may still take those words.
- A match that's held back is no step, and doesn't count for `--fired` or the limits.
- Where several chains of steps lead to one variant, only the first that's found is followed further.
  Synonyms try the fewest swaps first, from left to right.
- In `--fired`, a synonym only counts for a query if it makes a variant that no other has made yet.
- A rule's phrase or exception is only shown for a finding that has no other query. It's run once,
  under the line where it first comes up, with the exceptions last. It counts toward neither `--fired` nor
  the totals of queries.
- A query that loops or runs away is checked for nothing else, so mending that may show more.

## Wrong places and collapses
- Two places share a name, and are *namesakes*, if any name of one has the same words as any name of the
  other. It isn't enough that each shares one with a third, or that the rules make their names the same.
- A query names a place wherever it has the place's name, except inside a longer name.
- The site puts its own place names through the rules. Where "the" is ignored, a query that gains "hague"
  is sent to The Hague, unless those words came from that place as the traveler typed it, in either form.
  A name that ends as just what the rules make of another is a collapse.
- Two names that the rules make the same each get a finding. With "new" ignored, a query that gains "york"
  leads to York and to New York. A name that several places share is shown as the first that has it.
- The wrong places that a query names outright come first, and then those that it has as the rules make
  them. Both are in the order of its searches, then of the places asked for, and then from left to right.
- Two places that trade positions are no harm, as when "paris to rome" becomes "rome to paris".
- A search that ends just as it was typed is never a wrong place, whatever happened on the way.
- One harmful variant is enough for a finding, even if the original query is searched for too.
- One fault may be several findings, such as a wrong place and a collapse.
- When many places collapse together, each is listed with one of the others, and not with all.

## Lost places
- A search *keeps* a name by having it as whole words, even inside a longer name. So "new york" keeps York,
  though it doesn't name York and can't lose it. An erased name's empty result keeps nothing.
- A sample with an id can only lose that place, and only if it names it as typed. A sample without one
  loses each place that it names, or none at all. So shortening "paris france" to "paris" passes.
- A sample that's reported as a wrong place isn't also reported as lost.
- Each lost place is one finding. Its samples follow in order, once each, with the steps of the first
  search that `trace` lists.
- These findings follow ERASED, in the order of their first samples, then from left to right, then as
  in the directory, where a place stands at its first row.

## Dead rules
- A rule isn't dead if others might bring its words back, even for an unlikely query. Where a short
  search can't settle that, it isn't reported. Words that a synonym wrote itself don't count.
- A line "always removes" some words if no query gets past it with them. Another rule may take them
  sooner, and a line such as `rio => rio grande` writes them again until it's reported as a runaway.
- Whether an exception could spare a rule's phrase is judged for any words around that phrase, without
  asking whether other rules take the exception's words, or whether the later rule has the same exception.
  So a second `la => … [except la paz]` isn't reported, nor is a rule that only a useless exception could
  save.
- A headline that blames a line with exceptions quotes the dead rule's whole phrase.
- A dead rule is never blamed on another dead one.
- If one line ignores a phrase twice, the headline says that "a repeat on" that line never fires.

## Comparing two versions
- Rules are *alike*, or *copies* of each other, if they have the same kind and phrases, in whatever stage.
  A synonym's phrases may be in any order, and a rewrite's exceptions don't count.
- Two findings of one kind are the same if they're about the same places in the same roles, or each
  rule that either blames is like one that the other blames. Two dead rules are the same if they're
  alike and have the same dead phrase, whatever blocks them.
- A file *has* each finding that `check` reports, and the collapse of any two places whose names end as
  the same nonempty query.
- A collapse is WORSE by the pairs of names that didn't meet before. A rule's own phrase makes nothing
  worse.
- A dead rule is still in the file if a rule there is like it. A query fires it even if that query then
  loops or runs away, and copies of a synonym in one stage fire together.
- A cancellation whose query still goes there and back isn't fixed, even if `check` no longer finds it.
- A new rule "fires in" a finding if it's in the steps that are shown for the first query or pair. The
  query's other variants don't count.
- A query's searches have changed if their set has. One that loops or runs away has none.
- As in `check`, the "and 2 more" of `--brief` counts queries, so a pair of names is two.
