# Notes

## Open questions
- **Does the site's search repeat a stage?** The spec speaks of loops and chains, so here every stage
  runs until it has nothing more to do. `new york => new york city` therefore runs away. A search
  that makes one pass over each stage would not suffer all that is reported.
- **Are namesakes excused under their other names too?** The spec says "never", so they are. If two
  places are both listed as "Paris", even `paris texas => paris france` isn't reported. To have it
  reported, list them under their full names alone.

## Rules that must always hold
1. A rule matches whole words only: a rule about "york" never touches "yorkshire".
2. A one-way rule is never followed backward.
3. Places that already shared a name are never blamed on a rule.
4. Every harmful rewrite is shown as the exact steps from the original query, with none left out.
5. A rule that some query can set off is never reported as dead, so deleting a dead rule is safe.
6. The check ends whatever the rules do, and no query that it runs loops or runs away unreported.
