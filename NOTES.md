# Notes

## Open questions about the spec
- **Do links have a direction?** We assume not. A link makes each account a contact of the other,
  and the count for two accounts is the number of accounts that are linked to both.
- **Should the threshold follow the size of the graph?** The spec speaks of "the threshold", so it's
  one number, chosen when the database is made.
- **Must the data outgrow memory?** We assume not. The files are the durable copy, and a running
  program holds all of it in memory.

## Rules that must always hold
1. Every count is exact, whatever classes the two accounts are in, even partway through a move.
2. An update that was reported is never lost, and after a kill or a power cut a move goes on from
   its last saved step.
3. An account that hovers near the threshold never flips back and forth with each link.
4. Adding a link that's already there changes nothing, and nor does removing one that isn't.
5. Popular accounts are neither slow to ask about nor costly to store: a count never walks a long
   list of contacts, and nothing is stored for a pair that has a light account in it.
6. No update pays for a whole move, and the work that it reports is the work that it did.
7. A damaged file is refused, and never turned into a wrong count.
