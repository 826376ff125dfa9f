# Notes

## Rules that must always hold
1. Every count is exact, whatever classes the two accounts are in, even partway through a move.
2. A change that was reported is never lost. What a failed or killed `run` has saved is a leading part
   of its input, including every answered line, and after a kill or a power cut a move goes on from its
   last saved step. Every line is taken as new. Sending the unanswered ones again, within README.md's
   limit, adds no notice and loses none.
3. An account that hovers near the threshold never flips back and forth with each link.
4. Adding a link that's already there changes nothing, and nor does removing one that isn't. Neither
   takes a step, is written, or is counted in `stats`.
5. Popular accounts are neither slow to ask about nor costly to store: a count never walks a long
   list of contacts, and nothing is stored for a pair that has a light account in it, unless that
   pair is watched.
6. No update pays for a whole move, and the work that it reports is the work that it did. Its time
   grows with its `counts` and its `checks`, and beyond those not with an account's links or watches.
7. A damaged file is refused and left as it is, and never turned into a wrong count.
8. Each time an armed watch reaches its goal there is exactly one notice, with the exact count, and
   there are no others, whatever the classes and even during a move.
9. A notice is saved with the request that made it, and waits unaltered until it's acked, through any
   kill or compaction. Its number is never used again.
10. A count is the same with N as without it. It takes no step, writes nothing, and alters no watch, no
    notice and nothing in `stats`. Each account that it names is a contact of both at that moment, and
    none is named twice.
11. One database is never written over another, or into it. README.md gives the one limit, for a file
    that's replaced without the lock.
12. Reading a cleanly closed database never changes it. If the last program to write ended cleanly,
    `count`, `show`, `notice`, `stats`, `verify` and `export` leave every byte alone. Recovery may
    write, once, and so may opening an earlier version's file. A power cut just after a clean exit can
    lose the header's mark, and the next reader's one write then counts as recovery.
13. Beside an idle `run`, or after one has ended cleanly, a count takes at most three times what it
    takes after `compact`, plus 2 s.

## Other rules
- Accounts are numbered in 32 bits in memory, so 4 billion can have links or watches at once.
- An account with no links is light and shares nothing. No account can be linked to itself or counted
  against itself.
- Which contacts a count can name goes by class, even for a heavy account that has shrunk below the
  threshold.
- A line that isn't understood, such as a count with a fourth number, gets
  `error: expected add A B, remove A B, count A B, show A, step or stats`. A bad N has its own message,
  and so has a malformed line that starts with a word about watches.
- The threshold is at least 4, and half of an odd one is rounded down.
- Half of an odd goal isn't rounded, so a watch for 5 is armed again at 2, and one for 1 at 0.
- A watch on the link's own two accounts counts among the watches of each, for `checks`.
- `watch`, `unwatch` and `ack` are saved as updates are. They alter no class, move, `stored_counts`
  or `accounts`, and aren't counted in the `updates` or `work` of `stats`.
- One account moves at a time, in no promised order. A move turns around if its account reaches the
  other line meanwhile. With a step under 4, steady churn can start moves faster than they finish.
- `run` answers a bad or blank line with `error: …`, goes on, and exits with 2 at the end. It refuses
  a last line that has no newline, since that may be half of a request. It reads a file only as far
  as that went at the start.
- The lines that `run` gets in one read are saved together, and with later ones if input comes in
  bulk. `settle` saves after every 32 steps.
- A program that's waiting for its turn when a database is swapped in takes it in the new one.
- A kill during a snapshot can leave hidden files in DB, which the next snapshot removes.
- Programs wait for their turns with no time limit, and say so after 10 s. Loading the file is part
  of a turn. To let others in, a `run` or a `settle` that has been busy for about 200 ms finishes the
  lines that are under way, and stands back for 4 ms. With bulk input, that's some 20,000 lines,
  however many `checks` each of them takes.
- A snapshot is taken between turns once the journal is long, and sooner by a program that has changed
  something and is ending. A `run` also takes one whenever it would otherwise wait for input with a
  file that's slow to open, even one that it found that way after a kill. Later requests and the exit
  wait for it, which no `work` includes. If it fails, that's logged, and the updates stand.
- Commands can be slow beside bulk input that never pauses for 50 ms. So can they after a kill or a
  failed snapshot, until the next `compact`, command that changes something, or new `run`.
- Now and then an update also regrows a list, a hash table or a filter, which its `work` doesn't
  include. That takes a few milliseconds for an account with a million links, and about 30 ms for
  each million accounts when their number has doubled. The tables of watches and notices regrow too.
- Every command needs permission to write, since any of them may have to recover. After a kill or a
  power cut, that can take room for a second copy of the file, and until there is, even counts fail.
- An open `run` doesn't notice damage to what it has already read. It goes on reporting updates as
  saved, to a file that every later program refuses, and nothing repairs one.
- The header's mark of how much is saved can be lost, to damage or to a power cut just after a batch,
  since it has no sync of its own. Alone, that's mended. If the file's end is damaged or cut off too,
  that isn't refused: it looks like an unfinished write, and it's dropped from the first bad batch on.
