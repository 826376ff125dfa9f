# mutuals

A storage engine that keeps exact counts of the contacts that any two accounts share, while links
are added and removed, and makes a notice when a watched pair reaches its goal. Build it with
`stet build -o mutuals`.

    $ ./mutuals db init --threshold 4 --step 2
    $ printf 'add 1 %s\n' 10 11 12 13 | ./mutuals db run
    added work=1 moved=0 counts=0
    added work=1 moved=0 counts=0
    added work=1 moved=0 counts=0
    added work=3 moved=2 counts=0 1:promoting
    $ printf 'add 2 %s\n' 10 11 12 13 | ./mutuals db run | tail -1
    added work=5 moved=2 counts=2 2:promoting
    $ ./mutuals db count 1 2
    4 plan=patch work=3
    $ ./mutuals db count 10 13 5
    2 plan=intersect work=2 names=1,2
    $ ./mutuals db settle
    settled work=4 steps=1
    $ ./mutuals db count 1 2
    4 plan=lookup work=1
    $ ./mutuals db add 13 2
    unchanged
    $ ./mutuals db watch 1 2 5
    watching count=4
    $ printf 'add %s 14\n' 1 2 | ./mutuals db run | tail -1
    added work=3 moved=0 counts=1 checks=1 notices=1..1
    $ ./mutuals db notice 0
    notice=1 a=1 b=2 count=5
    $ ./mutuals db ack 1
    acked waiting=0

## Commands
Each is `mutuals DB COMMAND`, where DB is a folder. An account is a number from 0 to 2^63 - 1.

| Command | What it does |
|-|-|
| `init [--threshold N] [--step N]` | Makes an empty database. The defaults are 1000 and 8. |
| `add A B`, `remove A B` | Changes a link, takes one step of any move, and reports the work. |
| `count A B` | Prints how many contacts the two share, the plan that it used, and its work. |
| `count A B N` | Prints the same, and names up to N of those contacts, where N is from 1 to 10. Two heavy accounts get no names. |
| `show A` | Prints an account's class, its links, and how many of them the stored counts cover. |
| `watch A B N` | Watches a pair for a goal of N shared contacts, from 1 to 1000000000, and prints its count. Another goal starts the watch afresh, and the same one is `unchanged`. |
| `unwatch A B` | Drops the pair's watch. Its notices stay. |
| `notice K` | Prints the first waiting notice numbered K or higher, or `none`. K is from 0 to 2^63 - 1. |
| `ack K` | Drops the waiting notices numbered K or lower, and prints how many are left. |
| `step`, `settle` | Take one step of a move, or all that are left. Updates do this too. |
| `stats` | Prints sizes, and the work done since `init`. It ends with `watches=W waiting=Q` while there's a watch or a waiting notice. |
| `run` | Answers `add`, `remove`, `count`, `show`, `watch`, `unwatch`, `notice`, `ack`, `step` and `stats` from standard input, a line for each. |
| `verify` | Recomputes the stored counts, the classes, the filters, the indexes and the watches' counts from the links, and compares. |
| `compact` | Rewrites the file as one snapshot. This also happens by itself. |
| `export` | Prints every link and then every watch as input for `run`, as for a database with another threshold. It leaves out notices, and whether a watch is armed. |

An update's `work` is 1 for the link, plus the contacts that its step `moved`, plus its changes to
stored `counts`, plus its `checks` of watches, which are printed unless they're 0. Any notices that
it made follow, as in `notices=3..5`, and then any account that it gave a new class, as in
`2:promoting`. The exit code is 2 for a bad request, and 1 if the database or the output fails.

A count's `names=` lists accounts in rising order, and is left off if it names nobody. If either account
is light, they're the lowest N of all the shared contacts. But a stored count doesn't say who it
covers, and finding out would be slow, so those contacts are never named. For two heavy accounts
that's all of them, and during a move it may be some. So expect fewer names than N, or none, even with
a large count.

A watch starts *armed*. As soon as its count is at least its goal, even when it's first set, it makes
one notice and is disarmed. It's armed again once its count is under half its goal. Notices are
numbered from 1, and those from one update are in the order of their pairs. A watch's accounts need
no links.

Each command loads the whole database into memory, so a service should keep one `run` open. Other
commands can use the database meanwhile. While the `run` is idle, and once it has ended cleanly, a
count takes at most three times what it takes after `compact`, plus 2 s.

On a 4-core test machine, `run` takes 0.3 s to add 5 million links among a million accounts, and
0.7 s to reopen them and answer 5 million mixed lines, in 135 MB. The file is 53 MB, and opening it
takes 40 ms. `slow/load.py` times all that. A million watches add about 1 s to opening, 25 MB to the
file, and 150 to 500 MB of memory, by how many accounts they name.

A file from the first version opens as it is, and `compact` makes it as quick to open as a new one.
So does `run`, if the file is large. The first version can't read a file once this one has changed it,
and a version from before watches may refuse a file that has ever had one.

### Sending lines again
What a failed or killed `run` has saved is always a leading part of its input, including every line
that it answered. It may have saved some unanswered lines too, and it takes every line as new. So it's
safe to send the unanswered lines again, in order, only within this limit:
- No two of them change the same link or the same watch. Any `add` or `remove` of a link counts, and
  any `watch` or `unwatch` of a pair, even one that would have been `unchanged`.
- Each `ack` is for a notice that has already been reported.
- Nobody else has changed anything meanwhile.

Links, watches and notices then end as they would have with no failure. The replies may differ: a line
that was saved is now `unchanged`, and a count may see later lines. Use `notice K` to find the notices
whose replies were lost.

Beyond that limit, you can get a false or repeated notice, or lose one. After `watch 1 2 1`, say that
`add 1 10`, `remove 1 10` and `add 2 10` are saved but not answered. Sent again, the first makes a
notice, though the two would never have shared anyone. An `ack` that ran ahead of the notices can
drop one that nobody has seen, and any line can undo someone else's change. To stay within the limit,
wait for a line's reply before you send another about the same link or watch, and ack only notices
that you've seen.

### Copying a database
A copy made with hard links, as by `cp -al`, isn't a backup. The two folders share one file, so a
change to either can alter both.

To change the threshold, `init` a new database and give its `run` the old one's `export`. That copies
the links and the watches, but no notices. So waiting notices are gone, acked ones can come again, and
their numbers start again at 1.

### Swapping a database
To put another database in DB's place while programs use it, move the folders, as in
`mv db old; mv new db`, or repoint DB if it's a symbolic link. Both are safe at any moment. A program
that's at work finishes its turn in the old database, and takes its next one in the new. So a busy
`run` may save some more lines in `old`. If it finds no database, it stops with exit code 1.

To replace just the file, end whatever is using `new`, and take a turn as the programs do:
`flock db mv new/journal db/journal`. Without `flock`, a program looks before each write, and stops
with exit code 1 if the file isn't its own any more, or skips a snapshot that it can do without.
**But a file that arrives in the instant between that look and a snapshot's rename is lost.** Never
`cp` over the file without `flock`, since a copy takes longer than an instant.

## How it works
An account turns *heavy* when it reaches the threshold, and *light* again when it's down to half.

| Pairing | Plan | Work |
|-|-|-|
| heavy and heavy | `lookup` reads a stored count | 1 |
| heavy and light | `probe` looks the light one's contacts up in the heavy one's | under the threshold |
| light and light | `intersect` compares the two short lists | under the threshold |
| one is partway through a move | `patch` tops up the stored count with the contacts that it doesn't cover | at most 3 × threshold + 1 |

An account that's still waiting for its move's first step has its old class's plan.

A count's `work` is the size of the shorter of each two lists that it compared, plus 1 if it's a
`lookup` or a `patch`. Names come from those same lists (src/names.stet), so `work` is the same with N.
Finding and sorting them takes about ten times as long as the count, or 16 µs for 999 shared contacts.

Each of an account's contacts is either covered by the stored counts or not, and a count is exact
for any such split (src/view.stet). So a move just shifts a few contacts in each step
(src/engine.stet). A lower threshold makes counts cheaper, and updates and storage dearer. The square
root of the number of links is a fair choice.

Heavy accounts that share one contact store a count for each pair of them, so 10,000 of them store
50 million. Removing one of that contact's links then changes thousands of counts.

Those two files are the *plain* engine. The program runs a fast one that does the same
(src/graph.stet). It knows accounts by small numbers, keeps most in one cache line each, and finds a
heavy account's contacts through a bitmap or a Bloom filter. When input comes in bulk, five threads
read, look up, apply, save and print it (src/pipeline.stet).

Each watch keeps its own count (src/watches.stet). A link between A and B changes A's count with each
of B's other contacts, so an update walks A's watches or B's contacts, whichever are fewer, and then
does the same the other way round. `checks` is the sum of those two sizes, leaving out the link itself.

The one file, DB/journal, holds a snapshot and then checksummed batches of changes
(src/journal.stet). A reply is printed only once its batch has been synced.

## What's proved, and what's tested
The proofs are about the engine that the program runs, in memory. They cover every call that returns,
on an engine that's *sound*, which means that its parts agree. A new engine is proved to be sound, and
each request to keep it so. **That an engine read from the file is sound is only tested,** and every
command starts from one.

**Proved,** for any batch of requests (`Batch.answer` in src/batch.stet):
- Every count is exact, whatever classes its two accounts are in, and at any point in a move. It
  reports work of at most 3 × threshold + 1. This is for thresholds up to a billion.
- With N it's just as exact, and its work has the same bound. It names at most N accounts, in rising
  order and none twice, and each is a contact of both at that moment. Naming nobody would meet this.
- The links are just what the adds and removes made them. An add or a remove is `unchanged` exactly
  when the link was already as asked.
- Each watch is left with the exact count for its pair. None is left armed at its goal, or disarmed
  under half of it.
- A waiting notice stays as it is unless the batch acks its number or a higher one, and no number is
  given to a second notice.

The rules in the next three lists are proved of one function at a time. That the program puts those
functions together rightly is proved as far as the list above goes, and beyond that it's only tested.
So tests are what show that a batch makes no extra notice, loses no watch and leaves out no name.

**Proved,** for each request (`Batch.perform`, in the words of src/watch_rules.stet):
- An update makes one notice for each armed watch that it takes to its goal, with the exact count, and
  no others. They're in the order of their pairs. This holds in any class, and during a move.
- A notice disarms its watch, and an update arms it again just when its count is under half its goal.
- A `watch` with a new goal starts armed, and makes a notice just if the count is at the goal already.
  With the same goal it changes no watch. `unwatch` drops just that watch, and no notice.
- `ack` drops just the notices up to its number.
- `count`, `show`, `notice`, `step`, `stats` and a refused line change no watch and no notice.

**Proved,** for each change and count (src/graph.stet and src/graph_rules.stet):
- Adding an existing link, or removing a missing one, changes nothing in the graph.
- An account starts toward heavy just when its real number of links reaches the threshold, and toward
  light just when that's down to half. No two changes in a row can turn it around and back.
- Apart from a watch's, no count is stored for a pair that has a light account in it. A count of two
  heavy accounts reports work of 1.
- A change moves at most one step's worth of contacts. The `moved` and `counts` that it reports are
  the numbers of contacts that it moved, and of changes that it made to stored counts.
- Each `step` takes what it moved off the contacts that are left to move, and no move gets longer
  unless it turns around. So steps alone finish every move.
- A heavy account puts off some bookkeeping, and storing or dropping one contact catches up on at most
  17 items of it (src/hubs.stet).
- No request calls the functions that list all of a heavy account's stored contacts, except to regrow
  its filter, or when it has fewer links than the watches that an update has to check.

**Proved,** around the engine:
- If either account is light, `count_and_name` picks the lowest N of their shared contacts, or all of
  them if they're fewer. Otherwise it picks the lowest of those that the stored count doesn't cover.
- Forgetting accounts that have no links left changes no link, and leaves each watch on its own pair.
- The search behind `notice K` finds the first waiting notice numbered K or higher.
- The fast parser reads whole request lines just as the plain one does.
- Outside bulk input, a batch that's marked as having changes is handed back for printing only after a
  write and a sync (`Database.answer`). That every change is marked, and is in that write, is only tested.
- A frame, which is one checksummed piece of the file, is accepted only if its checksum matches
  (`layout.first_frame`).
- The plain engine keeps the same rules for counts, links and classes.

**Only tested:**
- That the engine that's read from the file is the one that was saved, and that no reported update
  or notice is lost. That's tried with simulated kills, power cuts, failing disks and concurrent runs,
  with real kills during moves and bulk input, and with files from both versions. Only small parts of
  saving and loading are proved: which contacts a heavy account stores, the rebuilt index of ids, and
  the numbers that stand for one change.
- That a database that's swapped in isn't harmed. That's tried before each file operation of each
  kind of write, and with the built program in test/swaps.py.
- That a damaged file is refused, by changing each byte of one in turn, and pairs of bytes. NOTES.md
  says which damage isn't.
- That a failed `run` has saved a leading part of its input, and that sending lines again within the
  limit changes no link, watch or notice. That's tried on generated lines, and in test/resend.py.
- That reading a cleanly closed database writes nothing, after generated histories of every writer.
- That a busy program lets others have their turns.
- That a count is quick beside an idle `run`, in test/idle.py and slow/idle_large.py. That rests on
  estimates of how long a replay takes (src/backlog.stet), which a much slower machine could exceed.
- That the five threads of bulk input act as `Batch.answer` does, and print only what's saved. They
  call the same two proved stages.
- That no request panics or hangs.
- How long an update really takes, in test/pauses.py. A count's `work` is worked out from the sizes of
  its lists, and only compared with the plain engine's. The count may walk the longer of two lists,
  though never one that's over the threshold.
- That the fast engine gives the plain one's replies in full, and moves contacts in the same order, on
  generated graphs that fill and drain, with up to 2,400 heavy accounts.
- The replies about watches and notices, an update's `checks`, and the totals that include them. Those
  are compared with a model that recounts every watch after each change. That an update's time doesn't
  grow beyond its `checks` is tried with a million watches and a million links, in test/watches.py.
- That a count with N has the plan and the `work` of one without, takes no step and writes nothing.
  That it's quick for accounts with a million links is tried in test/names.py.
- The plain parser, the joining of a line that's split between reads, and that a reply carries the
  `moved` and `counts` that the engine worked out.
- The printing of replies, and `show`, `stats`, `export` and `verify`.

**Checked at run time:** every frame's checksum when it's read. `verify` checks that each link is at
both its ends, and checks the stored counts, the classes, the bitmaps, the Bloom filters, the row
positions, the numbers of accounts and links, and each watch's count and arming against those. It
can't check the totals of past work, or the notices.
