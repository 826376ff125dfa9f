# mutuals

mutuals tells a service how many contacts two accounts share, while links between accounts are added
and removed. The service can also *watch* a pair of accounts, and get a *notice* when the two share
enough contacts. Every count is exact, and every change is saved on disk before it's reported.

## A first session
Build the program with `stet build -o mutuals`, and make a database in the folder `db`.

    $ ./mutuals db init

Accounts are numbers, and need no creating. A link has no direction: it makes each of its accounts a
contact of the other. Link accounts 1 and 2 to account 10, and count the contacts that they share.

    $ ./mutuals db add 1 10
    added work=1 moved=0 counts=0
    $ ./mutuals db add 2 10
    added work=1 moved=0 counts=0
    $ ./mutuals db count 1 2
    1 plan=intersect work=1

The first word of a reply is the answer, so they share one contact. Fields such as `work` and `plan`
say what the request cost, and are explained below. Now watch the pair, with a goal of two contacts.

    $ ./mutuals db watch 1 2 2
    watching count=1

Each command loads the whole database into memory, so a service should keep one `run` open, and send
it a request on each line. It gets a line back for each. Here the second link takes the pair to its
goal, and so makes notice 1. The count then asks for the names of up to five shared contacts.

    $ printf 'add 1 11\nadd 2 11\ncount 1 2 5\n' | ./mutuals db run
    added work=1 moved=0 counts=0
    added work=2 moved=0 counts=0 checks=1 notices=1..1
    2 plan=intersect work=2 names=10,11

A notice waits until the service acknowledges it. Read the first one that's waiting, and then `ack` it.

    $ ./mutuals db notice 0
    notice=1 a=1 b=2 count=2
    $ ./mutuals db ack 1
    acked waiting=0
    $ ./mutuals db notice 0
    none

## Heavy and light accounts
Counting on demand is slow for popular accounts, and storing a count for every pair takes too much
room. So each account is in one of two *classes*. It's *light* at first, and turns *heavy* when its
number of links reaches the *threshold*, which is chosen when the database is made. It turns light
again only when it's down to half of that. Counts between heavy accounts are stored, and the others
are worked out when they're asked for.

A change of class is called a *move*. It's made in small *steps*, each of which takes a few of the
account's contacts into the stored counts, or out of them. An *update*, which is an add or a remove,
takes one step. Until its move ends, an account is `promoting` to heavy, or `demoting` to light.

A count's *plan* depends on the classes of its two accounts.

| Pairing | Plan | Work |
|-|-|-|
| heavy and heavy | `lookup` reads a stored count | 1 |
| heavy and light | `probe` looks the light one's contacts up in the heavy one's | under the threshold |
| light and light | `intersect` compares the two short lists | under the threshold |
| one is partway through a move | `patch` tops up the stored count with the contacts that it doesn't cover | at most 3 × threshold + 1 |

An account that's still waiting for its move's first step has its old class's plan.

A lower threshold makes counts cheaper, and updates and storage dearer. The square root of the number
of links is a fair choice. Heavy accounts that share one contact store a count for each pair of them,
so 10,000 of them store 50 million. Removing one of that contact's links then changes thousands of
counts.

## Commands
Each is `mutuals DB COMMAND`, where DB is a folder. An account is a number from 0 to 2^63 - 1.

| Command | What it does |
|-|-|
| `init [--threshold N] [--step N]` | Makes an empty database. The threshold is 1000 by default, and a step takes up to 8 contacts. |
| `add A B`, `remove A B` | Changes a link, takes one step of any move, and reports the work. |
| `count A B` | Prints how many contacts the two share, the plan that it used, and its work. |
| `count A B N` | Prints the same, and names up to N of those contacts, where N is from 1 to 10. Two heavy accounts get no names. |
| `show A` | Prints an account's class, its links, and how many of them the stored counts cover. |
| `watch A B N` | Watches a pair for a goal of N shared contacts, from 1 to 1000000000, and prints its count. Another goal starts the watch afresh, and the same one is `unchanged`. |
| `unwatch A B` | Drops the pair's watch. Its notices stay. |
| `notice K` | Prints the first waiting notice numbered K or higher, or `none`. K is from 0 to 2^63 - 1. |
| `ack K` | Drops the waiting notices numbered K or lower, and prints how many are left. |
| `step`, `settle` | Take one step of a move, or all that are left. Updates do this too. |
| `stats` | Prints the database's sizes, and the work done since `init`. It ends with `watches=W waiting=Q` while there's a watch or a waiting notice. |
| `run` | Answers `add`, `remove`, `count`, `show`, `watch`, `unwatch`, `notice`, `ack`, `step` and `stats` from standard input, a line for each. |
| `verify` | Works out from the links what the rest of the database should hold, and compares. It prints `ok` if they agree. |
| `compact` | Rewrites the file as one snapshot. This also happens by itself. |
| `export` | Prints every link and then every watch as input for `run`. It leaves out notices, and whether a watch is armed. |

The exit code is 2 for a bad request, and 1 if the database or the output fails.

An update's `work` is 1 for the link, plus the contacts that its step `moved`, plus its changes to
stored `counts`, plus its `checks` of watches, which are printed unless they're 0. Any notices that
it made follow, as in `notices=3..5`, and then any account that it gave a new class, as in
`2:promoting`.

A count's `work` is the size of the shorter of each two lists that it compared, plus 1 if it's a
`lookup` or a `patch`. Names come from those same lists, so `work` is the same with N. Finding and
sorting them takes about ten times as long as the count, or 16 µs for 999 shared contacts.

A count's `names=` lists accounts in rising order, and is left off if it names nobody. If either account
is light, they're the lowest N of all the shared contacts. But a stored count doesn't say who it
covers, and finding out would be slow, so those contacts are never named. For two heavy accounts
that's all of them, and during a move it may be some. So expect fewer names than N, or none, even with
a large count.

A watch starts *armed*. As soon as its count is at least its goal, even when it's first set, it makes
one notice and is disarmed. It's armed again once its count is under half its goal. Notices are
numbered from 1, and those from one update are in the order of their pairs. A watch's accounts need
no links.

## Running a service
Other commands can use the database while a `run` is open, since programs take turns at it. While the
`run` is idle, and once it has ended cleanly, a count takes at most three times what it takes after
`compact`, plus 2 s. NOTES.md has the finer rules, such as when a program may have to wait.

On a 4-core test machine, `run` takes 0.3 s to add 5 million links among a million accounts, and
0.7 s to reopen them and answer 5 million mixed lines, in 135 MB. The file is 53 MB, and opening it
takes 40 ms. `slow/load.py` times all that. A million watches add about 1 s to opening, 25 MB to the
file, and 150 to 500 MB of memory, by how many accounts they name.

A file from the first version opens as it is, and `compact` makes it as quick to open as a new one.
So does `run`, if the file is large. The first version can't read a file once this one has changed it,
and a version from before watches may refuse a file that has ever had one.

### Sending lines again
What a failed or killed `run` has saved is always a leading part of its input, including every line
that it answered. It may have saved some unanswered lines too, and it takes every line as new. So it's
safe to send the unanswered lines again, in order, only within this limit:
- No two of them change the same link or the same watch. Any `add` or `remove` of a link counts, and
  any `watch` or `unwatch` of a pair, even one that would have been `unchanged`.
- Each `ack` is for a notice that has already been reported.
- Nobody else has changed anything meanwhile.

Links, watches and notices then end as they would have with no failure. The replies may differ: a line
that was saved is now `unchanged`, and a count may see later lines. Use `notice K` to find the notices
whose replies were lost.

Beyond that limit, you can get a false or repeated notice, or lose one. After `watch 1 2 1`, say that
`add 1 10`, `remove 1 10` and `add 2 10` are saved but not answered. Sent again, the first makes a
notice, though the two would never have shared anyone. An `ack` that ran ahead of the notices can
drop one that nobody has seen, and any line can undo someone else's change. To stay within the limit,
wait for a line's reply before you send another about the same link or watch, and ack only notices
that you've seen.

### Copying a database
A copy made with hard links, as by `cp -al`, isn't a backup. The two folders share one file, so a
change to either can alter both.

To change the threshold, `init` a new database and give its `run` the old one's `export`. That copies
the links and the watches, but no notices. So waiting notices are gone, acked ones can come again, and
their numbers start again at 1.

### Swapping a database
To put another database in DB's place while programs use it, move the folders, as in
`mv db old; mv new db`, or repoint DB if it's a symbolic link. Both are safe at any moment. A program
that's at work finishes its turn in the old database, and takes its next one in the new. So a busy
`run` may save some more lines in `old`. If it finds no database, it stops with exit code 1.

To replace just the file, end whatever is using `new`, and take a turn as the programs do:
`flock db mv new/journal db/journal`. Without `flock`, a program looks before each write, and stops
with exit code 1 if the file isn't its own any more, or skips a snapshot that it can do without.
**But a file that arrives in the instant between that look and a snapshot's rename is lost.** Never
`cp` over the file without `flock`, since a copy takes longer than an instant.

## How it works
Each of an account's contacts is either covered by the stored counts or not, and a count is exact
for any such split (src/view.stet). So a move just shifts a few contacts in each step
(src/engine.stet).

Those two files are the *plain* engine. The program runs a fast one that does the same
(src/graph.stet). It knows accounts by small numbers, keeps most in one cache line each, and finds a
heavy account's contacts through a bitmap or a Bloom filter. When input comes in bulk, five threads
read, look up, apply, save and print it (src/pipeline.stet).

Each watch keeps its own count (src/watches.stet). A link between A and B changes A's count with each
of B's other contacts, so an update walks A's watches or B's contacts, whichever are fewer, and then
does the same the other way round. `checks` is the sum of those two sizes, leaving out the link itself.

The one file, DB/journal, holds a snapshot and then checksummed batches of changes
(src/journal.stet). A reply is printed only once its batch has been synced.

## What's proved, and what's tested
The proofs are about the engine that the program runs, while it's in memory. They cover every request
that gets an answer, provided that the engine's parts agreed beforehand. It's proved that they agree in
a new database, and that each request keeps them so. **That they agree once they've been read from the
file is only tested,** and every command starts by reading the file.

### Proved
These hold for any series of requests that are answered together.
- Every count is exact, whatever classes its two accounts are in, and at any point in a move. It
  reports work of at most 3 × threshold + 1. This is proved for thresholds up to a billion.
- A count that asks for N names is just as exact, and has the same bound on its work. It names at most
  N accounts, in rising order and none twice, and each is a contact of both at that moment. Naming
  nobody would meet this.
- The links are just what the adds and removes made them. An add or a remove is `unchanged` exactly
  when the link was already as asked.
- Each watch is left with the exact count for its pair. None is left armed at its goal, or disarmed
  under half of it.
- A waiting notice stays as it is until its number or a higher one is acked, and no number is given to
  a second notice.

The rest are each proved of the one piece of code that does the job. Beyond the list above, it's only
tested that the program puts those pieces together rightly. So it's tests that show that a series of
requests makes no extra notice, loses no watch and leaves out no name.
- **Notices.** An update makes one notice for each armed watch that it takes to its goal, and no
  others, in any class and during a move. They have the exact counts, and are in the order of their
  pairs. A notice disarms its watch, and an update arms it again just when its count is under half its
  goal. `notice K` finds the first waiting notice numbered K or higher, and `ack K` drops just those
  up to K.
- **Watches.** A watch with a new goal starts armed, and makes a notice just if its count is at the
  goal already. Asking for the same goal changes no watch. `unwatch` drops just that watch, and no
  notice. `count`, `show`, `notice`, `step`, `stats` and a refused line change no watch and no notice.
- **Links.** Adding an existing link, or removing a missing one, changes no link, class, stored count
  or total. Forgetting an account that has no links left changes no link, and leaves each watch on its
  own pair.
- **Classes.** An account starts toward heavy just when its number of links reaches the threshold, and
  toward light just when that's down to half. No two changes in a row can turn it around and back.
  Apart from a watch's, no count is stored for a pair that has a light account in it. A count of two
  heavy accounts reports work of 1.
- **Moves.** A change moves at most one step's worth of contacts. The `moved` and `counts` that the
  engine works out are the contacts that it really moved, and the changes that it really made to stored
  counts. Each `step` takes what it moved off the contacts that are left to move, and no move gets
  longer unless it turns around. So steps alone finish every move.
- **Hidden work.** A heavy account puts off some bookkeeping, and storing or dropping one contact
  catches up on at most 17 items of it. No request calls the code that lists all of a heavy account's
  stored contacts, except to regrow the filter that finds them, or when the account has fewer links
  than the watches that an update has to check.
- **Names.** If either account is light, a count names the lowest N of their shared contacts, or all
  of them if they're fewer. Otherwise it names the lowest of those that the stored count doesn't cover.
- **Input and the file.** The fast parser reads whole lines just as the plain one does. Outside bulk
  input, a reply that's marked as a change is released for printing only after a write and a sync. A
  piece of the file is accepted only if its checksum matches.
- **The plain engine** keeps the same rules for counts, links and classes.

### Only tested
- **Saving and loading.** Tests show that what's read from the file is what was saved, and that no
  reported update or notice is lost. They use simulated kills, power cuts, failing disks and concurrent
  runs, real kills during moves and bulk input, and files from earlier versions. It's only tested that
  every change is marked as one, and is in the write before its reply. Just three small parts are
  proved: which contacts a heavy account stores, the rebuilt index of accounts, and the numbers that
  stand for one change.
- **Sending lines again.** Tests show that a failed `run` has saved a leading part of its input, and
  that sending lines again within the limit changes no link, watch or notice.
- **Damage.** A damaged file is refused when each of its bytes is changed in turn, and pairs of bytes.
  NOTES.md says which damage isn't refused.
- **Sharing a database.** Tests swap a database in before each file operation of each kind of write,
  and find it unharmed. They also show that a busy program lets others have their turns, and that
  reading a cleanly closed database writes nothing.
- **Bulk input.** Its five threads run the same proved code, but it's only tested that together they
  give the same replies as one thread, and print only what's saved.
- **Speed.** Scripts time updates with a million links and a million watches, counts with names, and a
  count beside an idle `run`. The bound on that last one rests on estimates of how long opening takes,
  which a much slower machine could exceed. A count's `work` is worked out from the sizes of its lists,
  and only compared with the plain engine's. The count may walk the longer of two lists, though never
  one that's over the threshold.
- **Replies.** The fast engine's full replies, and the order in which it moves contacts, are compared
  with the plain engine's, on graphs that fill and drain, with up to 2,400 heavy accounts. The replies
  about watches and notices, an update's `checks` and the totals that include them are compared with a
  model that recounts every watch after each change. Tests also show that a count with N has the plan
  and the `work` of one without, takes no step and writes nothing.
- **The command.** The plain parser, the joining of a line that's split between reads, and the printing
  of replies, including their `moved` and `counts`, are only tested. So are `show`, `stats`, `export`
  and `verify`, and that no request panics or hangs.

### Checked as it runs
The program checks the checksum of each piece of the file that it reads. `verify` checks that each link
is at both its ends. It then checks the stored counts, the classes, the indexes and filters, the
numbers of accounts and links, and each watch's count and arming against those links. It can't check
the totals of past work, or the notices.
