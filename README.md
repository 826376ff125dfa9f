# mutuals

A storage engine that keeps exact counts of the contacts that any two accounts share, while links
are added and removed. Build it with `stet build -o mutuals`.

    $ ./mutuals db init --threshold 4 --step 2
    $ printf 'add 1 %s\n' 10 11 12 13 | ./mutuals db run
    added work=1 moved=0 counts=0
    added work=1 moved=0 counts=0
    added work=1 moved=0 counts=0
    added work=3 moved=2 counts=0 1:promoting
    $ printf 'add 2 %s\n' 10 11 12 13 | ./mutuals db run | tail -1
    added work=5 moved=2 counts=2 2:promoting
    $ ./mutuals db count 1 2
    4 plan=patch work=3
    $ ./mutuals db settle
    settled work=4 steps=1
    $ ./mutuals db count 1 2
    4 plan=lookup work=1
    $ ./mutuals db add 13 2
    unchanged

## Commands
Each is `mutuals DB COMMAND`, where DB is a folder. An account is a number from 0 to 2^63 - 1.

| Command | What it does |
|-|-|
| `init [--threshold N] [--step N]` | Makes an empty database. The defaults are 1000 and 8. |
| `add A B`, `remove A B` | Changes a link, takes one step of any move, and reports the work. |
| `count A B` | Prints how many contacts the two share, the plan that it used, and its work. |
| `show A` | Prints an account's class, its links, and how many of them the stored counts cover. |
| `step`, `settle` | Take one step of a move, or all that are left. Updates do this too. |
| `stats` | Prints sizes, and the work done since `init`. |
| `run` | Answers `add`, `remove`, `count`, `show`, `step` and `stats` from standard input, a line for each. |
| `verify` | Recomputes the stored counts, the classes, the filters and the indexes from the links, and compares. |
| `compact` | Rewrites the file as one snapshot. This also happens by itself. |
| `export` | Prints every link as input for `run`, as for a database with another threshold. |

An update's `work` is 1 for the link, plus the contacts that its step `moved`, plus its changes to
stored `counts`. Any account that it gave a new class follows, as in `2:promoting`. The exit code is
2 for a bad request, and 1 if the database or the output fails.

Each command loads the whole database into memory, so a service should keep one `run` open. Other
commands can use the database meanwhile. On a 4-core test machine, `run` takes 0.3 s to add 5 million
links among a million accounts, and 0.7 s to reopen them and answer 5 million mixed lines, in 135 MB.
The file is 53 MB, and opening it takes 40 ms. `slow/load.py` times all that.

A file from the first version opens as it is, and `compact` makes it as quick to open as a new one.
The first version can't read a file once this one has changed it.

## How it works
An account turns *heavy* when it reaches the threshold, and *light* again when it's down to half.

| Pairing | Plan | Work |
|-|-|-|
| heavy and heavy | `lookup` reads a stored count | 1 |
| heavy and light | `probe` looks the light one's contacts up in the heavy one's | under the threshold |
| light and light | `intersect` compares the two short lists | under the threshold |
| one is partway through a move | `patch` tops up the stored count with the contacts that it doesn't cover | at most 3 × threshold + 1 |

An account that's still waiting for its move's first step has its old class's plan.

A count's `work` is the size of the shorter of each two lists that it compared, plus 1 if it's a
`lookup` or a `patch`.

Each of an account's contacts is either covered by the stored counts or not, and a count is exact
for any such split (src/view.stet). So a move just shifts a few contacts in each step
(src/engine.stet). A lower threshold makes counts cheaper, and updates and storage dearer. The square
root of the number of links is a fair choice.

Those two files are the *plain* engine. The program runs a fast one that does the same
(src/graph.stet). It knows accounts by small numbers, keeps most in one cache line each, and finds a
heavy account's contacts through a bitmap or a Bloom filter. When input comes in bulk, five threads
read, look up, apply, save and print it (src/pipeline.stet).

The one file, DB/journal, holds a snapshot and then checksummed batches of changes
(src/journal.stet). A reply is printed only once its batch has been synced.

## What's proved, and what's tested
The proofs are about the engine that the program runs, in memory. They cover every call that returns,
on an engine that's *sound*, which means that its parts agree. A new engine is proved to be sound, and
each request to keep it so. **That an engine read from the file is sound is only tested,** and every
command starts from one.

**Proved,** for any batch of requests (`Batch.answer` in src/batch.stet):
- Every count is exact for the two ids that it names, whatever their classes are, and at any point in
  a move. It reports work of at most 3 × threshold + 1. This is for thresholds up to a billion.
- The links are just what the adds and removes made them. One of those is `unchanged` exactly when
  the link was already as asked.

**Proved,** for each change and count (src/graph.stet and src/graph_rules.stet):
- Adding an existing link, or removing a missing one, changes nothing in the graph.
- An account starts toward heavy just when its real number of links reaches the threshold, and toward
  light just when that's down to half. No two changes in a row can turn it around and back.
- No count is stored for a pair that has a light account in it, and a count of two heavy accounts
  reports work of 1.
- A change moves at most one step's worth of contacts. The `moved` and `counts` that it reports are
  the numbers of contacts that it moved, and of changes that it made to stored counts.
- Each `step` takes what it moved off the contacts that are left to move, and no move gets longer
  unless it turns around. So steps alone finish every move.
- Storing or dropping a contact makes at most 17 of the changes that a heavy account has put off
  (src/hubs.stet). No request calls the functions that list all of its stored contacts, except to
  regrow its filter.

**Proved,** around the engine:
- Freeing the numbers of accounts that have no links left changes no link.
- The fast reading of whole request lines gives what the plain one does.
- `Database.answer` returns a batch that has counted a change only after a record was written and
  synced. That it counts every change, and that the record lists them, is only tested.
- `layout.first_frame` accepts a frame only if its checksum matches.
- The plain engine keeps the same rules for counts, links and classes.

**Only tested:**
- That the engine that's read from the file is the one that was saved, and that no reported update
  is lost. That's tried with simulated kills, power cuts, failing disks and concurrent runs, with real
  kills during moves and bulk input, and with files from both versions. Of a snapshot, only a hub's
  history and the rebuilding of the directory are proved, and of a record, only one change's ids.
- That a damaged file is refused, by changing each byte of one in turn, and pairs of bytes. NOTES.md
  says which damage isn't.
- That a busy program lets others have their turns.
- That the five threads of bulk input act as `Batch.answer` does, and print only what's saved. They
  call the same two proved stages.
- That no request panics or hangs.
- How long an update really takes, in test/pauses.py. A count's `work` is worked out from the sizes of
  its lists, and only compared with the plain engine's. The count may walk the longer of two lists,
  though never one that's over the threshold.
- That the fast engine gives the plain one's replies in full, and moves contacts in the same order, on
  generated graphs that fill and drain, with up to 2,400 heavy accounts.
- The plain reading of lines, the joining of one that's split between reads, and the way from a
  change's `moved` and `counts` to its reply.
- The printing of replies, and `show`, `stats`, `export` and `verify`.

**Checked at run time:** every frame's checksum when it's read. `verify` checks that each link is at
both its ends, and checks the stored counts, the classes, the bitmaps, the Bloom filters, the row
positions and the numbers of accounts and links against those. It can't check the totals of past work.
