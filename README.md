# mutuals

A storage engine that keeps exact counts of the contacts that any two accounts share, while links
are added and removed. Build it with `stet build -o mutuals`.

    $ ./mutuals db init --threshold 4 --step 2
    $ printf 'add 1 %s\n' 10 11 12 13 | ./mutuals db run
    added work=1 moved=0 counts=0
    added work=1 moved=0 counts=0
    added work=1 moved=0 counts=0
    added work=3 moved=2 counts=0 1:promoting
    $ printf 'add 2 %s\n' 10 11 12 13 | ./mutuals db run | tail -1
    added work=5 moved=2 counts=2 2:promoting
    $ ./mutuals db count 1 2
    4 plan=patch work=3
    $ ./mutuals db settle
    settled work=4 steps=1
    $ ./mutuals db count 1 2
    4 plan=lookup work=1
    $ ./mutuals db add 13 2
    unchanged

## Commands
Each is `mutuals DB COMMAND`, where DB is a folder. An account is a number from 0 to 2^63 - 1.

| Command | What it does |
|-|-|
| `init [--threshold N] [--step N]` | Makes an empty database. The defaults are 1000 and 8. |
| `add A B`, `remove A B` | Changes a link, takes one step of any move, and reports the work. |
| `count A B` | Prints how many contacts the two share, the plan that it used, and its work. |
| `show A` | Prints an account's class, its links, and how many of them the stored counts cover. |
| `step`, `settle` | Take one step of a move, or all that are left. Updates do this too. |
| `stats` | Prints sizes, and the work done since `init`. |
| `run` | Answers `add`, `remove`, `count`, `show`, `step` and `stats` from standard input, a line for each. |
| `verify` | Recomputes the stored counts, the classes, the filters and the indexes from the links, and compares. |
| `compact` | Rewrites the file as one snapshot. This also happens by itself. |
| `export` | Prints every link as input for `run`, as for a database with another threshold. |

An update's `work` is 1 for the link, plus the contacts that its step `moved`, plus its changes to
stored `counts`. Any account that it gave a new class follows, as in `2:promoting`. The exit code is
2 for a bad request, and 1 if the database or the output fails.

Each command loads the whole database into memory, so a service should keep one `run` open. Other
commands can use the database meanwhile. On a 4-core test machine, `run` takes 0.3 s to add 5 million
links among a million accounts, and 0.7 s to reopen them and answer 5 million mixed lines, in 135 MB.
The file is 53 MB, and opening it takes 40 ms. `slow/load.py` times all that.

A file from the first version opens as it is, and `compact` makes it as quick to open as a new one.
The first version can't read a file once this one has changed it.

## How it works
An account turns *heavy* when it reaches the threshold, and *light* again when it's down to half.

| Pairing | Plan | Work |
|-|-|-|
| heavy and heavy | `lookup` reads a stored count | 1 |
| heavy and light | `probe` looks the light one's contacts up in the heavy one's | under the threshold |
| light and light | `intersect` compares the two short lists | under the threshold |
| one is partway through a move | `patch` tops up the stored count with the contacts that it doesn't cover | at most 3 × threshold + 1 |

An account that's still waiting for its move's first step has its old class's plan.

A count's `work` is the size of the shorter of each two lists that it compared, plus 1 if it's a
`lookup` or a `patch`.

Each of an account's contacts is either covered by the stored counts or not, and a count is exact
for any such split (src/view.stet). So a move just shifts a few contacts in each step
(src/engine.stet). A lower threshold makes counts cheaper, and updates and storage dearer. The square
root of the number of links is a fair choice.

Those two files are the *plain* engine. The program runs a fast one that does the same
(src/graph.stet). It knows accounts by small numbers, keeps most in one cache line each, and finds a
heavy account's contacts through a bitmap or a Bloom filter. When input comes in bulk, five threads
read, look up, apply, save and print it (src/pipeline.stet).

The one file, DB/journal, holds a snapshot and then checksummed batches of changes
(src/journal.stet). A reply is printed only once its batch has been synced.

## What's proved, and what's tested
**The proofs are about the plain engine, and not the one that the program runs.** So for the program
itself, these rules rest on the tests that compare the two.

**Proved,** for a plain engine that starts empty and takes any changes, in every call that returns:
- Every count is exact, whatever the two classes are, and at any point in a move.
- An update adds or removes its own link and no other. Adding an existing link, or removing a
  missing one, changes nothing in the engine.
- An account starts toward heavy only at the threshold, and toward light only at half of it. No two
  changes in a row can turn it around and back.
- No count is stored for a pair that has a light account in it.
- A count reports work of at most 3 × threshold + 1, and 1 for two heavy accounts. A change reports
  at most one step's worth of contacts moved.

**Only tested:**
- That the fast engine gives the plain one's replies and reaches its state, on generated graphs that
  fill and drain, at many thresholds.
- That the engine that's read from the file is the one that was saved, and that no reported update
  is lost. That's tried with simulated kills, power cuts, failing disks and concurrent runs, and with
  real kills during moves and bulk input. Files from the first version are tried too.
- That the reported work is the work that was done, and that moves finish.
- Reading requests and printing replies, against a plain model and on a million updates.

**Checked at run time:** every record's checksum when it's read, and all the rest by `verify`.
