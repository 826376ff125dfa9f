# Reviews

## 2027-01-09, of commit ca4a5e0

### Bugs, worst first

**1. A database that's moved into place while the old one is in use is silently overwritten by the
old one, along with updates that were reported.** A user would do this after an `export` into a
database with another threshold, or to restore a backup.

    ./mutuals db init; seq 2000000 | sed 's/.*/add 0 &/' | ./mutuals db run >/dev/null
    ./mutuals new init --threshold 4; ./mutuals new add 7 8
    ./mutuals db compact & sleep 0.02; mv db old; mv new db
    ./mutuals db add 9000001 9000002; wait
    ./mutuals db show 9000001; ./mutuals db stats

- Right: `light links=1 stored=0`, and `stats` with `links=2` and `threshold=4`. The `add` came after
  the move and was reported, so rule 2 in NOTES.md says that it's never lost. The `compact` may fail,
  or finish on `old`, but it mustn't destroy another database.
- Seen, 5 times in 5: the `add` prints `added work=1 moved=0 counts=0`, and then `show` prints
  `light links=0 stored=0` and `stats` has `threshold=1000`. `db` holds the old database, and no copy
  of the new one is left. Every command exits with 0 and warns of nothing.
- It needs no `compact`, and no careful timing. With one `run` open on `db`, fed without a pause with
  20,000 adds and then their removes, over and over, the same two `mv`s lost the new database 17 times
  in 20. `verify` then prints `ok`.
- During a `compact`, it also happens if `db` is a symbolic link that's pointed at the new folder, or
  if just the file is replaced, by `mv new/journal db/journal`.

**2. Minor: the command gives a false range for a number that's far out of range.**
`mutuals db count 1 2 1000` prints `N must be from 0 to 255`, and so does an N of -1.
`mutuals db watch 1 2 5000000000` prints `GOAL must be from 0 to 4294967295`, and so does a goal of -1.
The right ranges are README.md's, 1 to 10 and 1 to 1000000000. Someone who follows the message and
asks for 100 names is refused again. The exit code is right.

### Gaps for the owner to decide
README.md or NOTES.md allows each of these, so they aren't counted as bugs. Each was tried.
- **Two heavy accounts get no names.** With the defaults, two accounts that share 1,000 contacts get
  `1000 plan=lookup work=1` from `count 1 2 3`. They still get none when each is down to 501 links. So
  the service can't say "Ann, Bob and 998 others". During a move the names may not be the lowest: a
  pair that shares 10, 11, 12 and 13 got `4 plan=patch work=3 names=12,13` for an N of 2.
- **An open `run` reports updates as saved to a file that's already damaged.** With one bit of the
  snapshot flipped, it printed `added` and exited with 0. Every later command is refused, even
  `export`, though the `run` had a good copy in memory.
- **Two faults together drop reported updates with no warning.** After five `add` commands, with a bit
  of the header's mark flipped and 70 bytes cut off the end, `export` printed two links and exited with 0.
- **Costly bulk input holds other programs off.** Account 1 had 100,000 watches, and account 2 was
  linked to all of those partners. While a `run` took 20,000 lines that add and remove the link 1 2, a
  `count` waited up to 10 s.
- **After a kill, commands that only read can stay slow.** With that `run` killed between a save and
  its snapshot, every `count` took 8 to 10 s, against 0.05 s before, until some program changed something.
- **Recovery needs room for a second copy of the file.** With the mark lost and a limit on the size of
  files, even `count` failed. It worked again once there was room.

### What was tried, and held
- 1,811 random databases and 19 million lines, against a separate model of counts, names, watches,
  notices, `checks`, totals and `export`. Thresholds ran from 4 to 2,500, and steps and ids up to
  2^63 - 1. Each input gave the same replies in one `run` as through restarts and compactions.
- Three writers at once with kills and compactions, four kinds of signal, writes that fail during bulk
  input, a reader that stalls, sockets, and closed or full streams.
- A file cut at every length, a folder reached through a link, one database inside another, odd folder
  names, and odd numbers and bytes in requests. A journal that's a link out of its folder is refused.
- Forty files made by the first version, and a million watches on one account with a million notices
  from one update.
