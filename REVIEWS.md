# Reviews

## 2027-01-09, of commit ca4a5e0

### Bugs, worst first

**1. A database that's moved into place while the old one is in use is silently overwritten by the
old one, along with updates that were reported.** A user would do this after an `export` into a
database with another threshold, or to restore a backup.

    ./mutuals db init; seq 2000000 | sed 's/.*/add 0 &/' | ./mutuals db run >/dev/null
    ./mutuals new init --threshold 4; ./mutuals new add 7 8
    ./mutuals db compact & sleep 0.02; mv db old; mv new db
    ./mutuals db add 9000001 9000002; wait
    ./mutuals db show 9000001; ./mutuals db stats

- Right: `light links=1 stored=0`, and `stats` with `links=2` and `threshold=4`. The `add` came after
  the move and was reported, so rule 2 in NOTES.md says that it's never lost. The `compact` may fail,
  or finish on `old`, but it mustn't destroy another database.
- Seen, 5 times in 5: the `add` prints `added work=1 moved=0 counts=0`, and then `show` prints
  `light links=0 stored=0` and `stats` has `threshold=1000`. `db` holds the old database, and no copy
  of the new one is left. Every command exits with 0 and warns of nothing.
- It needs no `compact`, and no careful timing. With one `run` open on `db`, fed without a pause with
  20,000 adds and then their removes, over and over, the same two `mv`s lost the new database 17 times
  in 20. `verify` then prints `ok`.
- During a `compact`, it also happens if `db` is a symbolic link that's pointed at the new folder, or
  if just the file is replaced, by `mv new/journal db/journal`.

**2. Minor: the command gives a false range for a number that's far out of range.**
`mutuals db count 1 2 1000` prints `N must be from 0 to 255`, and so does an N of -1.
`mutuals db watch 1 2 5000000000` prints `GOAL must be from 0 to 4294967295`, and so does a goal of -1.
The right ranges are README.md's, 1 to 10 and 1 to 1000000000. Someone who follows the message and
asks for 100 names is refused again. The exit code is right.

### Gaps for the owner to decide
README.md or NOTES.md allows each of these, so they aren't counted as bugs. Each was tried.
- **Two heavy accounts get no names.** With the defaults, two accounts that share 1,000 contacts get
  `1000 plan=lookup work=1` from `count 1 2 3`. They still get none when each is down to 501 links. So
  the service can't say "Ann, Bob and 998 others". During a move the names may not be the lowest: a
  pair that shares 10, 11, 12 and 13 got `4 plan=patch work=3 names=12,13` for an N of 2.
- **An open `run` reports updates as saved to a file that's already damaged.** With one bit of the
  snapshot flipped, it printed `added` and exited with 0. Every later command is refused, even
  `export`, though the `run` had a good copy in memory.
- **Two faults together drop reported updates with no warning.** After five `add` commands, with a bit
  of the header's mark flipped and 70 bytes cut off the end, `export` printed two links and exited with 0.
- **Costly bulk input holds other programs off.** Account 1 had 100,000 watches, and account 2 was
  linked to all of those partners. While a `run` took 20,000 lines that add and remove the link 1 2, a
  `count` waited up to 10 s.
- **After a kill, commands that only read can stay slow.** With that `run` killed between a save and
  its snapshot, every `count` took 8 to 10 s, against 0.05 s before, until some program changed something.
- **Recovery needs room for a second copy of the file.** With the mark lost and a limit on the size of
  files, even `count` failed. It worked again once there was room.

### What was tried, and held
- 1,811 random databases and 19 million lines, against a separate model of counts, names, watches,
  notices, `checks`, totals and `export`. Thresholds ran from 4 to 2,500, and steps and ids up to
  2^63 - 1. Each input gave the same replies in one `run` as through restarts and compactions.
- Three writers at once with kills and compactions, four kinds of signal, writes that fail during bulk
  input, a reader that stalls, sockets, and closed or full streams.
- A file cut at every length, a folder reached through a link, one database inside another, odd folder
  names, and odd numbers and bytes in requests. A journal that's a link out of its folder is refused.
- Forty files made by the first version, and a million watches on one account with a million notices
  from one update.

## 2027-01-09, a second review, of commit 59c8d06
It looked where the first one didn't. The code hasn't changed, so that one's two bugs still stand.

### Bugs, worst first

**1. Sending the unanswered lines again after a kill makes notices for a pair that never shared a
contact.** NOTES.md says of an update that got no reply, "It's safe to send it again."

    ./mutuals db init; ./mutuals db watch 1 2 1
    printf 'add 1 10\nremove 1 10\nadd 2 10\n' >lines
    ./mutuals db run <lines >/dev/full    # fails with no reply; a kill at the sync does the same
    ./mutuals db run <lines; ./mutuals db notice 0

- Right: `none`, as it is with no failure. Account 1 drops 10 before account 2 gains it, so the two
  never share anyone, and rule 8 allows no notice.
- Seen: `notice=1 a=1 b=2 count=1`, while `count 1 2` is 0. It looks like any real notice.
- With those three lines for each of 300,000 contacts, a `kill -9` partway, and the input sent again
  from the first line that had no reply, 16 tries in 20 made false notices, from 1,559 to 20,487.
- The links end up right, and each reply is right for the lines as they came. It's the promise that's
  false, for a caller that has more than one line under way.

**2. With a `run` open, each other command can take a minute where 2 s would do, and the `run` answers
nothing meanwhile.** The first review saw slow commands after a kill. This needs no failure, and it's
the use that README.md advises.

    ./mutuals db init
    { seq 10 1000009 | awk '{print "add 2", $1; print "watch 1", $1, 5}'
      seq 2000000 41999999 | awk '{print "add", $1, $1 + 1}'; } | ./mutuals db run >/dev/null
    ./mutuals db compact; time ./mutuals db count 3 4
    { yes $'add 1 2\nremove 1 2' | head -1600; sleep 600; } | ./mutuals db run >replies &
    time ./mutuals db count 3 4    # once there are 1,600 replies, and the run is idle

- Right: about 2 s both times, since the links and watches are the same. A snapshot of this database
  takes the `run` 0.4 s.
- Seen: 2 s, and then 52 to 65 s for every `count`, until the `run` ended. A line sent to the `run`
  during one of them waited 65 s for its reply.
- A clean exit doesn't always end it. After a `run` of just 400 of those lines had exited with 0, every
  `count` took 12 s, until a `compact`.
- At README.md's size, 5 million links and a million watches, 160 of those lines took a `count` from
  0.8 s to 10 s. With such links and watches spread at random over 20,000 accounts, ordinary churn took
  it from 0.4 s to 2.9 s.

**3. Minor: the first count after `init` or `compact` writes to the file.**
`./mutuals db init; sha1sum db/journal; ./mutuals db count 1 2 3; sha1sum db/journal` prints two
different sums. They should be the same, since the ticket and NOTES.md say that a count writes nothing,
and there's no failure to recover from. No answer changes, but checking a backup spoils its checksum.

### Gaps for the owner to decide
- **Changing the threshold by `export` loses waiting notices and repeats acked ones.** With notice 1
  acked and notice 2 waiting, and the second pair's count fallen since, the new database had the acked
  one again and not the waiting one. Numbers also start again at 1, so a service that goes on with
  `notice 2` gets `none`. README.md says what's left out, but `export` gives no warning.
- **Stored counts still explode if many heavy accounts share one contact.** With the defaults, 10,000
  accounts of 1,000 links each, all linked to one celebrity, store 50 million counts. Each command then
  takes 5 s and 2.6 GB, or 3.3 GB after a `compact`. With 2,000 it's 0.07 s and 0.2 GB. Removing one of
  the celebrity's links changes 9,998 counts, so its time does grow with the links, despite rule 6.
- **A copy made with hard links (`cp -al`) isn't a backup.** A `remove` in the copy took the link out
  of the original too, with no warning.

### What was tried, and held
- 560 inputs of 150,000 lines, with uneven writers and readers, pipes that don't block, one core, stops
  and continues, and `compact` and `verify` alongside. Each gave the replies and `export` of a plain run.
- One `run` that went in and out of bulk input 6,000 times, with no leak of memory, threads or files.
- 1,672 runs with an error or a kill at one system call, in short and bulk input, `compact` and
  recovery. None lost a reported update or a notice.
- 140 million accounts in a 2.5 GB file, a line of 1 GB, a terminal, and input from the middle of a file.
- A database deleted, cut short, copied over or made anew under an idle `run`, and 400 copies taken
  with `cp -r` under a busy one, each of which verified.
- Real power cuts are still untried.
