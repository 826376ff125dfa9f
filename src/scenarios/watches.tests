// Watches and their notices.
import server/scenarios { run_command }
import ../main { ask, expect_session, journal_bytes, with_database, with_program }

test "README.md's first session goes as shown" with scenarios {
  with_program(() => {
    expect ask("init") == ""
    expect ask("add 1 10") == "added work=1 moved=0 counts=0"
    expect ask("add 2 10") == "added work=1 moved=0 counts=0"
    expect ask("count 1 2") == "1 plan=intersect work=1"
    expect ask("watch 1 2 2") == "watching count=1"
    expect_session([
      ("add 1 11", "added work=1 moved=0 counts=0"),
      ("add 2 11", "added work=2 moved=0 counts=0 checks=1 notices=1..1"),
      ("count 1 2 5", "2 plan=intersect work=2 names=10,11"),
    ])

    expect ask("notice 0") == "notice=1 a=1 b=2 count=2"
    expect ask("ack 1") == "acked waiting=0"
    expect ask("notice 0") == "none"
  })
}

test "watches make their notices through promotions, restarts and a compaction" with scenarios {
  with_program(() => {
    ask("init --threshold 4 --step 2")
    expect_session([
      ("watch 2 1 2", "watching count=0"),
      (
        "stats",
        "accounts=0 links=0 heavy=0 moving=0 stored_counts=0 updates=0 work=0 max_work=0 "
          + "promotions=0 demotions=0 threshold=4 step=2 watches=1 waiting=0",
      ),
      ("add 1 10", "added work=1 moved=0 counts=0"),
      ("add 2 10", "added work=2 moved=0 counts=0 checks=1"),
      ("add 1 11", "added work=1 moved=0 counts=0"),
      ("notice 0", "none"),
      ("add 11 2", "added work=2 moved=0 counts=0 checks=1 notices=1..1"),
      ("add 2 11", "unchanged"),
      ("watch 1 2 2", "unchanged"),
      ("remove 2 11", "removed work=2 moved=0 counts=0 checks=1"),
      ("add 2 11", "added work=2 moved=0 counts=0 checks=1"),
      ("remove 2 11", "removed work=2 moved=0 counts=0 checks=1"),
      ("remove 1 10", "removed work=2 moved=0 counts=0 checks=1"),
      ("add 1 10", "added work=2 moved=0 counts=0 checks=1"),
      ("add 2 11", "added work=2 moved=0 counts=0 checks=1 notices=2..2"),
      ("count 1 2", "2 plan=intersect work=2"),
      ("notice 0", "notice=1 a=1 b=2 count=2"),
      ("notice 3", "none"),
      ("remove 2 11", "removed work=2 moved=0 counts=0 checks=1"),
    ])

    expect_session([
      ("add 2 11", "added work=2 moved=0 counts=0 checks=1"),
      ("notice 2", "notice=2 a=1 b=2 count=2"),
      ("add 30 100", "added work=1 moved=0 counts=0"),
      ("add 30 9", "added work=1 moved=0 counts=0"),
      ("add 30 25", "added work=1 moved=0 counts=0"),
      ("add 20 21", "added work=1 moved=0 counts=0"),
      ("watch 20 100 1", "watching count=0"),
      ("watch 30 21 1", "watching count=0"),
      ("watch 20 25 2", "watching count=0"),
      ("watch 20 9 1", "watching count=0"),
      ("watch 20 30 1", "watching count=0"),
      ("add 30 20", "added work=7 moved=2 counts=0 checks=4 notices=3..5 30:promoting"),
      ("watch 25 20 1", "watching count=1 notices=6..6"),
      ("show 30", "promoting links=4 stored=2"),
      ("notice 3", "notice=3 a=9 b=20 count=1"),
      ("notice 4", "notice=4 a=20 b=100 count=1"),
      ("notice 5", "notice=5 a=21 b=30 count=1"),
      ("notice 6", "notice=6 a=20 b=25 count=1"),
      ("add 1 12", "added work=3 moved=2 counts=0 30:heavy"),
      ("add 2 12", "added work=2 moved=0 counts=0 checks=1"),
      ("add 1 13", "added work=3 moved=2 counts=0 1:promoting"),
      ("add 2 13", "added work=4 moved=2 counts=0 checks=1 2:promoting 1:heavy"),
      ("count 1 2", "4 plan=probe work=4"),
      ("watch 1 2 4", "watching count=4 notices=7..7"),
      (
        "stats",
        "accounts=12 links=13 heavy=2 moving=1 stored_counts=0 updates=21 work=45 max_work=7 "
          + "promotions=3 demotions=0 threshold=4 step=2 watches=6 waiting=7",
      ),
    ])

    ask("compact")
    expect_session([
      ("remove 2 13", "removed work=6 moved=2 counts=2 checks=1"),
      ("add 2 13", "added work=5 moved=1 counts=2 checks=1 2:heavy"),
      ("unwatch 20 9", "unwatched"),
      ("unwatch 9 20", "unchanged"),
      ("ack 2", "acked waiting=5"),
      ("ack 2", "unchanged"),
      ("notice 1", "notice=3 a=9 b=20 count=1"),
      ("ack 9223372036854775807", "acked waiting=0"),
      ("notice 0", "none"),
      ("remove 30 100", "removed work=2 moved=0 counts=0 checks=1"),
      ("remove 20 21", "removed work=2 moved=0 counts=0 checks=1"),
      ("add 21 20", "added work=2 moved=0 counts=0 checks=1 notices=8..8"),
      ("add 100 30", "added work=2 moved=0 counts=0 checks=1 notices=9..9"),
      ("notice 9", "notice=9 a=20 b=100 count=1"),
      ("watch 9223372036854775807 0 1000000000", "watching count=0"),
      (
        "stats",
        "accounts=12 links=13 heavy=3 moving=0 stored_counts=1 updates=27 work=64 max_work=7 "
          + "promotions=3 demotions=0 threshold=4 step=2 watches=6 waiting=2",
      ),
    ])

    expect ask("notice 1") == "notice=8 a=21 b=30 count=1"
    refused = run_command("db watch 1 2 0")
    expect refused.exit_code == 2 and refused.stdout == ""
    expect ask("export")
      == "add 1 10\nadd 1 11\nadd 1 12\nadd 1 13\nadd 2 10\nadd 2 11\nadd 2 12\nadd 2 13\n"
        + "add 9 30\nadd 20 21\nadd 20 30\nadd 25 30\nadd 30 100\n"
        + "watch 0 9223372036854775807 1000000000\nwatch 1 2 4\nwatch 20 25 1\nwatch 20 30 1\n"
        + "watch 20 100 1\nwatch 21 30 1"
    expect ask("verify") == "ok"
  })
}

test "each request about watches is a command, and writes only if it changes something"
    with scenarios {
  with_database(() => {
    expect ask("watch 2 1 3") == "watching count=3 notices=1..1"
    expect ask("watch 1 2 2") == "watching count=3 notices=2..2"
    expect ask("ack 1") == "acked waiting=1"
    before = journal_bytes()
    for command in ["watch 2 1 2", "unwatch 1 10", "unwatch 98 99", "ack 1"] {
      expect ask(command) == "unchanged"
    }

    expect ask("notice 0") == "notice=2 a=1 b=2 count=3" and ask("notice 3") == "none"
    for bad in ["watch 1 1 1", "watch 1 2 1000000001", "unwatch 1 1", "ack -1", "notice -1"] {
      expect run_command("db {bad}").exit_code == 2
    }

    expect journal_bytes() == before
    expect ask("unwatch 2 1") == "unwatched"
      and ask("stats").ends_with("step=2 watches=0 waiting=1")
    expect ask("ack 2") == "acked waiting=0" and ask("stats").ends_with("step=2")
    ask("compact")
    expect ask("watch 1 2 1") == "watching count=3 notices=3..3"
  })
}
