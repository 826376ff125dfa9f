// Counts that name their contacts.
import server/scenarios { run_command }
import ../main { ask, expect_session, journal_bytes, with_program, with_watches }

test "a count names the lowest shared contacts, through a promotion and a demotion" with scenarios {
  with_program(() => {
    ask("init --threshold 6 --step 2")
    expect_session([
      ("count 1 2 3", "0 plan=intersect work=0"),
      ("watch 1 2 5", "watching count=0"),
      ("add 1 100", "added work=1 moved=0 counts=0"),
      ("add 2 100", "added work=2 moved=0 counts=0 checks=1"),
      ("count 1 2 3", "1 plan=intersect work=1 names=100"),
      ("add 1 9223372036854775807", "added work=1 moved=0 counts=0"),
      ("add 2 9223372036854775807", "added work=2 moved=0 counts=0 checks=1"),
      ("add 1 10", "added work=1 moved=0 counts=0"),
      ("add 2 10", "added work=2 moved=0 counts=0 checks=1"),
      ("add 1 25", "added work=1 moved=0 counts=0"),
      ("add 2 25", "added work=2 moved=0 counts=0 checks=1"),
      ("add 1 9", "added work=1 moved=0 counts=0"),
      ("count 1 2 10", "4 plan=intersect work=4 names=10,25,100,9223372036854775807"),
      ("add 2 9", "added work=2 moved=0 counts=0 checks=1 notices=1..1"),
      ("notice 0", "notice=1 a=1 b=2 count=5"),
      ("count 1 2 2", "5 plan=intersect work=5 names=9,10"),
      ("count 2 1 1", "5 plan=intersect work=5 names=9"),
      ("count 1 2 5", "5 plan=intersect work=5 names=9,10,25,100,9223372036854775807"),
      ("count 1 2", "5 plan=intersect work=5"),
      ("count 9 100 10", "2 plan=intersect work=2 names=1,2"),
      ("count 1 9 10", "0 plan=intersect work=2"),
      ("count 1 77 1", "0 plan=intersect work=0"),
      ("remove 2 9", "removed work=2 moved=0 counts=0 checks=1"),
      ("count 1 2 2", "4 plan=intersect work=4 names=10,25"),
    ])

    expect_session([
      ("add 2 0", "added work=1 moved=0 counts=0"),
      ("add 1 0", "added work=4 moved=2 counts=0 checks=1 1:promoting"),
      ("show 1", "promoting links=6 stored=2"),
      ("count 1 2 3", "5 plan=patch work=7 names=0,10,25"),
      (
        "stats",
        "accounts=8 links=11 heavy=0 moving=1 stored_counts=0 updates=13 work=22 max_work=4 "
          + "promotions=1 demotions=0 threshold=6 step=2 watches=1 waiting=1",
      ),
      ("count 2 1 10", "5 plan=patch work=7 names=0,10,25,100,9223372036854775807"),
      (
        "stats",
        "accounts=8 links=11 heavy=0 moving=1 stored_counts=0 updates=13 work=22 max_work=4 "
          + "promotions=1 demotions=0 threshold=6 step=2 watches=1 waiting=1",
      ),
      ("step", "stepped work=2 moved=2 counts=0"),
      ("step", "stepped work=2 moved=2 counts=0 1:heavy"),
      ("show 1", "heavy links=6 stored=6"),
      ("count 1 2 3", "5 plan=probe work=5 names=0,10,25"),
      ("remove 2 10", "removed work=2 moved=0 counts=0 checks=1"),
      ("add 1 2", "added work=3 moved=0 counts=0 checks=2"),
      ("count 2 1 10", "4 plan=probe work=5 names=0,25,100,9223372036854775807"),
      ("add 3 1", "added work=1 moved=0 counts=0"),
      ("count 2 3 4", "1 plan=intersect work=1 names=1"),
      ("count 3 10 1", "1 plan=intersect work=1 names=1"),
    ])

    ask("compact")
    expect ask("count 2 1 2") == "4 plan=probe work=5 names=0,25"
    expect_session([
      ("remove 1 0", "removed work=2 moved=0 counts=0 checks=1"),
      ("remove 1 9", "removed work=1 moved=0 counts=0"),
      ("remove 1 3", "removed work=1 moved=0 counts=0"),
      ("remove 1 10", "removed work=1 moved=0 counts=0"),
      ("remove 1 25", "removed work=4 moved=2 counts=0 checks=1 1:demoting"),
      ("show 1", "demoting links=3 stored=1"),
      ("count 1 2 10", "2 plan=patch work=4 names=100,9223372036854775807"),
      ("remove 1 100", "removed work=2 moved=0 counts=0 checks=1 1:light"),
      ("count 1 2 10", "1 plan=intersect work=2 names=9223372036854775807"),
      ("remove 2 9223372036854775807", "removed work=2 moved=0 counts=0 checks=1"),
      ("count 1 2 10", "0 plan=intersect work=2"),
    ])
  })
}

test "a count with N is a command, which takes no step and writes nothing" with scenarios {
  with_watches(() => {
    ask("add 2 13")
    (file, stats) = (journal_bytes(), ask("stats"))

    // The stored count covers 12 and 13 so far.
    expect ask("count 1 2 10") == "4 plan=patch work=3 names=10,11"
    for bad in ["1 2 0", "1 2 11", "1 2 257", "1 2 -1", "1 2 x", "1 2 3 4", "1 1 1"] {
      outcome = run_command("db count {bad}")
      expect outcome.exit_code == 2 and outcome.stdout == ""
    }

    expect journal_bytes() == file and ask("stats") == stats
    ask("step")
    expect ask("count 1 2 10") == "4 plan=lookup work=1"
    expect ask("count --help").contains("count A B [N]")
  })
}
