// A `run` that gets a few lines at a time.
import server/scenarios { power_loss, run_command, start_command }
import ../main {
  ask, expect_reply, expect_session, first_words, refusal, with_database, with_program,
}
import ../model { Model }

type Few = Int where 0 <= it < 7
type Offset = Int where 1 <= it < 7
type Verb = add | remove | count

test "a session's replies match the model's" (lines: List<(Verb, Few, Offset)>) with scenarios {
  // Begin with a full graph whose moves aren't finished.
  var script = List<(Verb, Int, Int)>(), model = Model(4), input = "", expected = List<Text>()
  for high in 0..7 {
    for low in 0..high { script.push((:add, low, high)) }
  }

  for (verb, a, offset) in lines { script.push((verb, a, (a + offset) % 7)) }
  for (verb, a, b) in script {
    input.add("{verb.name} {a} {b}\n")
    expected.push(match verb {
      :add => if model.set_link(a, b, true) { "added" } else { "unchanged" }
      :remove => if model.set_link(a, b, false) { "removed" } else { "unchanged" }
      :count => "{model.mutual(a, b)}"
    })
  }

  with_program(() => {
    ask("init --threshold 4 --step 1")
    expect first_words(ask("run", input)) == expected
    expect ask("verify") == "ok"
  })
}

test "a session answers step and stats as the commands do" with scenarios {
  with_database(() => {
    ask("add 2 13")
    replies = ask("run", "step\nstats\n")
    expect replies.lines() == ["stepped work=4 moved=2 counts=2 2:heavy", ask("stats")]
  })
}

test "a session refuses a bad or unfinished line, and answers the rest" with scenarios {
  with_database(() => {
    outcome = run_command("db run", input: "add 5 x\n\nshow 2\r\nadd 2 1")
    expect outcome.stdout.lines() == [
      "error: an account is a number from 0 to 9223372036854775807",
      "error: expected add A B, remove A B, count A B, show A, step or stats",
      "light links=3 stored=0",
      "error: the last line has no newline, so it may have been cut short",
    ]
    expect outcome.exit_code == 2 and outcome.stderr == "mutuals: refused 3 of the input's lines\n"
    expect ask("show 2") == "light links=3 stored=0"
  })
}

test "a session refuses a bad N or a fourth number, and answers the rest" with scenarios {
  with_database(() => {
    outcome = run_command("db run", input: "count 1 2 0\ncount 1 2 3 4\ncount 1 1 1\ncount 1 2 1\n")
    expect outcome.exit_code == 2
    expect outcome.stdout.lines() == [
      "error: a count names from 1 to 10 contacts",
      "error: expected add A B, remove A B, count A B, show A, step or stats",
      "error: the two accounts have to be different",
      "3 plan=probe work=3 names=10",
    ]
  })
}

test "an open session sees others' updates, and its own outlast a power cut" with scenarios {
  with_database(() => {
    session = start_command("db run")
    expect_reply(session, "count 1 2\nadd 2 1", "3 plan=probe work=3")
    ask("remove 1 10")
    expect_reply(session, "3\n", "added work=5 moved=2 counts=2 2:promoting")
    power_loss()
    expect ask("show 2") == "promoting links=4 stored=2"
    expect ask("count 1 2") == "3 plan=patch work=3"
  })
}

test "sessions and commands take an account through both moves, with an odd threshold"
    with scenarios {
  with_program(() => {
    expect run_command("db count 1 2")
      == refusal(1, "db: there's no database here, so make one with init")
    expect ask("init --threshold 5 --step 1") == ""
    expect_session([
      ("add 1 10", "added work=1 moved=0 counts=0"),
      ("add 1 11", "added work=1 moved=0 counts=0"),
      ("add 1 12", "added work=1 moved=0 counts=0"),
      ("add 1 13", "added work=1 moved=0 counts=0"),
      ("add 1 14", "added work=2 moved=1 counts=0 1:promoting"),
      ("show 1", "promoting links=5 stored=1"),
      ("add 14 1", "unchanged"),
      ("show 1", "promoting links=5 stored=1"),
      ("add 2 10", "added work=2 moved=1 counts=0"),
      ("add 2 11", "added work=2 moved=1 counts=0"),
      ("add 2 12", "added work=2 moved=1 counts=0"),
      ("add 2 13", "added work=2 moved=1 counts=0 1:heavy"),
      ("add 2 14", "added work=3 moved=1 counts=1 2:promoting"),
      ("count 1 2", "5 plan=patch work=5"),
    ])

    expect run_command("db init") == refusal(1, "db: there's a database here already")
    expect ask("settle") == "settled work=8 steps=4"
    outcome = run_command("db run", input: "\nadd 3 3\nadd 3 x\nsettle\nadd 3 10\nadd 3 11")
    expect outcome.exit_code == 2 and outcome.stderr == "mutuals: refused 5 of the input's lines\n"
    expect outcome.stdout.lines() == [
      "error: expected add A B, remove A B, count A B, show A, step or stats",
      "error: the two accounts have to be different",
      "error: an account is a number from 0 to 9223372036854775807",
      "error: expected add A B, remove A B, count A B, show A, step or stats",
      "added work=1 moved=0 counts=0",
      "error: the last line has no newline, so it may have been cut short",
    ]

    expect_session([
      ("show 3", "light links=1 stored=0"),
      ("count 1 2 3", "5 plan=lookup work=1"),
      ("remove 2 14", "removed work=2 moved=0 counts=1"),
      ("add 2 14", "added work=2 moved=0 counts=1"),
      ("remove 2 14", "removed work=2 moved=0 counts=1"),
      ("remove 2 13", "removed work=2 moved=0 counts=1"),
      ("show 2", "heavy links=3 stored=3"),
      ("count 1 2", "3 plan=lookup work=1"),
      ("remove 2 12", "removed work=4 moved=1 counts=2 2:demoting"),
      ("show 2", "demoting links=2 stored=1"),
      ("step", "stepped work=2 moved=1 counts=1 2:light"),
      ("step", "unchanged"),
      ("count 1 2 3", "2 plan=probe work=2 names=10,11"),
      (
        "stats",
        "accounts=8 links=8 heavy=1 moving=0 stored_counts=0 updates=16 work=40 max_work=4 "
          + "promotions=2 demotions=1 threshold=5 step=1",
      ),
    ])

    expect ask("verify") == "ok"
  })
}
