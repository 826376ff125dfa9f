// These tests run the real main on a simulated machine.
import server/scenarios { CommandResult, check_all_or_nothing, check_concurrent, run_command }
import server/scenarios { read_file_bytes, write_file }

// Runs a command that has to succeed, and returns what it printed.
fn ask(command: Str) -> ignorable Text {
  outcome = run_command("db {command}")
  expect outcome.exit_code == 0 and outcome.stderr == ""
  outcome.stdout.trim_suffix("\n")
}

// Account 1 is heavy and knows 10 to 13. Account 2 knows 10 to 12, so one more link promotes it.
fn with_database(scene: fn()) {
  scenarios.run(main, autostart: false, () => {
    ask("init --threshold 4 --step 2")
    for contact in 10..14 { ask("add 1 {contact}") }
    for contact in 10..13 { ask("add {contact} 2") }
    scene()
  })
}

const reads: List<Text> = ["db count 1 2", "db show 2", "db stats"]

test "an account goes from light to heavy and back, and its count stays exact" with scenarios {
  with_database(() => {
    expect ask("count 1 2") == "3 plan=probe work=3"
    expect ask("count 10 13") == "1 plan=intersect work=1"
    expect ask("count 1 99") == "0 plan=probe work=0"

    expect ask("add 2 13") == "added work=5 moved=2 counts=2 2:promoting"
    expect ask("show 2") == "promoting links=4 stored=2"
    expect ask("count 2 1") == "4 plan=patch work=3"
    expect ask("step") == "stepped work=4 moved=2 counts=2 2:heavy"
    expect ask("step") == "unchanged"
    expect ask("count 1 2") == "4 plan=lookup work=1"
    expect ask("stats")
      == "accounts=6 links=8 heavy=2 moving=0 stored_counts=1 updates=8 work=20 max_work=5 "
        + "promotions=2 demotions=0 threshold=4 step=2"

    expect ask("remove 2 13") == "removed work=2 moved=0 counts=1"
    expect ask("remove 2 12") == "removed work=6 moved=2 counts=3 2:demoting 2:light"
    expect ask("count 1 2") == "2 plan=probe work=2"
    expect ask("show 99") == "light links=0 stored=0"
  })
}

test "adding an existing link leaves the file as it was" with scenarios {
  with_database(() => {
    ask("add 2 13")
    before = read_file_bytes("db/journal")
    expect ask("add 13 2") == "unchanged" and ask("remove 5 6") == "unchanged"
    expect read_file_bytes("db/journal") == before
  })
}

fn refusal(exit_code: Int, message: Str) -> CommandResult {
  CommandResult { exit_code, stderr: "mutuals: {message}\n" }
}

test "each mistake has its message and exit code" with scenarios {
  with_database(() => {
    expect run_command("db add 3 3") == refusal(2, "the two accounts have to be different")
    expect run_command("db init") == refusal(1, "db: there's a database here already")
    expect run_command("other stats")
      == refusal(1, "other: there's no database here, so make one with init")
    for bad in ["add -1 2", "add 1 9223372036854775808", "init --threshold 3", "init --step 0"] {
      expect run_command("other {bad}").exit_code == 2
    }

    var file = read_file_bytes("db/journal") else panic("init made no file")
    file[file.size - 12] ^= 1
    write_file("db/journal", file)
    expect run_command("db count 1 2") == refusal(1, "db: its file is damaged")
  })
}

test "whatever fails, a link and the step that it starts are saved together" with scenarios {
  with_database(() => check_all_or_nothing("db add 2 13", reads: reads))
}

test "whatever fails, a move's last step is saved whole or not at all" with scenarios {
  with_database(() => {
    ask("add 2 13")
    check_all_or_nothing("db step", reads: reads)
  })
}

test "whatever fails, init makes a whole database or none" with scenarios {
  scenarios.run(main, autostart: false, () => check_all_or_nothing("db init", reads: ["db stats"]))
}

table Concurrent | arguments: Str {
  promote        | "db add 2 13"
  remove         | "db remove 1 10"
  count          | "db count 1 2"
}

test "two commands at once act as if one ran after the other" (
  first: Concurrent,
  second: Concurrent,
) with scenarios {
  with_database(() => check_concurrent(first.arguments, second.arguments, reads: reads))
}
