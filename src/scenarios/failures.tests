// Kills, power cuts and failing disks in the middle of a command.
import server/scenarios { check_all_or_nothing, run_command }
import ../main { ask, reads, watch_changes, watch_reads, with_database, with_program, with_watches }

test "whatever fails, init makes a whole database or none" with scenarios {
  with_program(() => check_all_or_nothing("db init", reads: ["db stats"]))
}

test "whatever fails, a link and the step that it starts are saved together" with scenarios {
  with_database(() => check_all_or_nothing("db add 2 13", reads: reads))
}

test "whatever fails, a move's last step is saved whole or not at all" with scenarios {
  with_database(() => {
    ask("add 2 13")
    check_all_or_nothing("db step", reads: reads)
  })
}

test "whatever fails, compacting in the middle of a move changes no answer" with scenarios {
  with_database(() => {
    ask("add 2 13")
    check_all_or_nothing("db compact", reads: reads)
    expect ask("step") == "stepped work=4 moved=2 counts=2 2:heavy"
  })
}

test "whatever fails, a request and its notices are saved together" with scenarios {
  set_time_limit(120s)
  change = each(watch_changes)
  with_watches(() => check_all_or_nothing(change.command(), reads: watch_reads))
}

test "counts are exact wherever a long move is cut off, and settle finishes it" with scenarios {
  with_program(() => {
    ask("init --threshold 40 --step 1")
    var input = ""
    for contact in 100..140 { input.add("add 1 {contact}\nadd 2 {contact}\n") }
    ask("run", input)
    expect ask("show 1") == "promoting links=40 stored=2"

    _ = simulate(() => run_command("db settle"))
    expect ask("count 1 2").starts_with("40 ") and ask("verify") == "ok"

    // Of the 78 steps, each group of 32 was saved or not, and none is taken twice.
    expect ["work=118 steps=78", "work=86 steps=46", "work=28 steps=14", "work=0 steps=0"].has(
      ask("settle").trim_prefix("settled ")
    )
    expect ask("count 1 2") == "40 plan=lookup work=1"
  })
}
