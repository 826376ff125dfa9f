// Programs that use one database at the same time.
import tasks
import server/scenarios { check_concurrent, run_command }
import ../main { Action, ask, reads, watch_changes, watch_reads, with_database, with_watches }

type Racer = Action where it is :promote | :remove | :count | :name | :compact

test "two commands at once act as if one ran after the other" (first: Racer, second: Racer)
    with scenarios {
  set_time_limit(120s)  // The second tries the lock each millisecond while the first is paused.
  with_database(() => check_concurrent(first.command(), second.command(), reads: reads))
}

test "a command that races the link that reaches a goal comes before it or after" with scenarios {
  set_time_limit(120s)
  other = each(watch_changes)
  with_watches(() => check_concurrent("db add 2 13", other.command(), reads: watch_reads))
}

test "several sessions at once lose nothing, whatever fails" with scenarios {
  with_database(() => {
    outcomes = simulate(() => tasks.map_index(3, i => {
      run_command("db run", input: "add 1 {20 + i}\nadd 2 {20 + i}\n")
    }))

    // Each session's two links are there together or not at all.
    var shared = 3
    for i, outcome in outcomes {
      links = ask("show {20 + i}")
      is_saved = links == "light links=2 stored=0"
      expect is_saved or (links == "light links=0 stored=0" and outcome.stdout == "")
      shared += Int(is_saved)
    }

    expect ask("count 1 2").starts_with("{shared} ")
  })
}
