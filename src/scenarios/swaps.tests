// A database that's put in the place of another while that one is in use.
import file_details
import io
import sim
import server/scenarios { main_host, run_command, write_file }
import ../main { Action, ask, journal_bytes, with_database }

test "a database that's moved into place during a compact isn't overwritten" with scenarios {
  operation = each(1..=60)
  with_database(() => {
    for command in ["init --threshold 9", "add 7 8"] { ask(command, folder: "new") }
    (_, moved) = sim.pause_at_file_operation(
      operation,
      1m,
      () => run_command("db compact"),
      _ => {
        main_host().run_function(() => {
          io.rename("db", "old")
          io.rename("new", "db")
        })
      },
    )

    if moved is none { return }
    expect operation < 60  // So no operation was left out.
    expect ask("add 9000001 9000002") == "added work=1 moved=0 counts=0"
    expect ask("stats").contains(" links=2 ") and ask("stats").contains(" threshold=9 ")
  })
}

// Each way in which a program writes. The count is given a file that it has to recover.
const writers: List<Action> = [:init, :count, :add, :compact, :churn]

table Swap | has_instant: Bool = false {
  folder
  link
  file     | true  // It can come between a snapshot's last look at the file and its rename.
  locked_file
}

// Puts the database in `home`/new at `home`/db. The one that was there is then in `home`/old.
fn swap_in(home: Str, swap: Swap) {
  (db, old, new): (Path, Path, Path) = ("./{home}/db", "./{home}/old", "./{home}/new")
  match swap {
    :folder => {
      io.rename(db, old)
      io.rename(new, db)
    }
    :link => {
      io.remove(db)
      file_details.make_symlink("new", db)
    }
    :file | :locked_file => {
      _lock = if swap is :locked_file { some(io.lock("{db}/")) } else { none }
      io.make_folders(old)
      if io.exists("{db}/journal") { file_details.make_hard_link("{db}/journal", "{old}/journal") }
      io.rename("{new}/journal", "{db}/journal")
    }
  }
}

// Swaps the database just before one of the writer's file operations, in a folder of its own.
// Returns true if the new one survives, or none if the writer has fewer operations.
fn survives_swap(writer: Action, swap: Swap, operation: Int) -> Bool? {
  home = "try{operation}"
  first = if swap is :link { "old" } else { "db" }
  main_host().run_function(() => {
    io.make_folders("./{home}/{first}")
    if swap is :link { file_details.make_symlink("old", "./{home}/db") }
  })

  var old_file = journal_bytes()
  if writer is :count { old_file[17] ^= 1 }
  if writer is not :init { write_file("{home}/{first}/journal", old_file) }
  write_file("{home}/new/journal", journal_bytes("new"))

  (outcome, swapped) = sim.pause_at_file_operation(
    operation,
    1s,
    () => run_command(writer.command("{home}/db"), input: writer.input()),
    _ => main_host().run_function(() => swap_in(home, swap)),
  )

  try swapped
  expect outcome.exit_code == 0 or (outcome.exit_code == 1 and outcome.stderr != "")
  (in_old, in_new) = (run_command("{home}/old export"), run_command("{home}/db export"))
  expect in_new.exit_code == 0 and (in_old.exit_code == 0 or writer is :init)
  expect not in_old.stdout.contains("add 7 8\n")
  if writer is :add and outcome.exit_code == 0 {
    expect (in_old.stdout + in_new.stdout).count("add 5 6\n") == 1
  }

  in_new.stdout.trim_prefix("add 5 6\n") == "add 7 8\n"
}

test "however and whenever a database is swapped, no writer harms it" with scenarios {
  set_time_limit(120s)
  (writer, swap) = (each(writers), each(Swap.all))
  with_database(() => {
    for command in ["init", "add 7 8"] { ask(command, folder: "new") }
    var operation = 1, losses = List<Int>()
    while survives_swap(writer, swap, operation) is some(survives) {
      if not survives { losses.push(operation) }
      operation += 1
    }

    expect operation > 5
    expect losses.size <= Int(swap.has_instant and writer is :count | :compact | :churn)
  })
}
