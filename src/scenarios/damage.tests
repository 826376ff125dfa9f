// Files that have been damaged.
import server/scenarios { CommandResult, run_command, write_file }
import ../main { ask, journal_bytes, refusal, with_database }

test "whichever byte of a real file is damaged, a count is refused or right" with scenarios {
  with_database(() => {
    ask("add 2 13")
    ask("compact")
    ask("remove 1 10")
    file = journal_bytes()
    for at in 0..file.size {
      var damaged = copy file
      damaged[at] ^= 1
      write_file("db/journal", damaged)
      expect run_command("db count 1 2") == match at {
        0..=7 => refusal(1, "db: its file is damaged, or isn't one that this version can read")
        // Only the mark.
        16..=31 => CommandResult { exit_code: 0, stdout: "3 plan=lookup work=1\n" }
        else => refusal(1, "db: its file is damaged")
      }
    }
  })
}

test "damage to the mark doesn't hide damage to an early update" with scenarios {
  with_database(() => {
    var file = journal_bytes()
    file[17] ^= 1
    file[file.size - 180] ^= 1  // In the second of the seven records.
    write_file("db/journal", file)
    expect run_command("db count 1 2") == refusal(1, "db: its file is damaged")
    expect journal_bytes() == file
  })
}
