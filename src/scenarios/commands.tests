// Single commands, and the mistakes that can be made in them.
import server/scenarios { run_command, write_file }
import ../main { ask, journal_bytes, refusal, with_database, with_program }

test "an account goes from light to heavy and back, and its count stays exact" with scenarios {
  with_database(() => {
    expect ask("count 1 2") == "3 plan=probe work=3"
    expect ask("count 10 13") == "1 plan=intersect work=1"
    expect ask("count 1 99") == "0 plan=probe work=0"

    expect ask("add 2 13") == "added work=5 moved=2 counts=2 2:promoting"
    expect ask("show 2") == "promoting links=4 stored=2"
    expect ask("count 2 1") == "4 plan=patch work=3"
    expect ask("step") == "stepped work=4 moved=2 counts=2 2:heavy"
    expect ask("step") == "unchanged"
    expect ask("count 1 2") == "4 plan=lookup work=1"
    expect ask("stats")
      == "accounts=6 links=8 heavy=2 moving=0 stored_counts=1 updates=8 work=20 max_work=5 "
        + "promotions=2 demotions=0 threshold=4 step=2"

    expect ask("remove 2 13") == "removed work=2 moved=0 counts=1"
    expect ask("remove 2 12") == "removed work=6 moved=2 counts=3 2:demoting 2:light"
    expect ask("count 1 2") == "2 plan=probe work=2"
    expect ask("show 99") == "light links=0 stored=0"
  })
}

test "an account that's waiting for its first step has its old class's plan" with scenarios {
  with_program(() => {
    ask("init --threshold 4 --step 1")
    for contact in 10..14 {
      for account in [1, 2] { ask("add {account} {contact}") }
    }

    expect ask("show 2") == "promoting links=4 stored=0"
    expect ask("count 2 10") == "0 plan=intersect work=2"
    expect ask("count 1 10") == "0 plan=patch work=5"
  })
}

test "adding an existing link leaves the file as it was" with scenarios {
  with_database(() => {
    ask("add 2 13")
    before = journal_bytes()
    expect ask("add 13 2") == "unchanged" and ask("remove 5 6") == "unchanged"
    expect journal_bytes() == before
  })
}

test "export makes the input for a database with another threshold" with scenarios {
  with_database(() => {
    ask("add 2 13")
    ask("remove 1 11")
    links = ask("export")
    expect links == "add 1 10\nadd 1 12\nadd 1 13\nadd 2 10\nadd 2 11\nadd 2 12\nadd 2 13"

    ask("init", folder: "other")
    ask("run", "{links}\n", folder: "other")
    expect ask("count 1 2", folder: "other") == "3 plan=intersect work=3"
  })
}

test "each mistake has its message and exit code" with scenarios {
  with_database(() => {
    expect run_command("db add 3 3") == refusal(2, "the two accounts have to be different")
    expect run_command("db init") == refusal(1, "db: there's a database here already")
    expect run_command("other stats")
      == refusal(1, "other: there's no database here, so make one with init")
    for bad in ["add -1 2", "add 1 9223372036854775808", "init --threshold 3", "init --step 0"] {
      expect run_command("other {bad}").exit_code == 2
    }

    var file = journal_bytes()
    file[file.size - 12] ^= 1
    write_file("db/journal", file)
    expect run_command("db count 1 2") == refusal(1, "db: its file is damaged")
  })
}

test "a number that's far out of range is told the true range" with scenarios {
  with_database(() => {
    expect run_command("db count 1 2 {each(1000, -1)}")
      == refusal(2, "N must be 1 to 10 (see --help)")
    expect run_command("db watch 1 2 {each(5_000_000_000, -1)}")
      == refusal(2, "GOAL must be 1 to 1000000000 (see --help)")
  })
}

// Every number on the command line, where # stands. The ranges are README.md's.
table Operand | command: Str         | low: Int | high: Int = Int.max_value() {
  threshold   | "init --threshold=#" | 4
  step        | "init --step=#"      | 1
  add         | "add # 5"            | 0
  remove      | "remove 5 #"         | 0
  count       | "count # 5"          | 0
  names       | "count 1 2 #"        | 1        | 10
  show        | "show #"             | 0
  watch       | "watch 5 # 1"        | 0
  goal        | "watch 1 2 #"        | 1        | 1_000_000_000
  unwatch     | "unwatch # 5"        | 0
  notice      | "notice #"           | 0
  ack         | "ack #"              | 0
}

test "each number is refused just outside its range, and no message gives another range"
    with scenarios {
  operand = each(Operand.all)
  (low, high) = (i128(operand.low), i128(operand.high))
  var numbers: List<i128> = [low - 1, low, high, high + 1]
  for bits in [7, 8, 15, 16, 31, 32, 63, 64, 100] {
    edge = i128(1) << bits
    numbers.extend([-edge - 1, -edge, edge - 1, edge])
  }

  range = if operand.high == Int.max_value() { "at least {low}" } else { "{low} to {high}" }
  with_program(
    () => for number in numbers {
      outcome = run_command("db {operand.command.replace("#", "{number}")}")
      expect (outcome.exit_code == 2) == (number < low or number > high)
      if outcome.exit_code == 2 {
        is_an_int = Int.min_value() <= number <= Int.max_value()
        expect outcome.stderr.ends_with(
          if is_an_int {
            " must be {range} (see --help)\n"
          } else {
            " is out of range (see --help)\n"
          }
        )
      }
    }
  )
}
