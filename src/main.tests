// These tests run the real main on a simulated machine.
import codec
import file_details
import sim
import tasks
import server/scenarios { CommandResult, check_all_or_nothing, check_concurrent, run_command }
import server/scenarios { HostProcess, becomes_true, power_loss, start_command }
import server/scenarios { main_host, read_file_bytes, write_file }

// Runs a test on a simulated machine that has the program, and no database yet.
pub fn with_program(scene: fn()) { scenarios.run(main, autostart: false, scene) }

// Account 1 is heavy and knows 10 to 13. Account 2 knows 10 to 12, so one more link promotes it.
pub fn with_database(scene: fn()) {
  with_program(() => {
    ask("init --threshold 4 --step 2")
    for contact in 10..14 { ask("add 1 {contact}") }
    for contact in 10..13 { ask("add {contact} 2") }
    scene()
  })
}

// Notice 1 is waiting, and the link that promotes account 2 will make notice 2.
pub fn with_watches(scene: fn()) {
  with_database(() => {
    ask("watch 10 11 2")
    ask("watch 1 2 4")
    scene()
  })
}

// Runs a command that has to succeed, and returns the lines that it printed, less the last newline.
pub fn ask(command: Str, input: Str = "", folder: Str = "db") -> ignorable Text {
  outcome = run_command("{folder} {command}", input: input)
  expect outcome.exit_code == 0 and outcome.stderr == ""
  expect outcome.stdout == "" or outcome.stdout.ends_with("\n")
  outcome.stdout.trim_suffix("\n")
}

// Asks one `run` for each request, and expects the reply that's beside it.
pub fn expect_session(exchanges: [(Text, Text)]) {
  replies = ask("run", exchanges.map(each => "{each.0}\n").join(""))
  expect replies == exchanges.map(each => each.1).join("\n")
}

// Types into a `run` that stays open, and waits until its output ends with the reply.
pub fn expect_reply(session: HostProcess, typed: Str, reply: Str) {
  session.type_text(typed)
  expect becomes_true(1s, () => session.stdout().ends_with("{reply}\n"))
}

pub fn refusal(exit_code: Int, message: Str) -> CommandResult {
  CommandResult { exit_code, stderr: "mutuals: {message}\n" }
}

pub fn first_words(replies: Str) -> List<Text> { replies.lines().map(line => copy line.cut(' ').0) }

pub fn journal_bytes(folder: Str = "db") -> List<u8> {
  read_file_bytes("{folder}/journal") else panic("init made no file")
}

// The commands that tests race, interrupt and put in sequences. Their accounts are those of
// `with_database`. `fill` makes the same links in a new database, and leaves a move unfinished.
// `churn` is bulk input, and enough for a snapshot.
pub table Action | arguments: Str | lines: Str = ""         | repeats: Size = 1 {
  init           | "init --threshold 4"
  count          | "count 1 2"
  name           | "count 1 2 2"
  add            | "add 5 6"
  promote        | "add 2 13"
  remove         | "remove 1 10"
  watch          | "watch 1 2 3"
  unwatch        | "unwatch 1 2"
  ack            | "ack 2"
  settle         | "settle"
  compact        | "compact"
  fill           | "run"          | "add 2 10\nadd 2 11\nadd 2 12\nadd 1 10\nadd 1 11\nadd 1 12\nadd 1 13\n"
  churn          | "run"          | "add 5 6\nremove 5 6\n" | 6000
}

pub fn Action.command(self, folder: Str = "db") -> Text { "{folder} {@arguments}" }

pub fn Action.input(self) -> Text { @lines.repeat(@repeats) }

// These print the state of `with_database`, and of `with_watches`.
pub const reads: List<Text> = ["db count 1 2", "db show 2", "db stats", "db verify"]

pub const watch_reads: List<Text> = [
  "db stats", "db notice 0", "db notice 2", "db export", "db verify",
]

pub const watch_changes: List<Action> = [:promote, :watch, :unwatch, :ack, :compact]

test "whatever fails, a link and the step that it starts are saved together" with scenarios {
  with_database(() => check_all_or_nothing("db add 2 13", reads: reads))
}

test "whatever fails, a move's last step is saved whole or not at all" with scenarios {
  with_database(() => {
    ask("add 2 13")
    check_all_or_nothing("db step", reads: reads)
  })
}

test "whatever fails, compacting in the middle of a move changes no answer" with scenarios {
  with_database(() => {
    ask("add 2 13")
    check_all_or_nothing("db compact", reads: reads)
    expect ask("step") == "stepped work=4 moved=2 counts=2 2:heavy"
  })
}

test "whatever fails, init makes a whole database or none" with scenarios {
  with_program(() => check_all_or_nothing("db init", reads: ["db stats"]))
}

type Racer = Action where it is :promote | :remove | :count | :name | :compact

test "two commands at once act as if one ran after the other" (first: Racer, second: Racer)
    with scenarios {
  set_time_limit(120s)  // The second tries the lock each millisecond while the first is paused.
  with_database(() => check_concurrent(first.command(), second.command(), reads: reads))
}

test "whichever byte of a real file is damaged, a count is refused or right" with scenarios {
  with_database(() => {
    ask("add 2 13")
    ask("compact")
    ask("remove 1 10")
    file = journal_bytes()
    for at in 0..file.size {
      var damaged = copy file
      damaged[at] ^= 1
      write_file("db/journal", damaged)
      expect run_command("db count 1 2") == match at {
        0..=7 => refusal(1, "db: its file is damaged, or isn't one that this version can read")
        // Only the mark.
        16..=31 => CommandResult { exit_code: 0, stdout: "3 plan=lookup work=1\n" }
        else => refusal(1, "db: its file is damaged")
      }
    }
  })
}

test "damage to the mark doesn't hide damage to an early update" with scenarios {
  with_database(() => {
    var file = journal_bytes()
    file[17] ^= 1
    file[file.size - 180] ^= 1  // In the second of the seven records.
    write_file("db/journal", file)
    expect run_command("db count 1 2") == refusal(1, "db: its file is damaged")
    expect journal_bytes() == file
  })
}

test "several sessions at once lose nothing, whatever fails" with scenarios {
  with_database(() => {
    outcomes = simulate(() => tasks.map_index(3, i => {
      run_command("db run", input: "add 1 {20 + i}\nadd 2 {20 + i}\n")
    }))

    // Each session's two links are there together or not at all.
    var shared = 3
    for i, outcome in outcomes {
      links = ask("show {20 + i}")
      is_saved = links == "light links=2 stored=0"
      expect is_saved or (links == "light links=0 stored=0" and outcome.stdout == "")
      shared += Int(is_saved)
    }

    expect ask("count 1 2").starts_with("{shared} ")
  })
}

test "counts are exact wherever a long move is cut off, and settle finishes it" with scenarios {
  with_program(() => {
    ask("init --threshold 40 --step 1")
    var input = ""
    for contact in 100..140 { input.add("add 1 {contact}\nadd 2 {contact}\n") }
    ask("run", input)
    expect ask("show 1") == "promoting links=40 stored=2"

    _ = simulate(() => run_command("db settle"))
    expect ask("count 1 2").starts_with("40 ") and ask("verify") == "ok"

    // Of the 78 steps, each group of 32 was saved or not, and none is taken twice.
    expect ["work=118 steps=78", "work=86 steps=46", "work=28 steps=14", "work=0 steps=0"].has(
      ask("settle").trim_prefix("settled ")
    )
    expect ask("count 1 2") == "40 plan=lookup work=1"
  })
}

// The first version wrote this. It has a snapshot that was taken during two moves, and then a
// record of a remove, a step and an add.
const first_version_file =
  "bXV0dWFsczHihcaP3byOxsgAAAAAAAAAJxJiVswbxc1lAAAAAAAAAIUOE1wv3JeypL/egsG6A9YEAYQ0EbFSs5N64oGv"
    + "mWQNYQEMYQGBr5lsAWIKCwpiAQICZAoLDA0LYgECDGIBAg1iAQKBr5liAWINDGCGOAGDECRz+IkrrgzVAAgICgICYgEC"
    + "YgECQPZWK3INKt4jAAAAAAAAAIFj7GPBb86C0CUghAELwEvdwU0pgtAlIIQCH/////////9/GExr+ktaCrI="

test "a file from the first version opens, and takes changes" with scenarios {
  with_program(() => {
    ask("init")
    write_file("db/journal", codec.from_base64(first_version_file) else panic("bad base64"))
    expect ask("stats")
      == "accounts=7 links=8 heavy=1 moving=1 stored_counts=1 updates=10 work=17 max_work=3 "
        + "promotions=2 demotions=0 threshold=4 step=1"
    expect ask("count 1 2") == "3 plan=patch work=3"

    expect ask("remove 2 9223372036854775807") == "removed work=2 moved=1 counts=0"
    if each(false, true) { ask("compact") }
    expect ask("step") == "stepped work=2 moved=1 counts=1 2:heavy"
    expect ask("count 1 2") == "3 plan=lookup work=1" and ask("verify") == "ok"
  })
}

// The second version wrote this. Its snapshot has a hub with removes in its history and a promotion
// under way, and its record starts a demotion.
const second_version_file =
  "bXV0dWFsczJc+M5IyDQaUpwBAAAAAAAA6NM6qX1EdnAQAAAAAAAAgMH0YYO6OZ7YXugMGQAEGGBc6t1bVhJhcVUAAAAA"
    + "AACAwmu5SwEKAgsMDQ4PEBEDhNdnLHaAkA+gUQEGAAADCAAACwYFBQYHCAkAVAMDAQEDCwMLAQMLAQMLAQMLAQMLTAAP"
    + "AQ8CAwIDAwMDD0gBAwMBAwMDB0/plw4T/cT6LgAAAAAAAIDB2A+jBIRL2F2uyxPuAQFMCAcJBgUKBAIEBAYCAQECSAkK"
    + "CAcGBQQCAwEDQQoL8DEO5cnL3zk4AAAAAAAAAIQOE9yXsqR64oLBugPWBgGGOAGDECRz+IkrrgzVABgaFBgvAwRBC6MD"
    + "0CUghEXkAAEGAAIBAQIBiTLPZQKAz/9hAAAAAAAAAAAMAAAAAAAAAAEAAAAAAAAAEAAAAAAAAAABAAAAAAAAAA4AAAAA"
    + "AAAAAQAAAAAAAAAAAAAAAAAAAAAAAAAAAAAAAAAAAAAAAAAAAAAAAAAAAAsAAAAAAAAAAQAAAAAAAABYergVClyffA=="

test "a file from the second version opens in the state that it was left in" with scenarios {
  with_program(() => {
    ask("init")
    write_file("db/journal", codec.from_base64(second_version_file) else panic("bad base64"))
    expect ask("stats")
      == "accounts=11 links=16 heavy=2 moving=1 stored_counts=3 updates=30 work=71 max_work=6 "
        + "promotions=3 demotions=1 threshold=6 step=1"
    expect ask("show 1") == "demoting links=2 stored=1" and ask("verify") == "ok"
    expect ask("count 1 2") == "2 plan=patch work=2" and ask("settle") == "settled work=3 steps=1"
  })
}

test "whatever fails, a request and its notices are saved together" with scenarios {
  set_time_limit(120s)
  change = each(watch_changes)
  with_watches(() => check_all_or_nothing(change.command(), reads: watch_reads))
}

test "a command that races the link that reaches a goal comes before it or after" with scenarios {
  set_time_limit(120s)
  other = each(watch_changes)
  with_watches(() => check_concurrent("db add 2 13", other.command(), reads: watch_reads))
}

test "a database that's moved into place during a compact isn't overwritten" with scenarios {
  operation = each(1..=60)
  with_database(() => {
    for command in ["init --threshold 9", "add 7 8"] { ask(command, folder: "new") }
    (_, moved) = sim.pause_at_file_operation(
      operation,
      1m,
      () => run_command("db compact"),
      _ => {
        main_host().run_function(() => {
          io.rename("db", "old")
          io.rename("new", "db")
        })
      },
    )

    if moved is none { return }
    expect operation < 60  // So no operation was left out.
    expect ask("add 9000001 9000002") == "added work=1 moved=0 counts=0"
    expect ask("stats").contains(" links=2 ") and ask("stats").contains(" threshold=9 ")
  })
}

// Each way in which a program writes. The count is given a file that it has to recover.
const writers: List<Action> = [:init, :count, :add, :compact, :churn]

table Swap | has_instant: Bool = false {
  folder
  link
  file     | true  // It can come between a snapshot's last look at the file and its rename.
  locked_file
}

// Puts the database in `home`/new at `home`/db. The one that was there is then in `home`/old.
fn swap_in(home: Str, swap: Swap) {
  (db, old, new): (Path, Path, Path) = ("./{home}/db", "./{home}/old", "./{home}/new")
  match swap {
    :folder => {
      io.rename(db, old)
      io.rename(new, db)
    }
    :link => {
      io.remove(db)
      file_details.make_symlink("new", db)
    }
    :file | :locked_file => {
      _lock = if swap is :locked_file { some(io.lock("{db}/")) } else { none }
      io.make_folders(old)
      if io.exists("{db}/journal") { file_details.make_hard_link("{db}/journal", "{old}/journal") }
      io.rename("{new}/journal", "{db}/journal")
    }
  }
}

// Swaps the database just before one of the writer's file operations, in a folder of its own.
// Returns true if the new one survives, or none if the writer has fewer operations.
fn survives_swap(writer: Action, swap: Swap, operation: Int) -> Bool? {
  home = "try{operation}"
  first = if swap is :link { "old" } else { "db" }
  main_host().run_function(() => {
    io.make_folders("./{home}/{first}")
    if swap is :link { file_details.make_symlink("old", "./{home}/db") }
  })

  var old_file = journal_bytes()
  if writer is :count { old_file[17] ^= 1 }
  if writer is not :init { write_file("{home}/{first}/journal", old_file) }
  write_file("{home}/new/journal", journal_bytes("new"))

  (outcome, swapped) = sim.pause_at_file_operation(
    operation,
    1s,
    () => run_command(writer.command("{home}/db"), input: writer.input()),
    _ => main_host().run_function(() => swap_in(home, swap)),
  )

  try swapped
  expect outcome.exit_code == 0 or (outcome.exit_code == 1 and outcome.stderr != "")
  (in_old, in_new) = (run_command("{home}/old export"), run_command("{home}/db export"))
  expect in_new.exit_code == 0 and (in_old.exit_code == 0 or writer is :init)
  expect not in_old.stdout.contains("add 7 8\n")
  if writer is :add and outcome.exit_code == 0 {
    expect (in_old.stdout + in_new.stdout).count("add 5 6\n") == 1
  }

  in_new.stdout.trim_prefix("add 5 6\n") == "add 7 8\n"
}

test "however and whenever a database is swapped, no writer harms it" with scenarios {
  set_time_limit(120s)
  (writer, swap) = (each(writers), each(Swap.all))
  with_database(() => {
    for command in ["init", "add 7 8"] { ask(command, folder: "new") }
    var operation = 1, losses = List<Int>()
    while survives_swap(writer, swap, operation) is some(survives) {
      if not survives { losses.push(operation) }
      operation += 1
    }

    expect operation > 5
    expect losses.size <= Int(swap.has_instant and writer is :count | :compact | :churn)
  })
}

test "a count after init leaves the file as it was, and so does a verify after compact"
    with scenarios {
  (write, read) = each(("init", "count 1 2"), ("compact", "verify"))
  with_program(() => {
    if write != "init" { ask("init") }
    ask(write)
    before = journal_bytes()
    ask(read)
    expect journal_bytes() == before
  })
}

type Write = Action where it is :promote | :remove | :watch | :ack | :settle | :compact | :fill

// A churn ends with a snapshot that nobody asked for. A failure is a kill after a record's write.
type Event = write(Write) | churn | failure

const readers: List<Text> = [
  "count 1 2", "count 1 3 5", "show 1", "notice 0", "stats", "verify", "export", "run",
]

fn expect_readers_write_nothing() {
  before = (journal_bytes(), main_host().edit_disk(disk => disk.changes_tried))
  for reader in readers { ask(reader) }
  expect (journal_bytes(), main_host().edit_disk(disk => disk.changes_tried)) == before
}

test "after any clean end, and after one recovery, reading neither writes nor syncs" (
  events: List<Event>,
) with scenarios {
  with_program(() => {
    ask("init --threshold 4 --step 1")
    expect_readers_write_nothing()
    for at, event in events.first_items(6) {
      match event {
        :write(write) => ask(write.arguments, write.input())
        :churn => ask("run", Action.churn.input())
        :failure => {
          before = journal_bytes()
          ask("add 7 {100 + at}")
          write_file("db/journal", before + journal_bytes()[before.size..])
          expect ask("show {100 + at}").starts_with("light links=1 ")
        }
      }

      expect_readers_write_nothing()
    }
  })
}

// A snapshot is too large to be worth taking for the sake of `costly_lines`, whose 4 million checks
// make the file slow to open.
fn large_database() -> List<u8> {
  var lines = List<Request>()
  for n in 10..2010 {
    lines.push(Request { verb: :add, low: 2, high: n })
    lines.push(Request { verb: :watch(5), low: 1, high: n })
  }

  for n in 10_000..430_000 { lines.push(Request { verb: :add, low: n, high: n + 1 }) }
  ask("init")
  main_host().run_function(() => {
    var opened = Database("db")
    _ = opened.answer(Batch(lines))
    opened.compact()
  })

  journal_bytes()
}

const costly_lines = "add 1 2\nremove 1 2\n".repeat(1000)

fn has_new_snapshot(before: [u8]) -> Bool { not journal_bytes().starts_with(before[..16]) }

test "a session takes a snapshot before it idles on a slow file, in bulk or not" with scenarios {
  // In bulk, the last turns change nothing.
  padding = "count 3 4\n".repeat(each(0, 50_000))
  with_program(() => {
    before = large_database()
    session = start_command("db run")
    expect_reply(session, "add 1 2\nremove 1 2\nshow 7\n", "light links=0 stored=0")
    expect not has_new_snapshot(before)

    expect_reply(session, "{padding}{costly_lines}{padding}show 10\n", "light links=1 stored=0")
    ask("count 3 4")
    expect has_new_snapshot(before)
  })
}

test "a slow file that a kill leaves is mended by a session or a change, and by no reader"
    with scenarios {
  with_program(() => {
    before = large_database()
    main_host().run_function(() => {
      var killed = Database("db"), batch = Batch()
      _ = requests.parse_lines(costly_lines, edit batch.requests)
      _ = killed.answer(batch)
    })

    ask("count 3 4")
    expect not has_new_snapshot(before)
    ask(each("run", "add 5 6"))
    expect has_new_snapshot(before)
  })
}
