// These tests run the real main on a simulated machine.
import codec
import sim
import tasks
import server/scenarios { CommandResult, check_all_or_nothing, check_concurrent, run_command }
import server/scenarios { HostProcess, becomes_true, power_loss, start_command }
import server/scenarios { main_host, read_file_bytes, write_file }

// Runs a test on a simulated machine that has the program, and no database yet.
pub fn with_program(scene: fn()) { scenarios.run(main, autostart: false, scene) }

// Account 1 is heavy and knows 10 to 13. Account 2 knows 10 to 12, so one more link promotes it.
pub fn with_database(scene: fn()) {
  with_program(() => {
    ask("init --threshold 4 --step 2")
    for contact in 10..14 { ask("add 1 {contact}") }
    for contact in 10..13 { ask("add {contact} 2") }
    scene()
  })
}

// Notice 1 is waiting, and the link that promotes account 2 will make notice 2.
pub fn with_watches(scene: fn()) {
  with_database(() => {
    ask("watch 10 11 2")
    ask("watch 1 2 4")
    scene()
  })
}

// Runs a command that has to succeed, and returns the lines that it printed, less the last newline.
pub fn ask(command: Str, input: Str = "", folder: Str = "db") -> ignorable Text {
  outcome = run_command("{folder} {command}", input: input)
  expect outcome.exit_code == 0 and outcome.stderr == ""
  expect outcome.stdout == "" or outcome.stdout.ends_with("\n")
  outcome.stdout.trim_suffix("\n")
}

// Asks one `run` for each request, and expects the reply that's beside it.
pub fn expect_session(exchanges: [(Text, Text)]) {
  replies = ask("run", exchanges.map(each => "{each.0}\n").join(""))
  expect replies == exchanges.map(each => each.1).join("\n")
}

// Types into a `run` that stays open, and waits until its output ends with the reply.
pub fn expect_reply(session: HostProcess, typed: Str, reply: Str) {
  session.type_text(typed)
  expect becomes_true(1s, () => session.stdout().ends_with("{reply}\n"))
}

pub fn refusal(exit_code: Int, message: Str) -> CommandResult {
  CommandResult { exit_code, stderr: "mutuals: {message}\n" }
}

pub fn first_words(replies: Str) -> List<Text> { replies.lines().map(line => copy line.cut(' ').0) }

pub fn journal_bytes(folder: Str = "db") -> List<u8> {
  read_file_bytes("{folder}/journal") else panic("init made no file")
}

// The commands that tests race, interrupt and put in sequences. Their accounts are those of
// `with_database`. `fill` makes the same links in a new database, and leaves a move unfinished.
// `churn` is bulk input, and enough for a snapshot.
pub table Action | arguments: Str | lines: Str = ""         | repeats: Size = 1 {
  init           | "init --threshold 4"
  count          | "count 1 2"
  name           | "count 1 2 2"
  add            | "add 5 6"
  promote        | "add 2 13"
  remove         | "remove 1 10"
  watch          | "watch 1 2 3"
  unwatch        | "unwatch 1 2"
  ack            | "ack 2"
  settle         | "settle"
  compact        | "compact"
  fill           | "run"          | "add 2 10\nadd 2 11\nadd 2 12\nadd 1 10\nadd 1 11\nadd 1 12\nadd 1 13\n"
  churn          | "run"          | "add 5 6\nremove 5 6\n" | 6000
}

pub fn Action.command(self, folder: Str = "db") -> Text { "{folder} {@arguments}" }

pub fn Action.input(self) -> Text { @lines.repeat(@repeats) }

// These print the state of `with_database`, and of `with_watches`.
pub const reads: List<Text> = ["db count 1 2", "db show 2", "db stats", "db verify"]

pub const watch_reads: List<Text> = [
  "db stats", "db notice 0", "db notice 2", "db export", "db verify",
]

pub const watch_changes: List<Action> = [:promote, :watch, :unwatch, :ack, :compact]

test "whichever byte of a real file is damaged, a count is refused or right" with scenarios {
  with_database(() => {
    ask("add 2 13")
    ask("compact")
    ask("remove 1 10")
    file = journal_bytes()
    for at in 0..file.size {
      var damaged = copy file
      damaged[at] ^= 1
      write_file("db/journal", damaged)
      expect run_command("db count 1 2") == match at {
        0..=7 => refusal(1, "db: its file is damaged, or isn't one that this version can read")
        // Only the mark.
        16..=31 => CommandResult { exit_code: 0, stdout: "3 plan=lookup work=1\n" }
        else => refusal(1, "db: its file is damaged")
      }
    }
  })
}

test "damage to the mark doesn't hide damage to an early update" with scenarios {
  with_database(() => {
    var file = journal_bytes()
    file[17] ^= 1
    file[file.size - 180] ^= 1  // In the second of the seven records.
    write_file("db/journal", file)
    expect run_command("db count 1 2") == refusal(1, "db: its file is damaged")
    expect journal_bytes() == file
  })
}

// The first version wrote this. It has a snapshot that was taken during two moves, and then a
// record of a remove, a step and an add.
const first_version_file =
  "bXV0dWFsczHihcaP3byOxsgAAAAAAAAAJxJiVswbxc1lAAAAAAAAAIUOE1wv3JeypL/egsG6A9YEAYQ0EbFSs5N64oGv"
    + "mWQNYQEMYQGBr5lsAWIKCwpiAQICZAoLDA0LYgECDGIBAg1iAQKBr5liAWINDGCGOAGDECRz+IkrrgzVAAgICgICYgEC"
    + "YgECQPZWK3INKt4jAAAAAAAAAIFj7GPBb86C0CUghAELwEvdwU0pgtAlIIQCH/////////9/GExr+ktaCrI="

test "a file from the first version opens, and takes changes" with scenarios {
  with_program(() => {
    ask("init")
    write_file("db/journal", codec.from_base64(first_version_file) else panic("bad base64"))
    expect ask("stats")
      == "accounts=7 links=8 heavy=1 moving=1 stored_counts=1 updates=10 work=17 max_work=3 "
        + "promotions=2 demotions=0 threshold=4 step=1"
    expect ask("count 1 2") == "3 plan=patch work=3"

    expect ask("remove 2 9223372036854775807") == "removed work=2 moved=1 counts=0"
    if each(false, true) { ask("compact") }
    expect ask("step") == "stepped work=2 moved=1 counts=1 2:heavy"
    expect ask("count 1 2") == "3 plan=lookup work=1" and ask("verify") == "ok"
  })
}

// The second version wrote this. Its snapshot has a hub with removes in its history and a promotion
// under way, and its record starts a demotion.
const second_version_file =
  "bXV0dWFsczJc+M5IyDQaUpwBAAAAAAAA6NM6qX1EdnAQAAAAAAAAgMH0YYO6OZ7YXugMGQAEGGBc6t1bVhJhcVUAAAAA"
    + "AACAwmu5SwEKAgsMDQ4PEBEDhNdnLHaAkA+gUQEGAAADCAAACwYFBQYHCAkAVAMDAQEDCwMLAQMLAQMLAQMLAQMLTAAP"
    + "AQ8CAwIDAwMDD0gBAwMBAwMDB0/plw4T/cT6LgAAAAAAAIDB2A+jBIRL2F2uyxPuAQFMCAcJBgUKBAIEBAYCAQECSAkK"
    + "CAcGBQQCAwEDQQoL8DEO5cnL3zk4AAAAAAAAAIQOE9yXsqR64oLBugPWBgGGOAGDECRz+IkrrgzVABgaFBgvAwRBC6MD"
    + "0CUghEXkAAEGAAIBAQIBiTLPZQKAz/9hAAAAAAAAAAAMAAAAAAAAAAEAAAAAAAAAEAAAAAAAAAABAAAAAAAAAA4AAAAA"
    + "AAAAAQAAAAAAAAAAAAAAAAAAAAAAAAAAAAAAAAAAAAAAAAAAAAAAAAAAAAsAAAAAAAAAAQAAAAAAAABYergVClyffA=="

test "a file from the second version opens in the state that it was left in" with scenarios {
  with_program(() => {
    ask("init")
    write_file("db/journal", codec.from_base64(second_version_file) else panic("bad base64"))
    expect ask("stats")
      == "accounts=11 links=16 heavy=2 moving=1 stored_counts=3 updates=30 work=71 max_work=6 "
        + "promotions=3 demotions=1 threshold=6 step=1"
    expect ask("show 1") == "demoting links=2 stored=1" and ask("verify") == "ok"
    expect ask("count 1 2") == "2 plan=patch work=2" and ask("settle") == "settled work=3 steps=1"
  })
}

test "a count after init leaves the file as it was, and so does a verify after compact"
    with scenarios {
  (write, read) = each(("init", "count 1 2"), ("compact", "verify"))
  with_program(() => {
    if write != "init" { ask("init") }
    ask(write)
    before = journal_bytes()
    ask(read)
    expect journal_bytes() == before
  })
}

type Write = Action where it is :promote | :remove | :watch | :ack | :settle | :compact | :fill

// A churn ends with a snapshot that nobody asked for. A failure is a kill after a record's write.
type Event = write(Write) | churn | failure

const readers: List<Text> = [
  "count 1 2", "count 1 3 5", "show 1", "notice 0", "stats", "verify", "export", "run",
]

fn expect_readers_write_nothing() {
  before = (journal_bytes(), main_host().edit_disk(disk => disk.changes_tried))
  for reader in readers { ask(reader) }
  expect (journal_bytes(), main_host().edit_disk(disk => disk.changes_tried)) == before
}

test "after any clean end, and after one recovery, reading neither writes nor syncs" (
  events: List<Event>,
) with scenarios {
  with_program(() => {
    ask("init --threshold 4 --step 1")
    expect_readers_write_nothing()
    for at, event in events.first_items(6) {
      match event {
        :write(write) => ask(write.arguments, write.input())
        :churn => ask("run", Action.churn.input())
        :failure => {
          before = journal_bytes()
          ask("add 7 {100 + at}")
          write_file("db/journal", before + journal_bytes()[before.size..])
          expect ask("show {100 + at}").starts_with("light links=1 ")
        }
      }

      expect_readers_write_nothing()
    }
  })
}

// A snapshot is too large to be worth taking for the sake of `costly_lines`, whose 4 million checks
// make the file slow to open.
fn large_database() -> List<u8> {
  var lines = List<Request>()
  for n in 10..2010 {
    lines.push(Request { verb: :add, low: 2, high: n })
    lines.push(Request { verb: :watch(5), low: 1, high: n })
  }

  for n in 10_000..430_000 { lines.push(Request { verb: :add, low: n, high: n + 1 }) }
  ask("init")
  main_host().run_function(() => {
    var opened = Database("db")
    _ = opened.answer(Batch(lines))
    opened.compact()
  })

  journal_bytes()
}

const costly_lines = "add 1 2\nremove 1 2\n".repeat(1000)

fn has_new_snapshot(before: [u8]) -> Bool { not journal_bytes().starts_with(before[..16]) }

test "a session takes a snapshot before it idles on a slow file, in bulk or not" with scenarios {
  // In bulk, the last turns change nothing.
  padding = "count 3 4\n".repeat(each(0, 50_000))
  with_program(() => {
    before = large_database()
    session = start_command("db run")
    expect_reply(session, "add 1 2\nremove 1 2\nshow 7\n", "light links=0 stored=0")
    expect not has_new_snapshot(before)

    expect_reply(session, "{padding}{costly_lines}{padding}show 10\n", "light links=1 stored=0")
    ask("count 3 4")
    expect has_new_snapshot(before)
  })
}

test "a slow file that a kill leaves is mended by a session or a change, and by no reader"
    with scenarios {
  with_program(() => {
    before = large_database()
    main_host().run_function(() => {
      var killed = Database("db"), batch = Batch()
      _ = requests.parse_lines(costly_lines, edit batch.requests)
      _ = killed.answer(batch)
    })

    ask("count 3 4")
    expect not has_new_snapshot(before)
    ask(each("run", "add 5 6"))
    expect has_new_snapshot(before)
  })
}
