// What the tests in src/scenarios/ share. They run the real main on a simulated machine.
import server/scenarios { CommandResult, HostProcess, becomes_true, read_file_bytes, run_command }

// Runs a test on a simulated machine that has the program, and no database yet.
pub fn with_program(scene: fn()) { scenarios.run(main, autostart: false, scene) }

// Account 1 is heavy and knows 10 to 13. Account 2 knows 10 to 12, so one more link promotes it.
pub fn with_database(scene: fn()) {
  with_program(() => {
    ask("init --threshold 4 --step 2")
    for contact in 10..14 { ask("add 1 {contact}") }
    for contact in 10..13 { ask("add {contact} 2") }
    scene()
  })
}

// Notice 1 is waiting, and the link that promotes account 2 will make notice 2.
pub fn with_watches(scene: fn()) {
  with_database(() => {
    ask("watch 10 11 2")
    ask("watch 1 2 4")
    scene()
  })
}

// Runs a command that has to succeed, and returns the lines that it printed, less the last newline.
pub fn ask(command: Str, input: Str = "", folder: Str = "db") -> ignorable Text {
  outcome = run_command("{folder} {command}", input: input)
  expect outcome.exit_code == 0 and outcome.stderr == ""
  expect outcome.stdout == "" or outcome.stdout.ends_with("\n")
  outcome.stdout.trim_suffix("\n")
}

// Asks one `run` for each request, and expects the reply that's beside it.
pub fn expect_session(exchanges: [(Text, Text)]) {
  replies = ask("run", exchanges.map(each => "{each.0}\n").join(""))
  expect replies == exchanges.map(each => each.1).join("\n")
}

// Types into a `run` that stays open, and waits until its output ends with the reply.
pub fn expect_reply(session: HostProcess, typed: Str, reply: Str) {
  session.type_text(typed)
  expect becomes_true(1s, () => session.stdout().ends_with("{reply}\n"))
}

pub fn refusal(exit_code: Int, message: Str) -> CommandResult {
  CommandResult { exit_code, stderr: "mutuals: {message}\n" }
}

pub fn first_words(replies: Str) -> List<Text> { replies.lines().map(line => copy line.cut(' ').0) }

pub fn journal_bytes(folder: Str = "db") -> List<u8> {
  read_file_bytes("{folder}/journal") else panic("init made no file")
}

// The commands that tests race, interrupt and put in sequences. Their accounts are those of
// `with_database`. `fill` makes the same links in a new database, and leaves a move unfinished.
// `churn` is bulk input, and enough for a snapshot.
pub table Action | arguments: Str | lines: Str = ""         | repeats: Size = 1 {
  init           | "init --threshold 4"
  count          | "count 1 2"
  name           | "count 1 2 2"
  add            | "add 5 6"
  promote        | "add 2 13"
  remove         | "remove 1 10"
  watch          | "watch 1 2 3"
  unwatch        | "unwatch 1 2"
  ack            | "ack 2"
  settle         | "settle"
  compact        | "compact"
  fill           | "run"          | "add 2 10\nadd 2 11\nadd 2 12\nadd 1 10\nadd 1 11\nadd 1 12\nadd 1 13\n"
  churn          | "run"          | "add 5 6\nremove 5 6\n" | 6000
}

pub fn Action.command(self, folder: Str = "db") -> Text { "{folder} {@arguments}" }

pub fn Action.input(self) -> Text { @lines.repeat(@repeats) }

// These print the state of `with_database`, and of `with_watches`.
pub const reads: List<Text> = ["db count 1 2", "db show 2", "db stats", "db verify"]

pub const watch_reads: List<Text> = [
  "db stats", "db notice 0", "db notice 2", "db export", "db verify",
]

// The commands that can alter those watches and notices, or rewrite them.
pub const watch_changes: List<Action> = [:promote, :watch, :unwatch, :ack, :compact]
