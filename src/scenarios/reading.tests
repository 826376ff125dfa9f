// Reading a cleanly closed database never changes it.
import server/scenarios { main_host, write_file }
import ../main { Action, ask, journal_bytes, with_program }

test "a count after init leaves the file as it was, and so does a verify after compact"
    with scenarios {
  (write, read) = each(("init", "count 1 2"), ("compact", "verify"))
  with_program(() => {
    if write != "init" { ask("init") }
    ask(write)
    before = journal_bytes()
    ask(read)
    expect journal_bytes() == before
  })
}

type Write = Action where it is :promote | :remove | :watch | :ack | :settle | :compact | :fill

// A churn ends with a snapshot that nobody asked for. A failure is a kill after a record's write.
type Event = write(Write) | churn | failure

const readers: List<Text> = [
  "count 1 2", "count 1 3 5", "show 1", "notice 0", "stats", "verify", "export", "run",
]

fn expect_readers_write_nothing() {
  before = (journal_bytes(), main_host().edit_disk(disk => disk.changes_tried))
  for reader in readers { ask(reader) }
  expect (journal_bytes(), main_host().edit_disk(disk => disk.changes_tried)) == before
}

test "after any clean end, and after one recovery, reading neither writes nor syncs" (
  events: List<Event>,
) with scenarios {
  with_program(() => {
    ask("init --threshold 4 --step 1")
    expect_readers_write_nothing()
    for at, event in events.first_items(6) {
      match event {
        :write(write) => ask(write.arguments, write.input())
        :churn => ask("run", Action.churn.input())
        :failure => {
          before = journal_bytes()
          ask("add 7 {100 + at}")
          write_file("db/journal", before + journal_bytes()[before.size..])
          expect ask("show {100 + at}").starts_with("light links=1 ")
        }
      }

      expect_readers_write_nothing()
    }
  })
}
