// The snapshots that keep a file from being slow to open.
import server/scenarios { main_host, start_command }
import ../batch { Batch }
import ../database { Database }
import ../main { ask, expect_reply, journal_bytes, with_program }
import ../requests { Request }

// A snapshot is too large to be worth taking for the sake of `costly_lines`, whose 4 million checks
// make the file slow to open.
fn large_database() -> List<u8> {
  var lines = List<Request>()
  for n in 10..2010 {
    lines.push(Request { verb: :add, low: 2, high: n })
    lines.push(Request { verb: :watch(5), low: 1, high: n })
  }

  for n in 10_000..430_000 { lines.push(Request { verb: :add, low: n, high: n + 1 }) }
  ask("init")
  main_host().run_function(() => {
    var opened = Database("db")
    _ = opened.answer(Batch(lines))
    opened.compact()
  })

  journal_bytes()
}

const costly_lines = "add 1 2\nremove 1 2\n".repeat(1000)

fn has_new_snapshot(before: [u8]) -> Bool { not journal_bytes().starts_with(before[..16]) }

test "a session takes a snapshot before it idles on a slow file, in bulk or not" with scenarios {
  // In bulk, the last turns change nothing.
  padding = "count 3 4\n".repeat(each(0, 50_000))
  with_program(() => {
    before = large_database()
    session = start_command("db run")
    expect_reply(session, "add 1 2\nremove 1 2\nshow 7\n", "light links=0 stored=0")
    expect not has_new_snapshot(before)

    expect_reply(session, "{padding}{costly_lines}{padding}show 10\n", "light links=1 stored=0")
    ask("count 3 4")
    expect has_new_snapshot(before)
  })
}

test "a slow file that a kill leaves is mended by a session or a change, and by no reader"
    with scenarios {
  with_program(() => {
    before = large_database()
    main_host().run_function(() => {
      var killed = Database("db"), batch = Batch()
      _ = requests.parse_lines(costly_lines, edit batch.requests)
      _ = killed.answer(batch)
    })

    ask("count 3 4")
    expect not has_new_snapshot(before)
    ask(each("run", "add 5 6"))
    expect has_new_snapshot(before)
  })
}
