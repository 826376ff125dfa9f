// What a failed `run` has saved, and what comes of sending its lines again.
import random
import server/scenarios { run_command }
import ../engine { Settings }
import ../main { ask, expect_session, with_program }
import ../plain_replies { Watcher }

// Each line is a link of its own, in the order that `export` prints them.
const distinct_links = List.filled_by(12_000, n => "add {n} {1_000_000_000_000 + n}\n").join("")

test "whatever fails, a session has saved a leading part of its input, with every answered line"
    with scenarios {
  set_time_limit(120s)
  with_program(() => {
    ask("init")
    outcome = simulate(() => run_command("db run", input: distinct_links))
    saved = run_command("db export")
    expect saved.exit_code == 0 and distinct_links.starts_with(saved.stdout)
    expect saved.stdout.count("\n") >= outcome.stdout.count("\n")
  })
}

test "every line is taken as new, even if it was sent before" with scenarios {
  with_program(() => {
    ask("init")
    expect_session([
      ("watch 1 2 2", "watching count=0"),
      ("add 1 10", "added work=1 moved=0 counts=0"),
      ("add 2 10", "added work=2 moved=0 counts=0 checks=1"),
      ("add 1 11", "added work=1 moved=0 counts=0"),
      ("add 2 11", "added work=2 moved=0 counts=0 checks=1 notices=1..1"),
    ])

    expect_session([
      ("watch 1 2 2", "unchanged"),
      ("add 1 10", "unchanged"),
      ("add 2 10", "unchanged"),
      ("add 1 11", "unchanged"),
      ("add 2 11", "unchanged"),
      ("add 1 12", "added work=1 moved=0 counts=0"),
      ("add 2 12", "added work=2 moved=0 counts=0 checks=1"),
      ("notice 0", "notice=1 a=1 b=2 count=2"),
      ("notice 2", "none"),
      ("ack 1", "acked waiting=0"),
      ("ack 1", "unchanged"),
      ("count 1 2", "3 plan=intersect work=3"),
    ])

    // This is beyond the limit on sending lines again, and README.md's example of it.
    expect_session([
      ("watch 3 4 1", "watching count=0"),
      ("add 3 20", "added work=1 moved=0 counts=0"),
      ("remove 3 20", "removed work=1 moved=0 counts=0"),
      ("add 4 20", "added work=1 moved=0 counts=0"),
      ("notice 0", "none"),
      ("add 3 20", "added work=2 moved=0 counts=0 checks=1 notices=2..2"),
      ("remove 3 20", "removed work=2 moved=0 counts=0 checks=1"),
      ("add 4 20", "unchanged"),
      ("notice 0", "notice=2 a=3 b=4 count=1"),
      ("count 3 4", "0 plan=intersect work=0"),
    ])
  })
}

// Returns a history, and then lines that are within README.md's limit for sending again.
fn lines_to_resend(seed: Int) -> (List<Text>, List<Text>) {
  var watcher = Watcher(Settings { threshold: 4, step_size: 1 }), rng = random.new(seed)
  var history = List<Text>(), lines: List<Text> = ["step\n"], named = Set<(Bool, Int, Int)>()
  for turn in 0..rng.below(200) {
    (request, line) = watcher.any_request(edit rng, turn)
    _ = watcher.respond(request)
    history.push("{line}\n")
  }

  for turn in history.size..history.size + 80 {
    (request, line) = watcher.any_request(edit rng, turn)
    is_allowed = match request.verb {
      :add | :remove => named.add((false, request.low, request.high))
      :watch(_) | :unwatch => named.add((true, request.low, request.high))
      :ack => request.low <= watcher.model.made
      else => true
    }

    if is_allowed { lines.push("{line}\n") }
  }

  (history, lines)
}

// Linking everyone makes the armed watches show themselves.
fn links_watches_and_notices(folder: Str) -> List<Text> {
  notices = List.filled_by(200, number => "notice {number}\n").join("")
  (exported, waiting) = (ask("export", folder: folder), ask("run", notices, folder))
  ask("run", List.filled_by(80, n => "add {(n % 8) << 50} {1 + n / 8}\n").join(""), folder)
  [exported, waiting, ask("run", notices, folder)]
}

test "within the limit, sending the unanswered lines again adds no notice and loses none" (
  seed: u16,
  first_cut: u8,
  second_cut: u8,
) with scenarios {
  (history, lines) = lines_to_resend(seed)
  saved = first_cut % (lines.size + 1)
  answered = second_cut % (saved + 1)
  with_program(() => {
    for folder in ["unfailed", "failed"] { ask("init --threshold 4 --step 1", folder: folder) }
    ask("run", (history + lines).join(""), "unfailed")
    ask("run", (history + lines[..saved]).join(""), "failed")
    ask("run", lines[answered..].join(""), "failed")
    expect links_watches_and_notices("failed") == links_watches_and_notices("unfailed")
  })
}
