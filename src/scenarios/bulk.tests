// A `run` whose input is long enough for src/pipeline.stet.
import random
import tasks
import server/scenarios { run_command, start_command }
import ../engine { Engine, Settings }
import ../main { ask, expect_reply, first_words, with_program }
import ../plain_replies { Watcher, respond }
import ../requests { Request }

// Returns input that takes several reads and batches, and the plain engine's replies to it.
fn long_session(first_account: Int, has_names: Bool = false) -> (Text, Text) {
  var plain = Engine(Settings { threshold: 20, step_size: 1 }), rng = random.new(1)
  var input = "", replies = ""
  for line in 0..12_000 {
    (low, high) = (first_account + rng.below(4), first_account + 4 + rng.below(40))
    is_add = (rng.below(8) > 0) == (line / 500 % 2 == 0)
    (word, verb): (Str, requests.Verb) = if line % 5 == 0 {
      ("count", :count)
    } else if is_add {
      ("add", :add)
    } else {
      ("remove", :remove)
    }

    input.add("{word} {high} {low}\n")
    replies.add("{respond(edit plain, Request { verb, low, high })}\n")

    // Some batches ask for names, and some don't.
    if has_names and line >= 9000 and line % 3 == 0 {
      account = if line % 2 == 0 { low } else { high }
      request = Request { verb: :count_and_name(3), low: account, high: account + 1 }
      input.add("count {account + 1} {account} 3\n")
      replies.add("{respond(edit plain, request)}\n")
    }
  }

  (input, replies)
}

const long = long_session(1_000_000_000_000)
const long_naming = long_session(1_000_000_000_000, has_names: true)

fn updates_in(replies: Str) -> Int { replies.count(" moved=") }

fn saved_updates() -> Int {
  ask("stats").cut_text("updates=").1?.cut(' ').0.to_int() else panic("stats has no updates")
}

fn expect_saved_replies_whatever_fails(input: Str, replies: Str) {
  with_program(() => {
    ask("init --threshold 20 --step 1")
    outcome = simulate(() => run_command("db run", input: input))
    expect replies.starts_with(outcome.stdout)
    if outcome.exit_code == 0 { expect outcome.stdout == replies }
    expect updates_in(outcome.stdout) <= saved_updates() <= updates_in(replies)
    expect ask("verify") == "ok"
  })
}

test "whatever fails, a long session prints the plain engine's replies, and only saved ones"
    with scenarios {
  set_time_limit(120s)
  expect_saved_replies_whatever_fails(long.0, long.1)
}

test "whatever fails, a long session names the plain engine's contacts" with scenarios {
  set_time_limit(120s)
  expect long_naming.1.count(" names=") > 100
  expect_saved_replies_whatever_fails(long_naming.0, long_naming.1)
}

test "long sessions at once each get their own answers, and lose nothing" with scenarios {
  with_program(() => {
    ask("init --threshold 20 --step 1")
    sessions = [long, long_session(100)]
    outcomes = tasks.map(sessions, session => run_command("db run", input: session.0))
    for i, outcome in outcomes {
      expect outcome.exit_code == 0
      expect first_words(outcome.stdout) == first_words(sessions[i].1)
    }

    expect saved_updates() == 2 * updates_in(long.1) and ask("verify") == "ok"
  })
}

test "a session lets others in after bulk input, and goes on line by line" with scenarios {
  with_program(() => {
    ask("init --threshold 20 --step 1")
    session = start_command("db run")
    expect_reply(session, long.0, long.1.trim_suffix("\n"))
    for contact in 1..=80 {
      ask("add 100 {contact}")
      expect_reply(session, "count {contact} 200\nshow 2", "0 plan=intersect work=0")
      expect_reply(session, "00\n", "light links=0 stored=0")
    }

    session.type_text("count 1 2\n".repeat(10_000))
    expect_reply(session, "count 79 80\nadd 3 3\n", "have to be different")
    expect session.stdout().count("1 plan=intersect work=1\n")
      == long.1.count("1 plan=intersect work=1\n") + 10_001
  })
}

// Returns input that's long enough for the pipeline, and the model's replies to it.
fn long_watching_session() -> (Text, Text) {
  var watcher = Watcher(Settings { threshold: 4, step_size: 1 }), rng = random.new(1)
  var input = "", replies = ""
  for turn in 0..6000 {
    (request, line) = watcher.any_request(edit rng, turn)
    input.add("{line}\n")
    replies.add("{watcher.respond(request)}\n")
  }

  (input, replies)
}

const long_watching = long_watching_session()

test "a long session with watches prints the model's replies, in one run or two" with scenarios {
  (input, replies) = long_watching
  expect replies.count(" notices=") > 100
  cut = input.bytes[..each(input.size / 2, input.size)].find_last('\n') else panic("it has lines")
  with_program(() => {
    ask("init --threshold 4 --step 1")
    first = run_command("db run", input: input[..cut + 1])
    second = run_command("db run", input: input[cut + 1..])
    expect first.stdout + second.stdout == replies and ask("verify") == "ok"
  })
}
