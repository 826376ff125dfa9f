// mutuals DB COMMAND
//
// Exits with 2 for a bad command line or request, and with 1 if the database or a stream fails.
import cli
import io
import ./accounts { Account }
import ./audit
import ./batch { Batch }
import ./classes { Threshold }
import ./database { Database }
import ./engine { Settings, StepSize }
import ./journal
import ./names { NameLimit }
import ./notices { NoticeNumber }
import ./requests { BadRequest, Request, about_notice, about_pair }
import ./session
import ./watches { Goal }

// Counts the contacts that two accounts share, while links come and go. DB is a folder.
data Options { folder: cli.File, command: Command }

type Command =
  | init(Init)                      // make an empty database
  | add(a: Account, b: Account)     // link two accounts
  | remove(a: Account, b: Account)  // unlink two accounts
  // count the contacts that two accounts share, and name up to N of them, from 1 to 10
  | count(a: Account, b: Account, n: GivenLimit?)
  | show(account: Account)  // print an account's class and its number of links
  // make a notice when two accounts share GOAL contacts
  | watch(a: Account, b: Account, goal: GivenGoal)
  | unwatch(a: Account, b: Account)  // stop watching two accounts
  | notice(number: NoticeNumber)     // print the first waiting notice from NUMBER on
  | ack(number: NoticeNumber)        // drop the waiting notices up to NUMBER
  | step                             // take one step of a move between classes
  | settle                           // take steps until no account is moving
  | stats                            // print the database's sizes and its totals of work
  | run                              // answer a request on each line of standard input
  | compact                          // rewrite the file as one snapshot, as happens now and then
  | verify                           // check every stored count, class and watch against the links
  | export                           // print every link and watch, as input for run

// A NameLimit and a Goal, as Ints. Of a narrower type, cli would give that type's range in an
// error.
type GivenLimit = Int where 1 <= it <= 10
type GivenGoal = Int where 1 <= it <= 1_000_000_000

data Init {
  threshold: Threshold = 1000,  // an account turns heavy at N links, and light again at half that
  step: StepSize = 8,           // a step of a move handles at most N contacts
}

Options is cli.Cli { folder as "DB", command as "COMMAND" }
Init is cli.Cli

fn answer(folder: Path, request: Request) {
  var opened = Database(folder), reply = List<u8>()
  opened.answer(Batch([request])).print(edit reply)
  io.write_stdout(reply)
  opened.finish()
}

// A kill loses at most this many of settle's steps.
const steps_per_save = 32

fn settle(folder: Path) {
  var opened = Database(folder), steps = 0, work = 0
  var batch = Batch(List.filled(steps_per_save, Request { verb: :step }))
  loop {
    batch = opened.answer(batch)
    steps += batch.tally.changes
    work += batch.tally.work
    if opened.state.graph.moving.is_empty() { break }
  }

  io.write_stdout("settled work={work} steps={steps}\n")
  opened.finish()
}

fn export(folder: Path) {
  opened = database.open(folder)
  io.with_stdout(add => {
    for link in opened.state.links() { add("add {link.low} {link.high}\n") }
    for watch in opened.state.watches.list() {
      add("watch {watch.pair.low} {watch.pair.high} {watch.goal}\n")
    }
  })
}

fn perform(folder: Path, command: Command) {
  match command {
    :init(init) => {
      database.create(folder, Settings { threshold: init.threshold, step_size: init.step })
    }
    :add(a, b) => answer(folder, about_pair(:add, a, b))
    :remove(a, b) => answer(folder, about_pair(:remove, a, b))
    :count(a, b, none) => answer(folder, about_pair(:count, a, b))
    :count(a, b, some(limit)) => answer(folder, about_pair(:count_and_name(NameLimit(limit)), a, b))
    :show(account) => answer(folder, requests.show(account))
    :watch(a, b, goal) => answer(folder, about_pair(:watch(Goal(goal)), a, b))
    :unwatch(a, b) => answer(folder, about_pair(:unwatch, a, b))
    :notice(number) => answer(folder, about_notice(:notice, number))
    :ack(number) => answer(folder, about_notice(:ack, number))
    :step => answer(folder, Request { verb: :step })
    :settle => settle(folder)
    :export => export(folder)
    :stats => answer(folder, Request { verb: :stats })
    :run => session.run(folder)
    :compact => {
      var opened = Database(folder)
      opened.compact()
    }
    :verify => {
      audit.check(database.open(folder).state)
      io.write_stdout("ok\n")
    }
  }
}

fn main() -> u8 {
  options = cli.read<Options>("mutuals") catch e { return cli.report(e) }
  perform(options.folder.path(), options.command) catch failure {
    return match failure {
      BadRequest(bad) => io.report(2, "mutuals: {bad.message}")
      session.Refused(refused) => io.report(2, "mutuals: {refused}")
      journal.Problem(problem) => io.report(1, "mutuals: {options.folder}: {problem.message}")
      audit.Flaw(flaw) => io.report(1, "mutuals: {options.folder}: {flaw.message}")
      io.Error(error) => io.report(1, "mutuals: {error}")
    }
  }

  0
}
