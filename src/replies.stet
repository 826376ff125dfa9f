// The line that answers a request. The usual ones stay as numbers until they're printed, so that
// the engine doesn't spend its time on text.
import ./accounts { Account }
import ./classes { Class }
import ./graph { Effect, Graph, Work }
import ./names { NamedCount }
import ./notices { NoticeNumber, Notices }
import ./numbers { Number }
import ./requests { BadRequest }
import ./view { Answer, Plan }
import ./watches { Watches }

pub type Reply =
  | changed(effect: Effect, moved: u32, counts: u32)
  | counted(plan: Plan, count: u32, work: u32)
  | named(at: u32)  // It's in a list of counts with names.
  | unchanged
  | refused(BadRequest)
  | written(line: u32, is_change: Bool)  // Its text is in a list of such lines.

// Whether its request changed something, and so has to be saved.
pub inline fn Reply.is_change(self) -> Bool { self is :changed(_, _, _) | :written(_, true) }

pub fn describe_change(work: Work) -> Text {
  var line = "{work.effect.name} work={work.total()} moved={work.moved} counts={work.counts}"
  if work.checks > 0 { line.add(" checks={work.checks}") }
  line
}

// Adds the numbers of the notices that were made since `last_number` was the latest.
pub fn add_new_notices(edit line: Text, notices: Notices, last_number: Int) {
  if notices.last_number() > last_number {
    line.add(" notices={last_number + 1}..{notices.last_number()}")
  }
}

pub fn add_new_classes(edit line: Text, new_classes: [(Account, Class)]) {
  for (account, class) in new_classes { line.add(" {account}:{class.name}") }
}

// `last_number` was the latest notice's before the watch was set.
pub fn describe_watch(count: Int, notices: Notices, last_number: Int) -> Text {
  var line = "watching count={count}"
  add_new_notices(edit line, notices, last_number)
  line
}

pub fn describe_unwatch() -> Text { "unwatched" }

pub fn describe_ack(notices: Notices) -> Text { "acked waiting={notices.waiting.size}" }

pub fn describe_notice(notices: Notices, lowest: NoticeNumber) -> Text {
  (number, notice) = notices.first_from(lowest) else return "none"
  "notice={number} a={notice.pair.low} b={notice.pair.high} count={notice.count}"
}

pub fn describe_count(answer: Answer) -> Text {
  "{answer.count} plan={answer.plan.name} work={answer.work}"
}

fn describe_named(count: NamedCount) -> Text {
  line = describe_count(count.answer)
  if count.names.is_empty() { return line }
  "{line} names={count.names.map(name => "{name}").join(",")}"
}

pub fn describe_account(graph: Graph, account: Number) -> Text {
  head = graph.rows.heads[account]
  "{graph.class(account).name} links={head.degree()} stored={head.stored_size()}"
}

pub fn describe_totals(graph: Graph, watches: Watches) -> Text {
  var fields: List<Text> = [
    "accounts={graph.account_count}",
    "links={graph.totals.links}",
    "heavy={graph.hubs.count(hub => graph.class(hub.account) is :heavy)}",
    "moving={graph.moving.size}",
    "stored_counts={graph.counts.size}",
    "updates={graph.totals.updates}",
    "work={graph.totals.work}",
    "max_work={graph.totals.max_work}",
    "promotions={graph.totals.promotions}",
    "demotions={graph.totals.demotions}",
    "threshold={graph.settings.threshold}",
    "step={graph.settings.step_size}",
  ]

  (watch_count, waiting) = (watches.by_numbers.size, watches.notices.waiting.size)
  if watch_count > 0 or waiting > 0 { fields.push("watches={watch_count} waiting={waiting}") }
  fields.join(" ")
}

fn describe(reply: Reply, lines: [Text], named: [NamedCount]) -> Text {
  match reply {
    :changed(effect, moved, counts) => describe_change(Work { effect, moved, counts })
    :counted(plan, count, work) => describe_count(Answer { count, plan, work })
    :named(at) => describe_named(named[at])
    :unchanged => "unchanged"
    :refused(reason) => "error: {reason.message}"
    :written(line, _) => lines[line]
  }
}

// Text that's copied with one instruction, padding and all.
data Phrase { bytes: [u8; 32], size: u8 }

fn phrase(text: Str) -> Phrase {
  var bytes = [u8(0); 32]
  bytes[..text.size].copy_from(text)
  Phrase { bytes, size: u8(text.size) }
}

inline fn put(edit out: List<u8>, words: Phrase) {
  size = out.size + words.size
  out.extend(words.bytes)
  out.truncate(size)
}

const few_counts = 9

const usual_changes = List.filled_by(3 * few_counts, i => {
  work = Work { effect: Effect.all[i / few_counts], counts: i % few_counts }
  phrase("{describe_change(work)}\n")
})

const plans = Plan.all.map(plan => phrase(" plan={plan.name} work="))

// Adds a line for each reply.
pub simd fn print(replies: [Reply], lines: [Text], named: [NamedCount], edit out: List<u8>) {
  for reply in replies {
    match reply {
      :changed(effect, 0, counts) if counts < few_counts => {
        put(edit out, usual_changes[Int(effect) * few_counts + counts])
      }
      :counted(plan, count, work) => {
        out.extend_number(count, 10)
        put(edit out, plans[Int(plan)])
        out.extend_number(work, 10)
        out.push('\n')
      }
      else => {
        out.extend(describe(reply, lines, named))
        out.push('\n')
      }
    }
  }
}
