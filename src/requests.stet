// What a caller can ask of an open database, and the one line that answers it.
import ./accounts { Account, Pair }
import ./database { Transaction }
import ./engine { Change, Engine, Report }

pub type Request = change(Change) | count(Pair) | show(Account) | stats

pub table BadRequest | message: Literal {
  same_account       | "the two accounts have to be different"
  bad_account        | "an account is a number from 0 to 9223372036854775807"
  unknown            | "expected add A B, remove A B, count A B, show A, step or stats"
  cut_short          | "the last line has no newline, so it may have been cut short"
}

pub fn pair_of(a: Account, b: Account) -> Pair { Pair.of(a, b) else fail BadRequest.same_account }

pub fn parse(line: [u8]) -> Request {
  text = line.utf8() else fail BadRequest.unknown
  match text.words().list() {
    ["add", a, b] => :change(:add(parse_pair(a, b)))
    ["remove", a, b] => :change(:remove(parse_pair(a, b)))
    ["count", a, b] => :count(parse_pair(a, b))
    ["show", account] => :show(parse_account(account))
    ["step"] => :change(:step)
    ["stats"] => :stats
    else => fail BadRequest.unknown
  }
}

fn parse_pair(a: Str, b: Str) -> Pair { pair_of(parse_account(a), parse_account(b)) }

fn parse_account(word: Str) -> Account {
  number = word.to_int() else fail BadRequest.bad_account
  Account.of(number) else fail BadRequest.bad_account
}

expect parse(" add  2\t1\r") == :change(:add(Pair { low: 1, high: 2 }))
expect parse("show 9223372036854775807") == :show(Int.max_value())
expect parse("show 9223372036854775808") fails BadRequest.bad_account
expect parse("count -1 2") fails BadRequest.bad_account
expect parse("remove 7 007") fails BadRequest.same_account
expect parse("add 1 2 3") fails BadRequest.unknown
expect parse([0xff]) fails BadRequest.unknown

pub fn respond(edit transaction: Transaction, request: Request) -> Text {
  match request {
    :change(change) => {
      report = transaction.apply(change) else return "unchanged"
      describe_change(change, report)
    }
    :count(pair) => {
      answer = transaction.engine.count(pair)
      "{answer.count} plan={answer.plan.name} work={answer.work}"
    }
    :show(account) => describe_account(transaction.engine, account)
    :stats => describe_totals(transaction.engine)
  }
}

fn describe_change(change: Change, report: Report) -> Text {
  verb = match change {
    :add(_) => "added"
    :remove(_) => "removed"
    :step => "stepped"
  }

  var line = "{verb} work={report.work()} moved={report.moved} counts={report.counts}"
  for (account, class) in report.new_classes { line.add(" {account}:{class.name}") }
  line
}

fn describe_account(engine: Engine, account: Account) -> Text {
  stored = engine.view.stored.row_size(account)
  "{engine.class(account).name} links={engine.view.degree(account)} stored={stored}"
}

fn describe_totals(engine: Engine) -> Text {
  heavy = engine.popular.count(account => engine.class(account) is :heavy)
  fields = [
    "accounts={engine.view.account_count()}",
    "links={engine.totals.links}",
    "heavy={heavy}",
    "moving={engine.moving.size}",
    "stored_counts={engine.view.counts.size}",
    "updates={engine.totals.updates}",
    "work={engine.totals.work}",
    "max_work={engine.totals.max_work}",
    "promotions={engine.totals.promotions}",
    "demotions={engine.totals.demotions}",
    "threshold={engine.settings.threshold}",
    "step={engine.settings.step_size}",
  ]

  fields.join(" ")
}
