// What a caller can ask of an open database, and the one line that answers it.
import ./accounts { Account, Pair }
import ./database { Transaction }
import ./engine { Change, Engine, Report }

pub type Request = change(Change) | count(Pair) | show(Account) | stats

pub table BadRequest | message: Literal {
  same_account       | "the two accounts have to be different"
}

pub fn pair_of(a: Account, b: Account) -> Pair { Pair.of(a, b) else fail BadRequest.same_account }

pub fn respond(edit transaction: Transaction, request: Request) -> Text {
  match request {
    :change(change) => {
      report = transaction.apply(change) else return "unchanged"
      describe_change(change, report)
    }
    :count(pair) => {
      answer = transaction.engine.view.mutual(pair)
      "{answer.count} plan={answer.plan.name} work={answer.work}"
    }
    :show(account) => describe_account(transaction.engine, account)
    :stats => describe_totals(transaction.engine)
  }
}

fn describe_change(change: Change, report: Report) -> Text {
  verb = match change {
    :add(_) => "added"
    :remove(_) => "removed"
    :step => "stepped"
  }

  var line = "{verb} work={report.work()} moved={report.moved} counts={report.counts}"
  for (account, class) in report.new_classes { line.add(" {account}:{class.name}") }
  line
}

fn describe_account(engine: Engine, account: Account) -> Text {
  stored = engine.view.stored.row_size(account)
  "{engine.class(account).name} links={engine.view.degree(account)} stored={stored}"
}

fn describe_totals(engine: Engine) -> Text {
  heavy = engine.popular.count(account => engine.class(account) is :heavy)
  fields = [
    "accounts={engine.view.account_count()}",
    "links={engine.totals.links}",
    "heavy={heavy}",
    "moving={engine.moving.size}",
    "stored_counts={engine.view.counts.size}",
    "updates={engine.totals.updates}",
    "work={engine.totals.work}",
    "max_work={engine.totals.max_work}",
    "promotions={engine.totals.promotions}",
    "demotions={engine.totals.demotions}",
    "threshold={engine.settings.threshold}",
    "step={engine.settings.step_size}",
  ]

  fields.join(" ")
}
