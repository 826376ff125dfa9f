import random
import ./comparison { expect_same_state }
import ./engine { Engine, Settings }
import ./names { NameLimit }
import ./plain_replies { respond }

// Account 0 is among these, though a request that names no account has zeros too.
fn any_request(edit rng: random.Rng, accounts: Int, is_filling: Bool) -> Request {
  (a, b) = (rng.below(5) * (Int.max_value() / 4), rng.below(accounts) * (Int.max_value() / 40))
  {
    match rng.below(24) {
      0 => Request { verb: :step }
      1 => Request { verb: :stats }
      2 => requests.show(b)
      3..=7 => requests.about_pair(:count, a, b)
      20..=23 => requests.about_pair(:count_and_name(NameLimit(1 + rng.below(10))), a, b)
      draw => requests.about_pair(if (draw > 8) == is_filling { :add } else { :remove }, a, b)
    }
  } catch reason {
    Request { verb: :refuse(reason) }
  }
}

type SmallThreshold = Int where 4 <= it <= 20
type SmallStep = Int where 1 <= it <= 3

test "batches print what the plain engine does" (
  threshold: SmallThreshold,
  step_size: SmallStep,
  seed: u16,
) {
  settings = Settings { threshold, step_size }
  var graph = Graph(settings), directory = Directory(seed), plain = Engine(settings)
  var batch = Batch(), watches = Watches(), rng = random.new(seed)
  for turn in 0..16 {
    batch.requests =
      List.filled_by(rng.below(200), _ => { any_request(edit rng, threshold + 4, turn % 8 < 4) })

    var expected = "", changes = List<Request>()
    work_before = plain.totals.work
    for request in batch.requests {
      work = plain.totals.work
      expected.add("{respond(edit plain, request)}\n")
      if plain.totals.work != work { changes.push(request) }
    }

    batch.look_up(edit directory)
    batch.apply(directory, edit graph, edit watches)
    var printed = List<u8>(), reported = List<Request>()
    batch.print(edit printed)
    batch.each_change(request => reported.push(request))
    expect printed.utf8() == expected and reported == changes
    expect batch.tally.changes == changes.size
    expect batch.tally.work == plain.totals.work - work_before
    expect_same_state(graph, directory.ids, plain)
  }
}
