// Requests that are answered and saved together.
//
// A batch goes through stages, each of which needs only one part of the database, so several
// batches can be in different stages at once: `look_up`, `apply`, `each_change` and `print`.
part batch_look_up, batch_apply, batch_rules, proofs/batch

import ./accounts { Account, Pair, all_accounts }
import ./directory { Directory }
import ./graph { Graph, Work }
import ./hubs { Hub }
import ./names { NamedCount, are_in_order, count_and_name }
import ./numbers { Number, all_numbers, nobody }
import ./replies { Reply }
import ./requests { Request, Verb }
import ./state { are_sound, are_watches_sound, is_linked }
import ./tally { Tally }
import ./watches { Goal, Watch, Watches }

// A request whose accounts have been looked up.
data Job { verb: Verb, low: Number, high: Number }

pub type Batch {
  pub requests: List<Request> = [],

  jobs: List<Job> = [],
  numbers: Size = 0,  // How many had been given out by the end of `look_up`.

  replies: List<Reply> = [],
  lines: List<Text> = [],
  named: List<NamedCount> = [],

  pub readonly tally: Tally = Tally {},
}

pub fn Batch.new(take requests: List<Request> = []) -> Batch { Batch { requests } }

// Takes the batch through its first two stages.
pub fn Batch.answer(
  edit self,
  edit directory: Directory,
  edit graph: Graph,
  edit watches: Watches,
) {
  spec is_fit = are_sound(old directory, old graph)
  claim if is_fit { are_sound(directory, graph) }

  // The links are just what the requests made them.
  claim if is_fit {
    every a: Account {
      every b: Account {
        is_linked(directory, graph, a, b)
          == is_linked_after(old directory, old graph, old @requests, a, b)
      }
    }
  }

  // Each count is exact, and an add or a remove is `unchanged` just when there's nothing to do.
  claim if is_fit {
    @replies.size == old @requests.size and every at, request in old @requests {
      is_true_reply(@replies[at], request, old directory, old graph, (old @requests)[..at])
    }
  }

  // With N, it's exact too, and names only contacts that both have at that moment, once each.
  claim if is_fit {
    every at, request in old @requests {
      if request.verb is :count_and_name(limit) {
        @replies[at] is :named(k)
          and k < @named.size
          and is_true_naming(
            @named[k],
            limit,
            request,
            old directory,
            old graph,
            (old @requests)[..at],
          )
      }
    }
  }

  claim if is_fit and are_watches_sound(old directory, old graph, old watches) {
    are_watches_sound(directory, graph, watches)
  }

  // Nothing but an ack drops a notice or alters one, and no number comes round again.
  claim if is_fit {
    watches.notices.has_kept(old watches.notices, highest_ack(old @requests))
  }

  @look_up(edit directory)

  @apply(directory, edit graph, edit watches)
  proof if is_fit {
    state_follows_ids(@jobs, @requests, old directory, directory, old graph, graph)
    prove every at, request in @requests {
      is_true_reply(@replies[at], request, old directory, old graph, @requests[..at])
    } by {
      reply_follows_ids(@jobs, @requests, old directory, directory, old graph, at, @replies[at])
    }

    prove every at, request in @requests {
      if request.verb is :count_and_name(limit) {
        @replies[at] is :named(k)
          and k < @named.size
          and is_true_naming(@named[k], limit, request, old directory, old graph, @requests[..at])
      }
    } by {
      if request.verb is :count_and_name(limit) and @replies[at] is :named(k) and k < @named.size {
        names_follow_ids(
          @jobs,
          @requests,
          old directory,
          directory,
          old graph,
          at,
          @named[k],
          limit,
        )
      }
    }
  }
}

// Passes on each request that changed something.
pub inline fn Batch.each_change(self, visit: fn(Request)) {
  for at, reply in @replies {
    if reply.is_change() { visit(@requests[at]) }
  }
}

pub fn Batch.print(self, edit out: List<u8>) { replies.print(@replies, @lines, @named, edit out) }
