// A batch's first stage, which turns its accounts' ids into numbers. It needs only the directory.
part of batch

// Enough lookups to keep the memory busy, and few enough to stay in the nearest cache.
const lookups_at_once = 64

// Only `add` and `watch` give out a number, and they leave that account with a link or a watch.
pub simd fn Batch.look_up(edit self, edit directory: Directory) {
  spec is_fit = (old directory).is_sound()
  claim if is_fit {
    extends(directory, old directory) and are_looked_up(@jobs, @requests, old directory, directory)
  }

  @jobs.clear()
  for first in 0..@requests.size by lookups_at_once {
    invariant @jobs.size == min(first, @requests.size)
    invariant if is_fit {
      extends(directory, old directory)
        and are_looked_up(@jobs, @requests[..@jobs.size], old directory, directory)
    }

    group = @requests[first..].first_items(lookups_at_once)
    for request in group {
      directory.prefetch(request.low)
      directory.prefetch(request.high)
    }

    var guesses = [(nobody, nobody); lookups_at_once]
    for at, request in group {
      guesses[at] = (directory.guess(request.low), directory.guess(request.high))
    }

    for at, request in group {
      job = look_up_one(request, guesses[at], edit directory)

      @jobs.push(job)
    }
  }

  @numbers = directory.ids.size
}

inline fn look_up_one(request: Request, guess: (Number, Number), edit directory: Directory) -> Job {
  claim result.verb == request.verb
  claim if (old directory).is_sound() {
    extends(directory, old directory)
      and directory.is_number_of(request.low, result.low)
      and directory.is_number_of(request.high, result.high)
      and (request.verb is not :add | :watch(_) or (result.low != nobody and result.high != nobody))
  }

  var job = Job { verb: request.verb, low: guess.0, high: guess.1 }
  if directory.ids[job.low] == request.low and directory.ids[job.high] == request.high {
    return job
  }

  if request.verb is :add | :watch(_) {
    job.low = directory.find_or_add(request.low, job.low)
    job.high = directory.find_or_add(request.high, job.high)
  } else {
    job.low = directory.find(request.low, job.low)
    job.high = directory.find(request.high, job.high)
  }

  job
}
