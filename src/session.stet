// Keeps a database open, and answers each line of standard input with one line.
//
// The lines that arrive together are one transaction, and so share one sync. Other programs get
// their turns between transactions.
import io
import ./database { Transaction }
import ./requests { BadRequest }

// The session went on to the end of its input, but refused some of the lines.
pub data Refused { lines: Int }

pub Refused is Shown {
  fn text(self) -> LogLine { "refused {@lines} of the input's lines" }
}

data Replies { text: Text = "", refused: Int = 0 }

fn Replies.refuse(edit self, reason: BadRequest) {
  @text.add("error: {reason.message}\n")
  @refused += 1
}

pub fn run(folder: Path) {
  var opened = database.open(folder), unread = List<u8>(), refused = 0
  while io.read_stdin_chunk() is some(chunk) {
    newline = chunk.find_last('\n') else {
      unread.extend(chunk)
      continue
    }

    unread.extend(chunk[..newline])
    replies = opened.transact((edit transaction) => answer_lines(edit transaction, unread))
    refused += send(replies)
    unread = copy chunk[newline + 1..]
  }

  // A writer that died in the middle of "add 1 234" mustn't link 1 to 23.
  if not unread.is_empty() {
    var replies = Replies {}
    replies.refuse(:cut_short)
    refused += send(replies)
  }

  if refused > 0 { fail Refused { lines: refused } }
}

fn answer_lines(edit transaction: Transaction, lines: [u8]) -> Replies {
  var replies = Replies {}
  for line in lines.split('\n') {
    request = requests.parse(line) catch reason {
      replies.refuse(reason)
      continue
    }

    replies.text.add("{requests.respond(edit transaction, request)}\n")
  }

  replies
}

// Returns how many of the replies were refusals.
fn send(replies: Replies) -> Int {
  io.write_stdout(replies.text)
  replies.refused
}
