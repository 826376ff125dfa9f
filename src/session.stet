// Keeps a database open, and answers each line of standard input with one line.
//
// The lines that arrive together are one transaction, and so share one sync. Other programs get
// their turns between transactions.
import io
import ./database { Transaction }
import ./requests { Request }

// The session went on to the end of its input, but refused some of the lines.
pub data Refused { lines: Int }

pub Refused is Shown {
  fn text(self) -> LogLine { "refused {@lines} of the input's lines" }
}

pub fn run(folder: Path) {
  var opened = database.open(folder), unread = List<u8>(), refused = 0
  while io.read_stdin_chunk() is some(chunk) {
    unread.extend(chunk)
    if not chunk.has('\n') { continue }

    var batch = List<Request>()
    unread.remove_range(0, requests.parse_lines(unread, edit batch))
    refused += batch.count(request => request.verb is :refuse(_))
    io.write_stdout(opened.transact((edit transaction) => answer_all(edit transaction, batch)))
  }

  // A writer that died in the middle of "add 1 234" mustn't link 1 to 23.
  if not unread.is_empty() {
    io.write_stdout("error: {requests.BadRequest.cut_short.message}\n")
    refused += 1
  }

  if refused > 0 { fail Refused { lines: refused } }
}

fn answer_all(edit transaction: Transaction, batch: [Request]) -> Text {
  var replies = ""
  for request in batch {
    replies.add("{requests.respond(edit transaction, request)}\n")
  }

  replies
}
