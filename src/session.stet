// Keeps a database open, and answers each line of standard input with one line.
//
// The lines that arrive together are one transaction, and so share one sync. Other programs get
// their turns between transactions.
import io
import ./batch { Batch }
import ./database
import ./requests

// The session went on to the end of its input, but refused some of the lines.
pub data Refused { lines: Int }

pub Refused is Shown {
  fn text(self) -> LogLine { "refused {@lines} of the input's lines" }
}

pub fn run(folder: Path) {
  var opened = database.open(folder), unread = List<u8>(), refused = 0
  var batch = Batch(), text = List<u8>()
  while io.read_stdin_chunk() is some(chunk) {
    unread.extend(chunk)
    if not chunk.has('\n') { continue }

    batch.requests.clear()
    unread.remove_range(0, requests.parse_lines(unread, edit batch.requests))
    refused += batch.requests.count(request => request.verb is :refuse(_))
    opened.answer(edit batch)
    text.clear()
    batch.print(edit text)
    io.write_stdout(text)
  }

  // A writer that died in the middle of "add 1 234" mustn't link 1 to 23.
  if not unread.is_empty() {
    io.write_stdout("error: {requests.BadRequest.cut_short.message}\n")
    refused += 1
  }

  opened.finish()
  if refused > 0 { fail Refused { lines: refused } }
}
