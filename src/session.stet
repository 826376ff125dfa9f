// Keeps a database open, and answers each line of standard input with one line.
//
// The lines that arrive together are one batch, and so share one sync. One thread gives a caller
// that waits for each reply the quickest answer. If input piles up, src/pipeline.stet takes over.
import io
import ./batch { Batch }
import ./database { Database }
import ./input { Input }
import ./pipeline

// The session went on to the end of its input, but refused some of the lines.
pub data Refused { lines: Int }

pub Refused is Shown {
  fn text(self) -> LogLine { "refused {@lines} of the input's lines" }
}

// A read of this many bytes is a sign that more are waiting.
const long_read = 32 * 1024

pub fn run(folder: Path) {
  // A program that was killed, or an earlier version, may have left the file slow to open.
  var opened = Database(folder)
  _ = opened.answer(Batch(), :wait_for_input)

  var source = Input()
  while source.read() is some(lines) {
    var text = List<u8>()
    opened.answer(Batch(lines), :wait_for_input).print(edit text)
    io.write_stdout(text)
    if source.last_read_size >= long_read { (opened, source) = pipeline.run(opened, source) }
  }

  opened.finish()
  if source.refused > 0 { fail Refused { lines: source.refused } }
}
