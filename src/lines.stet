// Splits what a client sends into lines, and decides what becomes of one that's too long.
import ./command { Command, Refusal }

const max_size = 512  // Without its LF or CR LF.

// As much of one line as has arrived. Of one that's too long, only the start is kept.
pub type Line { bytes: List<u8> = [], pub readonly is_whole: Bool = false }

pub fn Line.new() -> Line { Line {} }

// Adds input up to the end of this line, and returns how many bytes that took.
pub fn Line.add(edit self, input: [u8]) -> Int {
  end = input.find_or_end('\n')
  @is_whole = end < input.size
  @bytes.extend(input[..end])
  @bytes.truncate(max_size + 2)  // That's too long, even if it ends with a CR.
  if @is_whole { end + 1 } else { end }
}

// A line that's too long ends the connection at once, unless it's a `say`. That one is read to its
// end, and `parse` refuses it like any other remark that's too long.
pub fn Line.ends_connection(self) -> Bool {
  if not @is_too_long() { return false }
  start = @bytes[..max_size].utf8_lossy()
  start.words().first()?.equals_no_case_ascii("say") != true
}

pub fn Line.parse(self) -> Command fails Refusal {
  if @is_too_long() { fail Refusal { message: command.remark_limits } }
  command.parse(@bytes.utf8_lossy())
}

fn Line.is_too_long(self) -> Bool { (@bytes.strip_suffix("\r") else @bytes).size > max_size }

test "a line takes its own bytes, and leaves the next one's" {
  var line = Line()
  expect line.add("he") == 2 and not line.is_whole
  expect line.add("lp\r\nquit\n") == 4 and line.is_whole
  expect line.parse() == :help
}

test "a long `say` is refused even if the remark in it is short" {
  var line = Line()
  _ = line.add("say Hi".pad_end(each(513, 20_000)))
  expect not line.ends_connection()
  expect line.parse() fails Refusal { message: "A remark is up to 120 characters of plain text." }
}
