// Takes lines from the sensors' pipe. They can't be put back, so each is kept until it's finished.
import io
import tasks

// In the order that they were written, it holds `waiting`, which is the line that was last given
// out, then the whole lines in `queue`, and then `unended`, which has no line break yet.
pub type Pipe {
  file: io.File,
  bytes_taken: Size = 0,
  state: State = :open,
  waiting: List<u8>? = none,
  queue: Deque<List<u8>> = Deque(),
  pub readonly unended: List<u8> = [],
}

// The end is remembered, or a new writer's first line could be joined to the old one's last.
type State = open | ended | failed(io.Error)

// A line that was taken from the pipe, and not finished with.
pub data Leftover { line: List<u8>, is_cut_short: Bool }

// How long the sensors get to finish a line, before the console goes on without the rest of it.
const line_time = 100ms

pub fn Pipe.new(take file: io.File) -> Pipe { Pipe { file } }

// Finishes with the last line, and returns the next whole one, or none at the end. If the wait is
// interrupted, nothing is lost.
pub fn Pipe.next_line(edit self) -> List<u8>? {
  @waiting = none
  while @queue.is_empty() {
    match @state {
      :open => @take_chunk()
      :ended => return none
      :failed(error) => fail error
    }
  }

  @waiting = @queue.pop_front()
  @waiting
}

pub fn Pipe.leftovers(edit self) -> List<Leftover> {
  @take_rest_of_line()
  var left = List<Leftover>()
  if @waiting is some(line) { left.push(Leftover { line, is_cut_short: false }) }
  for line in @queue { left.push(Leftover { line, is_cut_short: false }) }
  if not @unended.is_empty() { left.push(Leftover { line: @unended, is_cut_short: true }) }
  left
}

fn Pipe.take_chunk(edit self) {
  var chunk = List<u8>()
  if not @file.read_more(@bytes_taken, edit chunk) { @state = :ended }
  @receive(chunk)

  // This can't wait for `leftovers`, since the console may be killed at its next question.
  if not @queue.is_empty() { @take_rest_of_line() }
}

// A chunk can end anywhere, and the next console would take the tail of "1042 CAR 2" for vehicle
// 42. So this reads on to the line break, a byte at a time so as not to start another line.
fn Pipe.take_rest_of_line(edit self) {
  if @unended.is_empty() { return }
  tasks.uncanceled(line_time, () => {
    while @state is :open and not @unended.is_empty() {
      var byte = [u8(0)]
      if @file.read_at(@bytes_taken, edit byte) == 0 { @state = :ended } else { @receive(byte) }
    }
  }) catch error {
    if error.reason is not :busy | :canceled { @state = :failed(error) }
  }
}

fn Pipe.receive(edit self, bytes: [u8]) {
  @bytes_taken += bytes.size
  for byte in bytes {
    if byte == '\n' { @queue.push_back(replace(edit @unended, [])) } else { @unended.push(byte) }
  }
}
