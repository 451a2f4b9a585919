// Lets one reader of standard input put keys back for the next, so a half-typed line isn't lost.
//
// The terminal can't be left to do that. Keys that it got during one of the prompt library's
// questions are handed over afterward as if they were a line, with or without an Enter.
import system
import tasks

// `taken` is what has been read since the line began, and `unread` comes before any new input.
pub type Keys { taken: List<u8> = [], unread: Deque<u8> = Deque() }

pub shared port PendingKeys = Keys { begin_line, drop_lines, put_back, put_first, next, record }

pub fn Keys.new() -> Keys { Keys {} }

pub fn Keys.begin_line(edit self) { @taken.clear() }

// Forgets what has been read, up to its last Enter.
pub fn Keys.drop_lines(edit self) {
  // No Enter is kept, and no key that came after the last one is lost.
  claim every key in @taken { key != '\r' and key != '\n' }
  claim (old @taken).ends_with(@taken) and @unread == old @unread
  claim @taken == old @taken or (old @taken)[(old @taken).size - @taken.size - 1] is '\r' | '\n'

  if @taken.find_last_where(key => is_enter(key)) is some(at) { @taken.remove_range(0, at + 1) }
}

// Has what's been read of the line be read again, with each Enter as the LF that any reader knows.
pub fn Keys.put_back(edit self) {
  while @taken.pop() is some(key) {
    @put_first(if is_enter(key) { '\n' } else { key })
  }
}

pub fn Keys.put_first(edit self, key: u8) { @unread.push_front(key) }

fn Keys.next(edit self) -> u8? { @unread.pop_front() }

fn Keys.record(edit self, keys: [u8]) { @taken.extend(keys) }

// Enter comes as CR during a question, and as LF at other times.
pub fn is_enter(key: u8) -> Bool { key is '\r' | '\n' }

// Standard input, with the keys that were put back in front of it.
pub data Keyboard {}

pub Keyboard is Stdin {
  fn read(self, max_bytes: Int) -> Stdin.read {
    answer: Stdin.read = if PendingKeys.next() is some(key) {
      :ok([key])
    } else {
      Stdin.read(max_bytes)
    }

    match answer {
      :ok(keys) => PendingKeys.record(keys)
      :closed | :failed(_) | :timed_out | :canceled | :malformed => {}
    }

    answer
  }

  fn read_into(self, edit into: [u8]) -> Stdin.read_into {
    match @read(1) {
      :ok([key]) => {
        into[0] = key
        :ok(1)
      }
      :closed => :closed
      :failed(reason) => :failed(reason)
      :timed_out => :timed_out
      :canceled => :canceled
      :ok(_) | :malformed => :malformed
    }
  }

  fn open_file(self) -> Stdin.open_file { :stream }

  fn stat_file(self) -> Stdin.stat_file { :stream }
}
