// Decides what becomes of keys that are typed ahead at a terminal. An Enter charges a vehicle, so
// one that wasn't meant for the question has to go. But what's typed before an Enter has to stay,
// or that Enter would charge the sensed class in place of what the attendant typed.
//
// - When a vehicle is shown, `drop_whole_lines` drops the lines that were entered before anyone
//   could read it, and keeps a half-typed one.
// - When a question is due, `skip_stray_enters` drops each Enter too many, and keeps what follows.
//   At a menu it drops the whole lines that follow, too.
// - In an empty lane, `read_in_empty_lane` drops nothing. It takes one line, and keeps what follows
//   that. If a vehicle arrives first, it keeps all that it had read.
//
// Each of those reads keys into a list of its own, and ends by putting back the ones that it keeps.
// So they can be called in any order. The terminal can't be left to keep keys. Those that it got
// during one of the prompt library's questions are handed over afterward as if they were a line,
// with or without an Enter.
import io
import system
import tasks
import ./attendant { Stop }
import ./plain_console

// Keys that come this soon after a vehicle is shown were pressed before anyone could read it.
const reaction_time = 50ms

// An Enter that comes this soon after a question is due, or after another such Enter, is a stray.
const stray_time = 100ms

const ctrl_c: u8 = 0x03
const ctrl_d: u8 = 0x04
const ctrl_h: u8 = 0x08  // Some terminals send this for Backspace.
const ctrl_u: u8 = 0x15
const backspace: u8 = 0x7f

// Enter comes as CR during a question, and as LF at other times.
fn is_enter(key: u8) -> Bool { key is '\r' | '\n' }

// Reads until the keyboard has been quiet for this long, and keeps only a half-typed line.
pub fn drop_whole_lines(quiet_time: Duration = reaction_time) {
  var keys = List<u8>()
  loop {
    chunk = tasks.limit_waits(quiet_time, () => io.read_stdin_chunk()) catch e {
      if e.reason is :busy { break }
      fail Stop.input_failed("{e}")
    }

    keys.extend(chunk else fail Stop.closed)
  }

  PendingKeys.put_back(half_typed_line(keys))
}

fn half_typed_line(keys: [u8]) -> [u8] {
  // No Enter is kept, and no key that came after the last one is lost.
  claim every key in result { key != '\r' and key != '\n' }
  claim keys.ends_with(result)
  claim result == keys or keys[keys.size - result.size - 1] is '\r' | '\n'

  if keys.find_last_where(key => is_enter(key)) is some(at) { keys[at + 1..] } else { keys }
}

// What's kept of the keys that follow a stray Enter. At a menu, that Enter may have been meant to
// choose, so the whole lines after it would be answers to later questions.
pub type AfterStray = keep_all | keep_half_typed_line

// A second Enter after a command mustn't charge the vehicle. The terminal has to be handing over
// keys one by one.
pub fn skip_stray_enters(after_stray: AfterStray) {
  // If the input has ended or failed, the question finds that out too.
  while tasks.limit_waits(stray_time, () => Stdin.read(1)) is :ok(keys) {
    if not (keys is [key] and is_enter(key)) { return PendingKeys.put_back(keys) }
    if after_stray is :keep_half_typed_line {
      drop_whole_lines(stray_time) catch _ { fail Stop.closed }  // The question would end so too.
      return
    }
  }
}

// The prompt library can ignore a stray Enter itself, but it drops all that's typed behind that. It
// only looks for one as its first key, so this gives it a first key that nobody pressed, and that
// changes nothing in an empty answer.
pub fn feed_dummy_backspace() { PendingKeys.put_back([backspace]) }

// Waits for a line while no question is open. A vehicle's arrival cancels that, and then the keys
// are kept. Otherwise the Enter that ends a half-typed command would confirm that vehicle.
pub fn read_in_empty_lane() -> Text {
  var keys = (io.read_stdin_chunk() catch e { fail Stop.input_failed("{e}") }) else fail Stop.closed
  line = finish_line(edit keys) catch why {
    PendingKeys.put_back(keys)
    fail why
  }

  apply_erasing_keys(line)
}

// Makes the first keys into one line, by putting back those after it or reading the rest of it.
//
// The terminal itself acts on control keys that are pressed in an empty lane. But those that were
// typed ahead at a question come all at once, and just as they were pressed.
fn finish_line(edit keys: List<u8>) -> Text {
  if keys.has(ctrl_c) or keys.first() == ctrl_d { fail Stop.closed }
  if keys.find_where(key => is_enter(key)) is some(at) {
    PendingKeys.put_back(keys.split_off(at + 1))
    keys[at] = '\n'
  }

  while keys.last() != '\n' and plain_console.read_byte() is some(key) { keys.push(key) }
  plain_console.answer_in(keys)
}

fn apply_erasing_keys(typed: Str) -> Text {
  var line = ""
  for key in typed.chars {
    if key == Char(backspace) or key == Char(ctrl_h) {
      _ = line.pop()
    } else if key == Char(ctrl_u) {
      line.clear()
    } else {
      line.push_char(key)
    }
  }

  line
}

// The keys that have been put back, which are read before any new input.
pub type Keys { unread: Deque<u8> = Deque() }

pub shared port PendingKeys = Keys { put_back, next }

pub fn Keys.new() -> Keys { Keys {} }

// Has these keys be read next, with each Enter as the LF that any reader knows.
fn Keys.put_back(edit self, keys: [u8]) {
  // The keys that were already waiting stay as they were, behind these.
  claim @unread.size == keys.size + (old @unread).size
  claim every at, key in old @unread { @unread[keys.size + at] == key }

  for key in reverse keys {
    @unread.push_front(if is_enter(key) { '\n' } else { key })
  }
}

fn Keys.next(edit self) -> u8? { @unread.pop_front() }

// Standard input, with the keys that were put back in front of it.
pub data Keyboard {}

pub Keyboard is Stdin {
  fn read(self, max_bytes: Int) -> Stdin.read {
    if PendingKeys.next() is some(key) { :ok([key]) } else { Stdin.read(max_bytes) }
  }

  fn read_into(self, edit into: [u8]) -> Stdin.read_into {
    match @read(1) {
      :ok([key]) => {
        into[0] = key
        :ok(1)
      }
      :closed => :closed
      :failed(reason) => :failed(reason)
      :timed_out => :timed_out
      :canceled => :canceled
      :ok(_) | :malformed => :malformed
    }
  }

  fn open_file(self) -> Stdin.open_file { :stream }

  fn stat_file(self) -> Stdin.stat_file { :stream }
}
