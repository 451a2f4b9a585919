// Splits the sensors' file or pipe into lines.
import io
import system { Stat }
import tasks

// A reader stops at the size that its file had, so `opened` is kept to tell if that was all.
pub type Feed { path: Path, opened: Stat?, reader: io.Reader }

pub type FeedResult = line(List<u8>) | ended | not_yet | failed(Text)

const byte_order_mark: Str = "\u{feff}"

pub fn Feed.open(take path: Path) -> Feed {
  opened = io.stat(path)
  reader = io.reader(path)
  Feed { path, opened, reader }
}

// A read that's interrupted leaves its line in the feed.
pub fn Feed.read(edit self) -> FeedResult {
  @read_line() catch e {
    match e.reason {
      :busy | :canceled if tasks.is_canceled() => :not_yet
      :busy => :failed("it got shorter while it was being read")
      else => :failed("{e}")
    }
  }
}

fn Feed.read_line(edit self) -> FeedResult {
  start = @reader.position()
  line = @reader.read_until('\n')
  has_line_break = line is some(bytes) and @reader.position() > start + bytes.size

  // The start of a reading can look like a whole one with fewer axles. But an editor may save a
  // file with no last line break, so that's accepted as long as the file hasn't changed.
  if not has_line_break {
    is_file = @reader.size() is not none
    if is_file and io.stat(@path) != @opened {
      return :failed("the file has changed. Restart to read the rest")
    }

    if not is_file and line is not none { return :failed("they stopped in the middle of a line") }
  }

  reading = line else return :ended
  :line(copy reading.strip_prefix(byte_order_mark) else reading)
}
