// The feed, which is the file or pipe that the sensors write to. This splits it into lines.
import io
import system { Stat }
import tasks
import ./encoding { byte_order_mark }
import ./pipe { Leftover, Pipe }

pub type Feed = file(FeedFile) | pipe(Pipe)

// A reader doesn't notice if its file is rewritten, so each line is compared with `original`, which
// is what the file held at the start. It also stops at the size that its file had, so `opened` is
// kept to tell if that was all.
pub type FeedFile { path: Path, opened: Stat?, original: List<u8>, reader: io.Reader }

pub type FeedResult = line(List<u8>) | ended | not_yet | failed(Text)

const changed = FeedResult.failed("the file has changed. Restart to read the rest")

pub fn Feed.open(take path: Path) -> Feed {
  opened = io.stat(path)
  file = io.open(path)
  if file.stat().kind is not :file { return :pipe(Pipe.new(file)) }
  original = file.read_all()
  :file(FeedFile { path, opened, original, reader: file.into_reader() })
}

// Finishes with the last line, and gives the next. A read that's interrupted leaves its line in the
// feed.
pub fn Feed.read(edit self) -> FeedResult {
  match edit self {
    :file(file) => file.read()
    :pipe(source) => read_pipe(edit source)
  } catch e {
    match e.reason {
      :busy | :canceled if tasks.is_canceled() => :not_yet
      :busy => :failed("it got shorter while it was being read")
      else => :failed("{e}")
    }
  }
}

// Returns the readings that would be lost if the console stopped now. A restart reads a file again.
pub fn Feed.left_waiting(edit self) -> List<Leftover> {
  match edit self {
    :file(_) => []
    :pipe(source) => source.leftovers()
      .map(left => Leftover { ..left, line: without_mark(left.line) })
      .filter(left => not left.line.trim().is_empty())
  }
}

fn read_pipe(edit source: Pipe) -> FeedResult {
  if source.next_line() is some(line) { return :line(without_mark(line)) }
  if source.unended.is_empty() { :ended } else { :failed("they stopped in the middle of a line") }
}

fn FeedFile.read(edit self) -> FeedResult {
  start = @reader.position()
  line = @reader.read_until('\n') else return if @has_changed() { changed } else { :ended }
  has_line_break = @reader.position() > start + line.size
  as_read = concat([line, if has_line_break { "\n" } else { "" }])
  if @original.slice(start, @reader.position()) != as_read[..] { return changed }

  // The start of a reading can look like a whole one with fewer axles. But an editor may save a
  // file with no last line break, so that's accepted as long as the file hasn't changed.
  if not has_line_break and @has_changed() { return changed }
  :line(without_mark(line))
}

fn FeedFile.has_changed(self) -> Bool { io.stat(@path) != @opened }

fn without_mark(line: [u8]) -> List<u8> { copy line.strip_prefix(byte_order_mark) else line }
