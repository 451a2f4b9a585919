import system { FakeDisk, FakeStdin }

with Fs, Disk, FileInfo, FileControl = FakeDisk.new()

// Returns the lines that a feed gives for a pipe with these bytes, and how it ends.
fn through_pipe(contents: [u8]) -> (List<List<u8>>, FeedResult) {
  with Stdin = FakeStdin.new(contents) {
    var feed = Feed { path: "lane", opened: none, reader: io.stdin() }, lines = List<List<u8>>()
    loop {
      heard = feed.read()
      :line(line) = heard else return (lines, heard)
      lines.push(line)
    }
  }
}

const half_line = FeedResult.failed("they stopped in the middle of a line")

test "sensors that die in the middle of an axle count don't give a reading" {
  expect through_pipe("1 CAR 2\n2 HEAVY 1") == ([copy "1 CAR 2".bytes], half_line)
}

test "a pipe gives just the lines that were ended, and says if there was more" (
  readings: List<(u8, u8)>,
  cut: u16,
) {
  written = readings.map(((id, axles)) => "{id} CAR {axles}\n").join("")
  received = written.first_bytes(Int(cut) % (written.size + 1))
  (lines, ending) = through_pipe(received)
  expect lines == written.lines()[..received.count("\n")].map(line => copy line.bytes)
  expect ending == if received.is_empty() or received.ends_with("\n") { :ended } else { half_line }
}
