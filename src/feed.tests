import system { FakeDisk, FakeStdin }

with Fs, Disk, FileInfo, FileControl = FakeDisk.new()

// Returns the lines that a feed gives for a pipe with these bytes, and how it ends.
fn through_pipe(contents: [u8]) -> (List<List<u8>>, FeedResult) {
  with Stdin = FakeStdin.new(contents) {
    var feed = Feed { path: "lane", opened: none, reader: io.stdin() }, lines = List<List<u8>>()
    loop {
      heard = feed.read()
      :line(line) = heard else return (lines, heard)
      lines.push(line)
    }
  }
}

const half_line = FeedResult.failed("they stopped in the middle of a line")

test "sensors that die in the middle of an axle count don't give a reading" {
  expect through_pipe("1 CAR 2\n2 HEAVY 1") == ([copy "1 CAR 2".bytes], half_line)
}
