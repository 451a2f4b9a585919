// A machine made of fakes, for tests that have to replace one of its devices. They import main as
// `program`, and say `with program`. Other tests of main use the simulated machine in scenes.tests.
import io
import system { FakeDisk, FakeEnv, FakeLog, FakeStdout }
import unix { FakeTerminal }
import ./fixtures

with Fs, Disk, FileInfo, FileControl = FakeDisk.new(),
  Env = FakeEnv {
    arguments: ["--classes", "classes.csv", "--sensors", "feed", "--audit", "shift.csv"],
    trusts_arguments: true,
  },
  Stdout, Console = FakeStdout.new(),
  Log = FakeLog.new(),
  Terminal = FakeTerminal { attached: false }

pub fn save_lane(feed: Str) {
  io.save("classes.csv", fixtures.classes_csv)
  io.save("feed", feed)
}

pub fn audited_on_fake_disk() -> List<Text> { fixtures.without_times(io.read_text("shift.csv")) }
