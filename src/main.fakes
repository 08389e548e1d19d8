// Runs the command on a fake machine, for main.tests and end_to_end/. The old functions are the
// real Python, unless a test replaces them.
import system { FakeDisk, FakeEnv, FakeLog, FakeStdout }
import unix { FakeStderr }
import ./samples { header }

with Env = FakeEnv.new(),
  Fs, Disk, FileInfo, FileControl = FakeDisk.new(),
  Log = FakeLog.new(),
  Stderr = FakeStderr.new(),
  Stdout, Console = FakeStdout.new()

pub fn save_export(text: Str) { Fs.files["export.csv"] = copy text.bytes }

// Saves the usual header and then these rows, so the first of them is on line 2.
pub fn save_rows(rows: Str) { save_export(header + rows) }

pub fn run_with(options: Str) -> u8 {
  Env.arguments = options.words().map(word => "{word}")
  main()
}
