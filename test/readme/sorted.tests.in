import system { FakeLog, FakeStdout }

// Returns the sorted file that the example prints, after any lines that report on it.
fn sorted(lines: [Text]) -> List<Text> {
  var stdout = FakeStdout.new()
  with Console = edit stdout, Log = FakeLog.new() { run(lines.map(line => line + "\n").join("")) }
  printed = stdout.out.utf8_lossy()
  printed.lines().last_items(lines.size).map(line => copy line)
}

