import system { FakeEnv, FakeLog, FakeStdout }

// The arguments are trusted since a damaged one could ask for billions of frames.
fn run(arguments: [Text]) -> (u8, Text) {
  var stdout = FakeStdout.new()
  env = FakeEnv { arguments, trusts_arguments: true }
  code = with Console = edit stdout, Log = FakeLog.new(), Env = env { main() }
  (code, stdout.out.utf8_lossy())
}

test "two short takes, with either kind of writer" {
  expect run(["2", "200", each("reserved", "growing")])
    == (0, "22,802 bytes, whose fields add up to 41849.32154127426\n")
}

test "bad arguments are refused" {
  expect run(["1", "-1", "growing"]) == (2, "")
  expect run(["1", "1", "quickly"]) == (2, "")
}
