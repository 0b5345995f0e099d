import system { FakeEnv, FakeLog, FakeStdout }

// The arguments are trusted since a damaged one could ask for billions of poses.
fn run(arguments: [Text]) -> (u8, Text) {
  var stdout = FakeStdout.new()
  env = FakeEnv { arguments, trusts_arguments: true }
  code = with Console = edit stdout, Log = FakeLog.new(), Env = env { main() }
  (code, stdout.out.utf8_lossy())
}

test "two seconds of the routine" {
  expect run(["120"])
    == (
      0,
      """
        120 poses of 12 joints
        47.375 bytes a pose, 5,690 in all
        recorded in 0 ms
        replayed in 0 ms
        the root is out by at most 0.49 mm on any axis
        a joint is out by at most 0.56 degrees

        """,
    )
}

test "a bad count is refused" { expect run([each("-1", "many", "4294967296")]) == (2, "") }

test "a take that's cut short anywhere can't be replayed" {
  skeleton = puppet.skeleton()
  var writer = BitWriter()
  record(skeleton, [skeleton.rest_pose()], 8, edit writer)
  bytes = writer.bytes()
  for size in 1..bytes.size {
    expect replay(skeleton, bytes[..size], (_, _) => {}) fails :past_end(_)
  }
}
