import system { FakeLog, FakeStdout }

test "the digest keeps every mail's headers, but not the large attachment" {
  var stdout = FakeStdout.new()
  with Console = edit stdout, Log = FakeLog.new() { main() }
  expect stdout.out.utf8_lossy().lines() == [
    "fused: a copy retains 0 bytes, and fusing 256",
    "copied: a copy retains 0 bytes, and fusing 5000256",
    "fused: a copy retains 0 bytes, and fusing 1280",
    "ann: Lunch?",
    "bo: Holiday photos",
    "cy: Minutes",
    "the digest retains 1792 bytes",
    "6 of 6 chunks returned",
  ]
}
