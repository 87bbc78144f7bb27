import system { FakeLog, FakeStdout }

test "the demo survives the first flood, and reports the second" {
  var stdout = FakeStdout.new()
  code = with Console = edit stdout, Log = FakeLog.new() { main() }
  expect code == 0
  expect stdout.out.utf8_lossy().lines() == [
    "20000 pages are protected by 2000 shards of 65 bytes.",
    "A flood takes 1500 pages and 500 shards of parity.",
    "Restored: This is page 7777.",
    "After a worse flood, 2001 shards are lost, which is more than the parity can replace.",
  ]
}
