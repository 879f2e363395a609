import system { FakeLog, FakeStdout }

test "the demo's question is inquorate, then carried, then below the floor" {
  var stdout = FakeStdout.new()
  code = with Console = edit stdout, Log = FakeLog.new() { main() }
  expect code == 0
  expect stdout.out.utf8_lossy().lines() == [
    "Ayes 2, noes 2: void, as there is no quorum",
    "Ayes 2, noes 2: carried on the chair's casting vote (quorum presumed)",
    "Ayes 1, noes 0: void, as voters, tellers and chair are below the floor (quorum presumed)",
  ]
}
