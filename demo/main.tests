import system { FakeLog, FakeStdout }

test "the first report shows none of the moves that were made during it" {
  var stdout = FakeStdout.new()
  code = with Console = edit stdout, Log = FakeLog.new() { main() }
  expect code == 0
  expect stdout.out.utf8_lossy() == """
    Report on version 1
      Ash: 400 (the map is at version 1)
      Birch: 200 (the map is at version 2)
      Elm: 100 (the map is at version 3)
      Total: 700
    After pruning, 4 values are stored for 4 towns
    Report on version 4
      Ash: 350 (the map is at version 4)
      Birch: 100 (the map is at version 4)
      Cedar: 100 (the map is at version 4)
      Elm: 150 (the map is at version 4)
      Total: 700
    Changes in version 5
      Alder: from 0 to 75
      Elm: from 150 to 75

    """
}
