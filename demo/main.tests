import system { FakeLog, FakeStdout }

test "eight rows come out of 16 cells, and the ninth doesn't fit beside the eighth" {
  var stdout = FakeStdout.new()
  with Console = edit stdout, Log = FakeLog.new() { main() }
  expect stdout.out.utf8_lossy() == """
    (1)                     15 free
    (1 1)                   13 free
    (1 2 1)                 10 free
    (1 3 3 1)               6 free
    (1 4 6 4 1)             1 free
    (1 5 10 10 5 1)         5 free
    (1 6 15 20 15 6 1)      3 free
    (1 7 21 35 35 21 7 1)   1 free
    the calculator has run out of cells

    """
}
