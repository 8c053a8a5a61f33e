import system { FakeLog, FakeStdout }

test "the demo ranks a million pages in a fourteenth of the memory" {
  var stdout = FakeStdout.new()
  code = with Console = edit stdout, Log = FakeLog.new() { main() }
  expect code == 0
  expect stdout.out.utf8_lossy().trim() == """
    day 1: the scores total 50000
    day 2: the scores total 66706
    day 3: the scores total 74803
    page 236066 scores 4147
    page 472132 scores 2145
    page 618033 scores 8357
    page 854099 scores 2062
    571432 bytes, where plain counters would take 8000000
    """
}
