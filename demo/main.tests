import system { FakeLog, FakeStdout }

test "the demo finds what the ponds share, and what each has to itself" {
  set_time_limit(120s)
  var stdout = FakeStdout.new()
  code = with Console = edit stdout, Log = FakeLog.new() { main() }
  expect code == 0
  expect stdout.out.utf8_lossy() == """
    North: 140,000 fragments, 100,560 distinct, in 440 KiB, and 548 keep turning up
    South: 132,000 fragments, 100,560 distinct, in 440 KiB, and 539 keep turning up
    Merged: 272,000 fragments, 200,839 distinct, in 880 KiB

    The commonest fragment           north south  both
    in both    TGTAGAGGCACCGTGAGCGTG    82    51   133
    north only TGTGGTATGGGCTCAATCCCC   118     0   118
    south only ATGATCAAGGATCTCTCTAGG     0   104   104

    """
}
