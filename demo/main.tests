import system { FakeLog, FakeStdout }

test "the demo finds what the ponds share, and what each has to itself" {
  set_time_limit(120s)
  var stdout = FakeStdout.new()
  code = with Console = edit stdout, Log = FakeLog.new() { main() }
  expect code == 0
  expect stdout.out.utf8_lossy() == """
    North: 125,522 fragments, 90,167 distinct, 14,478 skipped, in 440 KiB, and 535 keep turning up
    South: 118,507 fragments, 90,442 distinct, 13,493 skipped, in 440 KiB, and 526 keep turning up
    Merged: 244,029 fragments, 180,329 distinct, 27,971 skipped, in 880 KiB

    The commonest fragment           north south  both
    in both    ACATTGTTCGTGTTTTTCTAT    75    47   122
    north only ACGAACGACCGTCTTGTAGGG   109     0   109
    south only GCCAAGATTGATTGGACAAGC     0    90    90

    """
}
