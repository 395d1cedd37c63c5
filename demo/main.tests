import system { FakeLog, FakeStdout }

test "the demo shows each view" {
  var stdout = FakeStdout.new()
  code = with Console = edit stdout, Log = FakeLog.new() { main() }
  expect code == 0
  expect stdout.out.utf8_lossy() == """
    tiles              a1b2c3d4 / e5f6g7h8 / i9j0k1l2
    letters            abcd / efgh / ijkl
    turned clockwise   iea / jfb / kgc / lhd
    every other column ac / eg / ik
    first row, twice   abcd / abcd
    reshaped in place  abcdef / ghijkl
    reshaped as a copy aeibfj / cgkdhl
    scrolled           a1a1b2c3 / e5e5f6g7 / i9i9j0k1
    flooded            a3a3b3c3 / e5e5f6g7 / i9i9j3k3
    peak of each row   379
    has a k            yes
    leveled            a0a0b0c0 / e0e0f0g0 / i0i0j0k0
    refused: 1..9 isn't a range within 0..3

    """
}
