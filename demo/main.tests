import system { FakeLog, FakeStdout }

test "the PIN pad never faults, and the coupon task is stopped at the PIN" {
  var stdout = FakeStdout.new()
  code = with Console = edit stdout, Log = FakeLog.new() { main() }
  expect code == 0
  expect stdout.out.utf8_lossy() == """
    refused: an urgent task needs 12 slots, and there are only 8
    refused: the edge at 0x200033e8 isn't a multiple of 32 bytes
    slot writes: 115 at switches, 12 on faults
    PIN pad: 0 faults
    screen: 12 faults
    coupons: 1 fault
    stopped: coupons, for 0x20000400 at step 62

    """
}
