import system { FakeLog, FakeStdout }

test "the PIN pad never faults, and tasks are stopped at the PIN and for writing to code" {
  var stdout = FakeStdout.new()
  code = with Console = edit stdout, Log = FakeLog.new() { main() }
  expect code == 0
  expect stdout.out.utf8_lossy() == """
    refused: an urgent task needs 12 slots, and there are only 8
    refused: the edge at 0x200033e8 isn't a multiple of 32 bytes
    refused: the byte at 0x20002000 would be both writable and executable
    slot writes: 123 at switches, 12 on faults
    PIN pad: 0 faults
    screen: 12 faults
    coupons: 1 fault
    receipts: 1 fault
    stopped: coupons, for a read at 0x20000400 in step 62
    stopped: receipts, for a write at 0x08000000 in step 65

    """
}
