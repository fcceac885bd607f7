import system { FakeLog, FakeStdout }

test "the demo prints both formats" {
  var stdout = FakeStdout.new()
  code = with Console = edit stdout, Log = FakeLog.new() { main() }
  expect code == 0
  expect stdout.out.utf8_lossy() == """
    Profit: "$"#,##0;[Red]("$"#,##0);"-"
       -1234.5 shows as ($1,235) in red
             0 shows as -
        999999 shows as $999,999
       1000000 shows as $1,000,000
    Profit, shortened: "$"#,##0;[Red]("$"#,##0);"-"
      if AND(ISNUMBER(B2),B2>=1000000): "$"0.0,,"M"
       -1234.5 shows as ($1,235) in red
             0 shows as -
        999999 shows as $999,999
       1000000 shows as $1.0M

    """
}
