import system { FakeLog, FakeStdout }

test "the demo prints each format" {
  var stdout = FakeStdout.new()
  code = with Console = edit stdout, Log = FakeLog.new() { main() }
  expect code == 0
  expect stdout.out.utf8_lossy() == """
    Profit: "$"#,##0;[Red]("$"#,##0);"-"
       -1234.5 shows as ($1,235) in red
             0 shows as -
        999999 shows as $999,999
       1000000 shows as $1,000,000
    Profit, shortened: "$"#,##0;[Red]("$"#,##0);"-"
      if AND(ISNUMBER(B2),B2>=1000000): "$"0.0,,"M"
       -1234.5 shows as ($1,235) in red
             0 shows as -
        999999 shows as $999,999
       1000000 shows as $1.0M
    Profit, in steps: [<0]-"$"#,##0;[>999.499999999999]"$"#,##0.0,"K";"$"#,##0
      if AND(ISNUMBER(B2),B2<-999949999999.999): "$"#,##0.0,,,,"T"
      if AND(ISNUMBER(B2),B2>=-999949999999.999,B2<-999949999.999999): "$"#,##0.0,,,"B"
      if AND(ISNUMBER(B2),B2>=-999949999.999999,B2<-999949.999999999): "$"#,##0.0,,"M"
      if AND(ISNUMBER(B2),B2>=-999949.999999999,B2<-999.499999999999): "$"#,##0.0,"K"
      if AND(ISNUMBER(B2),B2>999949.999999999,B2<=999949999.999999): "$"#,##0.0,,"M"
      if AND(ISNUMBER(B2),B2>999949999.999999,B2<=999949999999.999): "$"#,##0.0,,,"B"
      if AND(ISNUMBER(B2),B2>999949999999.999): "$"#,##0.0,,,,"T"
       -1234.5 shows as -$1.2K
             0 shows as $0
        999999 shows as $1.0M
       1000000 shows as $1.0M

    """
}
