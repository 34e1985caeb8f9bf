import system { FakeLog, FakeStdout }

test "the demo prints its circles, and then everyone's explanation" {
  var stdout = FakeStdout.new()
  code = with Console = edit stdout, Log = FakeLog.new() { main() }
  expect code == 0
  expect stdout.out.utf8_lossy() == """
    Circle 1: Cy keeps corner
    Circle 2: Ann gets basement from Bo; Bo gets attic from Ann
    Circle 3: Eve gets den from Di; Di gets garden through Eve's priority

    Ann gets basement from Bo in circle 2.
    Bo gets attic from Ann in circle 2.
      Choice 1 went in circle 1: Cy keeps corner.
    Cy keeps corner in circle 1.
    Di gets garden through Eve's priority in circle 3.
      Choice 1 went in circle 2: Bo gets attic from Ann.
    Eve gets den from Di in circle 3.
      Choice 1 went in circle 1: Cy keeps corner.
    Flo gets nothing.
      Choice 1 went in circle 3: Di gets garden through Eve's priority.

    """
}
