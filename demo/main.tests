import system { FakeLog, FakeStdout }

test "the demo finds six combinations, and the middle quote" {
  var stdout = FakeStdout.new()
  code = with Console = edit stdout, Log = FakeLog.new() { main() }
  expect code == 0
  expect stdout.out.utf8_lossy().trim_end() == """
    6 of the 8 combinations can occur:
      within every limit, as at (0, 0)
      over on wood, space, as at (0, 9/2)
      over on wood, hours, as at (4, 7/5)
      over on hours, as at (4, 5/4)
      over on space, as at (0, 11/3)
      over on wood, hours, space, as at (0, 6)
    (3, 2) is right at the limit of hours, wood, space
    One step from (1, 5/2): over on hours
    One step from (1, 5/2): over on space
    The middle quote is from:
      Vans, up to 15/2 miles
      Bikes, up to 15 miles
      Rail, up to 30 miles
      Vans, after that
    """
}
