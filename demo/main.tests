import system { FakeLog, FakeStdout }

test "the demo prints its tabs, its legend and a new column" {
  var stdout = FakeStdout.new()
  code = with Console = edit stdout, Log = FakeLog.new() { main() }
  expect code == 0
  expect stdout.out.utf8_lossy() == """
    Settings
    … - Wikipedia
      Otters
      Wham!
      Herons
    … - Google Docs
      Recipes
      Reading list for …
        March
        April

    Title: Mean temperature in … measured at … (°C)
    Line 0: Oslo … 06:00
    Line 1: Oslo … 18:00
    Line 2: New York … 06:00

    pool is short for How happy are you with the pool?

    """
}
