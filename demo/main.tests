import system { FakeLog, FakeStdout }

test "the demo shows that the town is better off without its bridge" {
  var stdout = FakeStdout.new()
  code = with Console = edit stdout, Log = FakeLog.new() { main() }
  expect code == 0
  expect stdout.out.utf8_lossy().lines() == [
    "Selfish: 320000 minutes in all (converged)",
    "  4000 cars, 80.0 minutes: Suburb > North > South > Center",
    "  no way from Island to Center",
    "Planned: 258750 minutes in all (converged)",
    "   500 cars, 45.0 minutes: Suburb > North > South > Center",
    "  1750 cars, 67.5 minutes: Suburb > North > Center",
    "  1750 cars, 67.5 minutes: Suburb > South > Center",
    "  no way from Island to Center",
    "Price of anarchy: 1.237",
    "Selfish, with the bridge closed: 260000 minutes in all (converged)",
    "  2000 cars, 65.0 minutes: Suburb > North > Center",
    "  2000 cars, 65.0 minutes: Suburb > South > Center",
    "  no way from Island to Center",
    "Closing it changes the total by -60000 minutes.",
  ]
}
