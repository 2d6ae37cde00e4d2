import system { FakeLog, FakeStdout }

test "the demo shows the violations, two repairs and an obstacle" {
  var stdout = FakeStdout.new()
  code = with Console = edit stdout, Log = FakeLog.new() { main() }
  expect code == 0
  expect stdout.out.utf8_lossy().lines()[4..] == [
    "Violations:",
    "  rare/injury (high) is a better input than likely/injury (medium)",
    "  possible/nuisance (medium) is a better input than possible/outage (low)",
    "The cheapest repair:",
    "  possible/outage (low) becomes medium",
    "  likely/injury (medium) becomes high",
    "  That costs 2.",
    "  possible/injury (blank) can then be from high to high",
    "  likely/outage (blank) can then be from medium to critical",
    "With likely/injury locked:",
    "  rare/injury (high) becomes medium",
    "  possible/outage (low) becomes medium",
    "  That costs 4.",
    "  possible/injury (blank) can then be from medium to medium",
    "  likely/outage (blank) can then be from medium to critical",
    "With rare/injury locked too:",
    "  No repair, since two locked cells contradict each other: "
      + "rare/injury (high) is a better input than likely/injury (medium)",
  ]
}
