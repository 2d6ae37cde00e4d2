// Checks and repairs a hand-edited risk matrix.
import monotone { Axis, StepCost, Table }

fn risk_matrix() -> Table {
  likelihood = Axis.ordered("likelihood", ["rare", "possible", "likely"])

  // Nobody has said whether an injury or an outage is worse.
  harm = Axis.partly_ordered(
    "harm",
    ["nuisance", "injury", "outage", "disaster"],
    [
      ("nuisance", "injury"),
      ("nuisance", "outage"),
      ("injury", "disaster"),
      ("outage", "disaster"),
    ],
  )

  rows: List<List<Text>> = [
    ["low", "high", "low", "high"],
    ["medium", "", "low", "high"],
    ["medium", "medium", "", "critical"],
  ]

  // Playing a risk down costs three times as much as playing it up.
  Table.new(
    [likelihood, harm],
    ["low", "medium", "high", "critical"],
    rows.flat_map(row => row),
    StepCost { up: 1, down: 3 },
  )
}

fn print_table(table: Table) {
  (rows, columns) = (table.axes[0].levels, table.axes[1].levels)
  print_row("", columns)
  for row in rows {
    print_row(row, columns.map(column => table.grade_name(table.cell_at([row, column]))))
  }
}

fn print_row(title: Str, texts: [Text]) {
  Console.print("  {title.pad_end(10)}{texts.map(text => text.pad_end(10)).join("")}".trim_end())
}

fn print_repair(table: Table) {
  repair = table.repair() catch obstacle {
    Console.print("  No repair, since {obstacle}")
    return
  }

  for change in repair.changes {
    Console.print("  {table.describe(change.cell)} becomes {table.grades[change.to]}")
  }

  Console.print("  That costs {repair.cost}.")
  for blank in repair.table.blank_ranges() {
    (lowest, highest) = (table.grades[blank.lowest], table.grades[blank.highest])
    Console.print("  {table.describe(blank.cell)} can then be from {lowest} to {highest}")
  }
}

fn main() {
  var table = risk_matrix()
  print_table(table)

  Console.print("Violations:")
  for violation in table.violations() { Console.print("  {table.explain(violation)}") }

  Console.print("The cheapest repair:")
  print_repair(table)

  Console.print("With likely/injury locked:")
  table.lock(table.cell_at(["likely", "injury"]))
  print_repair(table)

  Console.print("With rare/injury locked too:")
  table.lock(table.cell_at(["rare", "injury"]))
  print_repair(table)
}
