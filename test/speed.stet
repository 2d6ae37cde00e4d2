// Checks that calls on large tables take seconds, and not minutes.
import monotone { Axis, Table }
import tasks

// Each call needs under a tenth of this, and one that's quadratic needs several times as much.
const time_allowed = 10s

fn main() -> u8 {
  if repairs_upside_down_strip() { 0 } else { 1 }
}

// The grades were listed the wrong way round, so they fall along both axes.
fn repairs_upside_down_strip() -> Bool {
  (rows, columns) = (32_000, 5)
  cells: List<Text> = List.filled_by(rows * columns, cell => {
    if cell / columns + cell % columns < rows / 2 { "high" } else { "low" }
  })

  table = Table.new([numbered_axis(rows), numbered_axis(columns)], ["low", "high"], cells)
  is_quick("repairing an upside-down strip", () => {
    if table.repair().cost != 79_990 { panic("expected just the high cells to change") }
  })
}

// Logs the call if it panics or runs out of time. Only CPU time counts, so a busy machine is fine.
fn is_quick<E: Copy>(what: Str, call: concurrent fn() fails E) -> Bool fails E {
  limits = tasks.Limits { cpu: :total(time_allowed) }
  tasks.isolated(limits: limits, () => call()) catch tasks.StopReport(report) {
    Log.line("{what}: {report}")
    return false
  }

  true
}

fn numbered_axis(size: Size) -> Axis { Axis.ordered("axis", numerals(size)) }

fn numerals(count: Size) -> List<Text> { List.filled_by(count, number => "{number}") }
