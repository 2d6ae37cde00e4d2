// Large tables and a time limit, for the scripts and the benchmark to share.
import monotone { Axis }
import tasks

// Most calls need a second or so, and one that's quadratic needs up to minutes.
const usual_time_allowed = 10s

// Some axes, and a height for each cell, which never falls as its input gets worse.
pub data Layout { name: Text, axes: List<Axis>, heights: List<Int> }

pub fn Layout.height_count(self) -> Int { (@heights.max() else 0) + 1 }

// Logs the call if it panics or runs out of time or memory. Only CPU time counts, so a busy machine
// is fine.
pub fn is_quick<E: Copy>(
  what: Str,
  call: concurrent fn() fails E,
  memory: Int = Size.max_items(),
  time: Duration = usual_time_allowed,
) -> Bool fails E {
  limits = tasks.Limits { cpu: :total(time), memory }
  tasks.isolated(limits: limits, () => call()) catch tasks.StopReport(report) {
    Log.line("{what}: {report}")
    return false
  }

  true
}

pub fn grid_layout(shape: List<Size>) -> Layout {
  var heights: List<Int> = [0]
  for size in shape {
    heights = heights.flat_map(height => List.filled_by(size, level => height + level))
  }

  Layout { name: "{shape}", axes: shape.map(numbered_axis), heights }
}

pub fn numbered_axis(size: Size) -> Axis { Axis.ordered("axis", numerals(size)) }

pub fn paired_axis(size: Size, pairs: [(Int, Int)]) -> Axis {
  levels = numerals(size)
  Axis.partly_ordered("axis", levels, pairs.map(((a, b)) => (levels[a], levels[b])))
}

pub fn numerals(count: Size) -> List<Text> { List.filled_by(count, number => "{number}") }
