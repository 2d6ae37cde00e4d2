// Lemmas that tie a table's axes and grades to the orders and ranges in core/.
part of monotone

proof fn fewer_axes_fewer_cells(axes: [Axis], count: Int) {
  require 0 <= count <= axes.size
  decreases axes.size
  claim size_of(axes[..count]) <= size_of(axes)

  if count < axes.size { fewer_axes_fewer_cells(axes[..axes.size - 1], count) }
}

proof fn levels_name_one_cell(axes: [Axis], cell: Int) {
  require 0 <= cell < size_of(axes)
  decreases axes.size
  claim are_levels_on(axes, levels_at(axes, cell))
  claim every other in 0..size_of(axes) {
    if has_levels(axes, other, levels_at(axes, cell)) { other == cell }
  }

  if axes.last() is some(last) {
    levels_name_one_cell(axes[..axes.size - 1], cell / last.levels.size)
  }
}

// Whether an order's paths connect just the cells that the axes can compare.
spec fn is_order_of(axes: [Axis], order: Order) -> Bool {
  order.size == size_of(axes) and every a in 0..order.size {
    every b in 0..order.size { order.leads(a, b) == is_no_worse(axes, a, b) }
  }
}

proof fn axes_are_factors(axes: [Axis], factors: [Order]) {
  require factors.size == axes.size,
    every at, axis in axes { factors[at].is_same_as(axis.as_given) }
  decreases axes.size
  claim size_of_all(factors) == size_of(axes)
  claim every a in 0..size_of(axes) {
    every b in 0..size_of(axes) { all_lead(factors, a, b) == is_no_worse(axes, a, b) }
  }

  if axes.size > 0 {
    axes_are_factors(axes[..axes.size - 1], factors[..axes.size - 1])
  }
}

// Whether the ranges pin each cell to its grade in a grading, and leave its blanks free.
spec fn Table.pins(self, grading: [Size?], ranges: [Range]) -> Bool {
  grading.size == @cells.size and ranges.size == @cells.size and every cell, range in ranges {
    if grading[cell] is some(grade) {
      range.low == grade and range.high == grade and grade < @grades.size
    } else {
      range.low == 0 and range.high == @grades.size - 1
    }
  }
}

proof fn clashes_are_violations(table: Table, grading: [Size?], ranges: [Range]) {
  require table.pins(grading, ranges)
  claim every better in 0..ranges.size {
    every worse in 0..ranges.size {
      is_clash(table.order, ranges, better, worse) == table.violates(grading, better, worse)
    }
  }

  claim has_no_clash(table.order, ranges) == table.is_sound(grading)
}
