// What a repair has to keep to, and why that can be impossible.
part of monotone

// Which ways a repair may move a grade.
pub type Direction = either_way | raise_only | lower_only

pub type DemandKind = lock | floor | ceiling | direction

// Something that holds a cell at or above a grade, or at or below it.
pub data Demand { kind: DemandKind, grade: Size }

// Two demands that conflict, so that no repair exists until one is dropped. `at_least` is on the
// cell `violation.better`, and `at_most` holds `violation.worse` to a milder grade. Those may be
// the same cell.
pub data Obstacle { violation: Violation, at_least: Demand, at_most: Demand, description: Text }

Obstacle is Shown {
  fn text(self) -> Text {
    are_locks = @at_least.kind == :lock and @at_most.kind == :lock
    "two {if are_locks { "locked cells" } else { "demands" }} contradict each other: {@description}"
  }
}

// The grades that each cell's own demands leave it, which may be none.
fn Table.demanded_ranges(self, direction: Direction) -> List<Range> {
  claim @are_demands(result, direction)

  @cells.map(cell => Range {
    low: cell.at_least(direction)?.grade else 0,
    high: cell.at_most(direction)?.grade else (@grades.size - 1),
  })
}

// The strictest demand that holds a cell up.
fn Cell.at_least(self, direction: Direction) -> Demand? {
  if @grade is some(grade) and (@floor is not some(floor) or grade >= floor) {
    if @is_locked { return Demand { kind: :lock, grade } }
    if direction == :raise_only and @floor != grade { return Demand { kind: :direction, grade } }
  }

  Demand { kind: :floor, grade: try @floor }
}

// The strictest demand that holds a cell down.
fn Cell.at_most(self, direction: Direction) -> Demand? {
  if @grade is some(grade) and (@ceiling is not some(ceiling) or grade <= ceiling) {
    if @is_locked { return Demand { kind: :lock, grade } }
    if direction == :lower_only and @ceiling != grade { return Demand { kind: :direction, grade } }
  }

  Demand { kind: :ceiling, grade: try @ceiling }
}

// Two demands that conflict, which are two locks if any contradict each other.
fn Table.obstacle(self, direction: Direction) -> Obstacle {
  proved require not has_no_clash(@order, @demanded_ranges(direction))
  claim @is_obstacle(result, direction)

  locks = @locked_ranges()
  proof clashes_are_violations(self, @locked_grading(), locks)
  if @clash_to_name(locks) is some(violation) {
    return Obstacle {
      violation,
      at_least: Demand { kind: :lock, grade: locks[violation.better].low },
      at_most: Demand { kind: :lock, grade: locks[violation.worse].high },
      description: @explain(violation),
    }
  }

  violation = @clash_to_name(@demanded_ranges(direction)) else panic("two demands conflict")
  at_least =
    @cells[violation.better].at_least(direction) else panic("only a demand narrows a range")
  at_most = @cells[violation.worse].at_most(direction) else panic("only a demand narrows a range")
  description = @explain_conflict(violation, at_least, at_most)
  Obstacle { violation, at_least, at_most, description }
}

// Pins every locked cell to its grade.
fn Table.locked_ranges(self) -> List<Range> {
  claim @pins(@locked_grading(), result)

  @cells.map(cell => range_for(if cell.is_locked { cell.grade } else { none }, @grades.size))
}

fn Table.explain_conflict(self, cells: Violation, at_least: Demand, at_most: Demand) -> Text {
  require cells.better < @cells.size, cells.worse < @cells.size
  require at_least.grade < @grades.size, at_most.grade < @grades.size
  claim result == @conflict_explanation_of(cells, at_least, at_most)

  (better, worse) = (@describe(cells.better), @describe(cells.worse))
  (lowest, highest) = (@describe_demand(at_least), @describe_demand(at_most))
  first = "{better} is held at or above {lowest}"
  if cells.better == cells.worse { return "{first}, and at or below {highest}" }
  "{first}, but is a better input than {worse}, which is held at or below {highest}"
}

fn Table.describe_demand(self, demand: Demand) -> Text {
  require demand.grade < @grades.size
  claim result == @demand_description_of(demand)

  cause = match demand.kind {
    :lock => "its lock"
    :floor => "its floor"
    :ceiling => "its ceiling"
    :direction => "the repair's direction"
  }

  "{@grades[demand.grade]} by {cause}"
}
