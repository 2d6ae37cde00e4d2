// Random tables, and a slow model of them that's written from the spec. It calls the package only
// to make a table, and works out every answer and sentence for itself from the table's fields.
import monotone { Axis, Bound, Breach, Demand, Direction, Obstacle, StepCost, Table }
import random
import ./examples { numbered }

pub data Model {
  table: Table,
  // `is_no_worse[a][b]` says that cell a's input is at least as good as cell b's on every axis.
  is_no_worse: List<List<Bool>>,
}

pub fn random_model(seed: u64, max_cells: Size, max_grades: Size) -> Model {
  var rng = random.new(seed), axes = List<Axis>(), is_no_worse: List<List<Bool>> = [[true]]
  axis_count = 1 + rng.below(3)
  for at in 0..axis_count {
    room = max_cells / is_no_worse.size
    size = if at == axis_count - 1 {
      room - rng.below(min(room, 3))
    } else {
      1 + rng.below(min(room, 5))
    }

    (axis, relation) = random_axis(edit rng, "axis{at}", size)
    axes.push(axis)
    is_no_worse = combined(is_no_worse, relation)
  }

  grade_count = 1 + rng.below(max_grades)
  var table = Table.new(axes, numbered("g", grade_count), List.filled(is_no_worse.size, ""))
  fill_at_random(edit rng, edit table)
  Model { table, is_no_worse }
}

// Each table has its own share of floors and of ceilings. In half of them the bounds fit around
// some consistent grading, since many bounds at random nearly always conflict.
pub fn random_bounded_model(seed: u64, max_cells: Size, max_grades: Size) -> Model {
  var model = random_model(seed, max_cells, max_grades), rng = random.new(~seed)
  (cell_count, grade_count) = (model.table.cells.size, model.table.grades.size)
  (floor_percent, ceiling_percent) =
    ([0, 10, 30, 100][rng.below(4)], [0, 10, 30, 100][rng.below(4)])
  do_bounds_fit = rng.below(2) == 0
  for cell in 0..cell_count {
    better_count = model.is_no_worse.count(others => others[cell]) - 1
    middle = if do_bounds_fit {
      better_count * grade_count / cell_count
    } else {
      rng.below(grade_count)
    }

    if rng.below(100) < floor_percent { model.table.set_floor(cell, rng.below(middle + 1)) }
    if rng.below(100) < ceiling_percent {
      model.table.set_ceiling(cell, middle + rng.below(grade_count - middle))
    }
  }

  model
}

// Makes a test run twice, on a table without bounds and on one with them.
pub fn each_random_model(seed: u64, max_cells: Size, max_grades: Size) -> Model {
  if each(false, true) {
    random_bounded_model(seed, max_cells, max_grades)
  } else {
    random_model(seed, max_cells, max_grades)
  }
}

fn random_axis(edit rng: random.Rng, name: Str, size: Size) -> (Axis, List<List<Bool>>) {
  levels = numbered(name, size)
  if rng.below(2) == 0 {
    return (
      Axis.ordered(name, levels),
      List.filled_by(size, a => List.filled_by(size, b => a <= b)),
    )
  }

  // Pairs only go forward in a shuffled list, so they never make a circle.
  var shuffled = List.filled_by(size, level => level), pairs = List<(Text, Text)>()
  var relation = List.filled_by(size, a => List.filled_by(size, b => a == b))
  rng.shuffle(edit shuffled)
  for _ in 0..rng.below(2 * size) {
    (one, other) = (rng.below(size), rng.below(size))
    (better, worse) = (shuffled[min(one, other)], shuffled[max(one, other)])
    pairs.push((levels[better], levels[worse]))
    relation[better][worse] = true
  }

  for via in 0..size {
    for a in 0..size {
      for b in 0..size {
        if relation[a][via] and relation[via][b] { relation[a][b] = true }
      }
    }
  }

  (Axis.partly_ordered(name, levels, pairs), relation)
}

fn combined(rows: [List<Bool>], columns: [List<Bool>]) -> List<List<Bool>> {
  rows.flat_map(row => columns.map(column => row.flat_map(a => column.map(b => a and b))))
}

// Each table has its own share of blanks and locks, and its own scale of costs. Small costs make
// ties, and large ones test the arithmetic.
fn fill_at_random(edit rng: random.Rng, edit table: Table) {
  blank_percent = [0, 20, 50, 80][rng.below(4)]
  lock_percent = [0, 3, 10, 30][rng.below(4)]
  (least_cost, cost_count) = [(1, 1), (0, 3), (0, 100), (Int(u32.max_value()) - 2, 3)][rng.below(4)]
  for cell in 0..table.cells.size {
    if rng.below(100) >= blank_percent { table.set_grade(cell, rng.below(table.grades.size)) }
    if rng.below(100) < lock_percent { table.lock(cell) }
    (up, down) = (least_cost + rng.below(cost_count), least_cost + rng.below(cost_count))
    table.set_cost(cell, StepCost { up: u32(up), down: u32(down) })
  }
}

pub fn Model.grades(self) -> List<Size?> { @table.cells.map(cell => cell.grade) }

// The pairs in which a better input gets a worse outcome, if the cells have these grades.
pub fn Model.violations(self, grades: [Size?]) -> List<(Int, Int)> {
  var pairs = List<(Int, Int)>()
  for a, first in grades {
    for b, second in grades {
      if @is_no_worse[a][b] and first is some(x) and second is some(y) and x > y {
        pairs.push((a, b))
      }
    }
  }

  pairs
}

// The grades of the floors that bind a cell.
pub fn Model.floors_on(self, cell: Int) -> List<Size> {
  var floors = List<Size>()
  for at, setter in @table.cells {
    if @is_no_worse[at][cell] and setter.floor is some(floor) { floors.push(floor) }
  }

  floors
}

// The grades of the ceilings that bind a cell.
pub fn Model.ceilings_on(self, cell: Int) -> List<Size> {
  var ceilings = List<Size>()
  for at, setter in @table.cells {
    if @is_no_worse[cell][at] and setter.ceiling is some(ceiling) { ceilings.push(ceiling) }
  }

  ceilings
}

pub fn Model.is_in_breach(self, cell: Int, grade: Size?) -> Bool {
  (floors, ceilings) = (@floors_on(cell), @ceilings_on(cell))
  allowed = List
    .filled_by(@table.grades.size, one => Size(one))
    .filter(one => floors.all(floor => one >= floor) and ceilings.all(ceiling => one <= ceiling))
  allowed.is_empty() or (grade is some(actual) and not allowed.has(actual))
}

// The cells that are in breach, if they have these grades.
pub fn Model.breaches(self, grades: [Size?]) -> List<Int> {
  List.filled_by(grades.size, cell => Int(cell)).filter(cell => @is_in_breach(cell, grades[cell]))
}

// Each cell's levels, counted off row by row.
pub fn Model.paths(self) -> List<List<Text>> {
  var paths: List<List<Text>> = [[]]
  for axis in @table.axes {
    paths = paths.flat_map(path => axis.levels.map(level => path + [level]))
  }

  paths
}

// Each cell's levels and grade, as a sentence shows them.
pub fn Model.labels(self) -> List<Text> {
  paths = @paths()
  List.filled_by(paths.size, at => {
    name: Text = if @table.cells[at].grade is some(grade) { @table.grades[grade] } else { "blank" }
    "{paths[at].join("/")} ({name})"
  })
}

// A breach holds if its bounds are still set, and would put its cell in breach with no others. It
// then names both bounds if they leave no grade, and otherwise the one that the grade breaks.
pub fn Model.sentence_for(self, breach: Breach) -> Text {
  (cells, label) = (@table.cells, @labels()[breach.cell])
  out_of_date = "the breach at {label} is out of date"
  if breach.floor is some(floor) and cells[floor.set_at].floor != floor.grade { return out_of_date }
  if breach.ceiling is some(ceiling) and cells[ceiling.set_at].ceiling != ceiling.grade {
    return out_of_date
  }

  lowest = breach.floor?.grade else 0
  highest = breach.ceiling?.grade else (@table.grades.size - 1)
  (the_floor, the_ceiling) =
    (@phrase_for("floor", breach.floor), @phrase_for("ceiling", breach.ceiling))
  if lowest > highest {
    return "no grade for {label} fits both {the_floor}, and {the_ceiling}"
  }

  grade = cells[breach.cell].grade else return out_of_date
  if grade < lowest { return "{label} is below {the_floor}" }
  if grade > highest { return "{label} is above {the_ceiling}" }
  out_of_date
}

fn Model.phrase_for(self, kind: Str, bound: Bound?) -> Text {
  some(Bound { grade, set_at }) = bound else return "no {kind}"
  "the {kind} {@table.grades[grade]}, set at {@paths()[set_at].join("/")}"
}

pub fn Model.is_consistent(self, grades: [Size?]) -> Bool {
  @violations(grades).is_empty() and @breaches(grades).is_empty()
}

// Gives each unlocked blank the nearest grade that would keep the table consistent, if the other
// blanks stayed blank. The table has to be consistent.
pub fn Model.filled_grades(self, wanted: Size) -> List<Size?> {
  var filled = @grades()
  for at, cell in @table.cells {
    if cell.grade is none and not cell.is_locked {
      fitting = List.filled_by(@table.grades.size, grade => Size(grade)).filter(grade => {
        var trial = @grades()
        trial[at] = grade
        @is_consistent(trial)
      })

      filled[at] = fitting.min_by(grade => (grade - wanted).abs()) else panic("no grade fits")
    }
  }

  filled
}

pub fn Model.locked_grades(self) -> List<Size?> {
  @table.cells.map(cell => if cell.is_locked { cell.grade } else { none })
}

// Whether the table has both demands and they conflict. If two locked cells contradict each other,
// it has to be such a pair.
pub fn Model.is_obstacle(self, obstacle: Obstacle, direction: Direction) -> Bool {
  (better, worse) = (obstacle.violation.better, obstacle.violation.worse)
  (at_least, at_most) = (obstacle.at_least, obstacle.at_most)
  are_locks = at_least.kind == :lock and at_most.kind == :lock
  @is_no_worse[better][worse]
    and at_least.grade > at_most.grade
    and (at_least.kind != :ceiling and @has_demand(better, at_least))
    and (at_most.kind != :floor and @has_demand(worse, at_most))
    and (at_least.kind != :direction or direction == :raise_only)
    and (at_most.kind != :direction or direction == :lower_only)
    and are_locks == not @violations(@locked_grades()).is_empty()
}

fn Model.has_demand(self, at: Int, demand: Demand) -> Bool {
  cell = @table.cells[at]
  match demand.kind {
    :lock => cell.is_locked and cell.grade == demand.grade
    :floor => cell.floor == demand.grade
    :ceiling => cell.ceiling == demand.grade
    :direction => cell.grade == demand.grade
  }
}

// What it costs to give the cells these grades, and how many steps that takes.
pub fn Model.price(self, grades: [Size?]) -> (Int, Int) {
  var cost = 0, steps = 0
  for at, cell in @table.cells {
    if cell.grade is some(from) and grades[at] is some(to) {
      for _ in from..to { cost += cell.cost.up }
      for _ in to..from { cost += cell.cost.down }
      steps += (to - from).abs()
    }
  }

  (cost, steps)
}

// Every way to regrade the unlocked cells in this direction that leaves no violation and no breach.
pub fn Model.all_repairs(self, direction: Direction) -> List<List<Size?>> {
  var repairs: List<List<Size?>> = [[]]
  for at, cell in @table.cells {
    var choices: List<Size?> = if cell.is_locked or cell.grade is none {
      [cell.grade]
    } else {
      List.filled_by(@table.grades.size, grade => some(Size(grade)))
    }

    choices.retain(choice => not @is_in_breach(at, choice))
    if direction == :raise_only {
      choices.retain(choice => (choice else 0) >= (cell.grade else 0))
    }

    if direction == :lower_only {
      choices.retain(choice => (choice else 0) <= (cell.grade else 0))
    }

    repairs = repairs.flat_map(start => choices.map(choice => start + [choice]))
    repairs.retain(start => @violations(start).is_empty())
  }

  repairs
}
