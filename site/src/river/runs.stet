// A straight run of sandbags between two cells, and what would come of choosing it.
import ../rules/bags { Bags, are_distinct }
import ../rules/grid { Cell, column_of, columns, row_of }
import ./valley { Valley }
import ./villages

// Lists the cells from one end to the other.
pub fn between(from: Cell, to: Cell) -> List<Cell> {
  // There's one for each step along the longer direction.
  claim result.size
    == max((column_of(to) - column_of(from)).abs(), (row_of(to) - row_of(from)).abs()) + 1
  claim result[0] == from and result[result.size - 1] == to and are_distinct(result)

  steps = steps_between(from, to)
  List.filled_by(steps + 1, step => cell_along(from, to, step))
}

fn steps_between(a: Cell, b: Cell) -> Int {
  max((column_of(b) - column_of(a)).abs(), (row_of(b) - row_of(a)).abs())
}

fn cell_along(from: Cell, to: Cell, step: Int) -> Cell {
  require 0 <= step <= steps_between(from, to)
  claim steps_between(from, result) == step
  claim if step == steps_between(from, to) { result == to }

  steps = steps_between(from, to)
  row = part_way(row_of(from), row_of(to), step, steps)
  row * columns + part_way(column_of(from), column_of(to), step, steps)
}

// The nearest whole number. A tie goes to the larger, so it doesn't matter which end comes first.
fn part_way(from: Size, to: Size, step: Int, steps: Int) -> Int {
  require 0 <= step <= steps and (to - from).abs() <= steps
  claim min(from, to) <= result <= max(from, to) and (result - from).abs() <= step
  claim if (to - from).abs() == steps { (result - from).abs() == step }
  claim if step == steps { result == to }

  if steps == 0 { from } else { from + (2 * (to - from) * step + steps).floor_div(2 * steps) }
}

pub type Outcome =
  | lay(count: Int)
  | take_up(count: Int)
  | in_river
  | house_in_way
  | too_few(needed: Int, left: Int)

pub fn Outcome.is_refused(self) -> Bool { self is not (:lay(_) | :take_up(_)) }

pub fn outcome_of(run: [Cell], bags: Bags, valley: Valley) -> Outcome {
  if run.any(cell => valley.is_channel[cell]) { return :in_river }
  if villages.all_houses.any(house => run.has(house.cell)) { return :house_in_way }
  needed = bags.gaps_in(run).size
  if needed > bags.in_store { return :too_few(needed, bags.in_store) }
  if needed == 0 { :take_up(run.size) } else { :lay(needed) }
}
