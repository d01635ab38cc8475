// A straight run of sandbags between two cells, and what would come of choosing it.
import ../rules/bags { Bags, are_distinct }
import ../rules/grid { Cell, column_of, columns, row_of }
import ./valley { Valley }
import ./villages

// Lists the cells from one end to the other.
pub fn between(from: Cell, to: Cell) -> List<Cell> {
  // There's one for each step along the longer direction.
  claim result.size
    == max((column_of(to) - column_of(from)).abs(), (row_of(to) - row_of(from)).abs()) + 1
  claim result[0] == from and result[result.size - 1] == to and are_distinct(result)

  (east, south) = (column_of(to) - column_of(from), row_of(to) - row_of(from))
  steps = max(east.abs(), south.abs())
  List.filled_by(steps + 1, step => {
    row = part_way(row_of(from), row_of(to), step, steps)
    Cell(row * columns + part_way(column_of(from), column_of(to), step, steps))
  })
}

// The nearest whole number. A tie goes to the larger, so it doesn't matter which end comes first.
fn part_way(from: Int, to: Int, step: Int, steps: Int) -> Int {
  if steps == 0 {
    from
  } else {
    (2 * (from * (steps - step) + to * step) + steps) / (2 * steps)
  }
}

pub type Plan =
  | lay(count: Int)
  | take_up(count: Int)
  | in_river
  | house_in_way
  | too_few(needed: Int, left: Int)

pub fn Plan.is_refused(self) -> Bool { self is not (:lay(_) | :take_up(_)) }

pub fn plan(run: [Cell], bags: Bags, valley: Valley) -> Plan {
  if run.any(cell => valley.is_channel[cell]) { return :in_river }
  if villages.dry_houses.any(house => run.has(house.cell)) { return :house_in_way }
  needed = bags.gaps_in(run).size
  if needed > bags.in_store { return :too_few(needed, bags.in_store) }
  if needed == 0 { :take_up(run.size) } else { :lay(needed) }
}
