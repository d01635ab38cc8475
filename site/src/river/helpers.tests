// The places that the tests of sandbags share.
import ../rules/grid { Cell, cell_at }

pub fn cell(column: Int, row: Int) -> Cell { cell_at(column, row) else panic("no such cell") }
