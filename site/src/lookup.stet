// Finding things in the matrix that the server sent.
import ../../src/blanks { Blanks }
import ../../src/matrix { Cause, Cell, Inspection, Matrix }
import ../../src/stages { Stage }

pub fn cause(matrix: Matrix, number: Int) -> Cause? {
  matrix.causes.first_where(it => it.number == number)
}

pub fn inspection(matrix: Matrix, number: Int) -> Inspection? {
  matrix.inspections.first_where(it => it.number == number)
}

pub fn cell(column: Inspection, cause_number: Int) -> Cell? {
  column.cells.first_where(it => it.cause == cause_number)
}

pub fn is_locked(stage: Stage) -> Bool { stage is :under_way | :found(_) }

// Only an inspection that's still to be done waits for any.
pub fn is_waiting(column: Inspection) -> Bool { not column.waits_for.is_empty() }

pub fn is_ready(column: Inspection) -> Bool { column.stage is :pending and not is_waiting(column) }

// One inspection after another.
pub fn cells(matrix: Matrix) -> List<Cell> { matrix.inspections.flat_map(it => copy it.cells) }

pub fn surviving(matrix: Matrix) -> List<Int> {
  matrix.causes.filter(it => it.survives).map(it => it.number)
}

// How many pairs of surviving causes there are.
pub fn pair_count(matrix: Matrix) -> Int {
  count = surviving(matrix).size
  count * (count - 1) / 2
}

// Where a cell is in the matrix.
pub data Spot { cause: Int, inspection: Int }

pub fn spot(of: Cell) -> Spot { Spot { cause: of.cause, inspection: of.inspection } }

pub fn owed(matrix: Matrix) -> List<Spot> {
  cells(matrix).filter(it => it.needs_my_vote).map(it => spot(it))
}

pub fn blanks_in_row(matrix: Matrix, row: Cause) -> Blanks {
  others = matrix.inspections.filter(column => is_owed(row, column))
  Blanks { subject: row.listed.item, others: others.map(it => it.listed.item) }
}

pub fn blanks_in_column(matrix: Matrix, column: Inspection) -> Blanks {
  others = matrix.causes.filter(row => is_owed(row, column))
  Blanks { subject: column.listed.item, others: others.map(it => it.listed.item) }
}

fn is_owed(row: Cause, column: Inspection) -> Bool {
  cell(column, row.number)?.needs_my_vote == true
}

// The next cell that needs this member's vote, going round to the start if need be.
pub fn next_owed(matrix: Matrix, after: Spot) -> Spot? {
  others = owed(matrix).filter(it => it != after)
  later = others.first_where(it => (it.inspection, it.cause) > (after.inspection, after.cause))
  if later is none { others.first() } else { later }
}
