// Finding things in the matrix that the server sent.
import ../../src/matrix { Cause, Cell, Inspection, Matrix }

pub fn cause(matrix: Matrix, number: Int) -> Cause? {
  matrix.causes.first_where(it => it.number == number)
}

pub fn inspection(matrix: Matrix, number: Int) -> Inspection? {
  matrix.inspections.first_where(it => it.number == number)
}

pub fn cell(column: Inspection, cause_number: Int) -> Cell? {
  column.cells.first_where(it => it.cause == cause_number)
}

// One inspection after another.
pub fn cells(matrix: Matrix) -> List<Cell> { matrix.inspections.flat_map(it => copy it.cells) }
