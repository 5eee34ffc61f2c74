// Putting the disputes in order, by how much is at stake in each.
import ../../src/matrix { Cause, Cell, Inspection, Matrix }
import ./lookup

pub data Dispute { cause: Cause, inspection: Inspection, cell: Cell }

pub fn open_disputes(matrix: Matrix) -> List<Dispute> {
  claim is_permutation(
    result.map(it => it.cell),
    matrix.inspections.flat_map(it => it.cells.filter(cell => cell.is_still_disputed)),
  )
  claim every it in result {
    it.cause.number == it.cell.cause and it.inspection.cells.has(it.cell)
  }

  claim every i in 1..result.size { result[i - 1].pairs_at_stake() >= result[i].pairs_at_stake() }

  found = matrix.inspections.flat_map(inspection => disputes_on(matrix, inspection))
  found.sorted_by(dispute => -dispute.pairs_at_stake())
}

fn disputes_on(matrix: Matrix, inspection: Inspection) -> List<Dispute> {
  inspection.cells.filter(it => it.is_still_disputed).map(cell => {
    cause = lookup.cause(matrix, cell.cause) else panic("the server sends each cell's cause")
    Dispute { cause, inspection, cell }
  })
}

// The most pairs that the inspection would gain if the board settled on a side that has votes.
pub fn Dispute.pairs_at_stake(self) -> Int {
  if_positive = if @cell.tally.positive > 0 { @inspection.split.negative.size } else { 0 }
  if_negative = if @cell.tally.negative > 0 { @inspection.split.positive.size } else { 0 }
  max(if_positive, if_negative)
}
