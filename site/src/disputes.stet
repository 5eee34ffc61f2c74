// The predictions that are still disputed, with those that matter most first.
import ../../src/matrix { Cause, Cell, Inspection, Matrix }
import ./listing_controls { Tag }
import ./lookup
import ./lookup { Spot }
import ./tallies
import ./tallies { TallyBar }

pub data Dispute { cause: Cause, inspection: Inspection, cell: Cell }

// A dispute is over once its cause is ruled out, or its inspection takes no more votes.
pub fn open_disputes(matrix: Matrix) -> List<Dispute> {
  var found = List<Dispute>()
  for inspection in matrix.inspections.filter(it => it.stage is :pending) {
    for cell in inspection.cells.filter(it => it.standing is :disputed) {
      cause = lookup.cause(matrix, cell.cause) else continue
      if cause.survives { found.push(Dispute { cause, inspection, cell }) }
    }
  }

  found.sorted_by(dispute => -dispute.pairs_at_stake())
}

// The most pairs that the inspection would gain if the board settled on a side that has votes.
fn Dispute.pairs_at_stake(self) -> Int {
  if_positive = if @cell.tally.positive > 0 { @inspection.split.negative.size } else { 0 }
  if_negative = if @cell.tally.negative > 0 { @inspection.split.positive.size } else { 0 }
  max(if_positive, if_negative)
}

pub view Disputes(disputes: List<Dispute>, on.open: Spot) {
  <section>
    <h2>"Still disputed"</h2>
    if disputes.is_empty() {
      <p class="muted">"No prediction about a surviving cause is in dispute."</p>
    }
    <ul>
      for dispute in disputes key lookup.spot(dispute.cell) {
        <li><DisputeRow dispute={dispute} on.open={on.open(lookup.spot(dispute.cell))}/></li>
      }
    </ul>
  </section>
}

view DisputeRow(dispute: Dispute, on.open) {
  live at_stake = dispute.pairs_at_stake()

  <button class="plain dispute" on.click={on.open()}>
    <span class="about">
      for item in [dispute.cause.listed.item, dispute.inspection.listed.item] key item.kind {
        <span class="subject"><Tag item={item}/><span>{item.wording.title}</span></span>
      }
    </span>
    <span class="count">
      <TallyBar tally={dispute.cell.tally}/>
      <small class="sides">{tallies.in_words(dispute.cell.tally)}</small>
      if @at_stake > 0 {
        <small class="stake warning">
          "Agreeing could separate {@at_stake.with_noun("more pair", "more pairs")}"
        </small>
      }
    </span>
  </button>
}
