// The predictions that are still disputed, with those that matter most first.
import ./lookup
import ./lookup { Spot }
import ./names { Tag }
import ./stakes { Dispute }
import ./tallies
import ./tallies { TallyBar }

pub view Disputes(disputes: List<Dispute>, on.open: Spot) {
  <section>
    <h2>"Still disputed"</h2>
    if disputes.is_empty() {
      <p class="muted">"No prediction about a surviving cause is in dispute."</p>
    }
    <ul>
      for dispute in disputes key lookup.spot(dispute.cell) {
        <li><DisputeRow dispute={dispute} on.open={on.open(lookup.spot(dispute.cell))}/></li>
      }
    </ul>
  </section>
}

view DisputeRow(dispute: Dispute, on.open) {
  live at_stake = dispute.pairs_at_stake()

  <button class="plain dispute" on.click={on.open()}>
    <span class="about">
      for item in [dispute.cause.listed.item, dispute.inspection.listed.item] key item.kind {
        <span class="subject"><Tag item={item}/><span>{item.wording.title}</span></span>
      }
    </span>
    <span class="count">
      <TallyBar tally={dispute.cell.tally}/>
      <small class="sides">{tallies.in_words(dispute.cell.tally)}</small>
      if @at_stake > 0 {
        <small class="stake warning">
          "Agreeing could separate {@at_stake.with_noun("more pair", "more pairs")}"
        </small>
      }
    </span>
  </button>
}
