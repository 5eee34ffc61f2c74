// The chair's buttons for entering an inspection's finding, and correcting that.
import calls
import icons { Icon }
import ../../share/terms { Kind }
import ../../src/findings
import ../../src/matrix { Inspection }
import ./form_dialog { FormDialog }
import ./lookup
import ./outcomes { LockWarning, OutcomeChoices, consequence }

pub view EnterFinding(id: Str, inspection: Inspection) {
  live item = inspection.listed.item
  live decision = calls.deciding_on(@item)
  live is_under_way = inspection.stage is :under_way
  var is_open = false

  <button class.primary={@is_under_way} on.click={@is_open = true}>
    <Icon name={icons.clipboard_check}/>"Enter finding"
  </button>
  if @is_open {
    <FormDialog label="Enter finding" form_id="finding" on.close={@is_open = false}>
      <h2>{@item.wording.title}</h2>
      if not @item.wording.detail.is_blank() { <p class="prose muted">{@item.wording.detail}</p> }
      if lookup.is_waiting(inspection) {
        <p class="alert warning out-of-order">
          "This inspection is still waiting for {Kind.inspection.labels(inspection.waits_for)}. You can enter its finding anyway, and the record will say so."
        </p>
      }
      <form id="finding" on.submit={await Server.findings.enter(id, @decision.seen, form)}>
        <OutcomeChoices>
          view hint(outcome) { "{consequence(inspection, outcome)}" }
        </OutcomeChoices>
        <div><label>"What was seen" <textarea name="note" rows="3"></textarea></label></div>
        if @is_under_way {
          <p class="muted">"If the work was called off, enter Inconclusive."</p>
        } else {
          <LockWarning missing={inspection.missing_votes}/>
        }
        <footer>
          <button type="button" on.click={@is_open = false}>"Cancel"</button>
          <button class="primary">
            if @is_under_way { "Enter it" } else { "Enter it and lock the votes" }
          </button>
        </footer>
      </form>
    </FormDialog>
  }
}

pub view CorrectFinding(id: Str, inspection: Inspection) {
  live decision = calls.deciding_on(inspection.findings.size)
  var is_open = false

  <button on.click={@is_open = true}>"Correct finding"</button>
  if @is_open {
    <FormDialog label="Correct finding" form_id="correction" on.close={@is_open = false}>
      <h2>"Correct the finding"</h2>
      <p class="muted">"The earlier entry stays on show, and the votes stay locked."</p>
      <form
        id="correction"
        on.submit={
          await Server.findings.correct(id, inspection.number, @decision.seen, form)
          @is_open = false
        }
      >
        <OutcomeChoices/>
        <div>
          <label>
            "Why it's being corrected" <textarea name="reason" rows="3" required></textarea>
          </label>
        </div>
        <footer>
          <button type="button" on.click={@is_open = false}>"Cancel"</button>
          <button class="primary">"Save correction"</button>
        </footer>
      </form>
    </FormDialog>
  }
}
