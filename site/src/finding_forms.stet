// The chair's buttons for entering a finding and correcting it.
import calls
import icons { Icon }
import locale
import ../../share/terms { Kind, Outcome }
import ../../src/findings
import ../../src/matrix { Inspection }
import ./form_dialog { FormDialog }

pub view EnterFinding(id: Str, inspection: Inspection) {
  live item = inspection.listed.item
  live decision = calls.deciding_on(@item)
  live missing = inspection.missing_votes
  var is_open = false

  <button class="primary" on.click={@is_open = true}>
    <Icon name={icons.clipboard_check}/>"Enter finding"
  </button>
  if @is_open {
    <FormDialog label="Enter finding" form_id="finding" on.close={@is_open = false}>
      <h2>{@item.wording.title}</h2>
      if not @item.wording.detail.is_blank() { <p class="prose muted">{@item.wording.detail}</p> }
      <form id="finding" on.submit={await Server.findings.enter(id, @decision.seen, form)}>
        <OutcomeChoices>
          view hint(outcome) { "{consequence(inspection, outcome)}" }
        </OutcomeChoices>
        <div><label>"What was seen" <textarea name="note" rows="3"></textarea></label></div>
        <p class="alert warning">
          "This locks the votes on this inspection for good."
          if @missing > 0 {
            " The board has {@missing.with_noun("vote", "votes")} still to cast."
          }
        </p>
        <footer>
          <button type="button" on.click={@is_open = false}>"Cancel"</button>
          <button class="primary">"Enter it and lock the votes"</button>
        </footer>
      </form>
    </FormDialog>
  }
}

fn consequence(inspection: Inspection, outcome: Outcome) -> Text {
  lost: [Int] = match outcome {
    :positive => inspection.split.negative
    :negative => inspection.split.positive
    :inconclusive => []
  }

  if lost.is_empty() { return "Rules nothing out" }
  "Rules out {locale.list(lost.map(cause => Kind.cause.label(cause)))}"
}

pub view CorrectFinding(id: Str, inspection: Inspection) {
  live decision = calls.deciding_on(inspection.findings.size)
  var is_open = false

  <button on.click={@is_open = true}>"Correct finding"</button>
  if @is_open {
    <FormDialog label="Correct finding" form_id="correction" on.close={@is_open = false}>
      <h2>"Correct the finding"</h2>
      <p class="muted">"The earlier entry stays on show, and the votes stay locked."</p>
      <form
        id="correction"
        on.submit={
          await Server.findings.correct(id, inspection.number, @decision.seen, form)
          @is_open = false
        }
      >
        <OutcomeChoices/>
        <div>
          <label>
            "Why it's being corrected" <textarea name="reason" rows="3" required></textarea>
          </label>
        </div>
        <footer>
          <button type="button" on.click={@is_open = false}>"Cancel"</button>
          <button class="primary">"Save correction"</button>
        </footer>
      </form>
    </FormDialog>
  }
}

view OutcomeChoices(hint: view(Outcome)) {
  <fieldset>
    <legend>"Finding"</legend>
    for outcome in Outcome.all {
      <label class="outcome {outcome.name}">
        <input
          type="radio"
          name="outcome"
          value={outcome.name}
          aria-label={outcome.label}
          required
        />
        <b>{outcome.label}</b>
        <span class="muted">hint(outcome)</span>
      </label>
    }
  </fieldset>
}
