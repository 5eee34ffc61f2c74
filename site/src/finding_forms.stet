// The chair's buttons for beginning an inspection, entering its finding and correcting that.
import calls
import icons { Icon }
import locale
import ../../share/terms { Kind, Outcome }
import ../../src/beginnings { Preview }
import ../../src/findings
import ../../src/matrix { Inspection }
import ./form_dialog { FormDialog }
import ./lookup

pub view BeginButton(id: Str, inspection: Inspection) {
  var is_open = false

  <button class="primary" on.click={@is_open = true}><Icon name={icons.play}/>"Begin"</button>
  if @is_open {
    <FormDialog label="Begin inspection" form_id="beginning" on.close={@is_open = false}>
      <BeginForm id={id} inspection={inspection} on.cancel={@is_open = false}/>
    </FormDialog>
  }
}

// This is a view of its own so that only a change while it's open stops the chair's press.
view BeginForm(id: Str, inspection: Inspection, on.cancel) {
  live item = inspection.listed.item
  live decision = calls.deciding_on(Preview {
    item: @item,
    split: inspection.split,
    missing_votes: inspection.missing_votes,
  })

  <h2>{@item.wording.title}</h2>
  if not @item.wording.detail.is_blank() { <p class="prose muted">{@item.wording.detail}</p> }
  <form id="beginning" on.submit={await Server.beginnings.begin(id, @decision.seen)}>
    <fieldset>
      <legend>"What each finding would do"</legend>
      for outcome in Outcome.all {
        <div class="outcome shown {outcome.name}">
          <b>{outcome.label}</b>
          <span class="muted">"{consequence(inspection, outcome)}"</span>
        </div>
      }
    </fieldset>
    <LockWarning missing={inspection.missing_votes}/>
    <footer>
      <button type="button" on.click={on.cancel()}>"Cancel"</button>
      <button class="primary">"Begin it and lock the votes"</button>
    </footer>
  </form>
}

view LockWarning(missing: Int) {
  <p class="alert warning">
    "This locks the votes on this inspection for good."
    if missing > 0 {
      " The board has {missing.with_noun("vote", "votes")} still to cast."
    }
  </p>
}

pub view EnterFinding(id: Str, inspection: Inspection) {
  live item = inspection.listed.item
  live decision = calls.deciding_on(@item)
  live is_under_way = inspection.stage is :under_way
  var is_open = false

  <button class.primary={@is_under_way} on.click={@is_open = true}>
    <Icon name={icons.clipboard_check}/>"Enter finding"
  </button>
  if @is_open {
    <FormDialog label="Enter finding" form_id="finding" on.close={@is_open = false}>
      <h2>{@item.wording.title}</h2>
      if not @item.wording.detail.is_blank() { <p class="prose muted">{@item.wording.detail}</p> }
      if lookup.is_waiting(inspection) {
        <p class="alert warning out-of-order">
          "This inspection is still waiting for {Kind.inspection.labels(inspection.waits_for)}. You can enter its finding anyway, and the record will say so."
        </p>
      }
      <form id="finding" on.submit={await Server.findings.enter(id, @decision.seen, form)}>
        <OutcomeChoices>
          view hint(outcome) { "{consequence(inspection, outcome)}" }
        </OutcomeChoices>
        <div><label>"What was seen" <textarea name="note" rows="3"></textarea></label></div>
        if @is_under_way {
          <p class="muted">"If the work was called off, enter Inconclusive."</p>
        } else {
          <LockWarning missing={inspection.missing_votes}/>
        }
        <footer>
          <button type="button" on.click={@is_open = false}>"Cancel"</button>
          <button class="primary">
            if @is_under_way { "Enter it" } else { "Enter it and lock the votes" }
          </button>
        </footer>
      </form>
    </FormDialog>
  }
}

fn consequence(inspection: Inspection, outcome: Outcome) -> Text {
  lost: [Int] = match outcome {
    :positive => inspection.split.negative
    :negative => inspection.split.positive
    :inconclusive => []
  }

  if lost.is_empty() { return "Rules nothing out" }
  "Rules out {locale.list(lost.map(cause => Kind.cause.label(cause)))}"
}

pub view CorrectFinding(id: Str, inspection: Inspection) {
  live decision = calls.deciding_on(inspection.findings.size)
  var is_open = false

  <button on.click={@is_open = true}>"Correct finding"</button>
  if @is_open {
    <FormDialog label="Correct finding" form_id="correction" on.close={@is_open = false}>
      <h2>"Correct the finding"</h2>
      <p class="muted">"The earlier entry stays on show, and the votes stay locked."</p>
      <form
        id="correction"
        on.submit={
          await Server.findings.correct(id, inspection.number, @decision.seen, form)
          @is_open = false
        }
      >
        <OutcomeChoices/>
        <div>
          <label>
            "Why it's being corrected" <textarea name="reason" rows="3" required></textarea>
          </label>
        </div>
        <footer>
          <button type="button" on.click={@is_open = false}>"Cancel"</button>
          <button class="primary">"Save correction"</button>
        </footer>
      </form>
    </FormDialog>
  }
}

view OutcomeChoices(hint: view(Outcome)) {
  <fieldset>
    <legend>"Finding"</legend>
    for outcome in Outcome.all {
      <label class="outcome {outcome.name}">
        <input
          type="radio"
          name="outcome"
          value={outcome.name}
          aria-label={outcome.label}
          required
        />
        <b>{outcome.label}</b>
        <span class="muted">hint(outcome)</span>
      </label>
    }
  </fieldset>
}
