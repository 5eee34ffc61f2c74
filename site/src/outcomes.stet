// What the chair is shown before beginning an inspection or entering its finding.
import locale
import ../../share/terms { Kind, Outcome }
import ../../src/matrix { Inspection }

pub fn consequence(inspection: Inspection, outcome: Outcome) -> Text {
  lost: [Int] = match outcome {
    :positive => inspection.split.negative
    :negative => inspection.split.positive
    :inconclusive => []
  }

  if lost.is_empty() { return "Rules nothing out" }
  "Rules out {locale.list(lost.map(cause => Kind.cause.label(cause)))}"
}

pub view Consequences(inspection: Inspection) {
  <fieldset>
    <legend>"What each finding would do"</legend>
    for outcome in Outcome.all {
      <div class="outcome shown {outcome.name}">
        <b>{outcome.label}</b>
        <span class="muted">"{consequence(inspection, outcome)}"</span>
      </div>
    }
  </fieldset>
}

pub view OutcomeChoices(hint: view(Outcome)) {
  <fieldset>
    <legend>"Finding"</legend>
    for outcome in Outcome.all {
      <label class="outcome {outcome.name}">
        <input
          type="radio"
          name="outcome"
          value={outcome.name}
          aria-label={outcome.label}
          required
        />
        <b>{outcome.label}</b>
        <span class="muted">hint(outcome)</span>
      </label>
    }
  </fieldset>
}

pub view LockWarning(missing: Int) {
  <p class="alert warning">
    "This locks the votes on this inspection for good."
    if missing > 0 {
      " The board has {missing.with_noun("vote", "votes")} still to cast."
    }
  </p>
}
