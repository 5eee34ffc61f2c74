// How an inspection's stage is shown.
import locale
import ../../share/terms { Outcome }
import ../../src/matrix { Begun, Inspection }
import ./lookup

pub view OutcomeBadge(outcome: Outcome) {
  <span class="badge finding {outcome.name}">
    if outcome is :inconclusive { "Inconclusive" } else { "Found {outcome.name}" }
  </span>
}

pub view StageBadge(inspection: Inspection) {
  match inspection.stage {
    :found(outcome) => <OutcomeBadge outcome={outcome}/>
    :under_way => <span class="badge begun">"Under way"</span>
    :set_aside => <span class="badge">"Set aside"</span>
    :pending if inspection.is_recommended => <span class="badge primary">"Best next"</span>
    :pending if lookup.is_ready(inspection) => <span class="badge success">"Ready"</span>
    :pending => <span class="badge awaiting">"Waiting"</span>
  }
}

pub view BegunBy(begun: Begun) {
  <small class="muted">"Begun by {begun.author}, {locale.date_time(begun.at)}"</small>
}
