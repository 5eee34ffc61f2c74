// The investigations that someone may see.
import icons { Icon }
import locale
import router
import ../../src/account
import ../../src/investigations { Summary }
import ./layout { Shell }
import ./wording_form { NewWordingDialog }

view HomeScreen() at "/" in Shell {
  live summaries = await Server.investigations.list()
  live is_staff = await Server.account.is_staff()
  var is_opening = false

  <title>"Investigations"</title>
  <header>
    <h1>"Investigations"</h1>
    if @is_staff {
      <button class="primary" on.click={@is_opening = true}>
        <Icon name={icons.plus}/>
        "New investigation"
      </button>
    }
  </header>
  if @summaries.is_empty() {
    <p class="empty">
      if @is_staff {
        "When a gearbox fails, open an investigation and seat its review board."
      } else {
        "You aren't on a review board yet. Once a chair seats you, the investigation will be here."
      }
    </p>
  }
  <ul class="investigations">
    for summary in @summaries { <InvestigationCard summary={summary}/> }
  </ul>
  if @is_opening {
    <NewWordingDialog
      heading="New investigation"
      subject={:investigation}
      submit="Open it"
      on.add={
        id = await Server.investigations.open(value)
        router.push("/investigations/{id}")
      }
      on.close={@is_opening = false}
    />
  }
}

view InvestigationCard(summary: Summary) {
  <li class="card">
    <div class="row">
      <h2><a href="/investigations/{summary.id}">{summary.title}</a></h2>
      if summary.is_concluded {
        <span class="badge success end">"Concluded"</span>
      } else if summary.votes_owed > 0 {
        <span class="badge primary end">
          "{summary.votes_owed.with_noun("vote", "votes")} to cast"
        </span>
      }
    </div>
    <div class="causes" aria-hidden="true">
      for index in 0..summary.causes { <i class.survives={index < summary.surviving}></i> }
    </div>
    <p class="progress">
      if summary.causes == 0 {
        "No causes listed yet"
      } else {
        "Causes surviving: {summary.surviving} of {summary.causes}"
      }
    </p>
    if not summary.next_inspections.is_empty() {
      <p class="progress">"Next: {locale.list(summary.next_inspections, :disjunction)}"</p>
    }
    if summary.wants_my_approval {
      <p class="status warning">"Your approval is wanted"</p>
    }
    <small class="muted">
      "Opened {locale.moment_date(summary.opened_at)} · Chaired by {summary.chair} · Board of {summary.board_size}"
    </small>
  </li>
}
