// One inspection: its finding if that's in, and what each cause predicts for it.
import icons { Icon }
import locale
import ../../share/terms { Kind }
import ../../src/investigations
import ../../src/matrix { Cause, Cell, FindingEntry, Inspection, Matrix }
import ../../src/set_aside
import ./begin_form { BeginButton }
import ./finding_forms { CorrectFinding, EnterFinding }
import ./investigation_layout { InvestigationLayout }
import ./listing_controls { ChangeMenu }
import ./lookup
import ./lookup { Spot }
import ./names { CauseName, Tag }
import ./neither_button { NeitherButton }
import ./order_section { OrderSection }
import ./poll_sheet { PollSheet }
import ./set_aside_form { SetAside }
import ./stage_badges { BegunBy, OutcomeBadge, StageBadge }
import ./tallies { StandingBadge, TallyBar }
import ./vote_buttons { VoteButtons }

view InspectionScreen(
  id: Text,
  number: Int,
) at "/investigations/{id}/inspections/{number}" in InvestigationLayout {
  live heading = await Server.investigations.heading(id)
  live matrix = await Server.matrix.get(id)

  if lookup.inspection(@matrix, number) is some(inspection) {
    <InspectionHeader id={id} inspection={inspection} may_lead={@heading.may_lead}/>
    if not inspection.findings.is_empty() { <Findings entries={inspection.findings}/> }
    <Predictions id={id} matrix={@matrix} inspection={inspection}/>
    <OrderSection id={id} matrix={@matrix} inspection={inspection} may_lead={@heading.may_lead}/>
  } else {
    <p class="empty">"{Kind.inspection.label(number)} isn't on the list."</p>
  }
}

view InspectionHeader(id: Str, inspection: Inspection, may_lead: Bool) {
  live item = inspection.listed.item

  <header>
    <hgroup>
      <h2><Tag item={@item}/>" {@item.wording.title}"</h2>
      <p class="row stage">
        <StageBadge inspection={inspection}/>
        if inspection.begun is some(begun) { <BegunBy begun={begun}/> }
        if lookup.is_waiting(inspection) {
          <small class="muted">
            "It waits for {Kind.inspection.labels(inspection.waits_for)}."
          </small>
        }
      </p>
      if not @item.wording.detail.is_blank() { <p class="prose">{@item.wording.detail}</p> }
    </hgroup>
    if inspection.listed.may_change {
      <ChangeMenu id={id} item={@item} may_remove={inspection.listed.may_remove}/>
    }
    if may_lead {
      <ChairButtons id={id} inspection={inspection}/>
    }
  </header>
  if inspection.why_set_aside is some(reason) {
    <p class="alert">"The chair has set this inspection aside: {reason}"</p>
  }
}

view ChairButtons(id: Str, inspection: Inspection) {
  match inspection.stage {
    :pending => {
      <SetAside id={id} item={inspection.listed.item}/>
      <EnterFinding id={id} inspection={inspection}/>
      if lookup.is_ready(inspection) { <BeginButton id={id} inspection={inspection}/> }
    }
    :under_way => <EnterFinding id={id} inspection={inspection}/>
    :set_aside => <button on.click={await Server.set_aside.bring_back(id, inspection.number)}>
      "Bring back"
    </button>
    :found(_) => <CorrectFinding id={id} inspection={inspection}/>
  }
}

// The entry that stands comes first.
view Findings(entries: List<FindingEntry>) {
  <ol class="card findings">
    for index, entry in reverse entries key index {
      <li class.superseded={index < entries.size - 1}>
        <div class="row">
          <OutcomeBadge outcome={entry.outcome}/>
          <small class="muted">
            if index == 0 { "Entered" } else { "Corrected" }
            " by {entry.author}, {locale.date_time(entry.at)}"
          </small>
        </div>
        if not entry.note.is_blank() { <p class="prose">{entry.note}</p> }
      </li>
    }
  </ol>
}

view Predictions(id: Str, matrix: Matrix, inspection: Inspection) {
  var spot: Spot? = none

  <section>
    <header>
      <h2>"What each cause predicts"</h2>
      if lookup.is_locked(inspection.stage) {
        <span class="row muted"><Icon name={icons.lock}/>"Votes are locked"</span>
      }
      <NeitherButton id={id} blanks={lookup.blanks_in_column(matrix, inspection)}/>
    </header>
    if matrix.causes.is_empty() { <p class="empty">"No causes have been listed yet."</p> }
    <ul class="predictions">
      for cause in matrix.causes {
        cell = lookup.cell(inspection, cause.number) else continue
        <PredictionRow
          id={id}
          cause={cause}
          inspection={inspection}
          cell={cell}
          on.open={@spot = lookup.spot(cell)}
        />
      }
    </ul>
    <PollSheet id={id} matrix={matrix} spot={edit @spot}/>
  </section>
}

view PredictionRow(id: Str, cause: Cause, inspection: Inspection, cell: Cell, on.open) {
  <li>
    <CauseName cause={cause}/>
    <button
      class="plain poll"
      aria-label="See the votes on {Kind.cause.label(cause.number)}"
      on.click={on.open()}
    >
      <StandingBadge standing={cell.standing} stage={inspection.stage}/>
      <TallyBar tally={cell.tally}/>
    </button>
    if inspection.may_vote {
      <VoteButtons
        id={id}
        cause={cause.listed.item}
        inspection={inspection.listed.item}
        my_vote={cell.my_vote}
      />
    } else if cell.rules_out {
      <b class="effect danger">"Ruled out by this finding"</b>
    } else if inspection.stage is :found(_) {
      <span class="effect muted">"Not ruled out by this finding"</span>
    }
  </li>
}
