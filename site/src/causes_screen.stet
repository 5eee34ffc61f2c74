// The possible causes, and the evidence against each one that's ruled out.
import ../../src/investigations
import ../../src/matrix { Cause, Cell, Inspection, Matrix }
import ./investigation_layout { InvestigationLayout }
import ./listing_controls { AddButton, ChangeMenu }
import ./lookup
import ./lookup { Spot }
import ./names { Tag }
import ./poll_sheet { PollSheet }

view CausesScreen(id: Text) at "/investigations/{id}/causes" in InvestigationLayout {
  live heading = await Server.investigations.heading(id)
  live matrix = await Server.matrix.get(id)
  var spot: Spot? = none

  <header>
    <hgroup>
      <h2>"Possible causes"</h2>
      <p>
        "A cause survives until a finding contradicts a prediction that two-thirds of the board backed."
      </p>
    </hgroup>
    if @heading.may_contribute { <AddButton id={id} kind={:cause}/> }
  </header>
  if @matrix.causes.is_empty() { <p class="empty">"No causes have been listed yet."</p> }
  <ul class="causes">
    for cause in @matrix.causes.sorted_by(it => not it.survives) {
      <CauseCard id={id} matrix={@matrix} cause={cause} on.open={@spot = value}/>
    }
  </ul>
  <PollSheet id={id} matrix={@matrix} spot={edit @spot}/>
}

view CauseCard(id: Str, matrix: Matrix, cause: Cause, on.open: Spot) {
  live item = cause.listed.item

  <li class="card" class.lost={not cause.survives}>
    <div class="row">
      <h3 class="subject"><Tag item={@item}/><span>{@item.wording.title}</span></h3>
      if cause.survives {
        <span class="status success end">"Survives"</span>
      } else {
        <span class="status danger end">"Ruled out"</span>
      }
      if cause.listed.may_change {
        <ChangeMenu id={id} item={@item} may_remove={cause.listed.may_remove}/>
      }
    </div>
    if not @item.wording.detail.is_blank() { <p class="prose">{@item.wording.detail}</p> }
    for inspection in matrix.inspections {
      cell = lookup.cell(inspection, cause.number) else continue
      text = evidence(inspection, cell) else continue
      <button
        class="plain subject evidence"
        class.against={cell.rules_out}
        on.click={on.open(lookup.spot(cell))}
      >
        <Tag item={inspection.listed.item}/>
        <span>{text}</span>
      </button>
    }
    <small class="muted">"Listed by {cause.listed.author}"</small>
  </li>
}

// How a finding bears on a cause, if the board had agreed that the cause predicts one.
fn evidence(inspection: Inspection, cell: Cell) -> Text? {
  :found(outcome) = inspection.stage else return none
  :agreed(prediction) = cell.standing else return none
  if outcome is :inconclusive or prediction is :neither { return none }

  backers = if prediction is :positive { cell.tally.positive } else { cell.tally.negative }
  found = "“{inspection.listed.item.wording.title}” was {outcome.name}"
  board = "{backers} of {cell.tally.board_size}"
  if cell.rules_out {
    "{found}, but {board} predicted {prediction.name}."
  } else {
    "{found}, as {board} predicted."
  }
}
