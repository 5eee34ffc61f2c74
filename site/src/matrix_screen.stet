// Every prediction at once, with a row for each cause and a column for each inspection.
import fields
import extra/data_table
import ../../src/matrix { Inspection, Matrix }
import ./investigation_layout { InvestigationLayout }
import ./lookup
import ./lookup { Spot }
import ./matrix_cells { ColumnHeading, GridCell }
import ./names { CauseName }
import ./neither_button { NeitherButton }
import ./poll_sheet { PollSheet }
import ./printout { Printout }

view MatrixScreen(id: Text) at "/investigations/{id}/predictions" in InvestigationLayout {
  live matrix = await Server.matrix.get(id)
  live owed = lookup.owed(@matrix)
  var spot: Spot? = none

  <header>
    <hgroup>
      <h2>"Predictions"</h2>
      <p>"If the cause were the true one, what would the inspection find?"</p>
      <p>
        "{@matrix.causes.size.with_noun("cause", "causes")} × {@matrix.inspections.size.with_noun("inspection", "inspections")}"
      </p>
    </hgroup>
    if @owed.first() is some(first) {
      <button class="primary" on.click={@spot = first}>
        "Cast your {@owed.size.with_noun("vote", "votes")}"
      </button>
    }
  </header>
  if lookup.cells(@matrix).is_empty() {
    <p class="empty">
      <span>
        "There will be predictions to vote on once the board has listed a "
        <a href="/investigations/{id}/causes">"cause"</a>
        " and an "
        <a href="/investigations/{id}/inspections">"inspection"</a>
        "."
      </span>
    </p>
  } else {
    <Printout id={id} matrix={@matrix}/>
    <Grid id={id} matrix={@matrix} on.open={@spot = value}/>
    <p class="muted">
      "Each block is one member's vote. A prediction is agreed when one color reaches the mark, which is two-thirds of the board."
    </p>
  }
  <PollSheet id={id} matrix={@matrix} spot={edit @spot}/>
}

data Row { number: Int, title: Text }

Row is fields.Fields

view Grid(id: Str, matrix: Matrix, on.open: Spot) {
  // An inspection's column goes by its number.
  live columns = [data_table.column("title", "Cause", sortable: false)] + matrix.inspections.map(
    it => data_table.column("{it.number}", it.listed.item.wording.title, has_data: false)
  )
  live rows =
    matrix.causes.map(cause => Row { number: cause.number, title: cause.listed.item.wording.title })
  live table = data_table.table(@rows, row => "{row.number}", @columns, is_paged: false)

  // A row's button stops its next press if its blanks have changed, and a new inspection changes
  // every row's. Once the member has been told, the other buttons have to forget that change, or
  // each would stop them again. This has a cause's number for each press that was stopped.
  var stopped_rows = List<Int>()

  <data_table.Table table={@table} label="Predictions" cards={false} class="matrix pin-first">
    view header(_, column) {
      <th scope="col">
        if inspection_in(matrix, column.field) is some(inspection) {
          <ColumnHeading id={id} inspection={inspection}/>
        } else {
          "Cause"
        }
      </th>
    }
    view cell(row, field) {
      cause = lookup.cause(matrix, row.number) else return
      if inspection_in(matrix, field) is some(inspection) {
        if lookup.cell(inspection, cause.number) is some(found) {
          <GridCell cell={found} stage={inspection.stage} on.open={on.open(lookup.spot(found))}/>
        }
      } else {
        <div class="cause">
          <CauseName cause={cause}/>

          // A view starts over when its key changes, so each stop restarts the other rows' buttons.
          // The one that was pressed keeps its key, and so its focus and its message.
          stops_in_other_rows = @stopped_rows.count(it => it != cause.number)
          <NeitherButton
            key={stops_in_other_rows}
            id={id}
            blanks={lookup.blanks_in_row(matrix, cause)}
            on.stale={@stopped_rows.push(cause.number)}
            class="link"
          />
        </div>
      }
    }
  </data_table.Table>
}

fn inspection_in(matrix: Matrix, field: Str) -> Inspection? {
  lookup.inspection(matrix, try field.to_int())
}
