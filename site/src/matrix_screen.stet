// Every prediction at once, with a row for each cause and a column for each inspection.
import browser
import fields
import extra/data_table
import ../../share/terms { Kind }
import ../../src/matrix { Cause, Cell, Inspection, Matrix }
import ../../src/stages { Stage }
import ./investigation_layout { InvestigationLayout }
import ./lookup
import ./lookup { Spot }
import ./names { CauseName, InspectionLink, Tag }
import ./neither_button { NeitherButton }
import ./poll_sheet { PollSheet }
import ./stage_badges { StageBadge }
import ./tallies { StandingBadge, TallyBar }

view MatrixScreen(id: Text) at "/investigations/{id}/predictions" in InvestigationLayout {
  live matrix = await Server.matrix.get(id)
  live owed = lookup.owed(@matrix)
  var spot: Spot? = none

  <header>
    <hgroup>
      <h2>"Predictions"</h2>
      <p>"If the cause were the true one, what would the inspection find?"</p>
      <p>
        "{@matrix.causes.size.with_noun("cause", "causes")} × {@matrix.inspections.size.with_noun("inspection", "inspections")}"
      </p>
    </hgroup>
    if @owed.first() is some(first) {
      <button class="primary" on.click={@spot = first}>
        "Cast your {@owed.size.with_noun("vote", "votes")}"
      </button>
    }
  </header>
  if lookup.cells(@matrix).is_empty() {
    <p class="empty">
      <span>
        "There will be predictions to vote on once the board has listed a "
        <a href="/investigations/{id}/causes">"cause"</a>
        " and an "
        <a href="/investigations/{id}/inspections">"inspection"</a>
        "."
      </span>
    </p>
  } else {
    <Printout id={id} matrix={@matrix}/>
    <Grid id={id} matrix={@matrix} on.open={@spot = value}/>
    <p class="muted">
      "Each block is one member's vote. A prediction is agreed when one color reaches the mark, which is two-thirds of the board."
    </p>
  }
  <PollSheet id={id} matrix={@matrix} spot={edit @spot}/>
}

data Row { number: Int, title: Text }

Row is fields.Fields

view Grid(id: Str, matrix: Matrix, on.open: Spot) {
  // An inspection's column goes by its number.
  live columns = [data_table.column("title", "Cause", sortable: false)] + matrix.inspections.map(
    it => data_table.column("{it.number}", it.listed.item.wording.title, has_data: false)
  )
  live rows =
    matrix.causes.map(cause => Row { number: cause.number, title: cause.listed.item.wording.title })
  live table = data_table.table(@rows, row => "{row.number}", @columns, is_paged: false)

  // A new inspection changes every row. Once a press has been stopped and the member told, the
  // other rows' buttons start over, or each would stop them again.
  var stopped_rows = List<Int>()

  <data_table.Table table={@table} label="Predictions" cards={false} class="matrix pin-first">
    view header(_, column) {
      <th scope="col">
        if inspection_in(matrix, column.field) is some(inspection) {
          <ColumnHeading id={id} inspection={inspection}/>
        } else {
          "Cause"
        }
      </th>
    }
    view cell(row, field) {
      cause = lookup.cause(matrix, row.number) else return
      if inspection_in(matrix, field) is some(inspection) {
        if lookup.cell(inspection, cause.number) is some(found) {
          <GridCell cell={found} stage={inspection.stage} on.open={on.open(lookup.spot(found))}/>
        }
      } else {
        <div class="cause">
          <CauseName cause={cause}/>
          <NeitherButton
            key={@stopped_rows.count(it => it != cause.number)}
            id={id}
            blanks={lookup.blanks_in_row(matrix, cause)}
            on.stale={@stopped_rows.push(cause.number)}
            class="link"
          />
        </div>
      }
    }
  </data_table.Table>
}

fn inspection_in(matrix: Matrix, field: Str) -> Inspection? {
  lookup.inspection(matrix, try field.to_int())
}

// As many as fit upright Letter or A4 paper, without breaking a long word.
const inspections_across = 4

// Paper can't scroll, so there the matrix is cut into narrower tables. They're only drawn while the
// page is being printed, since they'd double the screen's work.
view Printout(id: Str, matrix: Matrix) {
  var is_printing = false
  var has_print_styles = false  // A tool can apply those without printing.

  task follow_printing {
    window.on_beforeprint(_ => @is_printing = true)
    window.on_afterprint(_ => @is_printing = false)
    print_styles = window.match_media("print")
    @has_print_styles = print_styles.matches
    print_styles.on_change(change => @has_print_styles = change.matches)
  }

  if not @is_printing and not @has_print_styles { return }
  <div class="printout">
    for index, inspections in matrix.inspections.chunks(inspections_across) key index {
      <table>
        <thead>
          <tr>
            <th scope="col">"Cause"</th>
            for inspection in inspections {
              <th scope="col"><ColumnHeading id={id} inspection={inspection}/></th>
            }
          </tr>
        </thead>
        <tbody>
          for cause in matrix.causes {
            <tr>
              <th scope="row"><CauseName cause={cause}/></th>
              for inspection in inspections {
                cell = lookup.cell(inspection, cause.number) else never
                <td><GridCell cell={cell} stage={inspection.stage}/></td>
              }
            </tr>
          }
        </tbody>
      </table>
    }
  </div>
}

view ColumnHeading(id: Str, inspection: Inspection) {
  <div class="inspection">
    <div class="row">
      <Tag item={inspection.listed.item}/>
      <StageBadge inspection={inspection}/>
    </div>
    <InspectionLink id={id} inspection={inspection}/>
  </div>
}

view GridCell(cell: Cell, stage: Stage, on.open) {
  live subject = "{Kind.cause.label(cell.cause)} for {Kind.inspection.label(cell.inspection)}"

  <button
    class="plain cell"
    class.decisive={cell.rules_out}
    class.owed={cell.needs_my_vote}
    aria-label="{@subject}: {tallies.in_words(cell.tally)}"
    on.click={on.open()}
  >
    <StandingBadge standing={cell.standing} stage={stage}/>
    <TallyBar tally={cell.tally}/>
    <small class="mine">
      if cell.rules_out {
        "Rules it out"
      } else if cell.my_vote is some(vote) {
        "You: {vote.name}"
      } else if cell.needs_my_vote {
        "Needs your vote"
      }
    </small>
  </button>
}
