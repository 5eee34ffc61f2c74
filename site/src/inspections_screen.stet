// The inspections, ranked by how many pairs of surviving causes each would separate.
import fields
import extra/data_table
import ../../src/investigations
import ../../src/matrix { Inspection, Matrix }
import ./investigation_layout { InvestigationLayout }
import ./listing_controls { AddButton }
import ./lookup
import ./names { InspectionLink, Tag }
import ./stage_badges { StageBadge }

view InspectionsScreen(id: Text) at "/investigations/{id}/inspections" in InvestigationLayout {
  live heading = await Server.investigations.heading(id)
  live matrix = await Server.matrix.get(id)

  <header>
    <hgroup>
      <h2>"Inspections"</h2>
      <p>
        "An inspection separates two surviving causes if the board agrees that they predict opposite findings."
      </p>
    </hgroup>
    if @heading.may_contribute { <AddButton id={id} kind={:inspection}/> }
  </header>
  <Ranking id={id} matrix={@matrix}/>
}

// The figures are about the surviving causes, and are none unless the inspection is still to be
// done.
data Row {
  number: Int,
  title: Text,
  pairs: Int? = none,
  agreed: Int? = none,
  disputed: Int? = none,
}

Row is fields.Fields

fn row(inspection: Inspection, surviving: [Int]) -> Row {
  (number, title) = (inspection.number, inspection.listed.item.wording.title)
  if inspection.stage is not :pending { return Row { number, title } }
  cells = inspection.cells.filter(cell => surviving.has(cell.cause))
  Row {
    number,
    title,
    pairs: inspection.split.pairs,
    agreed: cells.count(cell => cell.standing is :agreed(_)),
    disputed: cells.count(cell => cell.is_still_disputed),
  }
}

view Ranking(id: Str, matrix: Matrix) {
  live columns = [
    data_table.column("title", "Inspection", cell_class: "wrap"),
    data_table.column("stage", "Status", width: 150, has_data: false),
    data_table.column("pairs", "Pairs separated", width: 200),
    data_table.column("agreed", "Agreed", width: 110),
    data_table.column("disputed", "Disputed", width: 110),
  ]
  live surviving = lookup.surviving(matrix)
  live rows = matrix.inspections.map(it => row(it, @surviving))
  live table =
    data_table.table(@rows, it => "{it.number}", @columns, default_sort: "-pairs", is_paged: false)

  <data_table.Table table={@table} label="Inspections" empty="No inspections have been listed yet.">
    view cell(shown, field) {
      inspection = lookup.inspection(matrix, shown.number) else return
      match field {
        "title" => <InspectionLink id={id} inspection={inspection} class="row-link subject">
          <Tag item={inspection.listed.item}/>
        </InspectionLink>
        "stage" => <StageBadge inspection={inspection}/>
        "pairs" => if shown.pairs is some(pairs) {
          <PairsMeter pairs={pairs} total={lookup.pair_count(matrix)}/>
        }
        else => "{@table.cell_text(shown, field)}"
      }
    }
  </data_table.Table>
}

view PairsMeter(pairs: Int, total: Int) {
  <span class="pairs">
    <span class="track"><i style.width="{100 * pairs / max(total, 1)}%"></i></span>
    "{pairs} of {total}"
  </span>
}
