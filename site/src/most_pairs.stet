// The overview's section on the inspections still to be done that separate the most pairs.
import ../../share/terms { Kind }
import ../../src/matrix { Matrix }
import ./inspection_card { InspectionCard, out_of_all }
import ./lookup

// If none of them is waiting, they're just the ones that are recommended, and so are named already.
pub view MostPairs(id: Str, matrix: Matrix) {
  live to_do = matrix.inspections.filter(it => it.stage is :pending)
  live most = @to_do.map(it => it.split.pairs).max() else 0
  live leaders = @to_do.filter(it => it.split.pairs == @most)

  if @most == 0 or @leaders.all(it => lookup.is_ready(it)) { return }
  <section>
    <h2>"Separates the most pairs"</h2>
    for inspection in @leaders {
      <InspectionCard id={id} inspection={inspection} class="most-pairs">
        view beside_title() { <p>"{out_of_all(matrix, @most)}"</p> }
        <p class="muted waits">
          if lookup.is_ready(inspection) {
            "Ready"
          } else {
            "Waiting for {Kind.inspection.labels(inspection.waits_for)}"
          }
        </p>
      </InspectionCard>
    }
  </section>
}
