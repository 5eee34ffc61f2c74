// The overview's section on the inspections that have begun, and have no finding yet.
import ../../src/matrix { Matrix }
import ./inspection_card { Fork, InspectionCard }
import ./stage_badges { BegunBy }

pub view UnderWay(id: Str, matrix: Matrix) {
  live begun = matrix.inspections.filter(it => it.stage is :under_way)

  if @begun.is_empty() { return }
  <section>
    <h2>"Under way"</h2>
    for inspection in @begun {
      <InspectionCard id={id} inspection={inspection} class="under-way">
        view beside_title() {
          if inspection.begun is some(it) { <BegunBy begun={it}/> }
        }
        <Fork matrix={matrix} split={inspection.split}/>
      </InspectionCard>
    }
  </section>
}
