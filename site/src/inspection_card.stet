// The card on which the overview's sections show an inspection, and what goes on it.
import locale
import ../../share/terms { Kind, Prediction }
import ../../src/matrix { Inspection, Matrix, Split }
import ./lookup
import ./names { InspectionLink, Tag }

pub view InspectionCard(
  id: Str,
  inspection: Inspection,
  beside_title: view(),
  children: view(),
  ...article,
) {
  <article class="card" ...>
    <header>
      <h3 class="subject">
        <Tag item={inspection.listed.item}/>
        <InspectionLink id={id} inspection={inspection}/>
      </h3>
      beside_title()
    </header>
    children()
  </article>
}

// As in "4 of 10 pairs".
pub fn out_of_all(matrix: Matrix, pairs: Int) -> Text {
  "{pairs} of {lookup.pair_count(matrix).with_noun("pair", "pairs")}"
}

// What each finding would rule out.
pub view Fork(matrix: Matrix, split: Split) {
  live unaffected = lookup.surviving(matrix)
    .filter(cause => not split.positive.has(cause) and not split.negative.has(cause))

  if split.positive.is_empty() and split.negative.is_empty() {
    <p class="muted unaffected">"Neither finding would rule anything out."</p>
    return
  }

  <div class="fork">
    <Branch matrix={matrix} finding={:positive} lost={split.negative}/>
    <Branch matrix={matrix} finding={:negative} lost={split.positive}/>
  </div>
  if not @unaffected.is_empty() {
    <p class="muted unaffected">
      "{locale.list(@unaffected.map(cause => Kind.cause.label(cause)))} would survive either way."
    </p>
  }
}

view Branch(matrix: Matrix, finding: Prediction, lost: List<Int>) {
  <div class="branch {finding.name}">
    <h4>"A {finding.name} finding rules out{if lost.is_empty() { " nothing" } else { "" }}"</h4>
    <ul>
      for number in lost {
        cause = lookup.cause(matrix, number) else continue
        <li class="subject">
          <Tag item={cause.listed.item}/><span>{cause.listed.item.wording.title}</span>
        </li>
      }
    </ul>
  </div>
}
