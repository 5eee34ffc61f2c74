// What's under way, which inspection to make next, and what each finding would do.
import icons { Icon }
import locale
import ../../share/terms { Kind, Prediction }
import ../../src/matrix { Inspection, Matrix, Split }
import ./listing_controls { Tag }
import ./lookup
import ./tallies { BegunBy }

pub view UnderWay(id: Str, matrix: Matrix) {
  live begun = matrix.inspections.filter(it => it.stage is :under_way)

  if @begun.is_empty() { return }
  <section>
    <h2>"Under way"</h2>
    for inspection in @begun {
      <article class="card under-way">
        <header>
          <Heading id={id} inspection={inspection}/>
          if inspection.begun is some(it) { <BegunBy begun={it}/> }
        </header>
        <Fork matrix={matrix} split={inspection.split}/>
      </article>
    }
  </section>
}

pub view NextInspection(id: Str, matrix: Matrix) {
  live best = matrix.inspections.filter(it => it.is_recommended)
  live surviving = lookup.surviving(matrix)

  <section class="next">
    <h2>"Next inspection"</h2>
    if @best.size > 1 {
      <p class="muted">"These {@best.size} tie for the most pairs, so any of them would do."</p>
    }
    for inspection in @best {
      <Recommendation id={id} matrix={matrix} inspection={inspection}/>
    }
    if @best.is_empty() {
      <p class="empty">{why_nothing(matrix, @surviving.size)}</p>
    } else {
      <BlindSpots matrix={matrix}/>
    }
  </section>
}

fn why_nothing(matrix: Matrix, surviving: Int) -> Text {
  if matrix.causes.is_empty() {
    return "Begin by listing the possible causes, and the inspections that could tell them apart."
  }

  if surviving == 0 {
    return "Every cause has been ruled out. Either the true one isn't listed, or a finding or a prediction was wrong."
  }

  if surviving == 1 {
    return "Only one cause is in question, so there are no pairs to separate."
  }

  if matrix.inspections.any(it => it.stage is :under_way) {
    return "Nothing that's ready would help to separate two surviving causes. The board is waiting for a finding."
  }

  if not matrix.inspections.any(it => it.stage is :pending) {
    return "There's no inspection left to make. List one that could tell the surviving causes apart."
  }

  "No inspection separates two surviving causes yet. That takes one agreed to predict a positive finding, and another a negative one."
}

view Recommendation(id: Str, matrix: Matrix, inspection: Inspection) {
  live split = inspection.split

  <article class="card recommendation">
    <header>
      <Heading id={id} inspection={inspection}/>
      <p class="pairs">
        "Separates "
        <b>"{@split.pairs} of {lookup.pair_count(matrix).with_noun("pair", "pairs")}"</b>
      </p>
    </header>
    <Fork matrix={matrix} split={@split}/>
  </article>
}

view Heading(id: Str, inspection: Inspection) {
  <h3 class="subject">
    <Tag item={inspection.listed.item}/>
    <a href="/investigations/{id}/inspections/{inspection.number}">
      {inspection.listed.item.wording.title}
    </a>
  </h3>
}

view Fork(matrix: Matrix, split: Split) {
  live unaffected = lookup.surviving(matrix)
    .filter(cause => not split.positive.has(cause) and not split.negative.has(cause))

  if split.positive.is_empty() and split.negative.is_empty() {
    <p class="muted unaffected">"Neither finding would rule anything out."</p>
    return
  }

  <div class="fork">
    <Branch matrix={matrix} finding={:positive} lost={split.negative}/>
    <Branch matrix={matrix} finding={:negative} lost={split.positive}/>
  </div>
  if not @unaffected.is_empty() {
    <p class="muted unaffected">
      "{locale.list(@unaffected.map(cause => Kind.cause.label(cause)))} would survive either way."
    </p>
  }
}

view Branch(matrix: Matrix, finding: Prediction, lost: List<Int>) {
  <div class="branch {finding.name}">
    <h4>"A {finding.name} finding rules out{if lost.is_empty() { " nothing" } else { "" }}"</h4>
    <ul>
      for number in lost {
        cause = lookup.cause(matrix, number) else continue
        <li class="subject">
          <Tag item={cause.listed.item}/><span>{cause.listed.item.wording.title}</span>
        </li>
      }
    </ul>
  </div>
}

const blind_spots_shown = 6

// The pairs that would be left even if every remaining inspection were made.
view BlindSpots(matrix: Matrix) {
  live names =
    unseparated(matrix).map(((a, b)) => "{Kind.cause.label(a)} from {Kind.cause.label(b)}")
  live hidden = @names.size - blind_spots_shown
  live shown = if @hidden > 1 {
    @names[..blind_spots_shown] + ["{@hidden} other pairs"]
  } else {
    @names
  }

  if not @names.is_empty() {
    <p class="muted blind-spots">
      <Icon name={icons.eye_off}/>
      <span>
        "As the votes stand, no remaining inspection separates {locale.list(@shown, :disjunction)}."
      </span>
    </p>
  }
}

fn unseparated(matrix: Matrix) -> List<(Int, Int)> {
  var separated = Set<(Int, Int)>()
  for inspection in matrix.inspections.filter(it => it.stage is :pending | :under_way) {
    for a in inspection.split.positive {
      for b in inspection.split.negative { separated.add((min(a, b), max(a, b))) }
    }
  }

  surviving = lookup.surviving(matrix)
  surviving.flat_map(
    a => surviving.filter(b => a < b and not separated.has((a, b))).map(b => (a, b))
  )
}
