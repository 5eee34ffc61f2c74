// What's under way, which inspection to make next, and what each finding would do.
import icons { Icon }
import locale
import ../../share/terms { Kind, Prediction }
import ../../src/matrix { Inspection, Matrix, Split }
import ./lookup
import ./names { InspectionLink, Tag }
import ./stage_badges { BegunBy }

pub view UnderWay(id: Str, matrix: Matrix) {
  live begun = matrix.inspections.filter(it => it.stage is :under_way)

  if @begun.is_empty() { return }
  <section>
    <h2>"Under way"</h2>
    for inspection in @begun {
      <article class="card under-way">
        <header>
          <Heading id={id} inspection={inspection}/>
          if inspection.begun is some(it) { <BegunBy begun={it}/> }
        </header>
        <Fork matrix={matrix} split={inspection.split}/>
      </article>
    }
  </section>
}

pub view NextInspection(id: Str, matrix: Matrix) {
  live best = matrix.inspections.filter(it => it.is_recommended)
  live surviving = lookup.surviving(matrix)

  <section class="next">
    <h2>"Next inspection"</h2>
    if @best.size > 1 and @best.any(it => it.worth > it.split.pairs) {
      <p class="muted">"These {@best.size} are worth the same, so any of them can come first."</p>
    } else if @best.size > 1 {
      <p class="muted">"These {@best.size} tie for the most pairs, so any of them would do."</p>
    }
    for inspection in @best {
      <Recommendation id={id} matrix={matrix} inspection={inspection}/>
    }
    if @best.is_empty() {
      <p class="empty">{why_nothing(matrix, @surviving.size)}</p>
      <WorthBringingBack id={id} matrix={matrix}/>
    } else {
      <BlindSpots matrix={matrix}/>
    }
  </section>
}

// Those still to be done that separate the most pairs. If none of them is waiting, they're just
// the ones that are recommended, and so are named already.
pub view MostPairs(id: Str, matrix: Matrix) {
  live to_do = matrix.inspections.filter(it => it.stage is :pending)
  live most = @to_do.map(it => it.split.pairs).max() else 0
  live leaders = @to_do.filter(it => it.split.pairs == @most)

  if @most == 0 or @leaders.all(it => lookup.is_ready(it)) { return }
  <section>
    <h2>"Separates the most pairs"</h2>
    for inspection in @leaders {
      <article class="card most-pairs">
        <header>
          <Heading id={id} inspection={inspection}/>
          <p>"{out_of_all(matrix, @most)}"</p>
        </header>
        <p class="muted waits">
          if lookup.is_ready(inspection) {
            "Ready"
          } else {
            "Waiting for {Kind.inspection.labels(inspection.waits_for)}"
          }
        </p>
      </article>
    }
  </section>
}

fn out_of_all(matrix: Matrix, pairs: Int) -> Text {
  "{pairs} of {lookup.pair_count(matrix).with_noun("pair", "pairs")}"
}

fn why_nothing(matrix: Matrix, surviving: Int) -> Text {
  if matrix.causes.is_empty() {
    return "Begin by listing the possible causes, and the inspections that could tell them apart."
  }

  if surviving == 0 {
    return "Every cause has been ruled out. Either the true one isn't listed, or a finding or a prediction was wrong."
  }

  if surviving == 1 {
    return "Only one cause is in question, so there are no pairs to separate."
  }

  if matrix.inspections.any(it => it.stage is :under_way) {
    return "Nothing that's ready would help to separate two surviving causes. The board is waiting for a finding."
  }

  if not matrix.inspections.any(it => it.stage is :pending) {
    return "There's no inspection left to make. List one that could tell the surviving causes apart."
  }

  "No inspection still to be done separates two surviving causes. That takes one agreed to predict a positive finding, and another a negative one."
}

view WorthBringingBack(id: Str, matrix: Matrix) {
  live set_aside = matrix.inspections.filter(it => it.stage is :set_aside)

  for inspection in @set_aside if inspection.split.pairs > 0 {
    <p class="set-aside">
      <Tag item={inspection.listed.item}/>
      " "
      <InspectionLink id={id} inspection={inspection}/>
      ", which is set aside, would separate {inspection.split.pairs.with_noun("pair", "pairs")}."
    </p>
  }
}

view Recommendation(id: Str, matrix: Matrix, inspection: Inspection) {
  live split = inspection.split
  live goals = matrix.inspections.filter(
    it => it.waits_for.has(inspection.number) and it.split.pairs == inspection.worth
  )

  <article class="card recommendation">
    <header>
      <Heading id={id} inspection={inspection}/>
      <p class="pairs">
        if inspection.worth > @split.pairs { "Worth " } else { "Separates " }
        <b>"{out_of_all(matrix, inspection.worth)}"</b>
      </p>
    </header>
    for goal in @goals {
      <p class="goal">
        "Clears the way for "
        <Tag item={goal.listed.item}/>
        " {goal.listed.item.wording.title}, which separates {goal.split.pairs.with_noun("pair", "pairs")}."
      </p>
    }
    <Fork matrix={matrix} split={@split}/>
  </article>
}

view Heading(id: Str, inspection: Inspection) {
  <h3 class="subject">
    <Tag item={inspection.listed.item}/>
    <InspectionLink id={id} inspection={inspection}/>
  </h3>
}

view Fork(matrix: Matrix, split: Split) {
  live unaffected = lookup.surviving(matrix)
    .filter(cause => not split.positive.has(cause) and not split.negative.has(cause))

  if split.positive.is_empty() and split.negative.is_empty() {
    <p class="muted unaffected">"Neither finding would rule anything out."</p>
    return
  }

  <div class="fork">
    <Branch matrix={matrix} finding={:positive} lost={split.negative}/>
    <Branch matrix={matrix} finding={:negative} lost={split.positive}/>
  </div>
  if not @unaffected.is_empty() {
    <p class="muted unaffected">
      "{locale.list(@unaffected.map(cause => Kind.cause.label(cause)))} would survive either way."
    </p>
  }
}

view Branch(matrix: Matrix, finding: Prediction, lost: List<Int>) {
  <div class="branch {finding.name}">
    <h4>"A {finding.name} finding rules out{if lost.is_empty() { " nothing" } else { "" }}"</h4>
    <ul>
      for number in lost {
        cause = lookup.cause(matrix, number) else continue
        <li class="subject">
          <Tag item={cause.listed.item}/><span>{cause.listed.item.wording.title}</span>
        </li>
      }
    </ul>
  </div>
}

const blind_spots_shown = 6

// The pairs that would be left even if every remaining inspection were made.
view BlindSpots(matrix: Matrix) {
  live names =
    unseparated(matrix).map(((a, b)) => "{Kind.cause.label(a)} from {Kind.cause.label(b)}")
  live hidden = @names.size - blind_spots_shown
  live shown = if @hidden > 1 {
    @names[..blind_spots_shown] + ["{@hidden} other pairs"]
  } else {
    @names
  }

  if not @names.is_empty() {
    <p class="muted blind-spots">
      <Icon name={icons.eye_off}/>
      <span>
        "As the votes stand, no remaining inspection separates {locale.list(@shown, :disjunction)}."
      </span>
    </p>
  }
}

fn unseparated(matrix: Matrix) -> List<(Int, Int)> {
  var separated = Set<(Int, Int)>()
  for inspection in matrix.inspections.filter(it => it.stage is :pending | :under_way) {
    for a in inspection.split.positive {
      for b in inspection.split.negative { separated.add((min(a, b), max(a, b))) }
    }
  }

  surviving = lookup.surviving(matrix)
  surviving.flat_map(
    a => surviving.filter(b => a < b and not separated.has((a, b))).map(b => (a, b))
  )
}
