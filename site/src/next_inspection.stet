// The overview's section on which inspection to make next, or why none is recommended.
import icons { Icon }
import locale
import ../../share/terms { Kind }
import ../../src/matrix { Inspection, Matrix }
import ./inspection_card { Fork, InspectionCard, out_of_all }
import ./lookup
import ./names { InspectionLink, Tag }

pub view NextInspection(id: Str, matrix: Matrix) {
  live best = matrix.inspections.filter(it => it.is_recommended)
  live surviving = lookup.surviving(matrix)

  <section class="next">
    <h2>"Next inspection"</h2>
    if @best.size > 1 and @best.any(it => it.worth > it.split.pairs) {
      <p class="muted">"These {@best.size} are worth the same, so any of them can come first."</p>
    } else if @best.size > 1 {
      <p class="muted">"These {@best.size} tie for the most pairs, so any of them would do."</p>
    }
    for inspection in @best {
      <Recommendation id={id} matrix={matrix} inspection={inspection}/>
    }
    if @best.is_empty() {
      <p class="empty">{why_nothing(matrix, @surviving.size)}</p>
      <WorthBringingBack id={id} matrix={matrix}/>
    } else {
      <BlindSpots matrix={matrix}/>
    }
  </section>
}

fn why_nothing(matrix: Matrix, surviving: Int) -> Text {
  if matrix.causes.is_empty() {
    return "Begin by listing the possible causes, and the inspections that could tell them apart."
  }

  if surviving == 0 {
    return "Every cause has been ruled out. Either the true one isn't listed, or a finding or a prediction was wrong."
  }

  if surviving == 1 {
    return "Only one cause is in question, so there are no pairs to separate."
  }

  if matrix.inspections.any(it => it.stage is :under_way) {
    return "Nothing that's ready would help to separate two surviving causes. The board is waiting for a finding."
  }

  if not matrix.inspections.any(it => it.stage is :pending) {
    return "There's no inspection left to make. List one that could tell the surviving causes apart."
  }

  "No inspection still to be done separates two surviving causes. That takes one agreed to predict a positive finding, and another a negative one."
}

view WorthBringingBack(id: Str, matrix: Matrix) {
  live set_aside = matrix.inspections.filter(it => it.stage is :set_aside)

  for inspection in @set_aside if inspection.split.pairs > 0 {
    <p class="set-aside">
      <Tag item={inspection.listed.item}/>
      " "
      <InspectionLink id={id} inspection={inspection}/>
      ", which is set aside, would separate {inspection.split.pairs.with_noun("pair", "pairs")}."
    </p>
  }
}

view Recommendation(id: Str, matrix: Matrix, inspection: Inspection) {
  live split = inspection.split
  live goals = matrix.inspections.filter(
    it => it.waits_for.has(inspection.number) and it.split.pairs == inspection.worth
  )

  <InspectionCard id={id} inspection={inspection} class="recommendation">
    view beside_title() {
      <p class="pairs">
        if inspection.worth > @split.pairs { "Worth " } else { "Separates " }
        <b>"{out_of_all(matrix, inspection.worth)}"</b>
      </p>
    }
    for goal in @goals {
      <p class="goal">
        "Clears the way for "
        <Tag item={goal.listed.item}/>
        " {goal.listed.item.wording.title}, which separates {goal.split.pairs.with_noun("pair", "pairs")}."
      </p>
    }
    <Fork matrix={matrix} split={@split}/>
  </InspectionCard>
}

const blind_spots_shown = 6

// The pairs that would be left even if every remaining inspection were made.
view BlindSpots(matrix: Matrix) {
  live names =
    unseparated(matrix).map(((a, b)) => "{Kind.cause.label(a)} from {Kind.cause.label(b)}")
  live hidden = @names.size - blind_spots_shown
  live shown = if @hidden > 1 {
    @names[..blind_spots_shown] + ["{@hidden} other pairs"]
  } else {
    @names
  }

  if not @names.is_empty() {
    <p class="muted blind-spots">
      <Icon name={icons.eye_off}/>
      <span>
        "As the votes stand, no remaining inspection separates {locale.list(@shown, :disjunction)}."
      </span>
    </p>
  }
}

fn unseparated(matrix: Matrix) -> List<(Int, Int)> {
  var separated = Set<(Int, Int)>()
  for inspection in matrix.inspections.filter(it => it.stage is :pending | :under_way) {
    for a in inspection.split.positive {
      for b in inspection.split.negative { separated.add((min(a, b), max(a, b))) }
    }
  }

  surviving = lookup.surviving(matrix)
  surviving.flat_map(
    a => surviving.filter(b => a < b and not separated.has((a, b))).map(b => (a, b))
  )
}
