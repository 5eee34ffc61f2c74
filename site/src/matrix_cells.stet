// The matrix's headings and cells, which are the same on the screen and on paper.
import ../../share/terms { Kind }
import ../../src/matrix { Cell, Inspection }
import ../../src/stages { Stage }
import ./names { InspectionLink, Tag }
import ./stage_badges { StageBadge }
import ./tallies { StandingBadge, TallyBar }

pub view ColumnHeading(id: Str, inspection: Inspection) {
  <div class="inspection">
    <div class="row">
      <Tag item={inspection.listed.item}/>
      <StageBadge inspection={inspection}/>
    </div>
    <InspectionLink id={id} inspection={inspection}/>
  </div>
}

pub view GridCell(cell: Cell, stage: Stage, on.open) {
  live subject = "{Kind.cause.label(cell.cause)} for {Kind.inspection.label(cell.inspection)}"

  <button
    class="plain cell"
    class.decisive={cell.rules_out}
    class.owed={cell.needs_my_vote}
    aria-label="{@subject}: {tallies.in_words(cell.tally)}"
    on.click={on.open()}
  >
    <StandingBadge standing={cell.standing} stage={stage}/>
    <TallyBar tally={cell.tally}/>
    <small class="mine">
      if cell.rules_out {
        "Rules it out"
      } else if cell.my_vote is some(vote) {
        "You: {vote.name}"
      } else if cell.needs_my_vote {
        "Needs your vote"
      }
    </small>
  </button>
}
