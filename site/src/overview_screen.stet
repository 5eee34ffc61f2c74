// Where an investigation stands.
import icons { Icon }
import locale
import ../../share/terms { Kind }
import ../../src/board_changes
import ../../src/conclusions
import ../../src/investigations { Heading }
import ../../src/matrix { Matrix }
import ./board_request { BoardRequestCard }
import ./conclusion { ConcludeButton, ConclusionCard }
import ./disputes { Disputes }
import ./investigation_layout { InvestigationLayout }
import ./lookup
import ./lookup { Spot }
import ./most_pairs { MostPairs }
import ./names { CauseName }
import ./next_inspection { NextInspection }
import ./poll_sheet { PollSheet }
import ./stakes
import ./under_way { UnderWay }
import ./wording_form { RewordDialog }

view OverviewScreen(id: Text) at "/investigations/{id}" in InvestigationLayout {
  live heading = await Server.investigations.heading(id)
  live matrix = await Server.matrix.get(id)
  live conclusion = await Server.conclusions.get(id)
  live waiting = await Server.board_changes.waiting(id)
  live open_disputes = stakes.open_disputes(@matrix)
  var spot: Spot? = none

  <BoardRequestCard id={id} waiting={@waiting}/>
  if @heading.may_lead and @heading.board_size == 1 {
    <p class="alert warning">
      <span>
        "You're the only one on this board, so your vote alone is two-thirds of it. "
        <a href="/investigations/{id}/board">"Seat the others"</a>
        " before you begin an inspection or enter a finding."
      </span>
    </p>
  }
  <Figures
    matrix={@matrix}
    disputed={@open_disputes.size}
    may_vote={@heading.may_contribute}
    on.vote={@spot = value}
  />
  <div class="overview">
    <div>
      if @conclusion is some(concluded) {
        <ConclusionCard
          id={id}
          matrix={@matrix}
          concluded={concluded}
          may_reopen={@heading.may_reopen}
        />
      } else {
        <UnderWay id={id} matrix={@matrix}/>
        <NextInspection id={id} matrix={@matrix}/>
        <MostPairs id={id} matrix={@matrix}/>
      }
      <Disputes disputes={@open_disputes} on.open={@spot = value}/>
    </div>
    <div>
      <Causes id={id} matrix={@matrix}/>
      <Description id={id} heading={@heading}/>
      if @heading.may_lead { <div><ConcludeButton id={id} matrix={@matrix}/></div> }
    </div>
  </div>
  <PollSheet id={id} matrix={@matrix} spot={edit @spot}/>
}

view Figures(matrix: Matrix, disputed: Int, may_vote: Bool, on.vote: Spot) {
  live found = matrix.inspections.count(it => it.stage is :found(_))
  live owed = lookup.owed(matrix)

  <dl class="stats">
    <div>
      <dt>"Causes surviving"</dt><dd>"{lookup.surviving(matrix).size} of {matrix.causes.size}"</dd>
    </div>
    <div><dt>"Findings in"</dt><dd>"{@found} of {matrix.inspections.size}"</dd></div>
    <div><dt>"Predictions disputed"</dt><dd>"{disputed}"</dd></div>
    if may_vote {
      <div>
        <dt>"Your votes to cast"</dt>
        <dd class="row">
          <span>"{@owed.size}"</span>
          if @owed.first() is some(first) {
            <button class="primary small" on.click={on.vote(first)}>"Vote now"</button>
          }
        </dd>
      </div>
    }
  </dl>
}

view Causes(id: Str, matrix: Matrix) {
  <section>
    <header>
      <h2>"Causes"</h2>
      <a class="button ghost small" href="/investigations/{id}/causes">
        if matrix.causes.is_empty() { "List causes" } else { "See the evidence" }
        <Icon name={icons.arrow_right}/>
      </a>
    </header>
    <ul class="causes">
      for cause in matrix.causes.sorted_by(it => not it.survives) {
        <li>
          <CauseName cause={cause}/>
          if not cause.survives {
            <small class="danger">"Ruled out by {ruled_out_by(matrix, cause.number)}"</small>
          }
        </li>
      }
    </ul>
  </section>
}

fn ruled_out_by(matrix: Matrix, cause: Int) -> Text {
  decisive = lookup.cells(matrix).filter(cell => cell.cause == cause and cell.rules_out)
  locale.list(decisive.map(cell => Kind.inspection.label(cell.inspection)))
}

view Description(id: Str, heading: Heading) {
  var is_editing = false

  <section>
    <header>
      <h2>"The failure"</h2>
      if heading.may_lead {
        <button class="ghost small" on.click={@is_editing = true}>"Edit description"</button>
      }
    </header>
    if heading.wording.detail.is_blank() {
      <p class="muted">"The chair hasn't described the failure yet."</p>
    } else {
      <p class="prose">{heading.wording.detail}</p>
    }
    if @is_editing {
      <RewordDialog
        heading="Edit description"
        subject={:investigation}
        wording={heading.wording}
        on.save={_ = await Server.investigations.describe(id, value)}
        on.close={@is_editing = false}
      />
    }
  </section>
}
