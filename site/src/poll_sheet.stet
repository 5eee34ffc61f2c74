// One prediction in full: the question, this member's vote, and everyone's votes and reasons.
import avatar { Avatar }
import calls
import editing { Draft }
import icons { Icon }
import locale
import widgets/toasts
import ../../share/terms { Prediction }
import ../../src/matrix { Cell, Matrix }
import ../../src/rows { Note }
import ../../src/stages { Stage }
import ../../src/votes { Ballot, Question }
import ./form_dialog { FormSheet, may_leave }
import ./lookup
import ./lookup { Spot }
import ./names { Tag }
import ./tallies { PredictionBadge, StandingBadge, TallyBar }
import ./vote_buttons { VoteButtons, voting_on }

// The sheet is open while `spot` names a cell.
pub view PollSheet(id: Str, matrix: Matrix, edit spot: Spot?) {
  fn go_to(next: Spot?) {
    if await may_leave("reason") { @spot = next }
  }

  shown = @spot else return
  cause = lookup.cause(matrix, shown.cause) else return
  inspection = lookup.inspection(matrix, shown.inspection) else return
  cell = lookup.cell(inspection, shown.cause) else return
  question = Question { cause: cause.listed.item, inspection: inspection.listed.item }

  <FormSheet form_id="reason" class="poll" aria-label="Prediction" on.close={@spot = none}>
    <div class="stack">
      <div class="row">
        <h2>"Prediction"</h2>
        if lookup.next_owed(matrix, shown) is some(next) {
          <button class="small" on.click={await go_to(next)}>
            "Next to vote on"<Icon name={icons.arrow_right}/>
          </button>
        }
        <button class="ghost icon" aria-label="Close" on.click={await go_to(none)}>
          <Icon name={icons.x}/>
        </button>
      </div>
      <Poll
        key={shown}
        id={id}
        question={question}
        cell={cell}
        may_vote={inspection.may_vote}
        stage={inspection.stage}
      />
    </div>
  </FormSheet>
}

view Poll(id: Str, question: Question, cell: Cell, may_vote: Bool, stage: Stage) {
  live ballots = Server.votes.ballots(id, cell.cause, cell.inspection)
  live mine = (@ballots else []).first_where(ballot => ballot.is_mine)

  <QuestionText question={question}/>
  if may_vote {
    <VoteButtons
      id={id}
      cause={question.cause}
      inspection={question.inspection}
      my_vote={cell.my_vote}
    />
    if @mine is some(ballot) and ballot.prediction is some(vote) {
      <ReasonForm id={id} question={question} vote={vote} reason={ballot.reason}/>
    }
  } else if lookup.is_locked(stage) {
    <p class="row muted">
      <Icon name={icons.lock}/>
      if stage is :under_way {
        "The inspection is under way, so these votes are locked."
      } else {
        "The finding is in, so these votes are locked."
      }
    </p>
  }
  <div class="standing">
    <div class="row">
      <StandingBadge standing={cell.standing} stage={stage}/>
      <small class="muted end">
        "It takes {cell.tally.needed} of {cell.tally.board_size} to agree"
      </small>
    </div>
    <TallyBar tally={cell.tally}/>
  </div>
  <ul class="ballots">
    for ballot in @ballots else [] { <BallotRow ballot={ballot}/> }
  </ul>
}

view QuestionText(question: Question) {
  <dl class="question">
    for (lead, item) in [
      ("If the cause is", question.cause),
      ("what will this find?", question.inspection),
    ]
        key item.kind {
      <dt>{lead}</dt>
      <dd>
        <strong><Tag item={item}/>" {item.wording.title}"</strong>
        if not item.wording.detail.is_blank() { <p class="prose muted">{item.wording.detail}</p> }
      </dd>
    }
  </dl>
}

view ReasonForm(id: Str, question: Question, vote: Prediction, reason: Note) {
  live voting = voting_on(id, question)
  live explained = calls.deciding_on(vote)
  var draft = Draft.of(reason)

  <div class="stack reason">
    <form
      id="reason"
      edits={edit @draft}
      key={(question.cause.number, question.inspection.number)}
      on.submit={
        (cause, inspection) = (question.cause.number, question.inspection.number)
        _ = await Server.votes.explain(id, cause, inspection, @explained.seen, form)
        toasts.show("Your reason is saved.", kind: :success)
      }
    >
      <div><label>"Your reason" <textarea value={edit @draft} rows="2"></textarea></label></div>
    </form>

    // A form drops the presses inside it while it's being saved, and taking a vote back has to
    // count.
    <div class="row">
      <button class="small" form="reason">"Save reason"</button>
      <button type="button" class="ghost small end" on.click={@voting.choose(none)}>
        "Take back my vote"
      </button>
    </div>
  </div>
}

view BallotRow(ballot: Ballot) {
  <li>
    <Avatar name={ballot.voter}/>
    <div>
      <b>{ballot.voter}</b>
      if ballot.cast_at is some(cast_at) {
        <small class="muted">{locale.date_time(cast_at)}</small>
      }
      if not ballot.reason.is_blank() { <p class="prose">{ballot.reason}</p> }
    </div>
    if ballot.prediction is some(prediction) {
      <PredictionBadge prediction={prediction}/>
    } else {
      <span class="muted">"No vote"</span>
    }
  </li>
}
