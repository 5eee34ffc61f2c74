// The matrix of predictions, with a cell for each cause and inspection, and what follows from it.
part proofs/matrix

import server/backend { User }
import ../share/terms { Outcome, Prediction, Standing }
import ./access
import ./access { Viewer }
import ./account
import ./brief
import ./listings { Listed }
import ./polls { Poll }
import ./reasoning { Column }
import ./stages { Stage }
import ./state { State }

pub data Tally { positive: Int, negative: Int, neither: Int, board_size: Int, needed: Int }

pub data Cell {
  cause: Int,
  inspection: Int,
  tally: Tally,
  standing: Standing,
  rules_out: Bool,

  // A dispute ends once its cause is ruled out, or its inspection is no longer to be done.
  is_still_disputed: Bool,
  my_vote: Prediction?,
  needs_my_vote: Bool,
}

pub data Cause { key number: Int, listed: Listed, survives: Bool }

pub data Begun { author: Text, at: Moment }

// A finding, or a correction of one.
pub data FindingEntry { outcome: Outcome, note: Text, author: Text, at: Moment }

// The surviving causes that are agreed to predict each finding, and how many pairs that separates.
pub data Split { positive: List<Int>, negative: List<Int>, pairs: Int }

pub data Inspection {
  key number: Int,
  listed: Listed,
  stage: Stage,
  comes_after: List<Int>,  // directly
  waits_for: List<Int>,    // It's ready if it's pending and this is empty.
  begun: Begun?,
  findings: List<FindingEntry>,  // The last one stands.
  why_set_aside: Text?,
  split: Split,
  missing_votes: Int,  // on the surviving causes, from the whole board
  worth: Int,          // This is zero unless it's ready.
  is_recommended: Bool,
  may_vote: Bool,
  cells: List<Cell>,  // There's one for each cause, in order.
}

pub data Matrix { causes: List<Cause>, inspections: List<Inspection> }

// ## What the board is told, as the saved rows would have it

pub spec fn Matrix.follows_from(self, db: State, id: Str) -> Bool {
  causes = @causes.map(it => it.number)
  surviving = causes.filter(cause => not brief.is_ruled_out(db, id, cause))
  brief.are_all_listed(db, id, :cause, causes)
    and brief.are_all_listed(db, id, :inspection, @inspections.map(it => it.number))
    and (every cause in @causes { cause.survives != brief.is_ruled_out(db, id, cause.number) })
    and every inspection in @inspections {
      inspection.follows_from(db, id, causes, surviving)
        and brief.is_worth(db, id, inspection.number, surviving, inspection.worth)
        and inspection.is_recommended == brief.is_recommended(db, id, inspection.number, surviving)
    }
}

spec fn Inspection.follows_from(self, db: State, id: Str, causes: [Int], surviving: [Int]) -> Bool {
  is_stage_of(@stage, db, id, @number)
    and are_waited_for(@waits_for, db, id, @number)
    and @split.follows_from(db, id, @number, surviving)
    and @cells.map(it => it.cause) == causes
    and every cell in @cells { cell.inspection == @number and cell.follows_from(db, id) }
}

spec fn is_stage_of(stage: Stage, db: State, id: Str, inspection: Int) -> Bool {
  (stage is :pending) == brief.is_to_do(db, id, inspection)
    and (stage is :under_way) == brief.is_under_way(db, id, inspection)
    and every outcome: Outcome {
      (stage == :found(outcome)) == brief.was_found(db, id, inspection, outcome)
    }
}

spec fn are_waited_for(numbers: [Int], db: State, id: Str, inspection: Int) -> Bool {
  every earlier: Int {
    numbers.has(earlier) == brief.waits_for(db, id, inspection, earlier)
  }
}

spec fn Split.follows_from(self, db: State, id: Str, inspection: Int, surviving: [Int]) -> Bool {
  @positive == surviving.filter(cause => brief.is_agreed(db, id, cause, inspection, :positive))
    and @negative
      == surviving.filter(cause => brief.is_agreed(db, id, cause, inspection, :negative))
    and @pairs == brief.pairs_separated(db, id, inspection, surviving)
}

spec fn Cell.follows_from(self, db: State, id: Str) -> Bool {
  @tally.positive == brief.backers(db, id, @cause, @inspection, :positive)
    and @tally.negative == brief.backers(db, id, @cause, @inspection, :negative)
    and @tally.neither == brief.backers(db, id, @cause, @inspection, :neither)
    and @tally.board_size == brief.board_for(db, id, @inspection).size
    and 3 * (@tally.needed - 1) < 2 * @tally.board_size <= 3 * @tally.needed
    and (every prediction: Prediction {
      (@standing == :agreed(prediction)) == brief.is_agreed(db, id, @cause, @inspection, prediction)
    })
    and (@standing is :disputed) == brief.is_disputed(db, id, @cause, @inspection)
    and @is_still_disputed == brief.is_still_disputed(db, id, @cause, @inspection)
    and @rules_out == brief.contradicts(db, id, @inspection, @cause)
}

// Whether the cells that need the viewer's vote are just those that need this member's.
pub spec fn Matrix.asks_rightly(self, db: State, id: Str, member: Str) -> Bool {
  every inspection in @inspections {
    every cell in inspection.cells { cell.asks_rightly(db, id, member) }
  }
}

spec fn Cell.asks_rightly(self, db: State, id: Str, member: Str) -> Bool {
  @needs_my_vote == brief.needs_vote(db, id, @cause, @inspection, member)
}

// ## Working it out

export query get(user: User, db: State, id: Text) -> Matrix {
  claim succeeds == brief.may_see(db, id, user)
  claim if succeeds { result.follows_from(db, id) }
  claim if succeeds { result.asks_rightly(db, id, user.id) }

  work_out(db, access.viewer(db, user, id))
}

// What the votes and the findings come to, by the numbers of the causes and the inspections.
data Evidence {
  causes: List<Int>,
  columns: List<Column>,
  surviving: List<Int>,
  recommended: List<Int>,
}

pub fn work_out(db: State, viewer: Viewer) -> Matrix {
  proved require viewer.is_up_to_date(db)
  claim result.follows_from(db, viewer.investigation_id)
  claim result.asks_rightly(db, viewer.investigation_id, viewer.user_id)

  (causes, inspections) =
    (listings.all_of(db, viewer, :cause), listings.all_of(db, viewer, :inspection))
  numbers = causes.map(listed => listed.item.number)
  columns = inspections.map(listed => read_column(db, viewer, listed.item.number, numbers))
  prove columns.map(it => it.number) == inspections.map(it => it.item.number)
  surviving = reasoning.survivors(numbers, columns)
  proof survivors_are_as_saved(db, viewer.investigation_id, numbers, columns, surviving)
  recommended: List<Int> = if viewer.is_concluded {
    []
  } else {
    reasoning.recommended(columns, surviving)
  }

  proof best_are_as_saved(db, viewer.investigation_id, numbers, columns, surviving, recommended)

  evidence = Evidence { causes: numbers, columns, surviving, recommended }
  matrix = Matrix {
    causes: causes.map(listed => {
      number = listed.item.number
      Cause { number, listed, survives: evidence.surviving.has(number) }
    }),
    inspections: List.filled_by(evidence.columns.size, index => {
      inspection_of(db, viewer, evidence, evidence.columns[index], inspections[index])
    }),
  }

  prove matrix.causes.map(it => it.number) == evidence.causes
  prove matrix.inspections.map(it => it.number) == evidence.columns.map(it => it.number)
  matrix
}

// Gathers where one inspection stands, and the votes that count on it.
fn read_column(db: State, viewer: Viewer, number: Int, causes: [Int]) -> Column {
  proved require viewer.is_up_to_date(db)
  claim result.number == number and is_as_saved(result, db, viewer.investigation_id, causes)

  waits_for = db.waits_for(viewer.investigation_id, number)
  var column = Column { number, stage: viewer.stage(db, number), waits_for, polls: Map() }
  voters = viewer.voters(db, number)
  for cause in causes {
    seats = voters.map(voter => viewer.vote(db, cause, number, voter)?.prediction)
    column.polls[cause] = Poll { seats }
  }

  column
}

fn inspection_of(
  db: State,
  viewer: Viewer,
  evidence: Evidence,
  column: Column,
  listed: Listed,
) -> Inspection {
  spec id = viewer.investigation_id
  proved require viewer.is_up_to_date(db)
  proved require is_as_saved(column, db, id, evidence.causes)
  proved require evidence.surviving
    == evidence.causes.filter(cause => not brief.is_ruled_out(db, id, cause))
  claim result.number == column.number
    and result.worth == column.best_prospect(evidence.columns, evidence.surviving)
    and result.is_recommended == evidence.recommended.has(column.number)
  claim result.follows_from(db, id, evidence.causes, evidence.surviving)
  claim every it in result.cells { it.asks_rightly(db, id, viewer.user_id) }

  Evidence { causes, columns, surviving, recommended } = evidence
  proof split_is_as_saved(db, id, causes, column, surviving)
  prove every cause in causes { surviving.has(cause) != brief.is_ruled_out(db, id, cause) }

  may_vote = viewer.voting_refusal(viewer.user_id, column.stage) is none
  Inspection {
    number: column.number,
    listed,
    stage: column.stage,
    comes_after: db.order(viewer.investigation_id)
      .filter(link => link.later == column.number)
      .map(link => link.earlier)
      .sorted(),
    waits_for: column.waits_for,
    begun: db.beginnings.get((viewer.investigation_id, column.number))
      .map(it => Begun { author: account.name_of(db, it.author), at: it.at }),
    findings: finding_entries(db, viewer, column.number),
    why_set_aside: viewer.why_set_aside(db, column.number),
    split: split(column, surviving),
    missing_votes: surviving.sum(cause => column.polls[cause].seats.count(vote => vote is none)),
    worth: column.worth(columns, surviving),
    is_recommended: recommended.has(column.number),
    may_vote,
    cells: causes.map(cause => cell(db, viewer, column, cause, surviving.has(cause), may_vote)),
  }
}

fn finding_entries(db: State, viewer: Viewer, inspection: Int) -> List<FindingEntry> {
  viewer.findings(db, inspection).map(finding => FindingEntry {
    outcome: finding.outcome,
    note: finding.note,
    author: account.name_of(db, finding.author),
    at: finding.at,
  })
}

fn split(column: Column, surviving: [Int]) -> Split {
  claim result.positive == surviving.filter(cause => column.backs(cause, :positive))
  claim result.negative == surviving.filter(cause => column.backs(cause, :negative))
  claim result.pairs == column.pairs_told_apart(surviving)

  Split {
    positive: column.predicting(surviving, :positive),
    negative: column.predicting(surviving, :negative),
    pairs: column.pairs_separated(surviving),
  }
}

fn cell(
  db: State,
  viewer: Viewer,
  column: Column,
  cause: Int,
  survives: Bool,
  may_vote: Bool,
) -> Cell {
  proved require is_as_saved(column, db, viewer.investigation_id, [cause])
  proved require survives != brief.is_ruled_out(db, viewer.investigation_id, cause)
  proved require may_vote
    == brief.may_vote(db, viewer.investigation_id, column.number, viewer.user_id)
  claim result.cause == cause and result.inspection == column.number
  claim result.follows_from(db, viewer.investigation_id)
  claim result.asks_rightly(db, viewer.investigation_id, viewer.user_id)

  proof backing_is_as_saved(db, viewer.investigation_id, [cause], column, cause)
  poll = column.polls[cause]
  standing = poll.standing()
  my_vote = viewer.vote(db, cause, column.number, viewer.user_id)?.prediction
  Cell {
    cause,
    inspection: column.number,
    tally: tally(poll),
    standing,
    rules_out: column.rules_out(cause),
    is_still_disputed: standing is :disputed and survives and column.stage is :pending,
    my_vote,
    needs_my_vote: is_owed(may_vote, survives, () => my_vote),
  }
}

fn tally(poll: Poll) -> Tally {
  Tally {
    positive: poll.backers(:positive),
    negative: poll.backers(:negative),
    neither: poll.backers(:neither),
    board_size: poll.seats.size,
    needed: polls.votes_needed(poll.seats.size),
  }
}

// ## The votes that a member owes

// A member owes a vote that they could cast on a surviving cause, and haven't. Looking up their
// vote is the slow part, so that's only done if it matters.
fn is_owed(may_vote: Bool, survives: Bool, their_vote: fn() -> Prediction?) -> Bool {
  may_vote and survives and their_vote() is none
}

pub fn Matrix.needs_my_vote(self, cause: Int, inspection: Int) -> Bool {
  @inspections.any(
    it => it.number == inspection
      and it.cells.any(cell => cell.cause == cause and cell.needs_my_vote)
  )
}

pub fn Matrix.votes_owed(self, db: State, viewer: Viewer, member: Str) -> Int {
  @inspections.sum(inspection => {
    may_vote = viewer.voting_refusal(member, inspection.stage) is none
    @causes.count(cause => is_owed(may_vote, cause.survives, () => {
      viewer.vote(db, cause.number, inspection.number, member)?.prediction
    }))
  })
}
