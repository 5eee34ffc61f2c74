// The matrix of predictions, with a cell for each cause and inspection, and what follows from it.
import server/backend { User }
import ../share/terms { Outcome, Prediction, Standing }
import ./access
import ./access { Viewer }
import ./account
import ./brief
import ./listings { Listed }
import ./polls { Poll }
import ./reasoning { Column, Stage }
import ./state { State }

pub data Tally { positive: Int, negative: Int, neither: Int, board_size: Int, needed: Int }

pub data Cell {
  cause: Int,
  inspection: Int,
  tally: Tally,
  standing: Standing,
  rules_out: Bool,
  my_vote: Prediction?,
  needs_my_vote: Bool,
}

pub data Cause { key number: Int, listed: Listed, survives: Bool }

// A finding, or a correction of one.
pub data FindingEntry { outcome: Outcome, note: Text, author: Text, at: Moment }

// The surviving causes that are agreed to predict each finding, and how many pairs that separates.
pub data Split { positive: List<Int>, negative: List<Int>, pairs: Int }

pub data Inspection {
  key number: Int,
  listed: Listed,
  stage: Stage,
  findings: List<FindingEntry>,  // The last one stands.
  why_set_aside: Text?,
  split: Split,
  is_recommended: Bool,
  may_vote: Bool,
  cells: List<Cell>,  // There's one for each cause, in order.
}

pub data Matrix { causes: List<Cause>, inspections: List<Inspection> }

export query get(user: User, db: State, id: Text) -> Matrix {
  work_out(db, access.viewer(db, user, id))
}

pub fn work_out(db: State, viewer: Viewer) -> Matrix {
  proved require viewer.is_up_to_date(db)

  (causes, inspections) =
    (listings.all_of(db, viewer, :cause), listings.all_of(db, viewer, :inspection))
  numbers = causes.map(listed => listed.item.number)
  columns = inspections.map(listed => read_column(db, viewer, listed.item.number, numbers))
  surviving = reasoning.survivors(numbers, columns)
  recommended: List<Int> = if viewer.is_concluded {
    []
  } else {
    reasoning.recommended(columns, surviving)
  }

  var matrix = Matrix { causes: [], inspections: [] }
  for listed in causes {
    number = listed.item.number
    matrix.causes.push(Cause { number, listed, survives: surviving.has(number) })
  }

  for index, column in columns {
    matrix.inspections.push(Inspection {
      number: column.number,
      listed: inspections[index],
      stage: column.stage,
      findings: finding_entries(db, viewer, column.number),
      why_set_aside: viewer.why_set_aside(db, column.number),
      split: split(column, surviving),
      is_recommended: recommended.has(column.number),
      may_vote: viewer.voting_refusal(db, column.number) is none,
      cells: cells(db, viewer, column, surviving),
    })
  }

  matrix
}

spec fn is_as_saved(column: Column, db: State, id: Str, causes: [Int]) -> Bool {
  is_stage_of(column.stage, db, id, column.number) and every cause in causes {
    column.polls.get(cause) is some(poll)
      and poll.seats == brief.seats(db, id, cause, column.number)
  }
}

spec fn is_stage_of(stage: Stage, db: State, id: Str, inspection: Int) -> Bool {
  (stage is :pending) == brief.is_to_do(db, id, inspection) and every outcome: Outcome {
    (stage == :found(outcome)) == brief.was_found(db, id, inspection, outcome)
  }
}

// Gathers one inspection's finding, and the votes that count on it.
fn read_column(db: State, viewer: Viewer, number: Int, causes: [Int]) -> Column {
  proved require viewer.is_up_to_date(db)
  claim result.number == number and is_as_saved(result, db, viewer.investigation_id, causes)

  var column = Column { number, stage: :pending, polls: Map() }
  if viewer.why_set_aside(db, number) is not none { column.stage = :set_aside }
  if viewer.findings(db, number).last() is some(finding) { column.stage = :found(finding.outcome) }

  voters = viewer.voters(db, number)
  for cause in causes {
    seats = voters.map(voter => viewer.vote(db, cause, number, voter)?.prediction)
    column.polls[cause] = Poll { seats }
  }

  column
}

fn finding_entries(db: State, viewer: Viewer, inspection: Int) -> List<FindingEntry> {
  viewer.findings(db, inspection).map(finding => FindingEntry {
    outcome: finding.outcome,
    note: finding.note,
    author: account.name_of(db, finding.author),
    at: finding.at,
  })
}

fn split(column: Column, surviving: [Int]) -> Split {
  Split {
    positive: column.predicting(surviving, :positive),
    negative: column.predicting(surviving, :negative),
    pairs: column.pairs_separated(surviving),
  }
}

fn cells(db: State, viewer: Viewer, column: Column, surviving: [Int]) -> List<Cell> {
  may_vote = viewer.voting_refusal(db, column.number) is none
  column.polls.map((cause, poll) => {
    my_vote = viewer.vote(db, cause, column.number, viewer.user_id)?.prediction
    Cell {
      cause,
      inspection: column.number,
      tally: tally(poll),
      standing: poll.standing(),
      rules_out: column.rules_out(cause),
      my_vote,
      needs_my_vote: may_vote and my_vote is none and surviving.has(cause),
    }
  })
}

fn tally(poll: Poll) -> Tally {
  Tally {
    positive: poll.backers(:positive),
    negative: poll.backers(:negative),
    neither: poll.backers(:neither),
    board_size: poll.seats.size,
    needed: polls.votes_needed(poll.seats.size),
  }
}

// How many votes a member has yet to cast on the surviving causes and the inspections still to do.
pub fn Matrix.votes_owed(self, db: State, viewer: Viewer, member: Str) -> Int {
  if viewer.is_concluded or not viewer.investigation.board.has(member) { return 0 }
  pending = @inspections.filter(it => it.stage is :pending).map(it => it.number)
  @causes.filter(cause => cause.survives).sum(cause => {
    pending.count(inspection => viewer.vote(db, cause.number, inspection, member) is none)
  })
}
