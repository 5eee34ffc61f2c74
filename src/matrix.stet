// The matrix of predictions, with a cell for each cause and inspection, and what follows from it.
import server/backend { User }
import ../share/terms { Prediction, Standing }
import ./access
import ./access { Viewer }
import ./listings { Listed }
import ./polls { Poll }
import ./reasoning { Column }
import ./state { State }

pub data Tally { positive: Int, negative: Int, neither: Int, board_size: Int, needed: Int }

pub data Cell {
  cause: Int,
  inspection: Int,
  tally: Tally,
  standing: Standing,
  my_vote: Prediction?,
  needs_my_vote: Bool,
}

pub data Cause { key number: Int, listed: Listed }

// `cells` has one for each of the matrix's causes, in their order.
pub data Inspection { key number: Int, listed: Listed, may_vote: Bool, cells: List<Cell> }

pub data Matrix { causes: List<Cause>, inspections: List<Inspection> }

export query get(user: User, db: State, id: Text) -> Matrix {
  work_out(db, access.viewer(db, user, id))
}

pub fn work_out(db: State, viewer: Viewer) -> Matrix {
  causes =
    listings.all_of(db, viewer, :cause).map(listed => Cause { number: listed.item.number, listed })
  numbers = causes.map(cause => cause.number)
  inspections = listings.all_of(db, viewer, :inspection).map(listed => {
    describe(db, viewer, listed, read_column(db, viewer, listed.item.number, numbers))
  })

  Matrix { causes, inspections }
}

// Gathers the votes that count on one inspection.
fn read_column(db: State, viewer: Viewer, number: Int, causes: [Int]) -> Column {
  voters = viewer.voters(db, number)
  var column = Column { number, stage: :pending, polls: Map() }
  for cause in causes {
    seats = voters.map(voter => viewer.vote(db, cause, number, voter)?.prediction)
    column.polls[cause] = Poll { seats }
  }

  column
}

fn describe(db: State, viewer: Viewer, listed: Listed, column: Column) -> Inspection {
  number = column.number
  may_vote = viewer.may(:contribute)
  cells = column.polls.map((cause, poll) => {
    my_vote = viewer.vote(db, cause, number, viewer.user_id)?.prediction
    Cell {
      cause,
      inspection: number,
      tally: tally(poll),
      standing: poll.standing(),
      my_vote,
      needs_my_vote: may_vote and my_vote is none,
    }
  })

  Inspection { number, listed, may_vote, cells }
}

fn tally(poll: Poll) -> Tally {
  Tally {
    positive: poll.backers(:positive),
    negative: poll.backers(:negative),
    neither: poll.backers(:neither),
    board_size: poll.seats.size,
    needed: polls.votes_needed(poll.seats.size),
  }
}
