// Who sits on an investigation's board, and who chairs it.
import calls
import server/backend { Tx, User }
import ./access
import ./account
import ./board_changes
import ./brief
import ./matrix
import ./polls
import ./record
import ./state { database, State }

pub data Seat {
  key id: Text,
  name: Text,
  is_chair: Bool,
  is_mine: Bool,
  may_unseat: Bool,
  votes_owed: Int,
}

pub data Seats { seats: List<Seat>, votes_needed: Int, needs_approval: Bool, has_request: Bool }

// The chair comes first, and then the rest in the order that they were seated.
export query seats(user: User, db: State, id: Text) -> Seats {
  claim succeeds == brief.may_see(db, id, user)

  viewer = access.viewer(db, user, id)
  worked_out = matrix.work_out(db, viewer)
  has_request = db.board_requests.has(id)
  var found = List<Seat>()
  for member in viewer.investigation.board {
    found.push(Seat {
      id: member,
      name: account.name_of(db, member),
      is_chair: member == viewer.investigation.chair,
      is_mine: member == user.id,
      may_unseat: viewer.unseating_refusal(db, member) is none
        and (member == user.id or not has_request),
      votes_owed: worked_out.votes_owed(db, viewer, member),
    })
  }

  Seats {
    votes_needed: polls.votes_needed(found.size),
    seats: found.sorted_by(seat => not seat.is_chair),
    needs_approval: db.has_had_inspection(id),
    has_request,
  }
}

pub data Candidate { id: Text, name: Text, email: Text }

// The people who could be seated.
export query candidates(user: User, id: Text) -> List<Candidate> {
  db = database.state()
  viewer = access.viewer(db, user, id)
  viewer.check_may(:change_board)
  (accounts, board) = (database.members(), viewer.investigation.board)
  everyone = accounts.list().items
  everyone
    .filter(person => account.can_sign_in(accounts, person.id) and not board.has(person.id))
    .map(person => Candidate {
      id: person.id,
      name: account.name_of(db, person.id),
      email: person.name,
    })
}

fn check_can_sign_in(tx: Tx, person_id: Str) {
  if account.can_sign_in(tx.members, person_id) { return }
  fail calls.invalid("That person has no account that they can sign in to.")
}

export mutation seat(edit db: State, edit tx: Tx, id: Text, people: List<Text>) {
  viewer = access.permit(db, tx, id, :change_board)
  for person in people { check_can_sign_in(tx, person) }
  newcomers = Set.of(people).difference(viewer.investigation.board)
  if not newcomers.is_empty() {
    board_changes.ask(edit db, edit tx, viewer, :seat(newcomers))
  }
}

export mutation unseat(edit db: State, edit tx: Tx, id: Text, member: Text) {
  viewer = access.permit(db, tx, id, :see)
  if viewer.unseating_refusal(db, member) is some(reason) { fail calls.forbidden(reason) }
  if not viewer.investigation.board.has(member) { return }

  if member == tx.user_id {
    board_changes.step_down(edit db, edit tx, viewer)
  } else {
    board_changes.ask(edit db, edit tx, viewer, :unseat(member))
  }
}

export mutation hand_over(edit db: State, edit tx: Tx, id: Text, member: Text) {
  var investigation = copy access.permit(db, tx, id, :change_board).investigation
  if not investigation.board.has(member) { fail calls.invalid("The chair has to be on the board.") }
  if investigation.chair == member { return }
  check_can_sign_in(tx, member)

  investigation.chair = member
  db.investigations.put(id, investigation)
  record.add(edit db, edit tx, id, :board, "Made {account.name_of(db, member)} the chair.")
}
