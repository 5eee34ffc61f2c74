// Who sits on an investigation's board, and who chairs it.
import calls
import server/backend { Tx, User }
import server/members
import ./access
import ./account
import ./brief
import ./matrix
import ./polls
import ./record
import ./state { database, State }

pub data Seat {
  key id: Text,
  name: Text,
  is_chair: Bool,
  is_mine: Bool,
  may_unseat: Bool,
  votes_owed: Int,
}

pub data Seats { seats: List<Seat>, votes_needed: Int }

// The chair comes first, and then the rest in the order that they were seated.
export query seats(user: User, db: State, id: Text) -> Seats {
  claim succeeds == brief.may_see(db, id, user)

  viewer = access.viewer(db, user, id)
  worked_out = matrix.work_out(db, viewer)
  var found = List<Seat>()
  for member in viewer.investigation.board {
    found.push(Seat {
      id: member,
      name: account.name_of(db, member),
      is_chair: member == viewer.investigation.chair,
      is_mine: member == user.id,
      may_unseat: viewer.unseating_refusal(db, member) is none,
      votes_owed: worked_out.votes_owed(db, viewer, member),
    })
  }

  Seats {
    votes_needed: polls.votes_needed(found.size),
    seats: found.sorted_by(seat => not seat.is_chair),
  }
}

pub data Candidate { id: Text, name: Text, email: Text }

// The people who could be seated.
export query candidates(user: User, id: Text) -> List<Candidate> {
  db = database.state()
  viewer = access.viewer(db, user, id)
  viewer.check_may(:change_board)
  everyone = database.members().list().items
  everyone
    .filter(person => can_sign_in(person) and not viewer.investigation.board.has(person.id))
    .map(person => Candidate {
      id: person.id,
      name: account.name_of(db, person.id),
      email: person.name,
    })
}

// Someone who can't vote would only make two-thirds harder to reach.
fn can_sign_in(person: members.Member) -> Bool { not person.disabled and not person.invited }

fn check_can_sign_in(tx: Tx, person_id: Str) {
  if tx.members.get(person_id) is some(person) and can_sign_in(person) { return }
  fail calls.invalid("That person has no account that they can sign in to.")
}

export mutation seat(edit db: State, edit tx: Tx, id: Text, people: List<Text>) {
  saved = access.permit(db, tx, id, :change_board).investigation
  var investigation = copy saved, names = List<Text>()
  for person in people {
    invariant investigation.board.has_all(saved.board)

    check_can_sign_in(tx, person)
    if investigation.board.add(person) { names.push(account.name_of(db, person)) }
  }

  if names.is_empty() { return }
  db.investigations.put(id, investigation)
  record.add(edit db, edit tx, id, :board, "Seated {names.join(", ")}.")
}

export mutation unseat(edit db: State, edit tx: Tx, id: Text, member: Text) {
  viewer = access.permit(db, tx, id, :see)
  if viewer.unseating_refusal(db, member) is some(reason) { fail calls.forbidden(reason) }
  if not viewer.investigation.board.has(member) { return }

  var investigation = copy viewer.investigation
  investigation.board.retain(other => other != member)
  db.investigations.put(id, investigation)
  name = account.name_of(db, member)
  text = if member == tx.user_id { "Stepped down." } else { "Took {name} off the board." }
  record.add(edit db, edit tx, id, :board, text)
}

export mutation hand_over(edit db: State, edit tx: Tx, id: Text, member: Text) {
  var investigation = copy access.permit(db, tx, id, :change_board).investigation
  if not investigation.board.has(member) { fail calls.invalid("The chair has to be on the board.") }
  if investigation.chair == member { return }
  check_can_sign_in(tx, member)

  investigation.chair = member
  db.investigations.put(id, investigation)
  record.add(edit db, edit tx, id, :board, "Made {account.name_of(db, member)} the chair.")
}
