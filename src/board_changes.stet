// Seating people and taking them off. Once an inspection has been listed, someone may know its
// answer, so from then on a change is a request that the board has to approve.
import calls { Seen }
import server/backend { Tx, User }
import server/members { Members }
import ./access
import ./access { Viewer }
import ./account
import ./brief
import ./polls
import ./record
import ./rows { Board, BoardChange, BoardRequest }
import ./rules
import ./state { database, State }

// The caller has checked that the viewer may ask for this.
pub fn ask(edit db: State, edit tx: Tx, viewer: Viewer, change: BoardChange) {
  id = viewer.investigation_id
  if db.board_requests.has(id) {
    fail calls.invalid("Another request is still waiting for the board's approval.")
  }

  if not db.has_had_inspection(id) {
    carry_out(edit db, viewer, change)
    return record.add(edit db, edit tx, id, :board, "{deed(db, change)}.")
  }

  request = BoardRequest { id: tx.new_id(), asker: tx.user_id, change, approvals: Set() }
  record.add(edit db, edit tx, id, :board, "Asked to {aim(db, change)}.")
  settle(edit db, edit tx, viewer, request)
}

// `seen` is the id of the request. Approving it again adds no approval, but has them counted again.
export mutation approve(edit db: State, edit tx: Tx, id: Text, seen: Seen<Text>) {
  viewer = access.permit(db, tx, id, :approve)
  request = still_waiting(db, id, seen)
  if viewer.approval_refusal(db, tx.members, request) is some(reason) {
    fail calls.forbidden(reason)
  }

  settle(edit db, edit tx, viewer, request)
}

export mutation withdraw(edit db: State, edit tx: Tx, id: Text, seen: Seen<Text>) {
  _ = access.permit(db, tx, id, :change_board)
  request = still_waiting(db, id, seen)
  db.board_requests.remove(id)
  record.add(edit db, edit tx, id, :board, "Withdrew {title(db, request)}.")
}

// A waiting request lapses, since its approvals were given for another board.
pub fn step_down(edit db: State, edit tx: Tx, viewer: Viewer) {
  id = viewer.investigation_id
  carry_out(edit db, viewer, :unseat(tx.user_id))
  record.add(edit db, edit tx, id, :board, "Stepped down.")

  request = db.board_requests.get(id) else return
  db.board_requests.remove(id)
  record.add(edit db, edit tx, id, :board, "{title(db, request)} lapsed.")
}

fn still_waiting(db: State, id: Str, seen: Seen<Text>) -> BoardRequest {
  claim succeeds == (db.board_requests.row(id)?.id == seen.value)

  if db.board_requests.get(id) is some(request) and request.id == seen.value { return request }
  fail calls.invalid("That request is no longer waiting. The record says how it ended.")
}

// Where a request stands. Only the members who can sign in are counted.
data Count { able: Size, approving: Int }

fn count(board: Board, accounts: Members, request: BoardRequest) -> Count {
  Count {
    able: board.count(member => account.can_sign_in(accounts, member)),
    approving: board.count(member => {
      account.can_sign_in(accounts, member) and request.approvals.has(member)
    }),
  }
}

fn absent(board: Board, accounts: Members) -> Set<Text> {
  board.filter(member => not account.can_sign_in(accounts, member))
}

// Adds the caller's approval if they're a member, and carries the request out if it has enough.
fn settle(edit db: State, edit tx: Tx, viewer: Viewer, so_far: BoardRequest) {
  (id, board) = (viewer.investigation_id, viewer.investigation.board)
  var request = copy so_far
  if viewer.may(:approve) { request.approvals.add(tx.user_id) }

  Count { able, approving } = count(board, tx.members, request)
  is_approved = if able == 0 {
    access.may_act_for_absent_board(tx)
  } else {
    approving >= polls.votes_needed(able)
  }

  if not is_approved { return db.board_requests.put(id, request) }

  // The rule counts for itself, and gets the same answer.
  prove rules.has_enough(board, tx.members, tx.user_id, tx.role, so_far.approvals)
  carry_out(edit db, viewer, request.change)
  db.board_requests.remove(id)
  (approvers, left_out) = (listed(db, request.approvals), listed(db, absent(board, tx.members)))
  text = "{title(db, request)} took effect. Approved: {approvers}. Couldn't sign in: {left_out}."
  record.add(edit db, edit tx, id, :board, text)
}

fn carry_out(edit db: State, viewer: Viewer, change: BoardChange) {
  var investigation = copy viewer.investigation
  match change {
    :seat(people) => investigation.board.add_all(people)
    :unseat(member) => investigation.board.retain(other => other != member)
  }

  db.investigations.put(viewer.investigation_id, investigation)
}

// ## What the page shows

pub data Concerned { key id: Text, name: Text, email: Text, is_me: Bool }

pub data Waiting {
  id: Text,
  asker: Text,
  is_seating: Bool,
  concerned: List<Concerned>,
  approvers: List<Text>,
  absent: List<Text>,  // The members who can't sign in.
  approving: Int,
  needed: Int,
  refusal: Text?,  // Why it can't be approved for now.
  may_approve: Bool,
  may_withdraw: Bool,
}

// A query that took `db` couldn't read the accounts.
export query waiting(user: User, id: Text) -> Waiting? {
  shown_to(user, database.state(), database.members(), id)
}

fn shown_to(user: User, db: State, accounts: Members, id: Str) -> Waiting? {
  claim succeeds == brief.may_see(db, id, user)

  viewer = access.viewer(db, user, id)
  (request, board) = (try db.board_requests.get(id), viewer.investigation.board)
  people: List<Text> = match request.change {
    :seat(newcomers) => newcomers.keys()
    :unseat(member) => [member]
  }

  Count { able, approving } = count(board, accounts, request)
  (needed, refusal) = (polls.votes_needed(able), viewer.approval_refusal(db, accounts, request))

  // It can have enough approvals and still be waiting, if an account was disabled after the last.
  would_help = not request.approvals.has(user.id) or approving >= needed
  Waiting {
    id: request.id,
    asker: account.name_of(db, request.asker),
    is_seating: request.change is :seat(_),
    concerned: people.map(person => Concerned {
      id: person,
      name: account.name_of(db, person),
      email: accounts.get(person)?.name else panic("only an invitation's account is ever removed"),
      is_me: person == user.id,
    }),
    approvers: names(db, request.approvals),
    absent: names(db, absent(board, accounts)),
    approving,
    needed,
    may_approve: viewer.may(:approve) and refusal is none and would_help,
    may_withdraw: viewer.may(:change_board),
    refusal,
  }
}

// ## The record's words

fn names(db: State, people: Set<Text>) -> List<Text> { people.map(it => account.name_of(db, it)) }

fn listed(db: State, people: Set<Text>) -> Text {
  if people.is_empty() { "nobody" } else { names(db, people).join(", ") }
}

fn deed(db: State, change: BoardChange) -> Text {
  match change {
    :seat(people) => "Seated {listed(db, people)}"
    :unseat(member) => "Took {account.name_of(db, member)} off the board"
  }
}

fn aim(db: State, change: BoardChange) -> Text {
  match change {
    :seat(people) => "seat {listed(db, people)}"
    :unseat(member) => "take {account.name_of(db, member)} off the board"
  }
}

fn title(db: State, request: BoardRequest) -> Text {
  "{account.name_of(db, request.asker)}'s request to {aim(db, request.change)}"
}
