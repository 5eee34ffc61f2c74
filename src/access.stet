// Who may see and do what. Queries and mutations ask these functions, and don't test the user
// themselves.
import calls
import server/backend { Staff, Tx, User }
import server/members { Member, Members }
import server/private_rows { Private, Reader }
import ../share/terms { Kind, Outcome }
import ./account
import ./brief
import ./roles { Role }
import ./rows { BoardRequest, Conclusion, Entry, Finding, Investigation, Listing, Vote }
import ./stages { Deed, Stage }
import ./state { State, vote_key }

// Someone who may see an investigation. Only this module can make one, so code that's given one
// knows that the check was made.
pub check Viewer {
  pub readonly user_id: Text,
  pub readonly investigation_id: Text,
  pub readonly investigation: Investigation,
  pub readonly is_concluded: Bool,
  is_admin: Bool,
  reader: Reader,
} where reader.owner == investigation_id

// A Viewer keeps a copy of the investigation, which a later edit could leave out of date.
pub spec fn Viewer.is_up_to_date(self, db: State) -> Bool {
  db.investigations.row(@investigation_id) is some(saved)
    and identical(saved, @investigation)
    and @is_concluded == (db.conclusions.row(@investigation_id) is not none)
}

// This is the only way to an investigation's private rows.
fn find_viewer(db: State, user_id: Str, role: Int, investigation_id: Str) -> Viewer? {
  claim (result is not none)
    == (db.investigations.row(investigation_id) is some(saved)
      and (saved.board.has(user_id) or role >= Role.admin.rank()))
  claim if result is some(found) { found.reader.owner == investigation_id }

  investigation = try db.investigations.get(investigation_id)
  is_admin = role >= Role.admin.rank()
  if not investigation.board.has(user_id) and not is_admin { return none }
  is_concluded = db.conclusions.has(investigation_id)
  reader = private_rows.read_as(investigation_id)
  Viewer { user_id, investigation_id, investigation, is_concluded, is_admin, reader }
}

// A stranger gets the same answer whether or not the investigation exists.
const not_yours = "There's no such investigation, or you aren't on its board."

pub fn viewer(db: State, user: User, investigation_id: Str) -> Viewer {
  find_viewer(db, user.id, user.role, investigation_id) else fail calls.not_found(not_yours)
}

// A Viewer for each investigation that the user may see, newest first.
pub fn all_viewers(db: State, user: User) -> List<Viewer> {
  claim every found in result {
    found.is_up_to_date(db) and brief.may_see(db, found.investigation_id, user)
  }

  db.investigations.all()
    .reversed()
    .keys()
    .filter_map(id => find_viewer(db, user.id, user.role, id))
}

// ## What a viewer may do

pub type Action = see | contribute | lead | reopen | change_board | approve

type Place = chair | seated | onlooker

const only_chair_or_admin = "Only the chair or an admin can change the board."

// The first row that matches wins.
table refusals(action: Action, place: Place, is_admin: Bool, is_concluded: Bool) -> Str? {
  :see                    | _       | _     | _    => none
  :contribute or :lead    | _       | _     | true => "This investigation has been concluded."
  _                       | :chair  | _     | _    => none
  :contribute or :approve | :seated | _     | _    => none
  :contribute or :approve | _       | _     | _    => "Only the board's members can do that."
  :lead or :reopen        | _       | _     | _    => "Only the chair can do that."
  :change_board           | _       | true  | _    => none
  :change_board           | _       | false | _    => only_chair_or_admin
}

fn Viewer.place_of(self, person: Str) -> Place {
  if @investigation.chair == person { return :chair }
  if @investigation.board.has(person) { :seated } else { :onlooker }
}

fn Viewer.refusal(self, action: Action) -> Str? {
  refusals(action, @place_of(@user_id), @is_admin, @is_concluded)
}

// The page is sent these answers, so that it offers only what the server would allow.
pub fn Viewer.may(self, action: Action) -> Bool { @refusal(action) is none }

pub fn Viewer.check_may(self, action: Action) {
  if @refusal(action) is some(reason) { fail calls.forbidden(reason) }
}

// Every mutation of an investigation begins with this. It goes by `tx`, as the rules do.
pub fn permit(db: State, tx: Tx, investigation_id: Str, action: Action) -> Viewer {
  found =
    find_viewer(db, tx.user_id, tx.role, investigation_id) else fail calls.not_found(not_yours)
  found.check_may(action)
  found
}

// Returns why the viewer may not take `member` off the board, or none if they may.
pub fn Viewer.unseating_refusal(self, db: State, member: Str) -> Str? {
  if member == @investigation.chair {
    return "The chair has to hand over before leaving the board."
  }

  if member == @user_id { return none }
  if @refusal(:change_board) is some(reason) { return reason }

  // Otherwise the chair could reach two-thirds by removing whoever disagrees.
  if @is_admin or not db.has_voted(@investigation_id, member) { return none }
  "Someone who has voted can only step down, or be removed by an admin."
}

// Returns why nobody may approve a request, or none if its asker could still make it.
pub fn Viewer.approval_refusal(self, db: State, accounts: Members, request: BoardRequest) -> Text? {
  proved require @is_up_to_date(db)
  claim (result is none) == brief.could_ask(db, accounts, @investigation_id, request)

  reason = try asking_refusal(db, accounts, @investigation_id, request)
  "{account.name_of(db, request.asker)} could no longer ask for this. {reason}"
}

fn asking_refusal(db: State, accounts: Members, id: Str, request: BoardRequest) -> Text? {
  if not account.can_sign_in(accounts, request.asker) { return "Their account is disabled." }
  role = accounts.get(request.asker)?.role else never
  asker = find_viewer(db, request.asker, role, id) else return only_chair_or_admin
  if asker.refusal(:change_board) is some(reason) { return reason }

  match request.change {
    :seat(people) => {
      if people.all(person => account.can_sign_in(accounts, person)) { return none }
      "Only someone who can sign in is seated."
    }
    :unseat(member) => Text(try asker.unseating_refusal(db, member))
  }
}

// Otherwise a board of which nobody can sign in could never be changed.
pub fn may_act_for_absent_board(tx: Tx) -> Bool { tx.role >= Role.admin.rank() }

// Returns why the viewer may not reword a listing, or none if they may.
pub fn Viewer.rewording_refusal(self, db: State, kind: Kind, number: Int) -> Text? {
  if @refusal(:contribute) is some(reason) { return reason }
  key = (copy @investigation_id, Text(kind.letter), number)
  if db.listings.get(key)?.author != @user_id and @investigation.chair != @user_id {
    return "Only its author or the chair can change that."
  }

  if kind is :inspection and stages.refusal(@stage(db, number), :change) is some(reason) {
    return reason
  }

  // New words would give the votes a new meaning.
  if db.has_votes_on(key) { "That has been voted on, so it has to stay as it is." } else { none }
}

// Returns why the viewer may not remove a listing, or none if they may.
pub fn Viewer.removal_refusal(self, db: State, kind: Kind, number: Int) -> Text? {
  if @rewording_refusal(db, kind, number) is some(reason) { return reason }
  if kind is :cause or not db.has_link(@investigation_id, number) { return none }
  "It comes before or after another inspection, so the chair has to take that link away first."
}

pub fn Viewer.listing_to_change(self, db: State, kind: Kind, number: Int) -> Listing {
  listing = @listing(db, kind, number)
  if @rewording_refusal(db, kind, number) is some(reason) { fail calls.forbidden(reason) }
  listing
}

// Returns why someone may not vote on an inspection at that stage, or none if they may. It makes no
// difference whether they're an admin.
pub fn Viewer.voting_refusal(self, person: Str, stage: Stage) -> Text? {
  if stages.refusal(stage, :vote) is some(reason) { return reason }
  Text(try refusals(:contribute, @place_of(person), false, @is_concluded))
}

pub fn permit_voting(db: State, tx: Tx, investigation_id: Str, inspection: Int) -> Viewer {
  found = permit(db, tx, investigation_id, :see)
  stage = found.stage(db, inspection)
  if found.voting_refusal(found.user_id, stage) is some(reason) { fail calls.forbidden(reason) }
  found
}

// For the chair's deeds. A vote or a change is refused by the functions above, as forbidden.
pub fn Viewer.check_stage_allows(self, db: State, inspection: Int, deed: Deed) {
  if stages.refusal(@stage(db, inspection), deed) is some(reason) { fail calls.invalid(reason) }
}

// ## Other people's accounts

// Anyone can join at an address that's free, which would undo the disabling of its account.
pub fn may_free_address(staff: Staff, member: Member) -> Bool {
  not member.disabled or staff.role >= Role.admin.rank()
}

// ## What a viewer may read

// To skip a row that can't be read would leave a vote or a finding out of the count.
fn Viewer.inside<T: Copy>(self, stored: Private<T>) -> T {
  stored.read(@reader) else panic("an investigation owns the private rows under its id")
}

pub fn Viewer.listing(self, db: State, kind: Kind, number: Int) -> Listing {
  db.listings.get((@investigation_id, kind.letter, number))
    else fail calls.not_found("{kind.label(number)} isn't on the list.")
}

// By number, in order.
pub fn Viewer.listings(self, db: State, kind: Kind) -> Map<Int, Listing> {
  claim every number: Int {
    result.has(number) == brief.is_listed(db, @investigation_id, kind, number)
  }

  var found = Map<Int, Listing>()
  rows = db.listings.all().under((@investigation_id, kind.letter)).to_list()
  for at, (key, listing) in rows {
    invariant every number: Int {
      found.has(number) == any row in rows[..at] { row.0.2 == number }
    }

    found[key.2] = listing
  }

  found
}

// The members whose votes count on an inspection.
pub fn Viewer.voters(self, db: State, inspection: Int) -> List<Text> {
  proved require @is_up_to_date(db)
  claim result == brief.board_for(db, @investigation_id, inspection)

  if db.locks.get((@investigation_id, inspection)) is some(board) { return board.keys() }
  @investigation.board.keys()
}

pub fn Viewer.vote(self, db: State, cause: Int, inspection: Int, voter: Str) -> Vote? {
  claim result?.prediction == brief.vote_of(db, @investigation_id, cause, inspection, voter)

  stored = try db.votes.get(vote_key(@investigation_id, cause, inspection, voter))
  @inside(stored)
}

pub fn Viewer.why_set_aside(self, db: State, inspection: Int) -> Text? {
  db.set_aside.get((@investigation_id, inspection))
}

// An inspection's finding, and then any corrections of it.
pub fn Viewer.findings(self, db: State, inspection: Int) -> List<Finding> {
  claim result.is_empty() != brief.has_finding(db, @investigation_id, inspection)
  claim if result.last() is some(last) {
    brief.was_found(db, @investigation_id, inspection, last.outcome)
  }

  rows = db.findings.all().under((@investigation_id, inspection)).to_list()

  // The walk gives just the inspection's entries, and gives them in order.
  prove every row in rows {
    brief.entry(db, @investigation_id, inspection, row.0.2) == row.1.read(@reader)?.outcome
  }

  prove every number: Int {
    brief.entry(db, @investigation_id, inspection, number) is none
      or any row in rows { row.0.2 == number }
  }

  prove every i in 0..rows.size {
    every j in i + 1..rows.size { rows[i].0.2 < rows[j].0.2 }
  }

  rows.map(row => @inside(row.1))
}

// The last entry stands.
fn Viewer.outcome(self, db: State, inspection: Int) -> Outcome? {
  claim (result is none) != brief.has_finding(db, @investigation_id, inspection)
  claim if result is some(outcome) { brief.was_found(db, @investigation_id, inspection, outcome) }

  entries = db.findings.all().under((@investigation_id, inspection)).keys().map(key => key.2)
  @inside(try db.findings.get((@investigation_id, inspection, try entries.max()))).outcome
}

pub fn Viewer.stage(self, db: State, inspection: Int) -> Stage {
  key = (copy @investigation_id, inspection)
  stage: Stage = match @outcome(db, inspection) {
    some(outcome) => :found(outcome)
    none if db.beginnings.has(key) => :under_way
    none if db.set_aside.has(key) => :set_aside
    none => :pending
  }

  // The rules go by the lock, and the server doesn't start on rows in which the two disagree.
  if db.locks.has(key) != (stage is :under_way | :found(_)) {
    panic("an inspection is locked just when it has begun or has a finding")
  }

  stage
}

pub fn Viewer.conclusion(self, db: State) -> Conclusion? {
  stored = try db.conclusions.get(@investigation_id)
  @inside(stored)
}

pub fn Viewer.record(self, db: State) -> List<Entry> {
  db.record.all().under(@investigation_id).values().map(stored => @inside(stored))
}
