// What the brief's terms mean, in terms of the saved rows. Nothing here runs. The claims in
// access.stet and matrix.stet go by it, so it mustn't call the code that they're about.
import server/private_rows
import ../share/terms { Kind, Outcome, Prediction }
import ./state { State }

pub spec fn is_listed(db: State, id: Str, kind: Kind, number: Int) -> Bool {
  db.listings.row((id, kind.letter, number)) is not none
}

// Those whose votes count: the board of the finding's day, or until then today's.
pub spec fn board_for(db: State, id: Str, inspection: Int) -> [Text] {
  if db.locks.row((id, inspection)) is some(locked) { return locked.keys() }
  investigation = db.investigations.row(id) else return []
  investigation.board.keys()
}

pub spec fn vote_of(db: State, id: Str, cause: Int, inspection: Int, member: Str) -> Prediction? {
  stored = try db.votes.row((id, inspection, cause, member))
  stored.read(private_rows.read_as(id))?.prediction
}

pub spec fn entry(db: State, id: Str, inspection: Int, number: Int) -> Outcome? {
  stored = try db.findings.row((id, inspection, number))
  stored.read(private_rows.read_as(id))?.outcome
}

// The last entry stands.
pub spec fn was_found(db: State, id: Str, inspection: Int, outcome: Outcome) -> Bool {
  any last: Int {
    entry(db, id, inspection, last) == some(outcome)
      and every later: Int { later <= last or entry(db, id, inspection, later) is none }
  }
}

pub spec fn has_finding(db: State, id: Str, inspection: Int) -> Bool {
  any number: Int { entry(db, id, inspection, number) is not none }
}

pub spec fn is_to_do(db: State, id: Str, inspection: Int) -> Bool {
  not has_finding(db, id, inspection) and db.set_aside.row((id, inspection)) is none
}

// A seat for each member whose vote counts, which is none if they haven't voted.
pub spec fn seats(db: State, id: Str, cause: Int, inspection: Int) -> [Prediction?] {
  board_for(db, id, inspection).map(member => vote_of(db, id, cause, inspection, member))
}
