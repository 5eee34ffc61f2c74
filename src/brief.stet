// What the brief's terms mean, in terms of the saved rows. Nothing here runs. The claims in
// access.stet and matrix.stet go by it, so it mustn't call the code that they're about.
import server/backend { User }
import server/members { Members }
import server/private_rows
import ../share/terms { Kind, Outcome, Prediction }
import ./roles { Role }
import ./rows { BoardRequest, Link }
import ./state { State }

pub spec fn may_see(db: State, id: Str, user: User) -> Bool {
  db.investigations.row(id) is some(investigation)
    and (investigation.board.has(user.id) or user.role >= Role.admin.rank())
}

spec fn can_sign_in(accounts: Members, user_id: Str) -> Bool {
  accounts.get(user_id) is some(account) and not account.disabled and not account.invited
}

// Whether a request's asker could make it today.
pub spec fn could_ask(db: State, accounts: Members, id: Str, request: BoardRequest) -> Bool {
  chair = db.investigations.row(id)?.chair else return false
  is_admin = accounts.get(request.asker) is some(account) and account.role >= Role.admin.rank()
  is_allowed = match request.change {
    :seat(people) => every person in people { can_sign_in(accounts, person) }
    :unseat(member) => member != chair and (is_admin or not db.has_voted(id, member))
  }

  can_sign_in(accounts, request.asker) and (is_admin or request.asker == chair) and is_allowed
}

pub spec fn is_listed(db: State, id: Str, kind: Kind, number: Int) -> Bool {
  db.listings.row((id, kind.letter, number)) is not none
}

// Those whose votes count: the board that was locked, or until then today's.
pub spec fn board_for(db: State, id: Str, inspection: Int) -> [Text] {
  if db.locks.row((id, inspection)) is some(locked) { return locked.keys() }
  investigation = db.investigations.row(id) else return []
  investigation.board.keys()
}

pub spec fn vote_of(db: State, id: Str, cause: Int, inspection: Int, member: Str) -> Prediction? {
  stored = try db.votes.row((id, inspection, cause, member))
  stored.read(private_rows.read_as(id))?.prediction
}

pub spec fn reason_of(db: State, id: Str, cause: Int, inspection: Int, member: Str) -> Str {
  stored = db.votes.row((id, inspection, cause, member)) else return ""
  stored.read(private_rows.read_as(id))?.reason else ""
}

pub spec fn time_of(db: State, id: Str, cause: Int, inspection: Int, member: Str) -> Moment? {
  stored = try db.votes.row((id, inspection, cause, member))
  stored.read(private_rows.read_as(id))?.cast_at
}

// Whether the record has gained an entry with those words in it, if there are any.
pub spec fn is_quoted(before: State, after: State, id: Str, words: Str) -> Bool {
  words.is_blank() or any key: Text {
    before.record.row((id, key)) is none
      and after.record.row((id, key)) is some(stored)
      and stored.read(private_rows.read_as(id)) is some(entry)
      and entry.text.contains(words)
  }
}

pub spec fn entry(db: State, id: Str, inspection: Int, number: Int) -> Outcome? {
  stored = try db.findings.row((id, inspection, number))
  stored.read(private_rows.read_as(id))?.outcome
}

// The last entry stands.
pub spec fn was_found(db: State, id: Str, inspection: Int, outcome: Outcome) -> Bool {
  any last: Int {
    entry(db, id, inspection, last) == some(outcome)
      and every later: Int { later <= last or entry(db, id, inspection, later) is none }
  }
}

pub spec fn has_finding(db: State, id: Str, inspection: Int) -> Bool {
  any number: Int { db.findings.row((id, inspection, number)) is not none }
}

pub spec fn is_under_way(db: State, id: Str, inspection: Int) -> Bool {
  db.beginnings.row((id, inspection)) is not none and not has_finding(db, id, inspection)
}

pub spec fn is_to_do(db: State, id: Str, inspection: Int) -> Bool {
  db.beginnings.row((id, inspection)) is none
    and not has_finding(db, id, inspection)
    and db.set_aside.row((id, inspection)) is none
}

// Whether the links lead back from `later` to `earlier`, with that many inspections in between.
pub spec fn is_chain(links: [Link], later: Int, earlier: Int, between: Int) -> Bool {
  if between <= 0 { return links.has(Link { later, earlier }) }
  any link in links {
    link.earlier == earlier and is_chain(links, later, link.later, between - 1)
  }
}

// A number that has no limit.
pub spec data Many { count: Int }

pub spec fn comes_after(links: [Link], later: Int, earlier: Int) -> Bool {
  any between: Many { is_chain(links, later, earlier, between.count) }
}

pub spec fn has_circle(links: [Link]) -> Bool {
  any inspection: Int { comes_after(links, inspection, inspection) }
}

pub spec fn order_of(db: State, id: Str) -> [Link] {
  links = db.orders.row(id) else return []
  links
}

pub spec fn waits_for(db: State, id: Str, later: Int, earlier: Int) -> Bool {
  is_to_do(db, id, later)
    and comes_after(order_of(db, id), later, earlier)
    and not has_finding(db, id, earlier)
    and db.set_aside.row((id, earlier)) is none
}

pub spec fn is_ready(db: State, id: Str, inspection: Int) -> Bool {
  is_to_do(db, id, inspection) and every earlier: Int { not waits_for(db, id, inspection, earlier) }
}

// A seat for each member whose vote counts, which is none if they haven't voted.
pub spec fn seats(db: State, id: Str, cause: Int, inspection: Int) -> [Prediction?] {
  board_for(db, id, inspection).map(member => vote_of(db, id, cause, inspection, member))
}

pub spec fn backers(
  db: State,
  id: Str,
  cause: Int,
  inspection: Int,
  prediction: Prediction,
) -> Int {
  seats(db, id, cause, inspection).count(vote => vote == some(prediction))
}

pub spec fn is_agreed(
  db: State,
  id: Str,
  cause: Int,
  inspection: Int,
  prediction: Prediction,
) -> Bool {
  votes = backers(db, id, cause, inspection, prediction)
  votes > 0 and 3 * votes >= 2 * board_for(db, id, inspection).size
}

pub spec fn is_disputed(db: State, id: Str, cause: Int, inspection: Int) -> Bool {
  votes = seats(db, id, cause, inspection)
  (every prediction: Prediction { not is_agreed(db, id, cause, inspection, prediction) })
    and any a in votes {
      any b in votes { a is not none and b is not none and a != b }
    }
}

pub spec fn contradicts(db: State, id: Str, inspection: Int, cause: Int) -> Bool {
  (was_found(db, id, inspection, :positive) and is_agreed(db, id, cause, inspection, :negative))
    or (was_found(db, id, inspection, :negative)
      and is_agreed(db, id, cause, inspection, :positive))
}

pub spec fn is_ruled_out(db: State, id: Str, cause: Int) -> Bool {
  any inspection: Int {
    is_listed(db, id, :inspection, inspection) and contradicts(db, id, inspection, cause)
  }
}

pub spec fn is_still_disputed(db: State, id: Str, cause: Int, inspection: Int) -> Bool {
  is_disputed(db, id, cause, inspection)
    and is_to_do(db, id, inspection)
    and not is_ruled_out(db, id, cause)
}

// Whether the member is asked for their vote on a cause and an inspection, if both are listed.
pub spec fn needs_vote(db: State, id: Str, cause: Int, inspection: Int, member: Str) -> Bool {
  may_vote(db, id, inspection, member)
    and not is_ruled_out(db, id, cause)
    and db.votes.row((id, inspection, cause, member)) is none
}

pub spec fn may_vote(db: State, id: Str, inspection: Int, member: Str) -> Bool {
  db.investigations.row(id) is some(investigation)
    and investigation.board.has(member)
    and db.conclusions.row(id) is none
    and db.locks.row((id, inspection)) is none
    and db.set_aside.row((id, inspection)) is none
}

// Each of `causes` that's agreed to predict a positive finding is separated from each that's agreed
// to predict a negative one.
pub spec fn pairs_separated(db: State, id: Str, inspection: Int, causes: [Int]) -> Int {
  causes.count(cause => is_agreed(db, id, cause, inspection, :positive))
    * causes.count(cause => is_agreed(db, id, cause, inspection, :negative))
}

// Whether `other`'s pairs count toward the worth of a ready inspection.
pub spec fn counts_toward(db: State, id: Str, inspection: Int, other: Int) -> Bool {
  is_listed(db, id, :inspection, other)
    and is_ready(db, id, inspection)
    and (other == inspection or waits_for(db, id, other, inspection))
}

// One that isn't ready is worth nothing.
pub spec fn is_worth(db: State, id: Str, inspection: Int, surviving: [Int], worth: Int) -> Bool {
  (every other: Int {
    if counts_toward(db, id, inspection, other) {
      pairs_separated(db, id, other, surviving) <= worth
    }
  })
    and (worth == 0 or any other: Int {
      counts_toward(db, id, inspection, other)
        and pairs_separated(db, id, other, surviving) == worth
    })
}

// Whether no ready inspection is worth more than that.
pub spec fn is_unbeaten(db: State, id: Str, surviving: [Int], worth: Int) -> Bool {
  every rival: Int {
    every other: Int {
      if is_listed(db, id, :inspection, rival) and counts_toward(db, id, rival, other) {
        pairs_separated(db, id, other, surviving) <= worth
      }
    }
  }
}

pub spec fn is_recommended(db: State, id: Str, inspection: Int, surviving: [Int]) -> Bool {
  db.conclusions.row(id) is none and any other: Int {
    pairs = pairs_separated(db, id, other, surviving)
    counts_toward(db, id, inspection, other) and pairs > 0 and is_unbeaten(db, id, surviving, pairs)
  }
}

// Whether `numbers` has each cause that's listed, or each inspection, just once and nothing else.
pub spec fn are_all_listed(db: State, id: Str, kind: Kind, numbers: [Int]) -> Bool {
  numbers.all_distinct(number => number)
    and every number: Int { numbers.has(number) == is_listed(db, id, kind, number) }
}

// Once an inspection is locked, the board is forever taken to have predicted just what it had then.
pub spec fn has_no_hindsight(before: State, after: State) -> Bool {
  every id: Text {
    every inspection: Int {
      if before.locks.row((id, inspection)) is not none {
        board_for(after, id, inspection) == board_for(before, id, inspection) and every cause: Int {
          every member: Text {
            vote_of(after, id, cause, inspection, member)
              == vote_of(before, id, cause, inspection, member)
          }
        }
      }
    }
  }
}

// Nothing is begun that could spoil an inspection that has to come first. From then on it's locked,
// with the votes and the board that it had.
pub spec fn begins_safely(before: State, after: State) -> Bool {
  every id: Text {
    every inspection: Int {
      if before.beginnings.row((id, inspection)) is none
          and after.beginnings.row((id, inspection)) is not none {
        is_ready(before, id, inspection)
          and after.locks.row((id, inspection)) is not none
          and board_for(after, id, inspection) == board_for(before, id, inspection)
          and every cause: Int {
            every member: Text {
              vote_of(after, id, cause, inspection, member)
                == vote_of(before, id, cause, inspection, member)
            }
          }
      }
    }
  }
}

// Once an inspection has been listed, and while another member can sign in, nobody decides anyone
// else's seat, or takes one, unless a second person has approved a request.
pub spec fn nobody_acts_alone(before: State, after: State, accounts: Members, actor: Str) -> Bool {
  every id: Text {
    if before.last_numbers.row((id, Kind.inspection.letter)) is not none
        and before.investigations.row(id) is some(was)
        and after.investigations.row(id) is some(now)
        and (any other in was.board { other != actor and can_sign_in(accounts, other) })
        and not (before.board_requests.row(id) is some(request)
          and any other in request.approvals { other != actor }) {
      (every member in now.board { was.board.has(member) })
        and every member in was.board { member == actor or now.board.has(member) }
    }
  }
}

// Whether those words are an investigation's title or description, or are somewhere on its record.
spec fn can_be_read(db: State, id: Str, words: Str) -> Bool {
  (db.investigations.row(id) is some(it)
      and (it.wording.title == words or it.wording.detail == words))
    or any key: Text {
      db.record.row((id, key)) is some(stored)
        and stored.read(private_rows.read_as(id)) is some(entry)
        and entry.text.contains(words)
    }
}

// The board can always read what it voted under.
pub spec fn loses_no_words(before: State, after: State) -> Bool {
  every id: Text {
    every words: Text {
      if not words.is_blank() and can_be_read(before, id, words) { can_be_read(after, id, words) }
    }
  }
}
