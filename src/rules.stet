// What a change may do to the saved rows. Each function compares the State before a change with
// the State after it. State.rules, in state.stet, holds every change to them, in these sections
// and in this order.
import server/members { Members }
import server/private_rows { Private }
import server/saved_state { Tx }
import ../share/terms { Kind }
import ./brief
import ./links
import ./roles { Role }
import ./rows { Board, BoardChange, BoardRequest }
import ./state { State }

// ## Names and investigations

pub fn only_staff_name_others(before: State, after: State, tx: Tx) -> Bool {
  tx.role >= Role.staff.rank()
    or after.names.all_changes(before.names, (id, _, _) => id == tx.user_id)
}

pub fn only_staff_open_investigations(before: State, after: State, tx: Tx) -> Bool {
  after.investigations.all_changes(before.investigations, (_, was, now) => {
    was is not none or (tx.role >= Role.staff.rank() and now?.chair == tx.user_id)
  })
}

pub fn only_the_chair_edits(before: State, after: State, tx: Tx) -> Bool {
  after.investigations.all_changes(before.investigations, (_, was, now) => {
    previous = was else return true
    current = now else return false
    previous.chair == tx.user_id or current.wording == previous.wording
  })
}

// ## The record

pub fn record_only_grows(before: State, after: State) -> Bool {
  after.record.all_old_rows(before.record, _ => false)
}

pub fn changes_are_recorded(before: State, after: State) -> Bool {
  after.investigations.all_changes(
    before.investigations,
    (id, _, _) => has_new_entry(before, after, id),
  )
    and after.conclusions.all_changes(
      before.conclusions,
      (id, _, _) => has_new_entry(before, after, id),
    )
    and after.board_requests.all_changes(
      before.board_requests,
      (id, was, now) => was?.id == now?.id or has_new_entry(before, after, id),
    )
    and all_with_changed_work(before, after, id => has_new_entry(before, after, id))
}

// ## The board

pub fn only_the_chair_changes_the_board(before: State, after: State, tx: Tx) -> Bool {
  after.investigations.all_changes(before.investigations, (id, was, now) => {
    (some(previous), some(current)) = (was, now) else return true
    if previous.chair == tx.user_id or tx.role >= Role.admin.rank() { return true }
    if current.chair != previous.chair { return false }
    if keeps_all_but(previous.board, current.board, tx.user_id) { return true }

    // A member's approval can carry out what one of them asked for.
    request_for(before, id, previous.board, current.board) is some(request)
      and (request.asker == previous.chair or is_admin(tx, request.asker))
  })
}

pub fn voters_keep_their_seats(before: State, after: State, tx: Tx) -> Bool {
  tx.role >= Role.admin.rank()
    or after.investigations.all_changes(before.investigations, (id, was, now) => {
      (some(previous), some(current)) = (was, now) else return true
      request = request_for(before, id, previous.board, current.board)
      if request is some(it) and is_admin(tx, it.asker) { return true }
      previous.board.all(
        member => current.board.has(member)
          or member == tx.user_id
          or not before.has_voted(id, member)
      )
    })
}

pub fn the_board_approves_its_changes(before: State, after: State, tx: Tx) -> Bool {
  after.investigations.all_changes(before.investigations, (id, was, now) => {
    (some(previous), some(current)) = (was, now) else return true
    if not after.last_numbers.has((id, Kind.inspection.letter)) { return true }
    if keeps_all_but(previous.board, current.board, tx.user_id) { return true }

    // Whoever makes a change approves of it, and so do those who approved a request for just that.
    has_enough(previous.board, tx.members, tx.user_id, tx.role, Set())
      or (request_for(before, id, previous.board, current.board) is some(request)
        and has_enough(previous.board, tx.members, tx.user_id, tx.role, request.approvals))
  })
}

pub fn has_enough(
  board: Board,
  accounts: Members,
  user_id: Str,
  role: Int,
  others: Set<Text>,
) -> Bool {
  // While another member can sign in, one person is never enough.
  claim if result and any other in board { other != user_id and can_sign_in(accounts, other) } {
    any other in others { other != user_id }
  }

  able = board.count(member => can_sign_in(accounts, member))
  approving = board.count(
    member => can_sign_in(accounts, member) and (member == user_id or others.has(member))
  )
  if able == 0 { role >= Role.admin.rank() } else { 3 * approving >= 2 * able }
}

pub fn members_give_their_own_approvals(before: State, after: State, tx: Tx) -> Bool {
  after.board_requests.all_changes(before.board_requests, (id, was, now) => {
    request = now else return true
    is_unaltered = if was is some(earlier) {
      (request.id, request.asker, request.change) == (earlier.id, earlier.asker, earlier.change)
        and request.approvals.has_all(earlier.approvals)
    } else {
      true
    }

    is_unaltered and request.approvals.all(member => {
      was?.approvals.has(member) == true
        or (member == tx.user_id and is_on_board(before, id, member))
    })
  })
}

// Anyone else ends a request only by changing the board, or if the board is already as it asks.
pub fn only_the_chair_asks_or_withdraws(before: State, after: State, tx: Tx) -> Bool {
  after.board_requests.all_changes(before.board_requests, (id, was, now) => {
    may_ask = is_chair(before, id, tx.user_id) or tx.role >= Role.admin.rank()
    match (was, now) {
      (none, some(request)) => may_ask and request.asker == tx.user_id
      (some(request), none) => may_ask
        or has_changed_board(before, after, id)
        or (after.investigations.get(id) is some(it)
          and is_just(request.change, it.board, it.board))
      else => true
    }
  })
}

pub fn requests_end_with_their_board(before: State, after: State) -> Bool {
  after.investigations.all_changes(before.investigations, (id, _, _) => {
    not (after.board_requests.has(id) and has_changed_board(before, after, id))
  })
}

fn is_admin(tx: Tx, user_id: Str) -> Bool {
  tx.members.get(user_id) is some(account) and account.role >= Role.admin.rank()
}

fn can_sign_in(accounts: Members, user_id: Str) -> Bool {
  accounts.get(user_id) is some(account) and not account.disabled and not account.invited
}

fn keeps_all_but(previous: Board, current: Board, member: Str) -> Bool {
  previous.has_all(current) and previous.all(other => other == member or current.has(other))
}

// The waiting request, if it asks for the very change that turns `previous` into `current`.
fn request_for(db: State, id: Str, previous: Board, current: Board) -> BoardRequest? {
  request = try db.board_requests.get(id)
  if is_just(request.change, previous, current) { request } else { none }
}

fn is_just(change: BoardChange, previous: Board, current: Board) -> Bool {
  match change {
    :seat(people) => current.has_all(previous)
      and current.has_all(people)
      and current.all(member => previous.has(member) or people.has(member))
    :unseat(member) => not current.has(member) and keeps_all_but(previous, current, member)
  }
}

fn has_changed_board(before: State, after: State, id: Str) -> Bool {
  previous = before.investigations.get(id) else return false
  current = after.investigations.get(id) else return false
  not previous.board.same_as(current.board)
}

// ## Causes and inspections

pub fn members_list_their_own(before: State, after: State, tx: Tx) -> Bool {
  after.listings.all_changes(before.listings, ((id, _, _), was, now) => {
    author = was?.author else tx.user_id
    is_on_board(before, id, tx.user_id)
      and (author == tx.user_id or is_chair(before, id, tx.user_id))
      and (now is none or now?.author == author)
  })
}

// A new listing's number is past its counter, which then catches up with it and never goes back.
pub fn numbers_are_not_reused(before: State, after: State) -> Bool {
  after.last_numbers.all_changes(before.last_numbers, (_, was, now) => {
    now is some(last) and last > (was else 0)
  })
    and after.listings.all_changes(before.listings, ((id, letter, number), was, _) => {
      was is not none or last_number(before, id, letter) < number <= last_number(after, id, letter)
    })
}

fn last_number(db: State, id: Str, letter: Str) -> Int { db.last_numbers.get((id, letter)) else 0 }

pub fn what_has_votes_stays(before: State, after: State) -> Bool {
  after.listings.all_changes(before.listings, (key, was, _) => {
    was is none or not (before.has_votes_on(key) or after.has_votes_on(key))
  })
}

// ## Votes

pub fn members_cast_their_own_votes(before: State, after: State, tx: Tx) -> Bool {
  after.votes.all_changes(before.votes, ((id, _, _, voter), _, _) => {
    voter == tx.user_id and is_on_board(before, id, voter)
  })
}

pub fn votes_are_on_what_is_listed(before: State, after: State) -> Bool {
  after.votes.all_changes(before.votes, ((id, inspection, cause, _), was, _) => {
    was is not none
      or (is_listed(after, id, :cause, cause) and is_listed(after, id, :inspection, inspection))
  })
}

// ## Locks, beginnings and findings

pub fn locked_votes_stay(before: State, after: State) -> Bool {
  after.votes.all_changes(
    before.votes,
    ((id, inspection, _, _), _, _) => not after.locks.has((id, inspection)),
  )
}

pub fn locked_inspections_stay(before: State, after: State) -> Bool {
  after.listings.all_changes(before.listings, ((id, letter, number), was, _) => {
    was is none or letter != Kind.inspection.letter or not after.locks.has((id, number))
  })
}

pub fn findings_lock_with_the_board(before: State, after: State) -> Bool {
  findings_are_locked(before, after)
    and after.locks.all_changes(before.locks, ((id, _), _, board) => {
      board is some(locked)
        and before.investigations.get(id) is some(investigation)
        and locked.same_as(investigation.board)
    })
}

pub fn findings_are_locked(before: State, after: State) -> Bool {
  after.findings.all_changes(
    before.findings,
    ((id, inspection, _), _, _) => after.locks.has((id, inspection)),
  )
}

pub fn findings_and_locks_are_kept(before: State, after: State) -> Bool {
  after.findings.all_old_rows(before.findings, _ => false)
    and after.locks.all_old_rows(before.locks, _ => false)
}

pub fn locks_have_grounds(before: State, after: State) -> Bool {
  after.locks.all_changes(before.locks, ((id, inspection), _, _) => {
    (after.beginnings.has((id, inspection)) or after.findings.count_under((id, inspection)) > 0)
      and is_listed(after, id, :inspection, inspection)
  })
}

// The last entry stands, so a correction that went anywhere else would be overruled by an older
// one.
pub fn corrections_go_last(before: State, after: State) -> Bool {
  after.findings.all_changes(before.findings, ((id, inspection, entry), _, _) => {
    entry >= before.next_entry(id, inspection)
  })
}

// A beginning always comes with a new lock, so it's never edited or removed.
pub fn beginnings_lock(before: State, after: State) -> Bool {
  after.beginnings.all_changes(before.beginnings, (key, was, _) => {
    was is none and not before.locks.has(key) and after.locks.has(key)
  })
}

pub fn only_the_chair_begins(before: State, after: State, tx: Tx) -> Bool {
  after.beginnings.all_changes(before.beginnings, ((id, _), _, now) => {
    is_chair(before, id, tx.user_id) and now?.author == tx.user_id and now?.at == tx.now
  })
}

pub fn only_the_chair_enters_findings(before: State, after: State, tx: Tx) -> Bool {
  after.findings.all_changes(
    before.findings,
    ((id, _, _), _, _) => is_chair(before, id, tx.user_id),
  ) and after.locks.all_changes(before.locks, ((id, _), _, _) => is_chair(before, id, tx.user_id))
}

// ## Setting aside

pub fn only_the_chair_sets_aside(before: State, after: State, tx: Tx) -> Bool {
  after.set_aside.all_changes(before.set_aside, ((id, inspection), _, reason) => {
    is_chair(before, id, tx.user_id) and (reason is none or not after.locks.has((id, inspection)))
  })
}

pub fn what_is_set_aside_stays(before: State, after: State) -> Bool {
  after.votes.all_changes(before.votes, ((id, inspection, _, _), _, _) => {
    not is_set_aside(before, after, id, inspection)
  })
    and after.locks.all_changes(before.locks, ((id, inspection), _, _) => {
      not is_set_aside(before, after, id, inspection)
    })
    and after.listings.all_changes(before.listings, ((id, letter, number), was, _) => {
      was is none or letter != Kind.inspection.letter or not is_set_aside(before, after, id, number)
    })
}

// ## Conclusions

pub fn only_the_chair_concludes(before: State, after: State, tx: Tx) -> Bool {
  after.conclusions.all_changes(before.conclusions, (id, _, _) => is_chair(before, id, tx.user_id))
}

pub fn concluded_work_stays(before: State, after: State) -> Bool {
  after.votes.all_changes(before.votes, ((id, _, _, _), _, _) => not before.conclusions.has(id))
    and all_with_changed_work(before, after, id => not before.conclusions.has(id))
}

pub fn conclusions_wait_for_findings(before: State, after: State) -> Bool {
  after.conclusions.all_changes(before.conclusions, (id, _, now) => {
    now is none or after.under_way(id).is_empty()
  })
}

// ## Who did it, and when

pub fn entries_are_signed(before: State, after: State, tx: Tx) -> Bool {
  after.record.all_changes(before.record, ((id, _), _, now) => {
    inside(now, id) is some(entry) and entry.author == tx.user_id and entry.at == tx.now
  })
}

pub fn only_insiders_add_entries(before: State, after: State, tx: Tx) -> Bool {
  after.record.all_changes(before.record, ((id, _), _, _) => {
    is_on_board(before, id, tx.user_id)
      or is_on_board(after, id, tx.user_id)
      or tx.role >= Role.admin.rank()
  })
}

pub fn findings_and_conclusions_are_signed(before: State, after: State, tx: Tx) -> Bool {
  after.findings.all_changes(before.findings, ((id, _, _), _, now) => {
    inside(now, id) is some(finding) and finding.author == tx.user_id and finding.at == tx.now
  })
    and after.conclusions.all_changes(before.conclusions, (id, _, now) => {
      if now is none { return true }
      inside(now, id) is some(it) and it.author == tx.user_id and it.at == tx.now
    })
}

// The board goes by this time to tell whether a vote came after the answer could have been known.
pub fn votes_are_dated(before: State, after: State, tx: Tx) -> Bool {
  after.votes.all_changes(before.votes, ((id, _, _, _), was, now) => {
    if now is none { return true }
    vote = inside(now, id) else return false
    if inside(was, id) is some(earlier) and earlier.prediction == vote.prediction {
      return vote.cast_at == earlier.cast_at
    }

    vote.cast_at == tx.now
  })
}

// ## The order

pub fn nothing_that_waits_is_begun(before: State, after: State) -> Bool {
  after.beginnings.all_changes(before.beginnings, ((id, inspection), _, _) => {
    before.waits_for(id, inspection).is_empty()
  })
}

pub fn only_the_chair_orders(before: State, after: State, tx: Tx) -> Bool {
  after.orders.all_changes(before.orders, (id, was, now) => {
    earlier_links = was else []
    is_chair(before, id, tx.user_id) and (now else []).all(link => {
      earlier_links.has(link)
        or not (after.locks.has((id, link.later)) or is_set_aside(before, after, id, link.later))
    })
  })
}

pub fn links_are_between_what_is_listed(before: State, after: State) -> Bool {
  after.orders.all_changes(before.orders, (id, was, now) => {
    earlier_links = was else []
    (now else []).all(link => {
      earlier_links.has(link)
        or (is_listed(after, id, :inspection, link.later)
          and is_listed(after, id, :inspection, link.earlier))
    })
  })
    and after.listings.all_changes(before.listings, ((id, letter, number), _, now) => {
      now is not none or letter != Kind.inspection.letter or not after.has_link(id, number)
    })
}

// A start has no order in `before`, so it refuses any circle, and then no change can make one.
pub fn no_circle_is_made(before: State, after: State) -> Bool {
  after.orders.all_changes(before.orders, (_, was, now) => {
    links.in_circles(now else []).is_empty() or not links.in_circles(was else []).is_empty()
  })
}

// ## What the record keeps of whatever is replaced

// A first vote needs no entry, and nor does a first reason.
pub fn second_thoughts_are_recorded(before: State, after: State) -> Bool {
  after.votes.all_changes(before.votes, ((id, _, _, _), was, now) => {
    earlier = inside(was, id) else return true
    inside(now, id)?.prediction == earlier.prediction or has_new_entry(before, after, id)
  })
}

pub fn lost_reasons_are_quoted(before: State, after: State) -> Bool {
  after.votes.all_changes(before.votes, ((id, _, _, _), was, now) => {
    earlier = inside(was, id) else return true
    earlier.reason.is_blank()
      or (inside(now, id) is some(vote)
        and vote.prediction == earlier.prediction
        and vote.reason == earlier.reason)
      or is_newly_quoted(before, after, id, earlier.reason)
  })
}

pub fn replaced_titles_and_descriptions_are_quoted(before: State, after: State) -> Bool {
  after.investigations.all_changes(before.investigations, (id, was, now) => {
    earlier = was?.wording else return true
    current = now?.wording else return false
    is_kept_or_quoted(before, after, id, earlier.title, current.title)
      and is_kept_or_quoted(before, after, id, earlier.detail, current.detail)
  })
}

fn is_kept_or_quoted(before: State, after: State, id: Str, was: Str, now: Str) -> Bool {
  claim result == (now == was or brief.is_quoted(before, after, id, was))

  now == was or was.is_blank() or is_newly_quoted(before, after, id, was)
}

fn is_newly_quoted(before: State, after: State, id: Str, words: Str) -> Bool {
  after.record.all().under(id).reversed().keys().any(key => {
    not before.record.has(key)
      and inside(after.record.get(key), id) is some(entry)
      and entry.text.contains(words)
  })
}

// ## Private rows, which only State.invariants checks

pub fn investigations_own_their_rows(before: State, after: State) -> Bool {
  after.votes.all_changes(before.votes, ((id, _, _, _), _, now) => is_owned_by(now, id))
    and after.findings.all_changes(before.findings, ((id, _, _), _, now) => is_owned_by(now, id))
    and after.conclusions.all_changes(before.conclusions, (id, _, now) => is_owned_by(now, id))
    and after.record.all_changes(before.record, ((id, _), _, now) => is_owned_by(now, id))
}

fn is_owned_by<T>(stored: Private<T>?, investigation_id: Str) -> Bool {
  stored is none or stored?.owner == investigation_id
}

// ## Helpers that several sections use

fn is_on_board(db: State, id: Str, user_id: Str) -> Bool {
  db.investigations.get(id) is some(investigation) and investigation.board.has(user_id)
}

fn is_chair(db: State, id: Str, user_id: Str) -> Bool {
  db.investigations.get(id) is some(investigation) and investigation.chair == user_id
}

fn is_listed(db: State, id: Str, kind: Kind, number: Int) -> Bool {
  db.listings.has((id, kind.letter, number))
}

fn is_set_aside(before: State, after: State, id: Str, inspection: Int) -> Bool {
  before.set_aside.has((id, inspection)) or after.set_aside.has((id, inspection))
}

fn has_new_entry(before: State, after: State, id: Str) -> Bool {
  after.record.count_under(id) > before.record.count_under(id)
}

// Tests the id of each investigation in which a cause, an inspection, the order or a finding has
// changed, or an inspection has been begun, set aside or brought back.
fn all_with_changed_work(before: State, after: State, passes: fn(Str) -> Bool) -> Bool {
  after.listings.all_changes(before.listings, ((id, _, _), _, _) => passes(id))
    and after.findings.all_changes(before.findings, ((id, _, _), _, _) => passes(id))
    and after.set_aside.all_changes(before.set_aside, ((id, _), _, _) => passes(id))
    and after.orders.all_changes(before.orders, (id, _, _) => passes(id))
    and after.beginnings.all_changes(before.beginnings, ((id, _), _, _) => passes(id))
}

// Returns none if there's no row, or if the investigation doesn't own it. Its board couldn't read
// such a row, and another board could.
fn inside<T: Copy>(stored: Private<T>?, investigation_id: Str) -> T? {
  (try stored).read(private_rows.read_as(investigation_id))
}
