// What the server saves, and the rules that it follows. Rows are held in memory, and each change is
// synced to a log on disk before the reply is sent.
import server/members
import server/private_rows { Private }
import server/saved_state
import server/store
import ../share/terms { Kind }
import ./brief
import ./links
import ./roles { Role }
import ./rows {
  Beginning, Board, BoardRequest, Conclusion, Entry, Finding, Investigation, Link, Listing, Reason,
  UserName, Vote,
}
import ./rules

// An investigation, a Kind's letter and a number.
pub type ListingKey = (Text, Text, Int)

// An investigation, an inspection's number, a cause's number and a voter.
pub type VoteKey = (Text, Int, Int, Text)

// The inspection comes first only in a saved key, so code makes its keys here.
pub fn vote_key(id: Str, cause: Int, inspection: Int, voter: Str) -> VoteKey {
  (id, inspection, cause, voter)
}

pub data VoteIndexes { listing: store.Index<ListingKey>, voter: store.Index<(Text, Text)> }

pub VoteIndexes is store.Indexes<VoteKey, Private<Vote>> {
  fn add_keys(edit self, key: VoteKey, _vote: Private<Vote>) {
    (id, inspection, cause, voter) = key
    @listing.add((id, Kind.cause.letter, cause))
    @listing.add((id, Kind.inspection.letter, inspection))
    @voter.add((id, voter))
  }
}

pub type State {
  // By user id. Show these to others, and not email addresses.
  pub names: store.Table<Text, UserName> = store.Table(),
  pub investigations: store.Table<Text, Investigation> = store.Table(),

  // The keys of the rest start with an investigation's id, and it owns their private rows.
  pub board_requests: store.Table<Text, BoardRequest> = store.Table(),  // the one that's waiting
  pub listings: store.Table<ListingKey, Listing> = store.Table(),
  pub last_numbers: store.Table<(Text, Text), Int> = store.Table(),  // for each Kind's letter
  pub votes: store.Table<VoteKey, Private<Vote>, store.InMemory, VoteIndexes> = store.Table(),
  pub set_aside: store.Table<(Text, Int), Reason> = store.Table(),  // by inspection
  pub orders: store.Table<Text, List<Link>> = store.Table(),
  pub beginnings: store.Table<(Text, Int), Beginning> = store.Table(),  // kept after the finding

  // An inspection is locked with the board as it was when it began, or else when its finding was
  // entered.
  pub locks: store.Table<(Text, Int), Board> = store.Table(),

  // An inspection's finding is its entry 0, and any corrections follow it. The last one stands.
  pub findings: store.Table<(Text, Int, Int), Private<Finding>> = store.Table(),
  pub conclusions: store.Table<Text, Private<Conclusion>> = store.Table(),
  pub record: store.Table<(Text, Text), Private<Entry>> = store.Table(),
}

pub State is store.Tables

pub fn State.has_votes_on(self, listing: ListingKey) -> Bool {
  @votes.count_by(it => it.listing, listing) > 0
}

pub fn State.has_voted(self, id: Str, member: Str) -> Bool {
  @votes.count_by(it => it.voter, (id, member)) > 0
}

// This stays true if the inspection is removed, since its number is never used again.
pub fn State.has_had_inspection(self, id: Str) -> Bool {
  @last_numbers.has((id, Kind.inspection.letter))
}

pub fn State.order(self, id: Str) -> List<Link> {
  claim result == brief.order_of(self, id)

  @orders.get(id) else []
}

pub fn State.has_link(self, id: Str, inspection: Int) -> Bool {
  claim result == any link in brief.order_of(self, id) {
    inspection == link.later or inspection == link.earlier
  }

  @order(id).any(link => link.later == inspection or link.earlier == inspection)
}

pub fn State.is_locked(self, id: Str, inspection: Int) -> Bool { @locks.has((id, inspection)) }

pub fn State.has_finding(self, id: Str, inspection: Int) -> Bool {
  claim result == brief.has_finding(self, id, inspection)

  @findings.count_under((id, inspection)) > 0
}

// The inspections that have begun, and have no finding yet.
pub fn State.under_way(self, id: Str) -> List<Int> {
  claim every inspection: Int {
    result.has(inspection) == brief.is_under_way(self, id, inspection)
  }

  @beginnings.all().under(id).keys().map(key => key.1).filter(it => not @has_finding(id, it))
}

fn State.is_to_do(self, id: Str, inspection: Int) -> Bool {
  not @beginnings.has((id, inspection)) and @holds_up_others(id, inspection)
}

fn State.holds_up_others(self, id: Str, inspection: Int) -> Bool {
  not @has_finding(id, inspection) and not @set_aside.has((id, inspection))
}

// In order of their numbers. Only an inspection that's still to be done waits for any.
pub fn State.waits_for(self, id: Str, inspection: Int) -> List<Int> {
  claim every earlier: Int {
    result.has(earlier) == brief.waits_for(self, id, inspection, earlier)
  }

  if not @is_to_do(id, inspection) { return [] }
  links.all_before(@order(id), inspection).keys().filter(it => @holds_up_others(id, it)).sorted()
}

// Where an inspection's finding goes, or the next correction of it.
pub fn State.next_entry(self, id: Str, inspection: Int) -> Int {
  claim every entry: Int {
    entry < result or @findings.row((id, inspection, entry)) is none
  }

  entries = @findings.all().under((id, inspection)).keys().map(key => key.2)
  (entries.max() else -1) + 1
}

// The rules and the mutations both go by the index, so only this would notice a slip in it.
pub proof fn every_vote_is_indexed(db: State, id: Text, inspection: Int, cause: Int, voter: Text) {
  claim if db.votes.row((id, inspection, cause, voter)) is not none {
    db.has_votes_on((id, Kind.cause.letter, cause))
      and db.has_votes_on((id, Kind.inspection.letter, inspection))
      and db.has_voted(id, voter)
  }
}

pub const database = saved_state.Database<State>.new()

// Users sign in with an email address that they've shown is theirs. Their session is in a cookie.
pub const store_options: saved_state.Options = saved_state.Options {
  members: members.Options {
    token_transport: :cookie,
    names: :confirmed_emails,
    // So that an admin who leaves can be removed by another. Any admin can then demote or disable
    // the rest, so say that in your README.
    top_role: Role.admin.rank(),
  },
}

pub State is saved_state.Stored {
  keeps_members = true
  keeps_jobs = true
  staff_role = Role.staff.rank()  // The lowest rank for an export that takes `Staff`.

  // This runs after every change, and nothing is saved if a rule is broken. Each `proved require`
  // has the prover show that no mutation can break its rule, including any that's added later.
  // A rule's proof carries the facts of those above it, so the sections that are hardest to prove
  // come last. The log, and rules.tests, name only the first rule that a change breaks.
  fn rules(before: State, after: State, edit tx: saved_state.Tx) {
    // A new table won't compile until it's listed here, as a reminder to give it rules.
    State {
      names: _,
      investigations: _,
      board_requests: _,
      listings: _,
      last_numbers: _,
      votes: _,
      set_aside: _,
      orders: _,
      beginnings: _,
      locks: _,
      findings: _,
      conclusions: _,
      record: _,
    } = after

    // ## Names and investigations

    named_by_staff = tx.keeps_rule(
      "only staff can set someone else's name",
      rules.only_staff_name_others(before, after, tx),
    )
    proved require named_by_staff

    opened_by_staff = tx.keeps_rule(
      "only staff open an investigation, and they chair it",
      rules.only_staff_open_investigations(before, after, tx),
    )
    proved require opened_by_staff

    edited_by_chair = tx.keeps_rule(
      "only the chair edits an investigation",
      rules.only_the_chair_edits(before, after, tx),
    )
    proved require edited_by_chair

    // ## The record

    record_is_kept =
      tx.keeps_rule("the record is never edited", rules.record_only_grows(before, after))
    proved require record_is_kept

    is_recorded =
      tx.keeps_rule("each change is on the record", rules.changes_are_recorded(before, after))
    proved require is_recorded

    // ## The board

    board_set_by_chair = tx.keeps_rule(
      "only the chair or an admin changes who else is on the board",
      rules.only_the_chair_changes_the_board(before, after, tx),
    )
    proved require board_set_by_chair

    voters_stay = tx.keeps_rule(
      "only an admin takes someone who has voted off the board",
      rules.voters_keep_their_seats(before, after, tx),
    )
    proved require voters_stay

    board_approves = tx.keeps_rule(
      "once an inspection is listed, two-thirds of the board approve who joins it or is taken off",
      rules.the_board_approves_its_changes(before, after, tx),
    )
    proved require board_approves

    own_approvals = tx.keeps_rule(
      "only a member approves, in their own name, and what they approved isn't altered",
      rules.members_give_their_own_approvals(before, after, tx),
    )
    proved require own_approvals

    asked_by_chair = tx.keeps_rule(
      "only the chair or an admin makes or withdraws a request",
      rules.only_the_chair_asks_or_withdraws(before, after, tx),
    )
    proved require asked_by_chair

    requests_lapse = tx.keeps_rule(
      "no request outlasts the board that it was put to",
      rules.requests_end_with_their_board(before, after),
    )
    proved require requests_lapse

    // ## Causes and inspections

    listed_by_members = tx.keeps_rule(
      "members list their own causes and inspections, which the chair may also change",
      rules.members_list_their_own(before, after, tx),
    )
    proved require listed_by_members

    numbers_are_new =
      tx.keeps_rule("a number is never used again", rules.numbers_are_not_reused(before, after))
    proved require numbers_are_new

    wording_stays = tx.keeps_rule(
      "what has votes isn't reworded or removed",
      rules.what_has_votes_stays(before, after),
    )
    proved require wording_stays

    // ## Votes

    own_votes = tx.keeps_rule(
      "only a board member votes, and in their own name",
      rules.members_cast_their_own_votes(before, after, tx),
    )
    proved require own_votes

    votes_on_listed = tx.keeps_rule(
      "a vote is on a cause and an inspection that are listed",
      rules.votes_are_on_what_is_listed(before, after),
    )
    proved require votes_on_listed

    // ## Locks, beginnings and findings

    votes_locked = tx.keeps_rule(
      "no vote changes once its inspection is locked",
      rules.locked_votes_stay(before, after),
    )
    proved require votes_locked

    inspections_locked = tx.keeps_rule(
      "a locked inspection isn't reworded or removed",
      rules.locked_inspections_stay(before, after),
    )
    proved require inspections_locked

    findings_lock = tx.keeps_rule(
      "a finding locks its inspection, with the board of the day",
      rules.findings_lock_with_the_board(before, after),
    )
    proved require findings_lock

    findings_kept = tx.keeps_rule(
      "no finding or lock is edited or removed",
      rules.findings_and_locks_are_kept(before, after),
    )
    proved require findings_kept

    locks_have_grounds = tx.keeps_rule(
      "only a listed inspection is locked, and only by its beginning or its finding",
      rules.locks_have_grounds(before, after),
    )
    proved require locks_have_grounds

    corrections_go_last = tx.keeps_rule(
      "a correction goes after the entries that it corrects",
      rules.corrections_go_last(before, after),
    )
    proved require corrections_go_last

    beginnings_lock = tx.keeps_rule(
      "beginning an inspection locks it, and one that's locked isn't begun",
      rules.beginnings_lock(before, after),
    )
    proved require beginnings_lock

    begun_by_chair = tx.keeps_rule(
      "only the chair begins an inspection, which names them and the time",
      rules.only_the_chair_begins(before, after, tx),
    )
    proved require begun_by_chair

    found_by_chair = tx.keeps_rule(
      "only the chair enters a finding",
      rules.only_the_chair_enters_findings(before, after, tx),
    )
    proved require found_by_chair

    // ## Setting aside

    set_aside_by_chair = tx.keeps_rule(
      "only the chair sets aside an inspection, and not once it's locked",
      rules.only_the_chair_sets_aside(before, after, tx),
    )
    proved require set_aside_by_chair

    set_aside_stays = tx.keeps_rule(
      "what's set aside takes no vote, beginning or finding, and isn't reworded or removed",
      rules.what_is_set_aside_stays(before, after),
    )
    proved require set_aside_stays

    // ## Conclusions

    concluded_by_chair = tx.keeps_rule(
      "only the chair concludes or reopens",
      rules.only_the_chair_concludes(before, after, tx),
    )
    proved require concluded_by_chair

    concluded_stays = tx.keeps_rule(
      "a concluded investigation takes no listing, vote, link, beginning or finding",
      rules.concluded_work_stays(before, after),
    )
    proved require concluded_stays

    work_is_finished = tx.keeps_rule(
      "nothing is concluded while an inspection is under way",
      rules.conclusions_wait_for_findings(before, after),
    )
    proved require work_is_finished

    // ## Who did it, and when

    entries_signed = tx.keeps_rule(
      "an entry names who made the change, and when",
      rules.entries_are_signed(before, after, tx),
    )
    proved require entries_signed

    recorded_by_insiders = tx.keeps_rule(
      "only the board or an admin adds to the record",
      rules.only_insiders_add_entries(before, after, tx),
    )
    proved require recorded_by_insiders

    findings_signed = tx.keeps_rule(
      "a finding or a conclusion names who entered it, and when",
      rules.findings_and_conclusions_are_signed(before, after, tx),
    )
    proved require findings_signed

    votes_dated = tx.keeps_rule(
      "a vote has the time that it was cast",
      rules.votes_are_dated(before, after, tx),
    )
    proved require votes_dated

    // ## The order

    begun_in_order = tx.keeps_rule(
      "an inspection that's waiting isn't begun",
      rules.nothing_that_waits_is_begun(before, after),
    )
    proved require begun_in_order

    ordered_by_chair = tx.keeps_rule(
      "only the chair changes the order, and only what's still to be done is put after another",
      rules.only_the_chair_orders(before, after, tx),
    )
    proved require ordered_by_chair

    links_are_listed = tx.keeps_rule(
      "a link is between inspections that are listed, and those aren't removed",
      rules.links_are_between_what_is_listed(before, after),
    )
    proved require links_are_listed

    has_no_circle =
      tx.keeps_rule("the order never has a circle", rules.no_circle_is_made(before, after))
    proved require has_no_circle

    // ## What the record keeps of whatever is replaced

    second_thoughts_recorded = tx.keeps_rule(
      "a vote that's changed or taken back is on the record",
      rules.second_thoughts_are_recorded(before, after),
    )
    proved require second_thoughts_recorded

    reasons_quoted = tx.keeps_rule(
      "a reason that's reworded or lost is quoted on the record",
      rules.lost_reasons_are_quoted(before, after),
    )
    proved require reasons_quoted

    wording_quoted = tx.keeps_rule(
      "an investigation's title or description that's replaced is quoted on the record",
      rules.replaced_titles_and_descriptions_are_quoted(before, after),
    )
    proved require wording_quoted

    // ## The harms that those rules are there to prevent

    if not tx.skips_proof {
      proved require brief.has_no_hindsight(before, after)
      proved require brief.begins_safely(before, after)
      proved require brief.nobody_acts_alone(before, after, tx.members, tx.user_id)
      proved require brief.loses_no_words(before, after)
    }
  }

  // A start runs these with an empty `before`, on rows that another release may have saved. It
  // refuses to serve rows that would reopen votes that were locked, be left out of the count, or
  // have an inspection wait for ever.
  fn invariants(before: State, after: State, edit checks: saved_state.Checks) {
    checks.guard_rule("each finding has its lock", rules.findings_are_locked(before, after))
    checks.guard_rule("each beginning has its lock", rules.beginnings_lock(before, after))
    checks.guard_rule(
      "each lock has its beginning or its finding",
      rules.locks_have_grounds(before, after),
    )
    checks.guard_rule(
      "each vote's cause and inspection are listed",
      rules.votes_are_on_what_is_listed(before, after),
    )
    checks.guard_rule(
      "each link's inspections are listed",
      rules.links_are_between_what_is_listed(before, after),
    )
    checks.guard_rule("no order has a circle", rules.no_circle_is_made(before, after))
    checks.guard_rule(
      "each listing's number has been counted",
      rules.numbers_are_not_reused(before, after),
    )
    checks.guard_rule(
      "an investigation owns the private rows under its id",
      rules.investigations_own_their_rows(before, after),
    )
  }
}
