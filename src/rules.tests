// These tests break each rule on purpose. The mutations never do, so nothing else would notice if a
// rule were weakened or removed.
import server/members
import server/private_rows { Private }
import server/saved_state
import server/scenarios
import ../share/terms { Outcome, Prediction }
import ./rows {
  Beginning, BoardRequest, Conclusion, Entry, Finding, Investigation, Link, Listing, Title, Vote,
  Wording,
}
import ./state { database }

const staff = Role.staff.rank()
const admin = Role.admin.rank()

// Each change is made `now`, and the sample's votes were cast `earlier`.
const earlier = Moment.epoch()
const now = earlier + 1h

fn chaired_by(chair: Str, board: [Text]) -> Investigation {
  wording = Wording { title: "Gearbox", detail: "Chip light" }
  Investigation { wording, opened_at: earlier, chair, board: Set.of(board) }
}

fn listed_by(author: Str, title: Title = "Oil loss") -> Listing {
  Listing { wording: Wording { title }, author }
}

// Ann chairs the investigation "g", with Bo and Cy on its board. Bo has listed C1, C2 and I1, and
// voted on C2 for I1, as has Ann, with a reason. C3 was removed. I2 and I3 have their findings, and
// Bo voted on I2 too. I4 has been set aside, and I5 is only listed. "e" and "f" have the same
// board. "e" has just I1, which is under way, and "f" has nothing listed.
fn sample_state() -> State {
  var sample = State {}
  for id in ["e", "f", "g"] {
    sample.investigations.insert(id, chaired_by("ann", ["ann", "bo", "cy"]))
  }

  sample.listings.insert(("g", "C", 1), listed_by("bo"))
  sample.listings.insert(("g", "C", 2), listed_by("bo"))
  sample.listings.insert(("g", "I", 1), listed_by("bo"))
  put_vote(edit sample, 1, "bo", :positive, cast_at: earlier)
  explained = Vote { prediction: :positive, cast_at: earlier, reason: "The jets were dry" }
  sample.votes.insert(("g", 1, 2, "ann"), Private("g", explained))
  sample.listings.insert(("g", "I", 2), listed_by("ann"))
  put_vote(edit sample, 2, "bo", :positive, cast_at: earlier)
  put_finding(edit sample, 2, 0, :negative)
  sample.listings.insert(("g", "I", 3), listed_by("ann"))
  put_finding(edit sample, 3, 0, :negative)
  for number in [2, 3] {
    sample.locks.insert(("g", number), Set.of(["ann", "bo", "cy"]))
  }

  sample.listings.insert(("g", "I", 4), listed_by("ann"))
  sample.set_aside.insert(("g", 4), "No rig")
  sample.listings.insert(("g", "I", 5), listed_by("ann"))
  sample.last_numbers.insert(("g", "C"), 3)
  sample.last_numbers.insert(("g", "I"), 5)
  add_entry(edit sample, "g", "1", "Opened.")

  sample.listings.insert(("e", "I", 1), listed_by("ann"))
  sample.last_numbers.insert(("e", "I"), 1)
  sample.beginnings.insert(("e", 1), Beginning { author: "ann", at: earlier })
  sample.locks.insert(("e", 1), Set.of(["ann", "bo"]))
  sample
}

fn list_cause(edit db: State, number: Int, author: Str) {
  db.listings.put(("g", "C", number), listed_by(author))
  db.last_numbers.put(("g", "C"), number)
}

fn put_vote(
  edit db: State,
  inspection: Int,
  voter: Str,
  prediction: Prediction,
  cause: Int = 2,
  cast_at: Moment = now,
) {
  db.votes.put(("g", inspection, cause, voter), Private("g", Vote { prediction, cast_at }))
}

fn put_finding(
  edit db: State,
  inspection: Int,
  entry: Int,
  outcome: Outcome,
  author: Str = "ann",
  at: Moment = now,
) {
  db.findings.put(("g", inspection, entry), Private("g", Finding { outcome, note: "", author, at }))
}

fn conclude(edit db: State, author: Str = "ann", at: Moment = now) {
  db.conclusions.put("g", Private("g", Conclusion { summary: "Done.", author, at }))
}

fn add_entry(
  edit db: State,
  id: Str,
  entry_id: Str,
  text: Str,
  author: Str = "ann",
  at: Moment = now,
) {
  db.record.put((id, entry_id), Private(id, Entry { at, author, topic: :investigation, text }))
}

// Returns the name of the first rule that the edit breaks, or "" if it's allowed.
fn broken(
  user_id: Str,
  role: Int = 0,
  is_recorded: Bool = true,
  is_concluded: Bool = false,
  order: [(Int, Int)] = [],
  make_edit: fn(edit State),
) -> Text {
  var before = sample_state()
  if is_concluded { conclude(edit before) }
  put_order(edit before, order)
  var after = copy before, tx = saved_state.fake_tx(user_id, now, role)
  make_edit(edit after)
  if is_recorded {
    for id in after.investigations.all().keys() {
      add_entry(edit after, id, "2", "Changed.", author: user_id)
    }
  }

  saved_state.run_rules(before, after, edit tx)
  tx.broken_rule.map(rule => "{rule.text()}") else ""
}

test "only staff can set someone else's name" {
  expect broken("ann", db => db.names.put("ann", "Ann")) == ""
  expect broken("bo", staff, db => db.names.put("ann", "Ann")) == ""
  expect broken("bo", db => db.names.put("ann", "Ann")) == "only staff can set someone else's name"
}

test "only staff open an investigation, and they chair it" {
  rule = "only staff open an investigation, and they chair it"
  expect broken("bo", staff, db => db.investigations.put("h", chaired_by("bo", ["bo"]))) == ""
  expect broken("bo", db => db.investigations.put("h", chaired_by("bo", ["bo"]))) == rule
  expect broken("cy", staff, db => db.investigations.put("h", chaired_by("bo", ["bo"]))) == rule
}

test "the record is never edited" {
  rule = "the record is never edited"
  expect broken("ann", db => add_entry(edit db, "g", "1", "Nothing happened.")) == rule
  expect broken("ann", db => db.record.remove(("g", "1"))) == rule
}

test "each change is on the record" {
  rule = "each change is on the record"
  without_cy = chaired_by("ann", ["ann", "bo"])
  expect broken("ann", is_recorded: false, db => db.investigations.put("g", without_cy)) == rule
  expect broken("ann", is_recorded: false, db => db.listings.remove(("g", "C", 1))) == rule
  expect broken("ann", is_recorded: false, db => db.set_aside.put(("g", 1), "No rig")) == rule
  expect broken("ann", is_recorded: false, db => conclude(edit db)) == rule
  expect broken("ann", is_recorded: false, db => begin(edit db)) == rule
  expect broken("ann", is_recorded: false, db => put_order(edit db, [(1, 2)])) == rule
  expect broken("ann", is_recorded: false, db => put_finding(edit db, 2, 1, :positive)) == rule

  request = BoardRequest { id: "1", asker: "ann", change: :unseat("cy"), approvals: Set() }
  expect broken("ann", is_recorded: false, db => db.board_requests.put("g", request)) == rule
}

test "only the chair edits an investigation" {
  rule = "only the chair edits an investigation"
  renamed = Investigation {
    ..chaired_by("ann", ["ann", "bo", "cy"]),
    wording: Wording { title: "Other" },
  }

  expect broken("ann", db => {
    db.investigations.put("g", renamed)
    add_entry(edit db, "g", "3", "It was Gearbox: Chip light")
  }) == ""

  expect broken("bo", each(0, admin), db => db.investigations.put("g", renamed)) == rule
  expect broken("ann", admin, db => db.investigations.remove("g")) != ""
}

test "only the chair or an admin changes who else is on the board" {
  rule = "only the chair or an admin changes who else is on the board"
  expect broken("bo", db => db.investigations.put("g", chaired_by("ann", ["ann", "cy"]))) == ""

  changed = each(
    chaired_by("ann", ["ann", "bo"]),
    chaired_by("ann", ["ann", "bo", "cy", "di"]),
    chaired_by("bo", ["ann", "bo", "cy"]),
  )
  expect broken("ann", db => db.investigations.put("f", changed)) == ""
  expect broken("root", admin, db => db.investigations.put("f", changed)) == ""
  expect broken("bo", staff, db => db.investigations.put(each("f", "g"), changed)) == rule
}

test "members list their own causes and inspections, which the chair may also change" {
  rule = "members list their own causes and inspections, which the chair may also change"
  expect broken("cy", db => list_cause(edit db, 4, "cy")) == ""
  expect broken("cy", db => list_cause(edit db, 4, "bo")) == rule
  expect broken("di", admin, db => list_cause(edit db, 4, "di")) == rule

  reworded = listed_by("bo", "Fatigue")
  expect broken(each("ann", "bo"), db => db.listings.put(("g", "C", 1), reworded)) == ""
  expect broken("cy", db => db.listings.put(("g", "C", 1), reworded)) == rule
  expect broken("cy", db => db.listings.remove(("g", "C", 1))) == rule
}

test "a number is never used again" {
  rule = "a number is never used again"
  expect broken("bo", db => list_cause(edit db, 4, "bo")) == ""
  expect broken("bo", db => list_cause(edit db, 3, "bo")) == rule

  // Each of these would let a later change use a number again.
  expect broken("bo", db => db.listings.put(("g", "C", 4), listed_by("bo"))) == rule
  expect broken("bo", db => db.last_numbers.put(("g", "C"), 2)) == rule
  expect broken("bo", db => db.last_numbers.remove(("g", "C"))) == rule
}

test "only a board member votes, and in their own name" {
  rule = "only a board member votes, and in their own name"
  expect broken("bo", db => put_vote(edit db, 1, "bo", :negative)) == ""
  expect broken("ann", admin, db => put_vote(edit db, 1, each("bo", "cy"), :negative)) == rule
  expect broken("ann", admin, db => db.votes.remove(("g", 1, 2, "bo"))) == rule
  expect broken("di", admin, db => put_vote(edit db, 1, "di", :negative)) == rule
}

test "what has votes isn't reworded or removed" {
  rule = "what has votes isn't reworded or removed"
  (letter, number) = each(("C", 2), ("I", 1))
  expect broken("ann", db => db.listings.put(("g", letter, number), listed_by("bo", "Other")))
    == rule
  expect broken("ann", db => db.listings.remove(("g", letter, number))) == rule
  expect broken("bo", db => {
    put_vote(edit db, 1, "bo", :positive, cause: 1)
    db.listings.put(("g", "C", 1), listed_by("bo", "Other"))
  }) == rule
}

test "a vote is on a cause and an inspection that are listed" {
  rule = "a vote is on a cause and an inspection that are listed"
  expect broken("cy", db => put_vote(edit db, 1, "cy", :positive, cause: 1)) == ""
  expect broken("cy", db => put_vote(edit db, 1, "cy", :positive, cause: each(3, 4))) == rule
  expect broken("cy", db => put_vote(edit db, 6, "cy", :positive)) == rule
}

test "only an admin takes someone who has voted off the board" {
  rule = "only an admin takes someone who has voted off the board"
  without_bo = chaired_by("ann", ["ann", "cy"])
  expect broken("ann", staff, db => db.investigations.put("g", without_bo)) == rule
  expect broken("root", admin, db => db.investigations.put("g", without_bo)) == ""
}

// ## The board's approval

// Each letter stands for an account. `a` is the chair, `r` is an admin, and `v` has voted.
const letters = "abcdefrv"

// `change` is as in "+de" or "-b".
data Asked { change: Text, approvals: Text, asker: Char = 'a', id: Text = "first" }

// A board, and the request that's waiting for it.
data Seating { board: Text, asked: Asked? = none }

// Like `broken`, for an investigation that has had an inspection. Its people have accounts.
fn broken_by_seating(who: Char, was: Seating, then: Seating, disabled: Str = "") -> Text {
  var tx = saved_state.fake_tx("", now, if who == 'r' { admin } else { staff })
  ids = add_accounts(edit tx, disabled)
  saved_state.act_as(edit tx, ids[who])
  var before = State {}
  before.last_numbers.insert(("g", "I"), 1)
  put_vote(edit before, 1, ids['v'], :positive)
  put_seating(edit before, ids, was)

  var after = copy before
  put_seating(edit after, ids, then)
  add_entry(edit after, "g", "1", "Changed.", author: ids[who])
  saved_state.run_rules(before, after, edit tx)
  tx.broken_rule.map(rule => "{rule.text()}") else ""
}

// Returns each letter's id.
fn add_accounts(edit tx: Tx, disabled: Str) -> Map<Char, Text> {
  password = with saved_state.Store = database.open_in("data") {
    members.hash_password("a-password", database)
  }

  var ids = Map<Char, Text>()
  for letter in letters.chars {
    ids[letter] = members.add_account(edit tx, "user-{letter}", password, database).id
  }

  members.set_role(edit tx, ids['r'], admin, members.allowed_by_app(), database)
  for letter in disabled.chars {
    members.disable(edit tx, ids[letter], members.allowed_by_app(), database)
  }

  ids
}

fn ids_of(ids: Map<Char, Text>, people: Str) -> List<Text> {
  var found = List<Text>()
  for letter in people.chars { found.push(ids[letter]) }
  found
}

fn put_seating(edit db: State, ids: Map<Char, Text>, seating: Seating) {
  db.investigations.put("g", chaired_by(ids['a'], ids_of(ids, seating.board)))
  asked = seating.asked else return db.board_requests.remove("g")
  people = ids_of(ids, asked.change[1..])
  db.board_requests.put("g", BoardRequest {
    id: asked.id,
    asker: ids[asked.asker],
    change: if asked.change[0] == '+' { :seat(Set.of(people)) } else { :unseat(people[0]) },
    approvals: Set.of(ids_of(ids, asked.approvals)),
  })
}

fn seated(board: Str) -> Seating { Seating { board } }

fn waiting(board: Str, change: Str, approvals: Str, asker: Char = 'a') -> Seating {
  Seating { board, asked: Asked { change, approvals, asker } }
}

const unapproved =
  "once an inspection is listed, two-thirds of the board approve who joins it or is taken off"

test "one person can't change a board that has another member who can sign in" with scenarios {
  changed = seated(each("a", "abc", "ac"))
  expect broken_by_seating(each('a', 'r'), seated("ab"), changed) == unapproved
}

test "it takes two-thirds of the members who can sign in" with scenarios {
  expect broken_by_seating('a', waiting("abc", "+d", "b"), seated("abcd")) == ""
  expect broken_by_seating('a', waiting("abcd", "-d", "bc"), seated("abc")) == ""
  expect broken_by_seating('a', waiting("abcd", "-d", "ab"), seated("abc")) == unapproved
  expect broken_by_seating('a', waiting("abcd", "+e", "ber"), seated("abcde")) == unapproved

  asked = waiting("abcde", "+f", "b")
  expect broken_by_seating('a', asked, seated("abcdef"), disabled: "de") == ""
  expect broken_by_seating('a', asked, seated("abcdef"), disabled: each("e", "be")) == unapproved
  expect broken_by_seating('r', seated("ab"), seated("abc"), disabled: "ab") == ""
  expect broken_by_seating('a', seated("ab"), seated("abc"), disabled: "ab") == unapproved
}

test "approvals count only toward the very change that was asked for" with scenarios {
  seating = waiting("abc", "+de", "abc")
  expect broken_by_seating('a', seating, seated(each("abcd", "abcdef", "abde"))) == unapproved
  removing = waiting("abc", "-c", "abc")
  expect broken_by_seating('a', removing, seated(each("ac", "a", "abd"))) == unapproved
}

test "an approval carries out only what its asker may do" with scenarios {
  expect broken_by_seating('b', waiting("abc", "+d", "ac", each('a', 'r')), seated("abcd")) == ""
  expect broken_by_seating('b', waiting("abc", "+d", "ac", 'c'), seated("abcd"))
    == "only the chair or an admin changes who else is on the board"

  expect broken_by_seating('b', waiting("abv", "-v", "a", 'r'), seated("ab")) == ""
  expect broken_by_seating('b', waiting("abv", "-v", "a", 'a'), seated("ab"))
    == "only an admin takes someone who has voted off the board"
}

test "only a member approves, in their own name, and what they approved isn't altered"
    with scenarios {
  rule = "only a member approves, in their own name, and what they approved isn't altered"
  asked = waiting("abcd", "+e", "a")
  expect broken_by_seating('a', seated("abcd"), asked) == ""
  expect broken_by_seating('b', asked, waiting("abcd", "+e", "ab")) == ""
  expect broken_by_seating('a', seated("abcd"), waiting("abcd", "+e", "ab")) == rule
  expect broken_by_seating('r', asked, waiting("abcd", "+e", "ar")) == rule

  altered = each(
    Asked { change: "+e", approvals: "ab" },
    Asked { change: "+e", approvals: "" },
    Asked { change: "+f", approvals: "a" },
    Asked { change: "+e", approvals: "a", asker: 'r' },
    Asked { change: "+e", approvals: "a", id: "second" },
  )
  expect broken_by_seating('a', asked, Seating { board: "abcd", asked: altered }) == rule
}

test "only the chair or an admin makes or withdraws a request" with scenarios {
  rule = "only the chair or an admin makes or withdraws a request"
  expect broken_by_seating('r', seated("abc"), waiting("abc", "+d", "", 'r')) == ""
  expect broken_by_seating('b', seated("abc"), waiting("abc", "+d", "b", 'b')) == rule
  expect broken_by_seating('a', seated("abc"), waiting("abc", "+d", "a", 'r')) == rule
  expect broken_by_seating(each('a', 'r'), waiting("abc", "+d", "a"), seated("abc")) == ""
  expect broken_by_seating('b', waiting("abc", "+d", "a"), seated("abc")) == rule
}

test "no request outlasts the board that it was put to" with scenarios {
  expect broken_by_seating('c', waiting("abc", "+d", "a"), seated("ab")) == ""
  expect broken_by_seating('c', waiting("abc", "+d", "a"), waiting("ab", "+d", "a"))
    == "no request outlasts the board that it was put to"
}

// ## Beginnings and findings

fn enter_finding(edit db: State, board: [Text] = ["ann", "bo", "cy"], inspection: Int = 1) {
  put_finding(edit db, inspection, 0, :positive)
  db.locks.put(("g", inspection), Set.of(board))
}

fn begin(edit db: State, inspection: Int = 1, author: Str = "ann", at: Moment = now) {
  db.beginnings.put(("g", inspection), Beginning { author, at })
  db.locks.put(("g", inspection), Set.of(["ann", "bo", "cy"]))
}

test "beginning an inspection locks it, and one that's locked isn't begun" {
  rule = "beginning an inspection locks it, and one that's locked isn't begun"
  expect broken("ann", db => begin(edit db)) == ""
  expect broken("ann", db => db.beginnings.remove(("e", 1))) == rule

  key: (Text, Int) = each(("g", 1), ("g", 2), ("e", 1))
  expect broken("ann", db => db.beginnings.put(key, Beginning { author: "ann", at: now })) == rule
}

test "only the chair begins an inspection, which names them and the time" {
  rule = "only the chair begins an inspection, which names them and the time"
  expect broken("bo", admin, db => begin(edit db, author: "bo")) == rule
  expect broken("ann", db => begin(edit db, author: "bo")) == rule
  expect broken("ann", db => begin(edit db, at: earlier)) == rule
}

test "an inspection that's waiting isn't begun" {
  rule = "an inspection that's waiting isn't begun"
  expect broken("ann", order: [(1, 2), (1, 4), (5, 1)], db => begin(edit db)) == ""
  between = each(2, 4)
  expect broken("ann", order: [(1, between), (between, 5)], db => begin(edit db)) == rule
}

test "nothing is concluded while an inspection is under way" {
  rule = "nothing is concluded while an inspection is under way"
  conclusion = Private("e", Conclusion { summary: "Done.", author: "ann", at: now })
  expect broken("ann", db => db.conclusions.put("e", conclusion)) == rule
  expect broken("ann", db => {
    begin(edit db)
    conclude(edit db)
  }) == rule
}

test "no vote changes once its inspection is locked" {
  rule = "no vote changes once its inspection is locked"
  voter = each("bo", "cy")
  expect broken(voter, db => put_vote(edit db, 2, voter, :negative)) == rule
  expect broken("bo", db => db.votes.remove(("g", 2, 2, "bo"))) == rule
  expect broken("ann", db => {
    enter_finding(edit db)
    put_vote(edit db, 1, "ann", :positive)
  }) == rule
}

test "a locked inspection isn't reworded or removed" {
  rule = "a locked inspection isn't reworded or removed"
  expect broken("ann", db => db.listings.put(("g", "I", 3), listed_by("ann", "Other"))) == rule
  expect broken("ann", db => db.listings.remove(("g", "I", 3))) == rule
}

test "a finding locks its inspection, with the board of the day" {
  rule = "a finding locks its inspection, with the board of the day"
  expect broken("ann", db => enter_finding(edit db)) == ""
  expect broken("ann", db => put_finding(edit db, 1, 0, :positive)) == rule
  expect broken("ann", db => enter_finding(edit db, ["ann", "bo"])) == rule
  expect broken("ann", db => db.locks.remove(("g", 2))) == rule
}

test "no finding or lock is edited or removed" {
  rule = "no finding or lock is edited or removed"
  expect broken("ann", db => put_finding(edit db, 2, 1, :positive)) == ""
  expect broken("ann", db => put_finding(edit db, 2, 0, :positive)) == rule
  expect broken("ann", db => db.findings.remove(("g", 2, 0))) == rule
}

test "only a listed inspection is locked, and only by its beginning or its finding" {
  rule = "only a listed inspection is locked, and only by its beginning or its finding"
  expect broken("ann", db => begin(edit db, 6)) == rule
  expect broken("ann", db => db.locks.put(("g", 1), Set.of(["ann", "bo", "cy"]))) == rule
  expect broken("ann", db => enter_finding(edit db, inspection: 6)) == rule
}

test "a correction goes after the entries that it corrects" {
  rule = "a correction goes after the entries that it corrects"
  expect broken("ann", db => put_finding(edit db, 2, -1, :positive)) == rule
}

test "only the chair enters a finding" {
  rule = "only the chair enters a finding"
  expect broken("bo", admin, db => enter_finding(edit db)) == rule
  expect broken("bo", admin, db => put_finding(edit db, 2, 1, :positive)) == rule
}

test "only the chair sets aside an inspection, and not once it's locked" {
  rule = "only the chair sets aside an inspection, and not once it's locked"
  expect broken("ann", db => db.set_aside.put(("e", 1), "No rig")) == rule
  expect broken("ann", db => db.set_aside.put(("g", 1), "No rig")) == ""
  expect broken("bo", admin, db => db.set_aside.put(("g", 1), "No rig")) == rule
  expect broken("ann", db => db.set_aside.put(("g", 2), "No rig")) == rule
}

test "what's set aside takes no vote, beginning or finding, and isn't reworded or removed" {
  rule = "what's set aside takes no vote, beginning or finding, and isn't reworded or removed"
  expect broken("ann", db => db.set_aside.remove(("g", 4))) == ""
  expect broken("bo", db => put_vote(edit db, 4, "bo", :positive)) == rule
  expect broken("ann", db => enter_finding(edit db, inspection: 4)) == rule
  expect broken("ann", db => begin(edit db, 4)) == rule
  expect broken("ann", db => db.listings.put(("g", "I", 4), listed_by("ann", "Other"))) == rule
  expect broken("ann", db => db.listings.remove(("g", "I", 4))) == rule

  // Nor in the change that sets it aside, or that brings it back.
  expect broken("ann", db => {
    db.set_aside.put(("g", 1), "No rig")
    put_vote(edit db, 1, "ann", :positive)
  }) == rule

  expect broken("ann", db => {
    db.set_aside.remove(("g", 4))
    put_vote(edit db, 4, "ann", :positive)
  }) == rule
}

// ## The order

fn put_order(edit db: State, pairs: [(Int, Int)]) {
  db.orders.put("g", pairs.map(it => Link { later: it.0, earlier: it.1 }))
}

test "only the chair changes the order, and only what's still to be done is put after another" {
  rule = "only the chair changes the order, and only what's still to be done is put after another"
  expect broken("ann", db => put_order(edit db, [(1, 2), (1, 4)])) == ""
  expect broken("ann", order: [(2, 1)], db => put_order(edit db, [])) == ""
  expect broken("bo", admin, db => put_order(edit db, [(1, 2)])) == rule
  expect broken("bo", admin, order: [(1, 2)], db => db.orders.remove("g")) == rule
  expect broken("ann", db => put_order(edit db, [(each(2, 4), 1)])) == rule
}

test "a link is between inspections that are listed, and those aren't removed" {
  rule = "a link is between inspections that are listed, and those aren't removed"
  expect broken("ann", db => put_order(edit db, [each((1, 6), (6, 1))])) == rule
  expect broken("ann", db => db.listings.remove(("g", "I", 5))) == ""
  expect broken("ann", order: [each((1, 5), (5, 1))], db => db.listings.remove(("g", "I", 5)))
    == rule
}

test "the order never has a circle" {
  rule = "the order never has a circle"
  expect broken("ann", db => put_order(edit db, [(1, 1)])) == rule
  expect broken("ann", order: [(2, 3), (3, 1)], db => put_order(edit db, [(2, 3), (3, 1), (1, 2)]))
    == rule
}

// ## Conclusions and the record

test "only the chair concludes or reopens" {
  rule = "only the chair concludes or reopens"
  expect broken("ann", db => conclude(edit db)) == ""
  expect broken("bo", admin, db => conclude(edit db)) == rule
  expect broken("bo", admin, is_concluded: true, db => db.conclusions.remove("g")) == rule
}

test "a concluded investigation takes no listing, vote, link, beginning or finding" {
  rule = "a concluded investigation takes no listing, vote, link, beginning or finding"
  expect broken("ann", is_concluded: true, db => put_order(edit db, [(1, 2)])) == rule
  expect broken("ann", is_concluded: true, db => begin(edit db)) == rule
  expect broken("ann", is_concluded: true, db => db.listings.remove(("g", "C", 1))) == rule
  expect broken("ann", is_concluded: true, db => put_vote(edit db, 1, "ann", :neither)) == rule
  expect broken("ann", is_concluded: true, db => enter_finding(edit db)) == rule
  expect broken("ann", is_concluded: true, db => db.set_aside.put(("g", 1), "No rig")) == rule
}

test "a vote that's changed or taken back is on the record" {
  rule = "a vote that's changed or taken back is on the record"
  expect broken("cy", is_recorded: false, db => put_vote(edit db, 1, "cy", :negative)) == ""
  expect broken("bo", is_recorded: false, db => put_vote(edit db, 1, "bo", :negative)) == rule
  expect broken("bo", is_recorded: false, db => db.votes.remove(("g", 1, 2, "bo"))) == rule

  explained = Private("g", Vote { prediction: :positive, cast_at: earlier, reason: "The jets" })
  expect broken("bo", is_recorded: false, db => db.votes.put(("g", 1, 2, "bo"), explained)) == ""
}

test "a reason that's reworded or lost is quoted on the record" {
  replacement: Vote? = each(
    none,
    Vote { prediction: :negative, cast_at: now },
    Vote { prediction: :positive, cast_at: earlier },
    Vote { prediction: :positive, cast_at: earlier, reason: "The jets were wet" },
  )
  (id, text, rule) = each(
    ("g", "It was: The jets were dry", ""),
    ("g", "It was: The jets…", "a reason that's reworded or lost is quoted on the record"),
    ("f", "It was: The jets were dry", "a reason that's reworded or lost is quoted on the record"),
  )
  expect broken("ann", db => {
    match replacement {
      some(vote) => db.votes.put(("g", 1, 2, "ann"), Private("g", vote))
      none => db.votes.remove(("g", 1, 2, "ann"))
    }

    add_entry(edit db, id, "3", text)
  }) == rule
}

test "an investigation's title or description that's replaced is quoted on the record" {
  rule = "an investigation's title or description that's replaced is quoted on the record"
  (wording, id, text, expected) = each(
    (Wording { title: "Tail", detail: "Chip light" }, "g", "It was Gearbox.", ""),
    (Wording { title: "Tail", detail: "Chip light" }, "g", "It was Gear…", rule),
    (Wording { title: "Tail", detail: "Chip light" }, "f", "It was Gearbox.", rule),
    (Wording { title: "Gearbox", detail: "Seized" }, "g", "It was: Chip light", ""),
    (Wording { title: "Gearbox", detail: "Seized" }, "g", "It was: Chip…", rule),
    (Wording { title: "Tail" }, "g", "It was Gearbox: Chip light", ""),
    (Wording { title: "Tail" }, "g", "It was Gearbox.", rule),
    (Wording { title: "Tail" }, "g", "It was: Chip light", rule),
  )
  expect broken("ann", db => {
    _ = db.investigations.update("g", it => { it.wording = wording })
    add_entry(edit db, id, "3", text)
  }) == expected
}

test "only the board or an admin adds to the record" {
  expect broken("cy", _ => {}) == "" and broken("di", admin, _ => {}) == ""
  expect broken("di", staff, _ => {}) == "only the board or an admin adds to the record"
}

test "an entry names who made the change, and when" {
  rule = "an entry names who made the change, and when"
  expect broken("bo", db => add_entry(edit db, "g", "3", "Hello.", author: "bo")) == ""
  expect broken("bo", admin, db => add_entry(edit db, "g", "3", "Hello.", author: "ann")) == rule
  expect broken("ann", db => add_entry(edit db, "g", "3", "Hello.", at: each(earlier, now + 1ms)))
    == rule
}

test "a finding or a conclusion names who entered it, and when" {
  rule = "a finding or a conclusion names who entered it, and when"
  expect broken("ann", db => put_finding(edit db, 2, 1, :positive, author: "bo")) == rule
  expect broken("ann", db => put_finding(edit db, 2, 1, :positive, at: earlier)) == rule
  expect broken("ann", db => conclude(edit db, author: "bo")) == rule
  expect broken("ann", db => conclude(edit db, at: earlier)) == rule
}

test "a vote has the time that it was cast" {
  rule = "a vote has the time that it was cast"
  voter = each("bo", "cy")
  expect broken(voter, db => put_vote(edit db, 1, voter, :negative, cast_at: earlier)) == rule
  expect broken("bo", db => put_vote(edit db, 1, "bo", :positive, cast_at: now)) == rule
}

test "no private row is given to another investigation" {
  vote = Private("h", Vote { prediction: :positive, cast_at: now })
  expect broken("cy", db => db.votes.put(("g", 1, 2, "cy"), vote))
    == "a vote has the time that it was cast"

  entry = Private("h", Entry { at: now, author: "ann", topic: :board, text: "Hello." })
  expect broken("ann", db => db.record.put(("g", "3"), entry))
    == "an entry names who made the change, and when"

  rule = "a finding or a conclusion names who entered it, and when"
  finding = Private("h", Finding { outcome: :positive, note: "", author: "ann", at: now })
  expect broken("ann", db => db.findings.put(("g", 2, 1), finding)) == rule
  conclusion = Private("h", Conclusion { summary: "Done.", author: "ann", at: now })
  expect broken("ann", db => db.conclusions.put("g", conclusion)) == rule
}

// Which of State.invariants' tests the rows fail, when all are taken as new, as at a start.
fn failed_at_start(make_edit: fn(edit State)) -> List<Text> {
  var rows = sample_state()
  make_edit(edit rows)
  empty = State {}
  results: List<(Text, Bool)> = [
    ("findings", findings_are_locked(empty, rows)),
    ("beginnings", beginnings_lock(empty, rows)),
    ("locks", locks_have_grounds(empty, rows)),
    ("votes", votes_are_on_what_is_listed(empty, rows)),
    ("links", links_are_between_what_is_listed(empty, rows)),
    ("circles", no_circle_is_made(empty, rows)),
    ("numbers", numbers_are_not_reused(empty, rows)),
    ("owners", investigations_own_their_rows(empty, rows)),
  ]
  results.filter(it => not it.1).map(it => it.0)
}

test "rows that another release saved are tested for what the answers rest on" {
  expect failed_at_start(db => conclude(edit db)) == []
  expect failed_at_start(db => db.locks.remove(("g", 2))) == ["findings"]
  expect failed_at_start(db => db.locks.remove(("e", 1))) == ["beginnings"]
  expect failed_at_start(db => db.findings.remove(("g", 2, 0))) == ["locks"]
  expect failed_at_start(db => db.listings.remove(("g", "I", 3))) == ["locks"]
  expect failed_at_start(db => db.listings.remove(("g", "C", 2))) == ["votes"]
  expect failed_at_start(db => put_order(edit db, [(1, 6)])) == ["links"]
  expect failed_at_start(db => put_order(edit db, [(1, 2), (2, 1)])) == ["circles"]
  expect failed_at_start(db => db.last_numbers.put(("g", "I"), 3)) == ["numbers"]

  vote = Private("h", Vote { prediction: :positive, cast_at: now })
  expect failed_at_start(db => db.votes.put(("g", 1, 2, "cy"), vote)) == ["owners"]
  finding = Private("h", Finding { outcome: :positive, note: "", author: "ann", at: now })
  expect failed_at_start(db => db.findings.put(("g", 2, 1), finding)) == ["owners"]
  conclusion = Private("h", Conclusion { summary: "Done.", author: "ann", at: now })
  expect failed_at_start(db => db.conclusions.put("g", conclusion)) == ["owners"]
  entry = Private("h", Entry { at: now, author: "ann", topic: :board, text: "Hello." })
  expect failed_at_start(db => db.record.put(("g", "3"), entry)) == ["owners"]
}
