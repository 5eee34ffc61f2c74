// What the scenes share: an investigation with a board, and short ways to act on it.
import calls { Edit, Seen }
import test_tabs { BrowserTab }
import server/scenarios { TestClient }
import ../share/terms { Kind, Outcome }
import ./account { signed_in }
import ./beginnings { Preview }
import ./blanks { Blanks }
import ./listings { Item }
import ./matrix { Inspection, Matrix }
import ./people { invited }
import ./polls { poll }
import ./rows { Note, Wording }
import ./votes { Ballot, Question }
import ./investigations
import ./board
import ./board_changes { Waiting }
import ./record { Line }
import ./findings
import ./order
import ./set_aside
import ./conclusions

// `members` and `ids` are in the order of the names that were given, and the first is the chair.
pub data Review { id: Text, members: List<TestClient>, ids: List<Text> }

pub fn convene(names: [Str]) -> Review {
  (chair, chair_id) = invited(names[0], :staff)
  id = chair.send(Server.investigations.open(Wording { title: "Gearbox" }))
  var review = Review { id, members: [chair], ids: [chair_id] }
  for name in names[1..] { review.seat(name) }
  review
}

// The board is seated first, and then C1 and I1 are listed. Nobody has voted.
pub fn one_cell_review(names: [Str]) -> Review {
  review = convene(names)
  review.list(:cause, ["Oil loss"])
  review.list(:inspection, ["Flow test"])
  review
}

// C1 to C4 and I1 to I3 are listed, and nobody has voted.
pub fn blank_review() -> Review {
  review = convene(["Ann", "Bo", "Cy"])
  review.list(:cause, ["Oil loss", "Fatigue", "Misalignment", "Debris"])
  review.list(:inspection, ["Flow test", "Hardness", "Contact pattern"])
  review
}

pub fn Review.chair(self) -> TestClient { @members[0] }

pub fn Review.seat(edit self, name: Str) {
  (member, member_id) = invited(name)
  @chair().send(Server.board.seat(@id, [member_id]))
  @members.push(member)
  @ids.push(member_id)
}

// The request that's waiting, as an admin is shown it.
pub fn Review.waiting(self) -> Waiting? {
  signed_in("admin").send(Server.board_changes.waiting(@id))
}

pub fn Review.seen_request(self) -> Seen<Text> {
  Seen.of(@waiting()?.id else panic("no request is waiting"))
}

// The members at those positions approve the request that's waiting.
pub fn Review.approve(self, approvers: [Int]) {
  approving = Server.board_changes.approve(@id, @seen_request())
  for member in approvers { @members[member].send(approving) }
}

// Opens one of the investigation's screens for the member at that position.
pub fn Review.open(self, member: Int, screen: Str = "") -> BrowserTab {
  @members[member].open_tab("/investigations/{@id}{screen}")
}

// An admin reads it, since the chair may be disabled.
pub fn Review.record(self) -> List<Line> { signed_in("admin").send(Server.record.lines(@id)) }

// Each is as in "Bo: Stepped down.", and the newest comes last.
pub fn Review.last_entries(self, count: Int) -> List<Text> {
  lines = @record()
  lines[lines.size - count..].map(it => "{it.author}: {it.text}")
}

pub fn Review.last_entry(self) -> Text { @last_entries(1)[0] }

pub fn Review.describe(self, wording: Wording) {
  change = Edit.of(@chair().send(Server.investigations.heading(@id)).wording, wording)
  _ = @chair().send(Server.investigations.describe(@id, change))
}

pub fn Review.list(self, kind: Kind, titles: [Str]) {
  for title in titles {
    @chair().send(Server.listings.add(@id, kind, Wording { title }))
  }
}

pub fn Review.reword(self, kind: Kind, number: Int, wording: Wording, member: Int = 0) {
  change = Edit.of(@item(kind, number).wording, wording)
  _ = @members[member].send(Server.listings.reword(@id, kind, number, change))
}

pub fn Review.remove(self, kind: Kind, number: Int, member: Int = 0) {
  @members[member].send(Server.listings.remove(@id, @seen(kind, number)))
}

// A cause or an inspection as it is now.
pub fn Review.item(self, kind: Kind, number: Int) -> Item {
  shown = @matrix()
  listed = if kind is :cause {
    shown.causes.map(it => it.listed)
  } else {
    shown.inspections.map(it => it.listed)
  }

  copy (listed.first_where(it => it.item.number == number) else panic("it isn't listed")).item
}

pub fn Review.seen(self, kind: Kind, number: Int) -> Seen<Item> { Seen.of(@item(kind, number)) }

pub fn Review.question(self, cause: Int, inspection: Int) -> Seen<Question> {
  Seen.of(Question { cause: @item(:cause, cause), inspection: @item(:inspection, inspection) })
}

// `seats` has a character for each member: +, - or o for their vote, or . to leave it as it is.
pub fn Review.vote(self, cause: Int, inspection: Int, seats: Str) {
  question = @question(cause, inspection)
  for member, vote in poll(seats).seats {
    if vote is not none {
      @members[member].send(Server.votes.cast(@id, question, vote))
    }
  }
}

pub fn Review.ballots(self, cause: Int, inspection: Int) -> List<Ballot> {
  @chair().send(Server.votes.ballots(@id, cause, inspection))
}

// An offer of a vote on a cause for each of those inspections, or the other way round.
pub fn Review.blanks(self, kind: Kind, number: Int, others: [Int]) -> Seen<Blanks> {
  other_kind: Kind = if kind is :cause { :inspection } else { :cause }
  Seen.of(Blanks { subject: @item(kind, number), others: others.map(it => @item(other_kind, it)) })
}

pub fn Review.vote_neither(self, member: Int, offer: Seen<Blanks>) {
  @members[member].send(Server.blanks.vote_neither(@id, offer))
}

pub fn Review.inspection(self, number: Int) -> Inspection {
  @matrix().inspections.first_where(it => it.number == number) else panic("it isn't listed")
}

pub fn Review.preview(self, number: Int) -> Seen<Preview> {
  Inspection { listed, split, missing_votes, .. } = @inspection(number)
  Seen.of(Preview { item: listed.item, split, missing_votes })
}

pub fn Review.begin(self, inspection: Int) {
  @chair().send(Server.beginnings.begin(@id, @preview(inspection)))
}

pub fn Review.link(self, later: Int, earlier: Int) {
  @chair().send(Server.order.link(@id, later, earlier))
}

pub fn Review.unlink(self, later: Int, earlier: Int) {
  @chair().send(Server.order.unlink(@id, later, earlier))
}

pub fn Review.set_aside(self, inspection: Int) {
  @chair().send(Server.set_aside.add(@id, @seen(:inspection, inspection), "No rig"))
}

pub fn Review.conclude(self) {
  survivors = Seen.of(@matrix().causes.filter(it => it.survives).map(it => it.listed.item))
  @chair().send(Server.conclusions.conclude(@id, survivors, "Enough"))
}

pub fn Review.find(self, inspection: Int, outcome: Outcome, note: Note = "") {
  @chair().send(Server.findings.enter(@id, @seen(:inspection, inspection), outcome, note))
}

pub fn Review.matrix(self) -> Matrix { @chair().send(Server.matrix.get(@id)) }

// As in "C1 C3".
pub fn Review.surviving(self) -> Text {
  @matrix().causes.filter(cause => cause.survives).map(cause => "C{cause.number}").join(" ")
}

// As in "I1 I2".
pub fn Review.recommended(self) -> Text {
  @matrix().inspections.filter(it => it.is_recommended).map(it => "I{it.number}").join(" ")
}
