// A plain model of one investigation, written from README.md and NOTES.md. agreement.tests compares
// the server and the page with it, so it mustn't call their code.
import ../share/terms { Kind, Outcome, Prediction, Standing }

// The first chairs at the start, and the last is an admin.
pub const names: [Str] = ["ann", "bo", "cy", "di", "ed", "flo", "gus", "Admin"]
pub const admin = 7

pub type Person = Int where 0 <= it <= admin
pub type Number = Int where 1 <= it <= 6

// There are few, so that they sometimes clash.
pub type Name = one | two | three | four | five | six | seven

pub type Action =
  | list(kind: Kind, title: Name)
  | reword(kind: Kind, number: Number, title: Name)
  | remove(kind: Kind, number: Number)
  | vote(cause: Number, inspection: Number, prediction: Prediction?)
  | neither_on_rest(kind: Kind, number: Number)
  | explain(cause: Number, inspection: Number, reason: Name?)
  | begin(inspection: Number)
  | link(later: Number, earlier: Number)
  | unlink(later: Number, earlier: Number)
  | find(inspection: Number, outcome: Outcome)
  | correct(inspection: Number, outcome: Outcome)
  | set_aside(inspection: Number)
  | bring_back(inspection: Number)
  | seat(member: Person)
  | unseat(member: Person)
  | approve
  | withdraw
  | hand_over(member: Person)
  | set_disabled(member: Person, is_disabled: Bool)
  | conclude
  | reopen

pub data Listed { kind: Kind, number: Int, title: Name, author: Int }

pub data Cast {
  cause: Int,
  inspection: Int,
  voter: Int,
  prediction: Prediction,
  reason: Name? = none,
}

pub data Begun { author: Int, board: List<Int> }

pub data Found { outcomes: List<Outcome>, board: List<Int> }

// It's to seat `member`, or else to take them off.
pub data Request { asker: Int, member: Int, is_seating: Bool, approvers: List<Int> }

pub data Model {
  board: List<Int>,
  chair: Int = 0,
  request: Request? = none,
  disabled: List<Int> = [],
  listings: List<Listed> = [],
  ever_listed: List<Kind> = [],
  votes: List<Cast> = [],
  links: List<(Int, Int)> = [],  // The first of each comes after the second.
  begun: Map<Int, Begun> = Map(),
  findings: Map<Int, Found> = Map(),
  set_aside: List<Int> = [],
  is_concluded: Bool = false,
  record: List<Text> = [],
}

pub fn Model.listed(self, kind: Kind, number: Int) -> Listed? {
  @listings.first_where(it => it.kind == kind and it.number == number)
}

pub fn Model.numbers(self, kind: Kind) -> List<Int> {
  @listings.filter(it => it.kind == kind).map(it => it.number)
}

pub fn Model.vote(self, cause: Int, inspection: Int, voter: Int) -> Cast? {
  @votes.first_where(it => (it.cause, it.inspection, it.voter) == (cause, inspection, voter))
}

pub fn Model.to_do(self) -> List<Int> {
  @numbers(:inspection)
    .filter(it => not @begun.has(it) and not @findings.has(it) and not @set_aside.has(it))
}

pub fn Model.under_way(self) -> List<Int> {
  @numbers(:inspection).filter(it => @begun.has(it) and not @findings.has(it))
}

pub fn Model.remaining(self) -> List<Int> { @to_do() + @under_way() }

pub fn Model.comes_after(self, later: Int, earlier: Int) -> Bool {
  @links.any(it => it.0 == later and (it.1 == earlier or @comes_after(it.1, earlier)))
}

pub fn Model.waits_for(self, inspection: Int) -> List<Int> {
  if not @to_do().has(inspection) { return [] }
  @remaining().filter(it => @comes_after(inspection, it)).sorted()
}

pub fn Model.ready(self) -> List<Int> { @to_do().filter(it => @waits_for(it).is_empty()) }

// ## Who may do what

pub fn Model.may_see(self, who: Int) -> Bool { @board.has(who) or who == admin }

pub fn Model.may_vote(self, who: Int, inspection: Int) -> Bool {
  @board.has(who) and not @is_concluded and @to_do().has(inspection)
}

pub fn Model.may_change(self, who: Int, kind: Kind, number: Int) -> Bool {
  listed = @listed(kind, number) else return false
  is_fixed = match kind {
    :cause => @votes.any(it => it.cause == number)
    :inspection => @votes.any(it => it.inspection == number) or not @to_do().has(number)
  }

  @board.has(who) and not @is_concluded and (who == listed.author or who == @chair) and not is_fixed
}

pub fn Model.may_remove(self, who: Int, kind: Kind, number: Int) -> Bool {
  is_linked = kind is :inspection and @links.any(it => it.0 == number or it.1 == number)
  @may_change(who, kind, number) and not is_linked
}

fn Model.is_taken(self, kind: Kind, title: Name, except: Int = 0) -> Bool {
  @listings.any(it => it.kind == kind and it.title == title and it.number != except)
}

pub fn Model.may_unseat(self, who: Int, member: Int) -> Bool {
  if not @may_see(who) or member == @chair { return false }
  who == member or who == admin or (who == @chair and not @votes.any(it => it.voter == member))
}

pub fn Model.may_ask(self, who: Int, member: Int, is_seating: Bool) -> Bool {
  if @disabled.has(who) { return false }
  if not is_seating { return @may_unseat(who, member) }
  (who == @chair or who == admin) and not @disabled.has(member)
}

pub fn Model.could_still_ask(self, request: Request) -> Bool {
  @may_ask(request.asker, request.member, request.is_seating)
}

pub fn Model.allows(self, who: Int, action: Action) -> Bool {
  if @disabled.has(who) { return false }
  leads = who == @chair and not @is_concluded
  match action {
    :list(kind, title) => @board.has(who) and not @is_concluded and not @is_taken(kind, title)
    :reword(kind, number, title) =>
      @may_change(who, kind, number) and not @is_taken(kind, title, except: number)
    :remove(kind, number) => @may_remove(who, kind, number)
    :vote(cause, inspection, _) => @may_vote(who, inspection) and @numbers(:cause).has(cause)
    // A press that offers no votes does nothing.
    :neither_on_rest(:cause, cause) =>
      @board.has(who) and not @is_concluded and @numbers(:cause).has(cause)
    :neither_on_rest(:inspection, inspection) => @may_vote(who, inspection)
    :explain(cause, inspection, _) =>
      @may_vote(who, inspection) and @vote(cause, inspection, who) is not none
    :begin(inspection) => leads and @ready().has(inspection)
    :link(later, earlier) => leads
      and @to_do().has(later)
      and @numbers(:inspection).has(earlier)
      and later != earlier
      and not @comes_after(earlier, later)
    :find(inspection, _) => leads and @remaining().has(inspection)
    :correct(inspection, _) => leads and @findings.has(inspection)
    :set_aside(inspection) => leads and (@to_do().has(inspection) or @set_aside.has(inspection))
    :bring_back(_) | :unlink(_, _) => leads
    :conclude => leads and @under_way().is_empty()
    :seat(member) => @may_ask(who, member, true) and (@request is none or @board.has(member))
    :unseat(member) =>
      @may_unseat(who, member) and (@request is none or member == who or not @board.has(member))
    :approve => @board.has(who) and @request is some(request) and @could_still_ask(request)
    :withdraw => (who == @chair or who == admin) and @request is not none
    :hand_over(member) => (who == @chair or who == admin)
      and @board.has(member)
      and (member == @chair or not @disabled.has(member))
    :set_disabled(member, _) => who == admin and member != admin
    :reopen => who == @chair
  }
}

// ## What an allowed action does

pub fn Model.apply(edit self, who: Int, action: Action) {
  if @change(who, action) is some(entry) { @note(who, entry) }
}

fn Model.note(edit self, who: Int, entry: Str) { @record.push("{names[who]}: {entry}") }

// Returns its last entry for the record, if it has any.
fn Model.change(edit self, who: Int, action: Action) -> Text? {
  match action {
    :list(kind, title) => {
      @ever_listed.push(kind)
      number = @ever_listed.count(it => it == kind)
      @listings.push(Listed { kind, number, title, author: who })
      "Listed {kind.letter}{number}, “{title.name}”."
    }
    :reword(kind, number, title) => {
      at = try @listings.find_where(
        it => it.kind == kind and it.number == number and it.title != title
      )
      @listings[at].title = title
      "Reworded {kind.letter}{number}, “{title.name}”."
    }
    :remove(kind, number) => {
      removed =
        @listings.remove(try @listings.find_where(it => it.kind == kind and it.number == number))
      "Removed {kind.letter}{number}, “{removed.title.name}”."
    }
    :vote(cause, inspection, prediction) => @cast(cause, inspection, who, prediction)
    :neither_on_rest(kind, number) => {
      for (cause, inspection) in @rest(who, kind, number) {
        @votes.push(Cast { cause, inspection, voter: who, prediction: :neither })
      }

      none
    }
    :explain(cause, inspection, reason) => {
      at = try @votes.find(try @vote(cause, inspection, who))
      was = try replace(edit @votes[at].reason, reason)
      if reason == was { return none }
      deed = if reason is none { "Cleared" } else { "Reworded" }
      "{deed} their reason on C{cause} for I{inspection}. It had been: {was.name}"
    }
    :begin(inspection) => {
      @begun[inspection] = Begun { author: who, board: @board }
      "Began I{inspection}, which locked its votes."
    }
    :link(later, earlier) => {
      if @links.has((later, earlier)) { return none }
      @links.push((later, earlier))
      "Put I{later} after I{earlier}."
    }
    :unlink(later, earlier) => {
      @links.remove(try @links.find((later, earlier)))
      "Took away the link that put I{later} after I{earlier}."
    }
    :find(inspection, outcome) => {
      skipped = @waits_for(inspection)
      ending = if skipped.is_empty() { "" } else { " It was waiting for {in_words(skipped)}." }
      @findings[inspection] = Found { outcomes: [outcome], board: @board }
      if @begun.has(inspection) {
        return "Entered the finding of I{inspection} as {outcome.name}."
      }

      "Entered the finding of I{inspection} as {outcome.name}, which locked its votes.{ending}"
    }
    :correct(inspection, outcome) => {
      @findings[inspection].outcomes.push(outcome)
      "Corrected the finding of I{inspection} to {outcome.name}: Slip"
    }
    :set_aside(inspection) => {
      if not @set_aside.has(inspection) { @set_aside.push(inspection) }
      "Set I{inspection} aside: No rig"
    }
    :bring_back(inspection) => {
      @set_aside.remove(try @set_aside.find(inspection))
      "Brought I{inspection} back."
    }
    :seat(member) => {
      if @board.has(member) { return none }
      if @ever_listed.has(:inspection) { return @ask(who, member, true) }
      @board.push(member)
      "Seated {names[member]}."
    }
    :unseat(member) => {
      seat = try @board.find(member)
      if member != who and @ever_listed.has(:inspection) { return @ask(who, member, false) }
      @board.remove(seat)
      @note(
        who,
        if member == who { "Stepped down." } else { "Took {names[member]} off the board." },
      )
      "{(try @request.take()).title()} lapsed."
    }
    :approve => {
      if edit @request is some(request) and not request.approvers.has(who) {
        request.approvers.push(who)
      }

      @count_approvals()
    }
    :withdraw => "Withdrew {(try @request.take()).title()}."
    :hand_over(member) => {
      if member == @chair { return none }
      @chair = member
      "Made {names[member]} the chair."
    }
    :set_disabled(member, is_disabled) => {
      @disabled.retain(it => it != member)
      if is_disabled { @disabled.push(member) }
      none
    }
    :conclude => {
      @is_concluded = true
      "Concluded the investigation: Enough"
    }
    :reopen => {
      if not @is_concluded { return none }
      @is_concluded = false
      "Reopened the investigation."
    }
  }
}

pub fn in_words(inspections: [Int]) -> Text {
  var text = ""
  for at, number in inspections {
    if at > 0 {
      text.add(if at == inspections.size - 1 { " and " } else { ", " })
    }

    text.add("I{number}")
  }

  text
}

fn Request.aim(self) -> Text {
  if @is_seating { "seat {names[@member]}" } else { "take {names[@member]} off the board" }
}

fn Request.title(self) -> Text { "{names[@asker]}'s request to {@aim()}" }

fn Model.ask(edit self, who: Int, member: Int, is_seating: Bool) -> Text? {
  request = Request { asker: who, member, is_seating, approvers: @board.filter(it => it == who) }
  @note(who, "Asked to {request.aim()}.")
  @request = request
  @count_approvals()
}

pub fn Model.absent(self) -> List<Int> { @board.filter(it => @disabled.has(it)) }

pub fn Model.approving(self, request: Request) -> Int {
  request.approvers.count(it => not @disabled.has(it))
}

fn Model.count_approvals(edit self) -> Text? {
  request = copy try @request
  absent = @absent()
  if @approving(request) * 3 < (@board.size - absent.size) * 2 { return none }

  @request = none
  if request.is_seating {
    @board.push(request.member)
  } else {
    @board.retain(it => it != request.member)
  }

  "{request.title()} took effect. Approved: {listed(request.approvers)}. Couldn't sign in: {listed(absent)}."
}

fn listed(people: [Int]) -> Text {
  if people.is_empty() { "nobody" } else { people.map(it => names[it]).join(", ") }
}

fn Model.cast(
  edit self,
  cause: Int,
  inspection: Int,
  voter: Int,
  prediction: Prediction?,
) -> Text? {
  earlier = @vote(cause, inspection, voter)
  if earlier?.prediction == prediction { return none }
  @votes.retain(it => it != earlier)
  if prediction is some(chosen) {
    @votes.push(Cast { cause, inspection, voter, prediction: chosen })
  }

  was = (try earlier).prediction.name
  quote = if earlier?.reason is some(it) { " Their reason had been: {it.name}" } else { "" }
  now = prediction else return "Took back their vote of {was} on C{cause} for I{inspection}.{quote}"
  "Changed their vote on C{cause} for I{inspection} from {was} to {now.name}.{quote}"
}

// ## What follows

pub fn Model.voters(self, inspection: Int) -> List<Int> {
  if @begun.get(inspection) is some(begun) { return begun.board }
  @findings.get(inspection)?.board else @board
}

pub fn Model.backers(self, cause: Int, inspection: Int, prediction: Prediction) -> Int {
  @voters(inspection).count(voter => @vote(cause, inspection, voter)?.prediction == prediction)
}

pub fn Model.backs(self, cause: Int, inspection: Int, prediction: Prediction) -> Bool {
  @backers(cause, inspection, prediction) * 3 >= @voters(inspection).size * 2
}

pub fn Model.standing(self, cause: Int, inspection: Int) -> Standing {
  sides = Prediction.all.filter(it => @backers(cause, inspection, it) > 0)
  if sides.first_where(it => @backs(cause, inspection, it)) is some(side) { return :agreed(side) }
  if sides.size > 1 { :disputed } else { :awaiting_votes }
}

pub fn Model.rules_out(self, cause: Int, inspection: Int) -> Bool {
  found = @findings.get(inspection) else return false
  match found.outcomes[found.outcomes.size - 1] {
    :positive => @backs(cause, inspection, :negative)
    :negative => @backs(cause, inspection, :positive)
    :inconclusive => false
  }
}

pub fn Model.surviving(self) -> List<Int> {
  @numbers(:cause).filter(cause => not @numbers(:inspection).any(it => @rules_out(cause, it)))
}

pub fn Model.separates(self, inspection: Int, a: Int, b: Int) -> Bool {
  @backs(a, inspection, :positive) and @backs(b, inspection, :negative)
}

pub fn Model.pairs(self, inspection: Int) -> Int {
  left = @surviving()
  left.sum(a => left.count(b => @separates(inspection, a, b)))
}

pub fn Model.split(self, inspection: Int, prediction: Prediction) -> List<Int> {
  @surviving().filter(it => @backs(it, inspection, prediction))
}

pub fn Model.missing_votes(self, inspection: Int) -> Int {
  @surviving().sum(cause => @voters(inspection).count(who => @vote(cause, inspection, who) is none))
}

pub fn Model.waiting_for(self, inspection: Int) -> List<Int> {
  @to_do().filter(it => @waits_for(it).has(inspection))
}

pub fn Model.worth(self, inspection: Int) -> Int {
  if not @ready().has(inspection) { return 0 }
  max(@pairs(inspection), @waiting_for(inspection).map(it => @pairs(it)).max() else 0)
}

pub fn Model.recommended(self) -> List<Int> {
  if @is_concluded { return [] }
  @ready().filter(it => @worth(it) > 0 and @ready().all(other => @worth(other) <= @worth(it)))
}

// What each that's recommended clears the way for.
pub fn Model.goals(self) -> List<Int> {
  @recommended().flat_map(first => @waiting_for(first).filter(it => @pairs(it) == @worth(first)))
}

pub fn Model.with_most_pairs(self) -> List<Int> {
  if @is_concluded { return [] }
  @to_do().filter(it => @pairs(it) > 0 and @to_do().all(other => @pairs(other) <= @pairs(it)))
}

// Those that are set aside and would separate a pair, if an open investigation has nothing
// recommended.
pub fn Model.worth_bringing_back(self) -> List<Int> {
  if @is_concluded or not @recommended().is_empty() { return [] }
  @set_aside.filter(it => @pairs(it) > 0).sorted()
}

// Each surviving cause with each inspection that's still to be done, an inspection at a time.
pub fn Model.open_questions(self) -> List<(Int, Int)> {
  left = @surviving()
  @to_do().flat_map(inspection => left.map(cause => (cause, inspection)))
}

pub fn Model.disputes(self) -> List<(Int, Int)> {
  @open_questions().filter(((cause, inspection)) => @standing(cause, inspection) is :disputed)
}

pub fn Model.owed(self, who: Int) -> List<(Int, Int)> {
  @open_questions().filter(
    ((cause, inspection)) => @may_vote(who, inspection) and @vote(cause, inspection, who) is none
  )
}

// What "Neither on the rest" offers someone, for one cause or one inspection.
pub fn Model.rest(self, who: Int, kind: Kind, number: Int) -> List<(Int, Int)> {
  @owed(who).filter(
    ((cause, inspection)) => (kind, number) == (:cause, cause)
      or (kind, number) == (:inspection, inspection)
  )
}

// The most pairs that the inspection would gain if the whole board took a side that has a vote.
pub fn Model.at_stake(self, cause: Int, inspection: Int) -> Int {
  gains = Prediction.all.filter(side => @backers(cause, inspection, side) > 0).map(side => {
    var settled = copy self
    for voter in @board { _ = settled.cast(cause, inspection, voter, side) }
    settled.pairs(inspection) - @pairs(inspection)
  })

  gains.max() else 0
}

// The pairs of surviving causes that no remaining inspection separates.
pub fn Model.blind_spots(self) -> List<(Int, Int)> {
  left = @surviving()
  left.flat_map(a => left.filter(b => a < b).map(b => (a, b))).filter(((a, b)) => {
    not @remaining().any(it => @separates(it, a, b) or @separates(it, b, a))
  })
}
