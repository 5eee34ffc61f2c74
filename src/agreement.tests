// Compares the server with the plain model in model.tests, after any mix of steps by anyone. That
// covers what the proofs leave out, such as that each allowed action succeeds.
import calls { Edit, Seen }
import test_tabs { css }
import server/scenarios { kill, start }
import ../share/terms { Kind, Outcome, Prediction }
import ./account { signed_in }
import ./beginnings { Preview }
import ./blanks { Blanks }
import ./board
import ./board_changes { Concerned, Waiting }
import ./conclusions
import ./findings
import ./investigations
import ./listings { Item }
import ./main { play }
import ./matrix { Cell, Inspection, Split, Tally }
import ./model { Action, Model, Number, Person, admin, in_words, names }
import ./order
import ./people { id_of, invited }
import ./record
import ./review { Review, convene }
import ./rows { Note, Wording }
import ./set_aside
import ./stages { Stage }
import ./votes { Question }
import ./walks { Seed, Step, board_size, walk }

// The server and the model, side by side.
data Pair { review: Review, model: Model }

// The first `seated` people are on the board, and the chair has listed three of each kind.
fn begin(seated: Int) -> Pair {
  var review = convene(names[..1])
  for name in names[1..admin] {
    (member, id) = invited(name)
    review.members.push(member)
    review.ids.push(id)
  }

  review.members.push(signed_in("admin"))
  review.ids.push(id_of(review.chair(), "admin"))
  var pair = Pair { review, model: Model { board: [0], record: ["ann: Opened “Gearbox”."] } }
  for member in 1..seated { pair.act(0, :seat(member)) }
  for kind in Kind.all {
    for title in model.Name.all[..3] { pair.act(0, :list(kind, title)) }
  }

  pair
}

// Takes the step in both, and compares what the last person to act is then told.
fn Pair.step(edit self, step: Step) {
  acts = step.acts(@model.chair)
  for (who, action) in acts { @act(who, action) }
  @compare(acts.last()?.0 else admin)
}

fn Pair.act(edit self, who: Int, action: Action) {
  status = @status_of(who, action)
  if @model.allows(who, action) {
    expect (action, status) == (action, 200)
    @model.apply(who, action)
    if action is :set_disabled(member, false) { @review.members[member] = signed_in(names[member]) }
  } else if @model.disabled.has(who) {
    expect status == 401
  } else if action is :set_disabled(_, _) {
    expect status == 403
  } else if @model.may_see(who) {
    expect status is 400 | 403 | 404
  } else {
    expect status == 404
  }
}

// What a page that's up to date would show. If it isn't listed, the number is still sent.
fn Pair.item(self, kind: Kind, number: Int) -> Item {
  Item {
    kind,
    number,
    wording: Wording { title: @model.listed(kind, number)?.title.name else "gone" },
  }
}

fn Pair.split(self, inspection: Int) -> Split {
  Split {
    positive: @model.split(inspection, :positive),
    negative: @model.split(inspection, :negative),
    pairs: @model.pairs(inspection),
  }
}

fn Pair.status_of(self, who: Int, action: Action) -> Int {
  (id, client) = (@review.id, @review.members[who])
  reply = match action {
    :list(kind, title) =>
      client.post_call(Server.listings.add(id, kind, Wording { title: title.name }))
    :reword(kind, number, title) => {
      change = Edit.of(@item(kind, number).wording, Wording { title: title.name })
      client.post_call(Server.listings.reword(id, kind, number, change))
    }
    :remove(kind, number) =>
      client.post_call(Server.listings.remove(id, Seen.of(@item(kind, number))))
    :vote(cause, inspection, prediction) => {
      question = Question {
        cause: @item(:cause, cause),
        inspection: @item(:inspection, inspection),
      }

      client.post_call(Server.votes.cast(id, Seen.of(question), prediction))
    }
    :neither_on_rest(kind, number) => {
      others = @model.rest(who, kind, number).map(((cause, inspection)) => match kind {
        :cause => @item(:inspection, inspection)
        :inspection => @item(:cause, cause)
      })

      offer = Blanks { subject: @item(kind, number), others }
      client.post_call(Server.blanks.vote_neither(id, Seen.of(offer)))
    }
    :explain(cause, inspection, reason) => {
      change = Edit.of(@reason(cause, inspection, who), words(reason))
      vote: Prediction = @model.vote(cause, inspection, who)?.prediction else :neither
      client.post_call(Server.votes.explain(id, cause, inspection, Seen.of(vote), change))
    }
    :begin(number) => {
      preview = Preview {
        item: @item(:inspection, number),
        split: @split(number),
        missing_votes: @model.missing_votes(number),
      }

      client.post_call(Server.beginnings.begin(id, Seen.of(preview)))
    }
    :link(later, earlier) => client.post_call(Server.order.link(id, later, earlier))
    :unlink(later, earlier) => client.post_call(Server.order.unlink(id, later, earlier))
    :find(number, outcome) =>
      client.post_call(Server.findings.enter(id, Seen.of(@item(:inspection, number)), outcome, ""))
    :correct(number, outcome) => {
      entries = Seen.of(Int(@model.findings.get(number)?.outcomes.size else 0))
      client.post_call(Server.findings.correct(id, number, entries, outcome, "Slip"))
    }
    :set_aside(number) =>
      client.post_call(Server.set_aside.add(id, Seen.of(@item(:inspection, number)), "No rig"))
    :bring_back(number) => client.post_call(Server.set_aside.bring_back(id, number))
    :seat(member) => client.post_call(Server.board.seat(id, [@review.ids[member]]))
    :unseat(member) => client.post_call(Server.board.unseat(id, @review.ids[member]))
    :approve => client.post_call(Server.board_changes.approve(id, @seen_request()))
    :withdraw => client.post_call(Server.board_changes.withdraw(id, @seen_request()))
    :hand_over(member) => client.post_call(Server.board.hand_over(id, @review.ids[member]))
    :set_disabled(member, is_disabled) =>
      client.post_call(Server.people.set_disabled(@review.ids[member], is_disabled))
    :conclude => {
      survivors = Seen.of(@model.surviving().map(cause => @item(:cause, cause)))
      client.post_call(Server.conclusions.conclude(id, survivors, "Enough"))
    }
    :reopen => {
      concluded_at = @review.members[admin].send(Server.conclusions.get(id))?.at else Moment.epoch()
      client.post_call(Server.conclusions.reopen(id, Seen.of(concluded_at)))
    }
  }

  reply.status()
}

fn Pair.seen_request(self) -> Seen<Text> {
  Seen.of(@review.members[admin].send(Server.board_changes.waiting(@review.id))?.id else "gone")
}

fn Pair.reason(self, cause: Int, inspection: Int, voter: Int) -> Note {
  words(@model.vote(cause, inspection, voter)?.reason)
}

fn words(reason: model.Name?) -> Note { reason?.name else "" }

// ## What the server tells one person

fn Pair.compare(self, who: Int) {
  if @model.disabled.has(who) { return @compare(admin) }
  (id, client) = (@review.id, @review.members[who])
  if not @model.may_see(who) {
    expect client.send(Server.matrix.get(id)) fails e and e.kind is :not_found
    expect client.send(Server.investigations.list()).is_empty()
    return @compare(@model.chair)
  }

  shown = client.send(Server.matrix.get(id))
  expect shown.causes.map(it => (it.number, it.listed)) == @all_listed(who, :cause)
  expect shown.inspections.map(it => (it.number, it.listed)) == @all_listed(who, :inspection)
  expect shown.causes.filter(it => it.survives).map(it => it.number) == @model.surviving()
  expect shown.inspections.filter(it => it.is_recommended).map(it => it.number)
    == @model.recommended()
  for inspection in shown.inspections { @compare_inspection(who, inspection) }

  // The order never leaves the board with something to learn, and nothing to do or to wait for.
  if not @model.is_concluded
      and shown.inspections.any(it => it.stage is :pending and it.split.pairs > 0) {
    expect shown.inspections.any(it => it.is_recommended or it.stage is :under_way)
  }

  @compare_board(who)
  @compare_request(who)
  @compare_summary(who)
  expect client.send(Server.record.lines(id)).map(it => "{it.author}: {it.text}") == @model.record
}

fn Pair.all_listed(self, who: Int, kind: Kind) -> List<(Int, listings.Listed)> {
  @model.listings
    .filter(it => it.kind == kind)
    .map(
      it => (
        it.number,
        listings.Listed {
          item: @item(kind, it.number),
          author: names[it.author],
          may_change: @model.may_change(who, kind, it.number),
          may_remove: @model.may_remove(who, kind, it.number),
        },
      )
    )
}

fn Pair.compare_inspection(self, who: Int, shown: Inspection) {
  number = shown.number
  outcomes = @model.findings.get(number)?.outcomes else []
  stage: Stage = match outcomes.last() {
    some(outcome) => :found(outcome)
    none if @model.begun.has(number) => :under_way
    none => if @model.set_aside.has(number) { :set_aside } else { :pending }
  }

  expect shown.stage == stage and shown.findings.map(it => it.outcome) == outcomes
  expect (shown.why_set_aside == "No rig") == @model.set_aside.has(number)
  expect shown.may_vote == @model.may_vote(who, number)
  expect shown.comes_after == @model.links.filter(it => it.0 == number).map(it => it.1).sorted()
  expect shown.waits_for == @model.waits_for(number) and shown.worth == @model.worth(number)
  expect shown.begun?.author == @model.begun.get(number).map(it => Text(names[it.author]))
  expect shown.split == @split(number) and shown.missing_votes == @model.missing_votes(number)

  (seats, disputes, owed) = (@model.voters(number).size, @model.disputes(), @model.owed(who))
  expect shown.cells == @model.numbers(:cause).map(cause => Cell {
    cause,
    inspection: number,
    tally: Tally {
      positive: @model.backers(cause, number, :positive),
      negative: @model.backers(cause, number, :negative),
      neither: @model.backers(cause, number, :neither),
      board_size: seats,
      needed: two_thirds_of[seats],
    },
    standing: @model.standing(cause, number),
    rules_out: @model.rules_out(cause, number),
    is_still_disputed: disputes.has((cause, number)),
    my_vote: @model.vote(cause, number, who)?.prediction,
    needs_my_vote: owed.has((cause, number)),
  })
}

const two_thirds_of = [0, 1, 2, 2, 3, 4, 4, 5, 6]

fn Pair.compare_board(self, who: Int) {
  shown = @review.members[who].send(Server.board.seats(@review.id))
  expect shown.has_request == (@model.request is not none)
  expect shown.votes_needed == two_thirds_of[@model.board.size]
  expect shown.seats == @model.board.sorted_by(it => it != @model.chair).map(member => board.Seat {
    id: @review.ids[member],
    name: names[member],
    is_chair: member == @model.chair,
    is_mine: member == who,
    may_unseat: @model.allows(who, :unseat(Person(member))),
    votes_owed: @model.owed(member).size,
  })
}

fn Pair.compare_request(self, who: Int) {
  shown = @review.members[who].send(Server.board_changes.waiting(@review.id))
  expect (shown is none) == (@model.request is none)
  (some(waiting), some(request)) = (shown, @model.request) else return

  (name, absent) = (names[request.member], @model.absent())
  (approving, needed) = (@model.approving(request), two_thirds_of[@model.board.size - absent.size])
  expect (waiting.refusal is none) == @model.could_still_ask(request)
  expect waiting == Waiting {
    id: waiting.id,
    asker: names[request.asker],
    is_seating: request.is_seating,
    concerned: [
      Concerned {
        id: @review.ids[request.member],
        name,
        email: "{name.lower_ascii()}@example.com",
        is_me: request.member == who,
      },
    ],
    approvers: request.approvers.map(it => Text(names[it])),
    absent: absent.map(it => Text(names[it])),
    approving,
    needed,
    refusal: waiting.refusal,
    may_approve: @model.allows(who, :approve)
      and (not request.approvers.has(who) or approving >= needed),
    may_withdraw: @model.allows(who, :withdraw),
  }
}

fn Pair.compare_summary(self, who: Int) {
  [shown] = @review.members[who].send(Server.investigations.list()) else panic("there's just one")
  expect shown.chair == names[@model.chair] and shown.board_size == @model.board.size
  expect shown.is_concluded == @model.is_concluded and shown.votes_owed == @model.owed(who).size
  expect shown.wants_my_approval
    == (@model.board.has(who) and @model.request?.approvers.has(who) == false)
  expect (shown.causes, shown.surviving) == (@model.numbers(:cause).size, @model.surviving().size)
  expect shown.next_inspections
    == @model.recommended().map(it => Text(@item(:inspection, it).wording.title))
}

fn Pair.compare_ballots(self) {
  for inspection in @model.numbers(:inspection) {
    for cause in @model.numbers(:cause) {
      shown = @review.members[admin].send(Server.votes.ballots(@review.id, cause, inspection))
      expect shown.map(it => (it.voter, it.prediction, it.reason)) == @model.voters(inspection).map(
        voter => (
          Text(names[voter]),
          @model.vote(cause, inspection, voter)?.prediction,
          @reason(cause, inspection, voter),
        )
      )
    }
  }
}

// ## What the page shows one person

fn Pair.compare_overview(self, who: Int) {
  (tab, model) = (@review.open(who), @model)
  disputes = model.disputes().sorted_by(((cause, inspection)) => -model.at_stake(cause, inspection))
  expect tab.texts(css(".dispute .tag")) == disputes.flat_map(it => ["C{it.0}", "I{it.1}"])
  stakes = disputes.map(it => model.at_stake(it.0, it.1)).filter(pairs => pairs > 0)
  expect tab.texts(css(".stake"))
    == stakes.map(pairs => "Agreeing could separate {pairs.with_noun("more pair", "more pairs")}")

  (causes, left) = (model.numbers(:cause), model.surviving())
  expect tab.texts(css(".stats dd:not(.row)")) == [
    "{left.size} of {causes.size}",
    "{model.findings.size} of {model.numbers(:inspection).size}",
    "{disputes.size}",
  ]
  expect tab.texts(css(".causes .ruled-out .tag"))
    == causes.filter(it => not left.has(it)).map(it => "C{it}")
  expect tab.texts(css(".recommendation h3 .tag")) == model.recommended().map(it => "I{it}")
  expect tab.texts(css(".under-way h3 .tag")) == model.under_way().map(it => "I{it}")
  expect tab.texts(css(".goal .tag")) == model.goals().map(it => "I{it}")

  // Those with the most pairs get a section of their own, unless they're just what's recommended.
  leaders = if model.with_most_pairs() == model.recommended() {
    []
  } else {
    model.with_most_pairs()
  }

  expect tab.texts(css(".most-pairs .tag, .waits")) == leaders.flat_map(it => {
    waits = model.waits_for(it)
    ["I{it}", if waits.is_empty() { "Ready" } else { "Waiting for {in_words(waits)}" }]
  })

  // The page names up to seven pairs, and only beside a recommendation.
  blind_spots = model.blind_spots().map(it => "C{it.0} from C{it.1}")
  if not model.recommended().is_empty() and blind_spots.size <= 7 {
    sentence = tab.texts(css(".blind-spots")).join("")
    expect sentence.split_text(" from ").list().size == blind_spots.size + 1
    expect blind_spots.all(it => sentence.contains(it))
  }

  expect tab.texts(css(".set-aside")) == model.worth_bringing_back().map(it => {
    pairs = model.pairs(it).with_noun("pair", "pairs")
    "I{it} {@item(:inspection, it).wording.title}, which is set aside, would separate {pairs}."
  })

  // Whatever it says that no inspection does is true of all that it speaks of.
  if tab.texts(css(".next .empty")).first() is some(why) and why.starts_with("No inspection") {
    is_of_rest = why.starts_with("No inspection still to be done")
    meant = if is_of_rest { model.to_do() } else { model.numbers(:inspection) }
    expect meant.all(it => model.pairs(it) == 0)
  }

  tab.close()
}

// The chair goes by this dialog in deciding whether to lock the votes.
fn Pair.compare_finding_dialog(self) {
  model = @model
  inspection = model.to_do().filter_map(it => Number.of(it)).last() else return
  if model.is_concluded or model.disabled.has(model.chair) { return }
  tab = @review.open(model.chair, "/inspections/{inspection}")
  tab.click("Enter finding")

  owed = model.board.sum(who => model.owed(who).count(it => it.1 == inspection))
  warning = if owed == 0 {
    ""
  } else {
    " The board has {owed.with_noun("vote", "votes")} still to cast."
  }

  skipped = model.waits_for(inspection)
  var alerts: List<Text> = ["This locks the votes on this inspection for good.{warning}"]
  if not skipped.is_empty() {
    alerts.insert(
      0,
      "This inspection is still waiting for {in_words(skipped)}. You can enter its finding anyway, and the record will say so.",
    )
  }

  expect tab.texts(css(".alert")) == alerts

  hints = tab.texts(css(".outcome span"))
  for index, outcome in Outcome.all {
    var found = copy model
    found.apply(model.chair, :find(inspection, outcome))
    expect model.numbers(:cause).filter(it => hints[index].contains("C{it}"))
      == model.surviving().filter(it => not found.surviving().has(it))
  }

  tab.close()
}

// ## The tests

type Steps = List<Step> where it.size <= 12

test "the server agrees with a plain model" (opening: [Prediction; 9], steps: Steps)
    with scenarios {
  set_time_limit(5m)
  play(() => {
    // Each prediction starts with just enough votes, so that most steps make a difference.
    var pair = begin(4)
    for index, prediction in opening {
      for who in 0..3 {
        pair.act(who, :vote(index / 3 + 1, index % 3 + 1, prediction))
      }
    }

    for step in steps { pair.step(step) }
    pair.compare_ballots()
  })
}

type Fate = set_aside | to_do | under_way | found(Outcome)

// A walk seldom ends up with nothing recommended and a useful inspection set aside.
test "the overview agrees with the model, whatever has become of each inspection" (
  are_positive: [Bool; 9],
  fates: [Fate; 3],
) with scenarios, test_tabs {
  set_time_limit(5m)
  play(() => {
    var pair = begin(1)
    for index, is_positive in are_positive {
      prediction: Prediction = if is_positive { :positive } else { :negative }
      pair.act(0, :vote(index / 3 + 1, index % 3 + 1, prediction))
    }

    for index, fate in fates {
      match fate {
        :set_aside => pair.act(0, :set_aside(index + 1))
        :to_do => continue
        :under_way => pair.act(0, :begin(index + 1))
        :found(outcome) => pair.act(0, :find(index + 1, outcome))
      }

      pair.compare_overview(0)
    }

    pair.act(0, :conclude)
    pair.compare_overview(0)
  })
}

test "the server and the page agree with the model on a long walk" (seed: Seed)
    with scenarios, test_tabs {
  set_time_limit(5m)
  play(() => {
    var pair = begin(board_size(seed))
    for steps in walk(pair.model, seed).chunks(12) {
      for step in steps { pair.step(step) }
      chair = pair.model.chair
      pair.compare_overview(if pair.model.disabled.has(chair) { admin } else { chair })
      pair.compare_finding_dialog()
    }

    kill()
    start([])
    pair.compare(admin)
    pair.compare_ballots()
  })
}
