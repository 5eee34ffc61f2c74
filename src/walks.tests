// Long runs of steps for agreement.tests. Generated lists are short, and most of their steps are
// refused, so these go by the model to pick ones that are likely to make a difference.
import random
import ../share/terms { Kind, Outcome, Prediction }
import ./model { Action, Model, Name, Number, Person, admin }

// Single votes would seldom add up to two-thirds, so members also vote in blocs.
pub type Step =
  | act(who: Person, action: Action)
  | lead(action: Action)
  | bloc(cause: Number, inspection: Number, prediction: Prediction?, voters: [Bool; 8])

// Who does what in this step, in order.
pub fn Step.acts(self, chair: Int) -> List<(Int, Action)> {
  match self {
    :act(who, action) => [(who, action)]
    :lead(action) => [(chair, action)]
    :bloc(cause, inspection, prediction, voters) => everyone
      .filter(who => voters[who])
      .map(who => (who, Action.vote(cause, inspection, prediction)))
  }
}

const everyone = [0, 1, 2, 3, 4, 5, 6, admin]

// Each walk takes the server a second or two.
const seeds = 48
const length = 150

pub type Seed = Int where 0 <= it < seeds

// How many are on the board at the start.
pub fn board_size(seed: Seed) -> Int { 2 + seed % 7 }

pub fn walk(start: Model, seed: Seed) -> List<Step> {
  var dice = Dice { source: random.new(seed) }, model = copy start, steps = List<Step>()
  for index in 0..length {
    // As in a real investigation, much of the voting comes before the first finding.
    var step = if index < length / 5 { dice.bloc(model) } else { dice.step(model) }

    // A third of them start with a chain, which would seldom come about by chance.
    if index < 2 and seed % 3 == 0 { step = :lead(:link(index + 2, index + 1)) }
    follow(edit model, step)
    steps.push(step)
  }

  steps
}

fn follow(edit model: Model, step: Step) {
  for (who, action) in step.acts(model.chair) {
    if model.allows(who, action) { model.apply(who, action) }
  }
}

type Dice { source: random.Rng }

fn Dice.one_in(edit self, odds: Int) -> Bool { @source.below(odds) == 0 }

fn Dice.pick<T: Copy>(edit self, choices: [T]) -> T { choices[@source.below(choices.size)] }

// It's usually one that's listed.
fn Dice.number(edit self, model: Model, kind: Kind) -> Number {
  listed = model.numbers(kind).filter_map(it => Number.of(it))
  if listed.is_empty() or @one_in(8) { 1 + @source.below(6) } else { @pick(listed) }
}

fn Dice.step(edit self, model: Model) -> Step {
  if model.is_concluded and @one_in(4) { return :lead(:reopen) }
  if @one_in(if model.request is none { 50 } else { 12 }) {
    leaver = Person(@pick(model.board))
    return :act(leaver, :unseat(leaver))
  }

  if model.disabled.has(model.chair) and @one_in(4) {
    return :act(admin, :set_disabled(Person(model.chair), false))
  }

  if @one_in(20) {
    return :act(admin, :set_disabled(Person(@pick(model.board)), @one_in(2)))
  }

  if model.request is some(request) and @one_in(3) {
    if @one_in(5) {
      return :act(admin, :set_disabled(Person(request.asker), true))
    }

    if @one_in(6) { return :lead(:withdraw) }
    member = Person(@pick(model.board))
    return if @one_in(8) { :lead(:hand_over(member)) } else { :act(member, :approve) }
  }

  if @one_in(20)
      and model.listings.last() is some(newest)
      and Number.of(newest.number) is some(it) {
    return :lead(:remove(newest.kind, it))
  }

  if @one_in(12) and model.votes.last_where(it => it.reason is not none) is some(cast) {
    reason: Name? = if @one_in(2) { none } else { @pick(Name.all) }
    return :act(Person(cast.voter), :explain(Number(cast.cause), Number(cast.inspection), reason))
  }

  if @one_in(12) and model.under_way().first() is some(begun) {
    return :lead(:find(Number(begun), @pick(Outcome.all)))
  }

  if @one_in(8) { return :lead(@reordering(model)) }
  if @one_in(25) and model.votes.last() is some(cast) {
    return :act(Person(cast.voter), :explain(Number(cast.cause), Number(cast.inspection), :one))
  }

  // A press has more to leave out once a cause is ruled out.
  if @one_in(if model.surviving() == model.numbers(:cause) { 16 } else { 4 }) {
    kind = @pick(Kind.all)
    return :act(Person(@pick(model.board)), :neither_on_rest(kind, @number(model, kind)))
  }

  if @one_in(2) { return @bloc(model) }
  action = @action(model)
  if @one_in(2) { :lead(action) } else { :act(@pick(everyone), action) }
}

fn Dice.reordering(edit self, model: Model) -> Action {
  if model.links.is_empty() or @one_in(2) {
    return :link(@number(model, :inspection), @number(model, :inspection))
  }

  (later, earlier) = @pick(model.links)
  if @one_in(2) and not model.waits_for(earlier).is_empty() { return :set_aside(Number(earlier)) }
  if @one_in(2) { :unlink(Number(later), Number(earlier)) } else { :begin(Number(earlier)) }
}

// The whole board, or about half of it.
fn Dice.bloc(edit self, model: Model) -> Step {
  var voters = [false; 8]
  is_unanimous = @one_in(2)
  for who in model.board { voters[who] = is_unanimous or @one_in(2) }
  prediction: Prediction = @pick([:positive, :negative, :positive, :negative, :neither])
  :bloc(@number(model, :cause), @number(model, :inspection), prediction, voters)
}

fn Dice.action(edit self, model: Model) -> Action {
  (kind, member) = (@pick(Kind.all), @pick(everyone))
  (cause, inspection) = (@number(model, :cause), @number(model, :inspection))
  @pick<Action>([
    :list(kind, @pick(Name.all)),
    :list(kind, @pick(Name.all)),
    :reword(kind, @number(model, kind), @pick(Name.all)),
    :remove(kind, @number(model, kind)),
    :remove(kind, Number.of(model.numbers(kind).last() else 1) else 1),
    :vote(cause, inspection, @pick(Prediction.all)),
    :vote(cause, inspection, none),
    :neither_on_rest(kind, @number(model, kind)),
    :explain(cause, inspection, @pick(Name.all)),
    :begin(inspection),
    :begin(inspection),
    :link(inspection, @number(model, :inspection)),
    :unlink(inspection, @number(model, :inspection)),
    :find(inspection, @pick(Outcome.all)),
    :find(inspection, @pick([Outcome.positive, :negative])),
    :correct(inspection, @pick(Outcome.all)),
    :correct(Number.of(model.findings.keys().last() else 1) else 1, @pick(Outcome.all)),
    :set_aside(inspection),
    :bring_back(inspection),
    :seat(member),
    :seat(@pick(everyone)),
    :unseat(member),
    :approve,
    :withdraw,
    :hand_over(member),
    :set_disabled(member, @one_in(2)),
    :conclude,
    :reopen,
  ])
}

// Those of the harder cases that the model is in.
fn hard_cases(model: Model) -> List<Text> {
  stakes = model.disputes().map(it => model.at_stake(it.0, it.1))
  cases: List<(Text, Bool)> = [
    ("a cause is ruled out", model.surviving().size < model.numbers(:cause).size),
    (
      "a finding was corrected",
      model.findings.any((_, it) => it.outcomes.first() != it.outcomes.last()),
    ),
    (
      "the board has changed since a finding",
      model.findings.any((_, it) => it.board != model.board),
    ),
    (
      "the board changed between a beginning and its finding",
      model.findings.any((number, it) => it.board != model.voters(number)),
    ),
    (
      "one that's recommended clears the way",
      model.recommended().any(it => model.worth(it) > model.pairs(it)),
    ),
    (
      "an inspection waits through one that's done or set aside",
      model.links.any(it => {
        not model.remaining().has(it.1)
          and model.waits_for(it.0).any(first => model.comes_after(it.1, first))
      }),
    ),
    (
      "an inspection waits for one that's under way",
      model.under_way().any(it => not model.waiting_for(it).is_empty()),
    ),
    ("a finding came out of order", model.record.any(it => it.contains("It was waiting"))),
    ("a voter has left", model.votes.any(it => not model.board.has(it.voter))),
    ("recommendations tie", model.recommended().size > 1),
    ("a later dispute has more at stake", stakes != stakes.sorted().reversed()),
    ("a listing was removed", model.listings.size < model.ever_listed.size),
    ("an inspection is set aside", not model.set_aside.is_empty()),
    ("the chair has changed", model.chair != 0),
    ("it's concluded", model.is_concluded),
    ("a reason went with its vote", model.record.any(it => it.contains("Their reason"))),
    ("a reason was reworded", model.record.any(it => it.contains("Reworded their reason"))),
    ("a reason was cleared", model.record.any(it => it.contains("Cleared their reason"))),
    ("a request took effect", model.record.any(it => it.contains("took effect"))),
    (
      "a request took effect while a member couldn't sign in",
      model.record.any(it => it.contains("took effect") and not it.ends_with("in: nobody.")),
    ),
    ("a request lapsed", model.record.any(it => it.contains("lapsed"))),
    ("a request was withdrawn", model.record.any(it => it.contains("Withdrew"))),
    ("an asker could no longer ask", model.request is some(it) and not model.could_still_ask(it)),
  ]
  cases.filter(it => it.1).map(it => it.0)
}

// Those of the harder presses that this step is, if it casts any votes.
fn hard_presses(model: Model, step: Step) -> List<Text> {
  :act(who, :neither_on_rest(kind, number)) = step else return []
  if model.rest(who, kind, number).is_empty() { return [] }
  others = model.numbers(if kind is :cause { :inspection } else { :cause })
  blanks = others.filter(other => match kind {
    :cause => model.vote(number, other, who) is none
    :inspection => model.vote(other, number, who) is none
  })

  cases: List<(Text, Bool)> = [
    ("a press for one {kind.name} passes over a vote", blanks.size < others.size),
    (
      "a press for one {kind.name} leaves a blank",
      model.rest(who, kind, number).size < blanks.size,
    ),
  ]
  cases.filter(it => it.1).map(it => it.0)
}

// Otherwise a slip in the odds above could leave the comparison with little to compare.
test "several of the walks reach each of the harder cases" {
  var walks_reaching = Map<Text, Int>()
  for seed in 0..seeds {
    var model = Model { board: everyone[..board_size(seed)] }, reached = Set<Text>()
    for kind in Kind.all {
      for title in Name.all[..3] { model.apply(0, :list(kind, title)) }
    }

    for step in walk(model, seed) {
      for case in hard_presses(model, step) { reached.add(case) }
      follow(edit model, step)
      for case in hard_cases(model) { reached.add(case) }
    }

    for case in reached { walks_reaching.get_or_insert(case, 0) += 1 }
  }

  expect walks_reaching.size == 27 and walks_reaching.filter((_, walks) => walks < 5) == Map()
}
