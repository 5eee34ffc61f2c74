// The proofs in reasoning.stet take the votes and findings as given. This test covers the code that
// gathers them, by comparing the server with a plain model after any mix of steps.
import calls { Seen }
import server/scenarios
import ../share/terms { Kind, Outcome, Prediction }
import ./board
import ./findings
import ./main { play }
import ./review { Review, convene }
import ./votes

type Number = Int where 1 <= it <= 3

// Single votes would seldom add up to two-thirds, so members vote in blocs.
type Step =
  | vote(cause: Number, inspection: Number, prediction: Prediction?, voters: [Bool; 4])
  | find(inspection: Number, outcome: Outcome)
  | swap_seat(member: Number)

type Steps = List<Step> where it.size <= 12

data Found { outcome: Outcome, board: List<Int>, entries: Int }

data Model {
  board: List<Int> = [0, 1, 2, 3],
  votes: Map<(Int, Int, Int), Prediction?> = Map(),
  findings: Map<Int, Found> = Map(),
}

fn Model.backs(self, cause: Int, inspection: Int, prediction: Prediction) -> Bool {
  voters = @findings.get(inspection)?.board else @board
  backers =
    voters.count(member => (@votes.get((cause, inspection, member)) else none) == prediction)
  backers * 3 >= voters.size * 2
}

fn Model.surviving(self) -> List<Int> {
  [1, 2, 3].filter(cause => not @findings.any((inspection, found) => match found.outcome {
    :positive => @backs(cause, inspection, :negative)
    :negative => @backs(cause, inspection, :positive)
    :inconclusive => false
  }))
}

fn Model.pairs(self, inspection: Int) -> Int {
  left = @surviving()
  left.sum(
    a => left.count(b => @backs(a, inspection, :positive) and @backs(b, inspection, :negative))
  )
}

fn Model.recommended(self) -> List<Int> {
  pending = [1, 2, 3].filter(inspection => not @findings.has(inspection))
  pending.filter(it => @pairs(it) > 0 and pending.all(other => @pairs(other) <= @pairs(it)))
}

fn vote(
  review: Review,
  edit model: Model,
  cause: Int,
  inspection: Int,
  prediction: Prediction?,
  voters: [Bool],
) {
  voting = Server.votes.cast(review.id, review.question(cause, inspection), prediction)
  for member, is_voting in voters {
    if not is_voting { continue }
    is_allowed = model.board.has(member) and not model.findings.has(inspection)
    expect (review.members[member].send(voting) fails _) != is_allowed
    if is_allowed { model.votes[(cause, inspection, member)] = prediction }
  }
}

fn find(review: Review, edit model: Model, inspection: Int, outcome: Outcome) {
  if edit model.findings.get(inspection) is some(found) {
    review.chair()
      .send(Server.findings.correct(review.id, inspection, Seen.of(found.entries), outcome, "Slip"))
    found.outcome = outcome
    found.entries += 1
  } else {
    review.find(inspection, outcome)
    model.findings[inspection] = Found { outcome, board: model.board, entries: 1 }
  }
}

fn swap_seat(review: Review, edit model: Model, member: Int) {
  if model.board.has(member) {
    review.members[member].send(Server.board.unseat(review.id, review.ids[member]))
    model.board.retain(other => other != member)
  } else {
    review.chair().send(Server.board.seat(review.id, [review.ids[member]]))
    model.board.push(member)
  }
}

test "the server agrees with a plain model" (opening: [Prediction; 9], steps: Steps)
    with scenarios {
  set_time_limit(5m)
  play(() => {
    review = convene(["ann", "bo", "cy", "di"])
    for kind in Kind.all { review.list(kind, ["One", "Two", "Three"]) }

    // Each prediction starts with just enough votes, so that most steps make a difference.
    var model = Model {}
    for index, prediction in opening {
      vote(review, edit model, index / 3 + 1, index % 3 + 1, prediction, [true, true, true])
    }

    for step in steps {
      match step {
        :vote(cause, inspection, prediction, voters) =>
          vote(review, edit model, cause, inspection, prediction, voters)
        :find(inspection, outcome) => find(review, edit model, inspection, outcome)
        :swap_seat(member) => swap_seat(review, edit model, member)
      }

      shown = review.matrix()
      expect shown.causes.filter(it => it.survives).map(it => it.number) == model.surviving()
      expect shown.inspections.map(it => it.split.pairs) == [1, 2, 3].map(it => model.pairs(it))
      expect shown.inspections.filter(it => it.is_recommended).map(it => it.number)
        == model.recommended()
    }
  })
}
