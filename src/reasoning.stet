// What follows from the votes and the findings: which causes survive, and what to inspect next.
// Causes and inspections are known here by their numbers.
import ../share/terms { Outcome, Prediction }
import ./polls { Poll }
import ./stages { Stage }

// One inspection's column of the matrix, with a poll for each cause.
pub data Column { number: Int, stage: Stage, waits_for: List<Int>, polls: Map<Int, Poll> }

pub spec fn Column.backs(self, cause: Int, prediction: Prediction) -> Bool {
  @polls.get(cause) is some(poll) and poll.backs(prediction)
}

fn Column.predicts(self, cause: Int, prediction: Prediction) -> Bool {
  claim result == @backs(cause, prediction)

  @polls.get(cause) is some(poll) and poll.agreed() == some(prediction)
}

// ## Which causes survive

pub spec fn Column.contradicts(self, cause: Int) -> Bool {
  (@stage == :found(:positive) and @backs(cause, :negative))
    or (@stage == :found(:negative) and @backs(cause, :positive))
}

pub fn Column.rules_out(self, cause: Int) -> Bool {
  claim result == @contradicts(cause)

  match @stage {
    :found(:positive) => @predicts(cause, :negative)
    :found(:negative) => @predicts(cause, :positive)
    else => false
  }
}

pub fn survivors(causes: [Int], columns: [Column]) -> List<Int> {
  claim result == causes.filter(cause => not any column in columns { column.contradicts(cause) })

  causes.filter(cause => not columns.any(column => column.rules_out(cause)))
}

// The harm to avoid is losing the true cause. So if more than a third of the board voted that a
// cause would give the finding that came, that finding doesn't rule it out.
pub proof fn a_third_can_keep_a_cause(column: Column, cause: Int) {
  claim if column.polls.get(cause) is some(poll) and column.rules_out(cause) {
    (column.stage == :found(:positive)
        and 3 * poll.seats.count_of(some(:positive)) <= poll.seats.size)
      or (column.stage == :found(:negative)
        and 3 * poll.seats.count_of(some(:negative)) <= poll.seats.size)
  }
}

// ## What to inspect next

spec fn Column.tells_apart(self, a: Int, b: Int) -> Bool {
  (@backs(a, :positive) and @backs(b, :negative)) or (@backs(a, :negative) and @backs(b, :positive))
}

// Looks at each pair of the causes once.
pub spec fn Column.pairs_told_apart(self, causes: [Int]) -> Int {
  claim result
    == causes.count(it => @backs(it, :positive)) * causes.count(it => @backs(it, :negative))

  last = causes.last() else return 0
  earlier = causes[..causes.size - 1]
  @pairs_told_apart(earlier) + earlier.count(cause => @tells_apart(cause, last))
}

// Those of `causes` that the board agrees would give this finding.
pub fn Column.predicting(self, causes: [Int], prediction: Prediction) -> List<Int> {
  causes.filter(cause => @predicts(cause, prediction))
}

pub fn Column.pairs_separated(self, causes: [Int]) -> Int {
  claim result == @pairs_told_apart(causes)

  var positive = 0, negative = 0, pairs = 0
  for at, cause in causes {
    invariant positive == causes[..at].count(it => @backs(it, :positive))
    invariant negative == causes[..at].count(it => @backs(it, :negative))
    invariant pairs == @pairs_told_apart(causes[..at])

    if @predicts(cause, :positive) {
      positive += 1
      pairs += negative
    } else if @predicts(cause, :negative) {
      negative += 1
      pairs += positive
    }
  }

  pairs
}

// The harm to avoid is an inspection that teaches nothing. So whichever way it comes out, it rules
// out just one cause of each pair that it's said to separate.
pub proof fn either_finding_splits_a_pair(column: Column, a: Int, b: Int, outcome: Outcome) {
  claim if column.tells_apart(a, b) and outcome is not :inconclusive {
    performed = Column { ..column, stage: :found(outcome) }
    performed.contradicts(a) != performed.contradicts(b)
  }
}

// Whether this is ready, and the other is either this one or one that waits for it.
pub fn Column.leads_to(self, other: Column) -> Bool {
  @stage is :pending
    and @waits_for.is_empty()
    and (other.number == @number or other.waits_for.has(@number))
}

// The most pairs that are separated by a ready inspection, or by any one that waits for it. One
// that isn't ready is worth nothing.
pub spec fn Column.best_prospect(self, columns: [Column], surviving: [Int]) -> Int {
  claim result >= 0
  claim every other in columns {
    if @leads_to(other) { other.pairs_told_apart(surviving) <= result }
  }

  claim result == 0 or any other in columns {
    @leads_to(other) and other.pairs_told_apart(surviving) == result
  }

  last = columns.last() else return 0
  earlier = @best_prospect(columns[..columns.size - 1], surviving)
  if @leads_to(last) { max(earlier, last.pairs_told_apart(surviving)) } else { earlier }
}

pub fn Column.worth(self, columns: [Column], surviving: [Int]) -> Int {
  claim result == @best_prospect(columns, surviving)

  var most = 0
  for at, other in columns {
    invariant most == @best_prospect(columns[..at], surviving)

    if @leads_to(other) { most = max(most, other.pairs_separated(surviving)) }
  }

  most
}

pub spec fn Column.is_best(self, columns: [Column], surviving: [Int]) -> Bool {
  worth = @best_prospect(columns, surviving)
  worth > 0 and every other in columns { other.best_prospect(columns, surviving) <= worth }
}

// The numbers of the inspections that are worth the most, with any that tie.
pub fn recommended(columns: [Column], surviving: [Int]) -> List<Int> {
  claim result
    == columns.filter(column => column.is_best(columns, surviving)).map(column => column.number)

  most = columns.map(column => column.worth(columns, surviving)).max() else 0
  columns
    .filter(column => most > 0 and column.worth(columns, surviving) == most)
    .map(column => column.number)
}
