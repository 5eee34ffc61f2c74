// Counting the board's votes on what one cause predicts for one inspection.
import ../share/terms { Prediction, Standing }

// Each member of the board has one seat, which is none if they haven't voted.
pub data Poll { seats: List<Prediction?> }

// The brief's rule, which the claims here and in reasoning.stet go by.
pub spec fn Poll.backs(self, prediction: Prediction) -> Bool {
  backers = @seats.count(vote => vote == some(prediction))
  backers > 0 and 3 * backers >= 2 * @seats.size
}

// The fewest votes that are two-thirds of a board.
pub fn votes_needed(board_size: Size) -> Int {
  claim 3 * result >= 2 * board_size and 3 * (result - 1) < 2 * board_size

  board_size - board_size / 3
}

pub fn Poll.backers(self, prediction: Prediction) -> Int {
  @seats.count(vote => vote == some(prediction))
}

// The prediction that two-thirds of the board back. There can't be two.
pub fn Poll.agreed(self) -> Prediction? {
  claim every prediction: Prediction { (result == some(prediction)) == @backs(prediction) }

  needed = max(1, votes_needed(@seats.size))
  if @backers(:positive) >= needed { return :positive }
  if @backers(:negative) >= needed { return :negative }
  if @backers(:neither) >= needed { :neither } else { none }
}

pub fn Poll.standing(self) -> Standing {
  claim every prediction: Prediction { (result == :agreed(prediction)) == @backs(prediction) }
  claim if result is not :agreed(_) {
    (result is :disputed) == any a in @seats {
      any b in @seats { a is not none and b is not none and a != b }
    }
  }

  if @agreed() is some(prediction) { return :agreed(prediction) }
  sides = Int(@backers(:positive) > 0) + Int(@backers(:negative) > 0) + Int(@backers(:neither) > 0)
  if sides > 1 { :disputed } else { :awaiting_votes }
}
