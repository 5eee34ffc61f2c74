// Reads a seat from each character: +, - or o for a vote, and . for none.
pub fn poll(seats: Str) -> Poll {
  var votes = List<Prediction?>()
  for seat in seats.chars {
    votes.push(match seat {
      '+' => :positive
      '-' => :negative
      'o' => :neither
      else => none
    })
  }

  Poll { seats: votes }
}

expect [1, 2, 3, 4, 5, 6, 7, 9].map(size => votes_needed(size)) == [1, 2, 2, 3, 4, 4, 5, 6]

test "exactly two-thirds is enough, whatever the rest say" {
  expect poll("++-").standing() == :agreed(:positive)
  expect poll("--.--o").standing() == :agreed(:negative)
  expect poll("o").standing() == :agreed(:neither)
}

test "those who haven't voted still count as part of the board" {
  expect poll(each("+++..", "...", "")).standing() == :awaiting_votes
}

test "a majority that's short of two-thirds leaves a prediction disputed" {
  expect poll(each("+++--", "++++o..", "+-.", "+-o")).standing() == :disputed
}
