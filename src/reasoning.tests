import ./polls { poll }

// The causes are numbered from 1, in the order of `polls`.
fn column(number: Int, stage: Stage, polls: [Str], waits_for: [Int] = []) -> Column {
  var made = Column { number, stage, waits_for, polls: Map() }
  for index, seats in polls { made.polls[index + 1] = poll(seats) }
  made
}

const mixed: [Str] = ["++-", "--.", "oo+", "+-.", "+.."]

test "a finding rules out only the causes that were agreed to predict its opposite" {
  causes = [1, 2, 3, 4, 5]
  expect survivors(causes, [column(1, :found(:positive), mixed)]) == [1, 3, 4, 5]
  expect survivors(causes, [column(1, :found(:negative), mixed)]) == [2, 3, 4, 5]
  stage: Stage = each(:found(:inconclusive), :pending, :under_way, :set_aside)
  expect survivors(causes, [column(1, stage, mixed)]) == causes
}

test "an even split beats an uneven one, and neither separates nothing" {
  columns = [
    column(1, :pending, ["+", "-", "-", "-"]),
    column(2, :pending, ["+", "+", "-", "-"]),
    column(3, :pending, ["+", "o", "o", "o"]),
  ]
  expect columns.map(it => it.pairs_separated([1, 2, 3, 4])) == [3, 4, 0]
  expect recommended(columns, [1, 2, 3, 4]) == [2]
  expect recommended(columns, [1, 2]) == [1]
  expect recommended(columns, [1, 2, 3]) == [1, 2]
}

test "nothing is recommended that's done, set aside or no help" {
  done = column(1, each(:found(:inconclusive), :under_way, :set_aside), ["+", "-"])
  expect recommended([done, column(2, :pending, ["+", "+"])], [1, 2]).is_empty()
  expect recommended([column(1, :pending, ["+", "-"])], [1]).is_empty()
  expect recommended([], []).is_empty()
}

test "a ready inspection is worth the most pairs of any one that it leads to, and not their sum" {
  columns = [
    column(1, :pending, ["+", "-", "o", "o"]),
    column(2, :pending, ["+", "-", "-", "-"], waits_for: [1]),
    column(3, :pending, ["+", "-", "-", "o"], waits_for: [1, 4]),
    column(4, :pending, ["+", "+", "-", "-"]),
  ]
  expect columns.map(it => it.worth(columns, [1, 2, 3, 4])) == [3, 0, 0, 4]
  expect recommended(columns, [1, 2, 3, 4]) == [4]
}
