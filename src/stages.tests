// What each stage of an inspection allows, and how the rest is refused.
import calls
import test_tabs { css }
import server/scenarios
import ./main { play }
import ./review { Review, blank_review }
import ./rows { Wording }
import ./set_aside

with scenarios, test_tabs

// I1 has its finding, I2 is set aside, I3 is under way, and I4 and I5 are still to be done.
fn staged_review() -> Review {
  review = blank_review()
  review.list(:inspection, ["Teardown", "Oil sample"])
  review.find(1, :positive)
  review.set_aside(2)
  review.begin(3)
  review
}

fn answer(attempt: fn() fails calls.CallError) -> Text {
  attempt() catch e { return "{e.kind.name}: {e.message}" }
  "taken"
}

// Tries it on I1 to I4.
fn answers(attempt: fn(Int) fails calls.CallError) -> List<Text> {
  [1, 2, 3, 4].map(number => answer(() => attempt(number)))
}

test "only an inspection that's still to be done takes a vote" {
  play(() => {
    review = staged_review()
    expect answers(number => review.vote(1, number, ".+.")) == [
      "forbidden: The finding is in, so the votes on this inspection are locked.",
      "forbidden: This inspection has been set aside.",
      "forbidden: This inspection is under way, so its votes are locked.",
      "taken",
    ]
  })
}

test "only an inspection that's still to be done is reworded or removed" {
  play(() => {
    (review, wording) = (staged_review(), Wording { title: "Another" })
    expected: List<Text> = [
      "forbidden: Its finding is in, so it has to stay as it is.",
      "forbidden: Bring this inspection back before changing it.",
      "forbidden: It's under way, so it has to stay as it is.",
      "taken",
    ]
    expect answers(number => review.reword(:inspection, number, wording)) == expected
    expect answers(number => review.remove(:inspection, number)) == expected
  })
}

const already_found = "invalid: This inspection's finding is already in."
const already_begun = "invalid: This inspection is already under way."

test "only an inspection that's still to be done is put after another, or begun" {
  play(() => {
    review = staged_review()
    expect answers(number => review.link(number, 5)) == [
      already_found,
      "invalid: Bring this inspection back before putting it after another.",
      already_begun,
      "taken",
    ]
    review.unlink(4, 5)
    expect answers(number => review.begin(number)) == [
      already_found,
      "invalid: Bring this inspection back before beginning it.",
      already_begun,
      "taken",
    ]
  })
}

test "an inspection that's under way takes its finding too" {
  play(() => {
    review = staged_review()
    expect answers(number => review.find(number, :negative)) == [
      already_found,
      "invalid: Bring this inspection back before entering its finding.",
      "taken",
      "taken",
    ]
  })
}

test "an inspection is set aside unless it's locked" {
  play(() => {
    review = staged_review()
    expect answers(number => review.set_aside(number))
      == [already_found, "taken", already_begun, "taken"]
  })
}

test "a voter is told of an inspection's stage before they're told of the conclusion" {
  play(() => {
    review = blank_review()
    review.find(1, :positive)
    review.set_aside(2)
    review.conclude()
    expect [1, 2, 3].map(number => answer(() => review.vote(1, number, ".+."))) == [
      "forbidden: The finding is in, so the votes on this inspection are locked.",
      "forbidden: This inspection has been set aside.",
      "forbidden: This investigation has been concluded.",
    ]
  })
}

test "an inspection that's set aside isn't reworded, but takes a new reason" {
  play(() => {
    review = blank_review()
    review.vote(1, 1, ".+.")
    review.set_aside(1)
    expect answer(() => review.reword(:inspection, 1, Wording { title: "Another" }))
      == "forbidden: Bring this inspection back before changing it."

    review.chair().send(Server.set_aside.add(review.id, review.seen(:inspection, 1), "No budget"))
    expect review.open(0, "/inspections/1").texts(css(".alert"))
      == ["The chair has set this inspection aside: No budget"]
    expect review.last_entries(2) == ["Ann: Set I1 aside: No rig", "Ann: Set I1 aside: No budget"]
  })
}
