import calls { Edit }
import test_tabs { css }
import server/scenarios { becomes_true, kill, start }
import ./account { signed_in }
import ./gearbox { gearbox_review }
import ./main { play }
import ./races { race }
import ./review { Review, convene }
import ./votes
import ./board

with scenarios

const locked = "The finding is in, so the votes on this inspection are locked."

// The board of three agrees that C1 predicts a positive finding for I1 and C2 a negative one. They
// disagree about C3.
fn split_review() -> Review {
  review = convene(["ann", "bo", "cy"])
  review.list(:cause, ["Oil loss", "Fatigue", "Debris"])
  review.list(:inspection, ["Flow test", "Hardness"])
  for index, seats in ["++.", "--+", "+-."] { review.vote(index + 1, 1, seats) }
  review
}

test "a finding rules out just the causes that the board agreed it would" {
  play(() => {
    review = split_review()
    (outcome, left) = each(
      (Outcome.positive, "C1 C3"),
      (Outcome.negative, "C2 C3"),
      (Outcome.inconclusive, "C1 C2 C3"),
    )
    expect review.surviving() == "C1 C2 C3"
    review.find(1, outcome)
    expect review.surviving() == left
  })
}

test "once the finding is in, no vote on it is cast, changed, explained or taken back" {
  play(() => {
    review = split_review()
    (id, bo) = (review.id, review.members[1])
    review.find(1, each(:positive, :inconclusive))
    kill()
    start([])
    expect review.vote(3, 1, each("-..", ".+.", "..-")) fails e and e.message == locked
    expect bo.send(Server.votes.cast(id, review.question(2, 1), none)) fails e
      and e.message == locked
    expect bo.send(
      Server.votes.explain(id, 2, 1, Seen.of(:negative), Edit.of("", "As I said"))
    ) fails e and e.message == locked

    review.list(:cause, ["Hindsight"])
    expect review.vote(4, 1, "-..") fails e and e.message == locked
    review.vote(4, 2, "-..")
  })
}

test "a finding is judged by the board of its day, whoever joins or leaves" {
  play(() => {
    var review = split_review()
    review.find(1, :positive)
    review.seat("di")
    review.approve([1])
    expect review.surviving() == "C1 C3"

    // Bo would now be two-thirds of the board alone, and voted that C3 predicts a negative finding.
    review.chair().send(Server.board.hand_over(review.id, review.ids[1]))
    for (leaver, approvers) in [(0, [1, 2, 3][..]), (2, [1, 3][..]), (3, [1, 3][..])] {
      signed_in("admin").send(Server.board.unseat(review.id, review.ids[leaver]))
      review.approve(approvers)
    }

    review.members.swap(0, 1)
    expect review.chair().send(Server.board.seats(review.id)).seats.map(it => it.name) == ["bo"]
    expect review.surviving() == "C1 C3"
    expect review.ballots(3, 1).map(it => it.voter) == ["ann", "bo", "cy"]
  })
}

test "someone who left before the finding doesn't count toward it" {
  play(() => {
    review = split_review()
    review.members[1].send(Server.board.unseat(review.id, review.ids[1]))
    review.find(1, :positive)
    expect review.surviving() == "C1 C2 C3"
  })
}

test "only the chair enters or corrects a finding, and enters it once" {
  play(() => {
    review = split_review()
    entering = Server.findings.enter(review.id, review.seen(:inspection, 1), :positive, "")
    correcting = Server.findings.correct(review.id, 1, Seen.of(1), :negative, "Typo")
    expect review.chair().send(correcting) fails e and e.message == "I1 has no finding to correct."

    other = each(review.members[1], signed_in("admin"))
    expect other.send(entering) fails e and e.message == "Only the chair can do that."
    review.chair().send(entering)
    expect other.send(correcting) fails e and e.message == "Only the chair can do that."
    expect review.chair().send(entering) fails e
      and e.message == "This inspection's finding is already in."
  })
}

test "a correction changes what's ruled out, and leaves the votes locked" {
  play(() => {
    review = split_review()
    review.find(1, :positive)
    correcting = Server.findings.correct(review.id, 1, Seen.of(1), :negative, "Wrong jet")
    review.chair().send(correcting)
    expect review.surviving() == "C2 C3"
    expect review.last_entry() == "ann: Corrected the finding of I1 to negative: Wrong jet"
    expect review.vote(1, 1, "-..") fails e and e.message == locked
    expect review.chair().send(correcting) fails e and e.code == "changed_elsewhere"
  })
}

test "an inspection that has a finding stays as it is, even with no votes" {
  play(() => {
    review = split_review()
    review.find(2, :negative)
    expect review.remove(:inspection, 2) fails e
      and e.message == "Its finding is in, so it has to stay as it is."
  })
}

test "votes that race a finding are each either counted or refused" {
  play(() => {
    review = convene(["ann", "bo", "cy"])
    review.list(:cause, ["Oil loss"])
    review.list(:inspection, ["Flow test"])
    entering = Server.findings.enter(review.id, review.seen(:inspection, 1), :positive, "")
    voting = Server.votes.cast(review.id, review.question(1, 1), :negative)
    casting = review.members.map(it => it.new_call(voting))
    statuses = race(casting + [review.chair().new_call(entering)])
    expect statuses[3] == 200 and statuses.all(status => status is 200 | 403)
    counted = statuses[..3].count(status => status == 200)
    expect review.matrix().inspections[0].cells[0].tally.negative == counted
    expect review.surviving() == if counted >= 2 { "" } else { "C1" }
  })
}

test "a finding and its lock are saved together and once, even if the server crashes" {
  play(() => {
    review = split_review()
    same_call = review.chair().with_header("idempotency-key", "the-finding")
    entering = Server.findings.enter(review.id, review.seen(:inspection, 1), :positive, "")
    _ = simulate(() => same_call.post_call(entering))
    same_call.send(entering)
    expect review.matrix().inspections[0].findings.size == 1
    expect review.vote(2, 1, "+..") fails e and e.message == locked
  })
}

// ## Through the page

test "the chair sees what each finding would rule out, enters one, and corrects it" with test_tabs {
  play(() => {
    tab = gearbox_review().open(0, "/inspections/3")
    tab.click("Enter finding")
    expect tab.texts(css(".outcome span"))
      == ["Rules out C2 and C4", "Rules out C3", "Rules nothing out"]
    expect tab.has_text(css(".alert"), "The board has 2 votes still to cast.")
    tab.click("Negative")
    tab.type("What was seen", "The contact is centered.")
    tab.click("Enter it and lock the votes")
    expect tab.texts(css(".ruled-out .tag")) == ["C3"]
    expect tab.texts(css(".effect")).map(it => it.starts_with("Ruled out"))
      == [false, false, true, false, false]
    expect tab.texts(css(".poll .badge"))
      == ["○ Neither", "− Negative", "+ Positive", "− Negative", "Not agreed"]
    expect not tab.is_visible("Positive, C1 for I3")

    tab.click("Correct finding")
    tab.click("Positive")
    tab.type("Why it's being corrected", "That was the spare gear.")
    tab.click("Save correction")
    expect tab.texts(css(".findings .badge")) == ["Found positive", "Found negative"]
    expect tab.texts(css(".findings p")) == ["That was the spare gear.", "The contact is centered."]

    tab.click("Predictions")
    expect tab.texts(css(".ruled-out .tag")) == ["C2", "C4"]
    expect tab.texts(css(".decisive .badge")) == ["− Negative", "− Negative"]
    expect tab.texts(css("th .badge")) == ["Best next", "Best next", "Found positive", "Ready"]
  })
}

test "the chair isn't told to wait for votes on a cause that's ruled out" with test_tabs {
  play(() => {
    review = split_review()
    review.find(1, :positive)
    for cause, seats in ["+++", "...", "--."] { review.vote(cause + 1, 2, seats) }
    tab = review.open(0, "/inspections/2")
    tab.click("Enter finding")
    expect tab.texts(css(".alert"))
      == ["This locks the votes on this inspection for good. The board has 1 vote still to cast."]
  })
}

test "a vote that's overtaken by the finding is refused, and the voter is told" with test_tabs {
  play(() => {
    review = split_review()
    tab = review.open(2, "/inspections/1")
    expect not tab.is_visible("Enter finding")
    tab.set_network(:late_request(2s))
    tab.click("Negative, C3 for I1")
    review.find(1, :positive)
    expect becomes_true(10s, () => tab.is_visible(locked) and tab.is_visible("Votes are locked"))
    expect review.surviving() == "C1 C3"
    expect not tab.is_visible("Correct finding")
  })
}
