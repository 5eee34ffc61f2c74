import test_tabs { css }
import server/scenarios
import ./gearbox { gearbox_review }
import ./main { play }
import ./review { Review, blank_review, convene }
import ./rows { Wording }
import ./findings

with scenarios, test_tabs

fn conclude_with(review: Review, survivors: [Int]) {
  seen = Seen.of(survivors.map(cause => review.item(:cause, cause)))
  review.chair().send(Server.conclusions.conclude(review.id, seen, "That's that."))
}

test "the chair concludes with the surviving causes on show, and reopens" {
  play(() => {
    review = gearbox_review()
    review.find(2, :positive)
    review.find(3, :negative)
    tab = review.open(0)
    tab.click("Conclude the investigation")
    tab.type(css("textarea"), "Replace the pinions from this melt.")
    tab.click(css("footer .primary"))

    member = review.open(4)
    expect member.texts(css(".survivors h3, .survivors .tag")) == ["2 causes survive", "C2", "C4"]
    expect member.is_visible("Replace the pinions from this melt.")
      and member.is_visible("Concluded")
    for hidden in ["Reopen", "Vote now", "Next inspection", "Conclude the investigation"] {
      expect not member.is_visible(hidden)
    }

    tab.click("Reopen")
    tab.click("Reopen it")
    expect tab.is_visible("Next inspection")
    expect review.last_entry() == "Ines: Reopened the investigation."
  })
}

test "a conclusion says so if one cause survives, or none" {
  play(() => {
    review = blank_review()
    (last, shown): (Str, List<Text>) =
      each(("--.", ["One cause survives", "C4"]), ("++.", ["No listed cause survives"]))
    for row, seats in ["++.", "++.", "++.", last] { review.vote(row + 1, 1, seats) }
    review.find(1, :negative)
    review.conclude()
    expect review.open(1).texts(css(".survivors h3, .survivors .tag")) == shown
  })
}

test "a concluded investigation takes nothing more, and only its chair reopens it" {
  play(() => {
    review = convene(["ann", "bo"])
    (id, chair, bo) = (review.id, review.chair(), review.members[1])
    review.list(:cause, ["Oil loss"])
    review.list(:inspection, ["Flow test", "Hardness"])
    review.find(2, :positive)
    expect bo.send(Server.conclusions.conclude(id, Seen.of([]), "Mine")) fails e
      and e.kind is :forbidden
    conclude_with(review, [1])

    refusal = "This investigation has been concluded."
    expect review.list(:cause, ["Fatigue"]) fails e and e.message == refusal
    expect review.vote(1, 1, ".+") fails e and e.message == refusal
    expect review.find(1, :positive) fails e and e.message == refusal
    expect chair.send(Server.findings.correct(id, 2, Seen.of(1), :negative, "Typo")) fails e
      and e.message == refusal
    expect conclude_with(review, [1]) fails e and e.message == refusal

    reopening =
      Server.conclusions.reopen(id, Seen.of((chair.send(Server.conclusions.get(id)) else never).at))
    expect bo.send(reopening) fails e and e.message == "Only the chair can do that."
    chair.send(reopening)
    review.vote(1, 1, ".+")
  })
}

test "a conclusion is refused if a cause has been listed since the chair looked" {
  play(() => {
    review = convene(["ann", "bo"])
    review.list(:cause, ["Oil loss"])
    review.members[1].send(Server.listings.add(review.id, :cause, Wording { title: "Fatigue" }))
    expect conclude_with(review, [1]) fails e and e.code == "changed_elsewhere"
  })
}
